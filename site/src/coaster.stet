// Corrects a sketch into a coaster: closes it, rounds it, and lays a track along it.
import ./bends { rounded }
import ./circuit { Circuit }
import ./energy { Point }
import ./meters { lap_of }
import ./settling { settled }
import ./sketch { Sketch }
import ./track { Track }
import ./vector { Vector }

// The track that was added between the two ends of the pen's line.
pub data Joint { at: Size, rail_count: Size, gap: F64 }

pub data Coaster {
  // Where each rail was drawn, before anything was rounded or lowered.
  drawn: List<Point>,
  track: Track,
  // It's none if the pen ended where it began.
  joint: Joint?,
} where drawn.size == track.rails.size

// No hill is lowered by more than `limit`, which is in millimeters.
pub fn Coaster.new(drawing: Sketch, limit: Size) -> Coaster {
  require drawing.is_big_enough()

  closed = Circuit(drawing)
  ring = rounded(closed.ring)
  station = lowest(ring)
  Coaster {
    drawn: lap_of(starting_at(closed.ring, station)),
    track: settled(Track(lap_of(starting_at(ring, station)), limit)),
    joint: joint_of(closed, station),
  }
}

fn joint_of(closed: Circuit, station: Int) -> Joint? {
  if closed.gap < circuit.spacing / 2.0 { return none }
  last_drawn = closed.drawn_count - 1
  Joint {
    at: (last_drawn - station).floor_mod(closed.ring.size),
    rail_count: closed.ring.size - last_drawn,
    gap: closed.gap,
  }
}

// The station goes at the lowest point, where the track is level and near the ground. If several
// points are as low, it takes the middle one.
fn lowest(ring: [Vector]) -> Int {
  floor = ring.map(place => place.y).min() else panic("the ring is empty")
  ties = List.filled_by(ring.size, i => i).filter(i => ring[i].y < floor + 0.05)
  ties[ties.size / 2]
}

fn starting_at(ring: [Vector], first: Int) -> List<Vector> { ring[first..] + ring[..first] }

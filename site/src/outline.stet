// A sketch that has been closed, rounded and given a station. That's the slow part of a correction,
// and it doesn't depend on the limit, so it's kept while the limit changes.
import ./circuit { Circuit }
import ./energy { Point }
import ./leeway { is_near, kept_near }
import ./meters { lap_of, point_of }
import ./reach { moves_only, near_harsh_bends }
import ./rounding { rounded }
import ./sketch { Sketch }
import ./track { is_lap }

// The track that was added between the two ends of the pen's line, once they were trimmed.
pub data Joint { at: Size, rail_count: Size, gap: F64, trimmed: F64 }

pub type Outline {
  // The lap before and after its bends were rounded, point for point.
  pub readonly drawn: List<Point>,
  pub readonly line: List<Point>,
  // Whether each point is at or near a bend that was drawn harsh.
  pub readonly is_near_harsh: List<Bool>,
  // It's none if the pen ended where it began.
  pub readonly joint: Joint?,
}
  claim is_lap(@line) and is_near(@line, @drawn)
  claim @drawn[0] == @drawn[@drawn.size - 1]
  claim moves_only(@is_near_harsh, @line, @drawn)

pub fn Outline.new(drawing: Sketch) -> Outline {
  require drawing.is_big_enough()
  claim terminates

  closed = Circuit(drawing)
  drawn = closed.ring.map(point_of)
  is_near_harsh = near_harsh_bends(closed.ring)
  smooth = rounded(closed.ring, is_near_harsh)
  ring = List.filled_by(drawn.size, i => {
    if is_near_harsh[i] { kept_near(point_of(smooth[i]), drawn[i]) } else { drawn[i] }
  })

  station = lowest(ring)
  Outline {
    drawn: lap_of(drawn, first: station),
    line: lap_of(ring, first: station),
    is_near_harsh: lap_of(is_near_harsh, first: station),
    joint: joint_of(closed, station),
  }
}

fn joint_of(closed: Circuit, station: Int) -> Joint? {
  if closed.gap < circuit.spacing / 2.0 { return none }
  last_drawn = closed.drawn_count - 1
  Joint {
    at: (last_drawn - station).floor_mod(closed.ring.size),
    rail_count: closed.ring.size - last_drawn,
    gap: closed.gap,
    trimmed: closed.trimmed,
  }
}

// The station goes at the lowest point, where the track is level and near the ground. If several
// points are as low, it takes the middle one.
fn lowest(ring: [Point]) -> Size {
  claim result < ring.size and every point in ring { ring[result].height <= point.height }

  floor = ring.map(point => point.height).min() else panic("the ring is empty")
  ties = List.filled_by(ring.size, i => i).filter(i => ring[i].height == floor)
  ties[ties.size / 2]
}

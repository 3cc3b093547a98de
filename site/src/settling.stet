// Lowering a hill can pinch a bend, and rounding that bend changes the energy a little, so the two
// take turns. Laying the track always comes last, since that's what keeps the rules.
import ./bends { Headroom, harsh_radius, least_radius, most_sweeps, rounded_within }
import ./energy { Point, crawl }
import ./meters { lap_of, meters, point_of, ring_of }
import ./track { Track }

// At first, rounding has to leave each corrected crest at its height. If that leaves a bend no
// room, it may then go lower. It never goes higher than the car can climb, or a hill could flip
// between a chain and lowering without end.
const strict_turns = 4
const most_turns = 40

// A knot can jam in a shape that no more turns will undo. Which shape it takes depends on how long
// the strict turns work at it, so each fresh start gives them another number of sweeps.
const fresh_starts = [300, 50, 1000, 150, 600]

// If every start leaves a harsh bend, this gives the track with the mildest.
pub fn settled(laid: Track) -> Track {
  claim result.limit == laid.limit

  var best = after_turns(laid, most_sweeps)
  for strict_sweeps in fresh_starts {
    if tightest_bend(best) >= harsh_radius { break }
    other = after_turns(laid, strict_sweeps)
    if tightest_bend(other) > tightest_bend(best) { best = other }
  }

  best
}

fn tightest_bend(laid: Track) -> F64 { least_radius(ring_of(laid.points())) }

fn after_turns(take laid: Track, strict_sweeps: Int) -> Track {
  claim result.limit == old laid.limit

  for turn in 0..most_turns {
    is_strict = turn < strict_turns
    sweeps = if is_strict { strict_sweeps } else { most_sweeps }
    ring = ring_of(laid.points())
    eased = rounded_within(ring, headroom(laid, is_strict: is_strict), sweeps: sweeps)
    if eased == ring { break }
    laid = relaid(laid, lap_of(eased.map(point_of)))

    is_jammed = not is_strict and least_radius(eased) < harsh_radius
    if is_jammed { break }
  }

  laid
}

// The station keeps its height, and nothing may go below it.
fn headroom(laid: Track, is_strict: Bool = false) -> List<Headroom> {
  station = laid.line[0].height
  var rooms = List<Headroom>()
  for i, rail in laid.rails {
    floor = if is_strict { max(laid.line[i].height - laid.limit, station) } else { station }
    roof = if i == 0 { station } else { rail.point.height + rail.spare - crawl }
    rooms.push(Headroom { floor: meters(floor), roof: meters(roof) })
  }

  for hill in laid.hills {
    if is_strict and hill.needed > 0 { rooms[hill.crest].floor = rooms[hill.crest].roof }
  }

  rooms
}

// Lays the track again, as near to this shape as the rules allow.
fn relaid(laid: Track, shape: [Point]) -> Track {
  proved require shape.size == laid.line.size and shape[0] == shape[shape.size - 1]
  claim result.limit == laid.limit

  station = laid.line[0].height
  line = List.filled_by(shape.size, i => {
    if i == 0 or i == shape.size - 1 { return Point { ..shape[i], height: station } }

    // A lowered point that goes back up is just lowered less. Any other move counts as rounding.
    height = laid.line[i].height.clamp(shape[i].height, shape[i].height + laid.drop_at(i))
    Point { ..shape[i], height: max(height, station) }
  })

  draft = List.filled_by(shape.size, i => line[i].height - shape[i].height)
  Track(line, laid.limit, draft: draft)
}

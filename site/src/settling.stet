// Lowering a hill can pinch a bend, and rounding that bend changes the energy a little, so the two
// take turns. Laying the track always comes last, since that's what keeps the rules.
import math { tau }
import ./bends { corners, harsh_bends, harshness, turn_at }
import ./budget
import ./circuit { inside_park }
import ./energy { Point, crawl, efforts }
import ./hills { Hill }
import ./leeway { is_near, kept_near, leeway }
import ./meters { lap_of, meters, place_of, point_of, ring_of }
import ./outline { Outline }
import ./reach { moves_only, near_harsh_bends }
import ./rooms { Room, no_room, room_around }
import ./rounding { blunted, most_sweeps, rounded_within }
import ./track { Track, is_lap }
import ./vector { Vector }

// At first, rounding has to leave each corrected crest at its height. If that leaves a bend no
// room, it may then go lower. It never goes higher than the car can climb, or a hill could flip
// between a chain and lowering without end.
const strict_turns = 4
const most_turns = 40

// Which points may only move up or down. Friction goes by the distance across, so the more of them
// are held, the less it changes. That lets a bend be mended beside a hill that's just at the limit.
type Held = no_points | turning_points | all_points

// A knot can jam in a shape that no more turns will undo. Which shape it takes depends on how long
// and how boldly the strict turns work at it, so each fresh start goes about it in another way.
data Start { strict_sweeps: Int, boldness: F64 = 1.0, held: Held = :no_points }

const first_start = Start { strict_sweeps: 2000 }

const fresh_starts = [
  Start { strict_sweeps: 300, boldness: 1.8 },
  Start { strict_sweeps: 50 },
  Start { strict_sweeps: 1000, boldness: 1.8 },
  Start { strict_sweeps: 150, boldness: 1.8 },
  Start { strict_sweeps: 600 },
  Start { strict_sweeps: 2000, held: :turning_points },
]

// A knot that's moved by more than this many meters has sprawled, and another start may do better.
// That's only worth the wait on a lap of few rails.
const sprawl = 5.0
const few_rails = 100

// If no start is free of faults, this gives the best of them, with any corners blunted.
pub fn settled(shape: Outline, limit: Size) -> Track {
  claim result.limit == limit and keeps_to(result, shape, loose_rails(shape, limit))

  laid = Track(shape.line, limit)
  is_loose = loose_rails(shape, limit)
  var work = if laid.rails.size <= few_rails { budget.mending_knot } else { budget.mending }
  var best = after_turns(laid, shape, is_loose, first_start, edit work)
  for attempt, start in fresh_starts {
    (has_loop, kink, stray) = faults(best, shape)
    if not has_loop and kink == 0.0 and (stray == 0.0 or laid.rails.size > few_rails) { break }
    is_pushed = kink > 0.0 and is_all_knot(shape) and start.held == :no_points
    from = if is_pushed {
      pushed_from_sides(laid, shape, is_loose, attempt, edit work)
    } else {
      laid
    }

    other = after_turns(from, shape, is_loose, start, edit work)
    if faults(other, shape) < (has_loop, kink, stray) { best = other }
  }

  without_corners(best, shape, is_loose)
}

// Marks the rails that rounding may move, which are those near a bend that was drawn harsh, or
// that's harsh once the outline's hills are lowered.
pub fn loose_rails(shape: Outline, limit: Size) -> List<Bool> {
  claim moves_only(result, shape.line, shape.drawn)

  is_near_pinch = lap_of(near_harsh_bends(ring_of(Track(shape.line, limit).points())))
  List.filled_by(shape.line.size, i => shape.is_near_harsh[i] or is_near_pinch[i])
}

spec fn keeps_to(laid: Track, shape: Outline, is_loose: [Bool]) -> Bool {
  is_near(laid.line, shape.drawn)
    and moves_only(is_loose, laid.line, shape.drawn)
    and laid.line[0].height == shape.line[0].height
    and laid.has_only_chains_for(shape.line)
}

// Whether a loop was tied, how much too tight the tightest bend is, and how far the track has
// sprawled. Each matters more than the next.
fn faults(laid: Track, shape: Outline) -> (Bool, F64, F64) {
  var farthest = 0.0
  for i, point in laid.line {
    farthest = max(farthest, place_of(point).distance(place_of(shape.drawn[i])))
  }

  ring = ring_of(laid.points())
  kink = harshness(ring)
  (
    not is_all_knot(shape) and has_new_loop(ring, ring_of(shape.drawn)),
    kink,
    max(0.0, farthest - sprawl),
  )
}

// Whether a stretch that was drawn with no harsh bend has gained or lost most of a full turn.
fn has_new_loop(ring: [Vector], drawn: [Vector]) -> Bool {
  was_harsh = harsh_bends(drawn)
  first = was_harsh.find(true) else 0
  var gained = 0.0, least = 0.0, most = 0.0
  for step in first..first + ring.size {
    i = step % ring.size
    gained += turn_at(ring, i) - turn_at(drawn, i)
    if was_harsh[i] { (least, most) = (gained, gained) }
    (least, most) = (min(least, gained), max(most, gained))
    if most - least > 0.75 * tau { return true }
  }

  false
}

// A short stroke or a small tangle has no smooth stretch to keep.
fn is_all_knot(shape: Outline) -> Bool {
  shape.line.size <= few_rails and not shape.is_near_harsh.has(false)
}

// A lap that's all knot has only half its room at the side of the park, unless it moves inward
// first. The way up and the way down take turns to move further, which helps to untwist them.
fn pushed_from_sides(
  laid: Track,
  shape: Outline,
  is_loose: [Bool],
  attempt: Int,
  edit work: Int,
) -> Track {
  proved require keeps_to(laid, shape, is_loose)
  claim result.limit == laid.limit and keeps_to(result, shape, is_loose)

  ring = ring_of(laid.points())
  lean = if attempt % 2 == 0 { 0.3 } else { -0.3 }
  pushed = List.filled_by(ring.size, i => {
    inner = Vector { ..ring[i], x: inside_park(ring[i], room: -meters(leeway)).x }
    point_of(ring[i].toward(inner, 0.4 + lean * (tau * F64(i) / F64(ring.size)).sin()))
  })

  relaid(laid, shape, is_loose, lap_of(pushed), edit work)
}

fn after_turns(
  take laid: Track,
  shape: Outline,
  is_loose: [Bool],
  start: Start,
  edit work: Int,
) -> Track {
  proved require keeps_to(laid, shape, is_loose)
  claim result.limit == old laid.limit and keeps_to(result, shape, is_loose)

  // Some work is held back for the starts after this one, which help a small lap the most.
  held_back = work / (if laid.rails.size <= few_rails { 2 } else { 5 })
  work -= held_back
  var is_strict = true
  for turn in 0..most_turns {
    sweeps = if is_strict { start.strict_sweeps } else { most_sweeps }
    ring = ring_of(laid.points())
    rooms = rooms_for(laid, shape.drawn, is_loose, is_strict: is_strict, held: start.held)
    eased = rounded_within(ring, rooms, edit work, sweeps: sweeps, boldness: start.boldness)
    if eased == ring { break }
    laid = relaid(laid, shape, is_loose, lap_of(eased.map(point_of)), edit work)

    is_jammed = harsh_bends(eased).has(true) or ring_of(laid.points()) == ring
    if is_jammed and not is_strict { break }
    if is_jammed or turn + 1 == strict_turns { is_strict = false }
  }

  work += held_back
  laid
}

// This has work of its own, so that a bend that couldn't be opened is at least no corner.
fn without_corners(take laid: Track, shape: Outline, is_loose: [Bool]) -> Track {
  proved require keeps_to(laid, shape, is_loose)
  claim result.limit == old laid.limit and keeps_to(result, shape, is_loose)

  var work = budget.blunting
  for held in Held.all {
    for _ in 0..most_turns {
      ring = ring_of(laid.points())
      if work <= 0 or not corners(ring).has(true) { return laid }
      rooms = rooms_for(laid, shape.drawn, is_loose, is_strict: held != :no_points, held: held)
      eased = blunted(ring, rooms, edit work)
      laid = relaid(laid, shape, is_loose, lap_of(eased.map(point_of)), edit work)
      if ring_of(laid.points()) == ring { break }
    }
  }

  laid
}

// The station keeps its height, and nothing may go below it.
fn rooms_for(
  laid: Track,
  drawn: [Point],
  is_loose: [Bool],
  is_strict: Bool = false,
  held: Held = :no_points,
) -> List<Room> {
  station = laid.line[0].height
  var rooms = List<Room>()
  for i, rail in laid.rails {
    floor = if is_strict { max(laid.line[i].height - laid.limit, station) } else { station }
    roof = if i == 0 { station } else { rail.point.height + rail.spare - crawl }
    is_held = held == :all_points or (held == :turning_points and turns_back(laid.line, i))
    rooms.push(Room {
      ..(if is_held { no_room(place_of(rail.point)) } else { room_around(place_of(drawn[i])) }),
      floor: meters(max(floor, drawn[i].height - laid.drop_at(i) - leeway)),
      roof: meters(min(roof, drawn[i].height + leeway)),
    })
  }

  for hill in laid.hills {
    if is_strict and hill.needed > 0 { rooms[hill.crest].floor = rooms[hill.crest].roof }
  }

  for i, rail in laid.rails {
    if not is_loose[i] { rooms[i] = no_room(place_of(rail.point)) }
  }

  rooms
}

// Whether the lap stops going right here, or stops going left.
fn turns_back(lap: [Point], i: Int) -> Bool {
  count = lap.size - 1
  (before, after) = (lap[(i - 1).floor_mod(count)], lap[(i + 1) % count])
  (lap[i].x - before.x) * (after.x - lap[i].x) <= 0
}

// Lays the track again, as near to the eased lap as the rules allow.
fn relaid(laid: Track, shape: Outline, is_loose: [Bool], eased: [Point], edit work: Int) -> Track {
  proved require keeps_to(laid, shape, is_loose)
  proved require eased.size == laid.line.size and eased[0] == eased[eased.size - 1]
  claim result.limit == laid.limit and keeps_to(result, shape, is_loose)

  station = laid.line[0].height
  var line = List.filled_by(eased.size, i => {
    // A lowered point that goes back up is just lowered less. Any other move counts as rounding.
    unlowered = laid.line[i].height.clamp(eased[i].height, eased[i].height + laid.drop_at(i))
    height = if i == 0 or i == eased.size - 1 { station } else { max(unlowered, station) }
    kept_near(Point { ..eased[i], height }, shape.drawn[i])
  })

  // Rounding changes the friction, which can tip a hill past the limit. The drawing didn't need
  // that chain, so rounding has to make up the difference. If it can't reach the hill's top, this
  // turn is given up.
  for _ in 0..=laid.hills.size {
    for i, point in line {
      if not is_loose[i] and point != shape.drawn[i] { return laid }
    }

    work -= budget.per_laying(line.size)
    draft = List.filled_by(eased.size, i => line[i].height - eased[i].height)
    next = Track(line, laid.limit, draft: draft)
    tipped = next.needless_chain_for(shape.line) else return next
    if work <= 0 { break }
    line = shaved(next, tipped, shape.drawn)
  }

  laid
}

// The track's line, with enough taken off the top of this hill to bring it within the limit.
fn shaved(laid: Track, hill: Hill, drawn: [Point]) -> List<Point> {
  proved require is_near(laid.line, drawn)
  claim is_lap(result) and is_near(result, drawn) and result[0] == laid.line[0]

  effort = efforts(laid.line)
  ceiling = effort[hill.crest] - (hill.needed - laid.limit)
  List.filled_by(laid.line.size, i => {
    point = laid.line[i]
    if not (hill.from < i <= hill.to) or effort[i] <= ceiling { return point }
    floor = max(laid.line[0].height, drawn[i].height - leeway)
    Point { ..point, height: max(point.height - (effort[i] - ceiling), floor) }
  })
}

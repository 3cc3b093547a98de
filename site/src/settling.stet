// Lowering a hill can pinch a bend, and rounding that bend changes the energy a little, so the two
// take turns. Laying the track always comes last, since that's what keeps the rules.
import math { tau }
import ./attempt { Attempt }
import ./bends { corners, harsh_bends }
import ./budget { Plan }
import ./circuit { inside_park }
import ./energy { Point, crawl }
import ./faults { Faults, is_all_knot }
import ./leeway { leeway }
import ./meters { meters, place_of }
import ./outline { Outline }
import ./rooms { Room, no_room, room_around }
import ./rounding { blunted, most_sweeps, rounded_within }
import ./vector { Vector }

// At first, rounding has to leave each corrected crest at its height. If that leaves a bend no
// room, it may then go lower. It never goes higher than the car can climb, or a hill could flip
// between a chain and lowering without end.
const strict_turns = 4
const most_turns = 40

// Which points may only move up or down. Friction goes by the distance across, so the more of them
// are held, the less it changes. That lets a bend be mended beside a hill that's just at the limit.
type Held = no_points | turning_points | all_points

// A knot can jam in a shape that no more turns will undo. Which shape it takes depends on how long
// and how boldly the strict turns work at it, so each fresh start goes about it in another way.
data Start { strict_sweeps: Int, boldness: F64 = 1.0, held: Held = :no_points }

const first_start = Start { strict_sweeps: 2000 }

const fresh_starts = [
  Start { strict_sweeps: 300, boldness: 1.8 },
  Start { strict_sweeps: 50 },
  Start { strict_sweeps: 1000, boldness: 1.8 },
  Start { strict_sweeps: 150, boldness: 1.8 },
  Start { strict_sweeps: 600 },
  Start { strict_sweeps: 2000, held: :turning_points },
]

// If no start is free of faults, this gives the best of them, with any corners blunted.
pub fn settled(shape: Outline, limit: Size) -> Attempt {
  claim identical(result.shape, shape) and result.limit == limit

  unmended = Attempt(shape, limit)
  plan = budget.plan_for(shape.line.size)
  var work = plan.work, best = unmended
  work -= mend(edit best, first_start, plan.share_of(work))

  var least = Faults(best)
  for number, start in fresh_starts {
    if is_good_enough(least, plan) { break }
    var other = unmended
    if least.kink > 0.0 and is_all_knot(shape) and start.held == :no_points {
      push_from_sides(edit other, number, edit work)
    }

    work -= mend(edit other, start, plan.share_of(work))
    found = Faults(other)
    if found < least { (best, least) = (other, found) }
  }

  blunt_corners(edit best)
  best
}

fn is_good_enough(found: Faults, plan: Plan) -> Bool {
  not found.has_new_loop and found.kink == 0.0 and (found.sprawl == 0.0 or not plan.retries_sprawl)
}

// A lap that's all knot has only half its room at the side of the park, unless it moves inward
// first. The way up and the way down take turns to move further, which helps to untwist them.
fn push_from_sides(edit attempt: Attempt, number: Int, edit work: Int) {
  ring = attempt.ring()
  lean = if number % 2 == 0 { 0.3 } else { -0.3 }
  pushed = List.filled_by(ring.size, i => {
    inner = Vector { ..ring[i], x: inside_park(ring[i], room: -meters(leeway)).x }
    ring[i].toward(inner, 0.4 + lean * (tau * F64(i) / F64(ring.size)).sin())
  })

  _ = attempt.lay_along(pushed, edit work)
}

// It returns the work that it took, which can be a little more than it was allowed.
fn mend(edit attempt: Attempt, start: Start, allowed: Int) -> Int {
  var work = allowed, is_strict = true
  for turn in 0..most_turns {
    sweeps = if is_strict { start.strict_sweeps } else { most_sweeps }
    ring = attempt.ring()
    rooms = rooms_for(attempt, is_strict: is_strict, held: start.held)
    eased = rounded_within(ring, rooms, edit work, sweeps: sweeps, boldness: start.boldness)
    if eased == ring { break }
    has_moved = attempt.lay_along(eased, edit work)

    is_jammed = not has_moved or harsh_bends(eased).has(true)
    if is_jammed and not is_strict { break }
    if is_jammed or turn + 1 == strict_turns { is_strict = false }
  }

  allowed - work
}

// This has work of its own, so that a bend that couldn't be opened is at least no corner.
fn blunt_corners(edit attempt: Attempt) {
  var work = budget.blunting
  for held in Held.all {
    for _ in 0..most_turns {
      if work <= 0 or not corners(attempt.ring()).has(true) { return }
      rooms = rooms_for(attempt, is_strict: held != :no_points, held: held)
      eased = blunted(attempt.ring(), rooms, edit work)
      if not attempt.lay_along(eased, edit work) { break }
    }
  }
}

// The station keeps its height, and nothing may go below it.
fn rooms_for(attempt: Attempt, is_strict: Bool = false, held: Held = :no_points) -> List<Room> {
  (laid, drawn) = (attempt.laid, attempt.shape.drawn)
  station = laid.line[0].height
  var rooms = List<Room>()
  for i, rail in laid.rails {
    floor = if is_strict { max(laid.line[i].height - laid.limit, station) } else { station }
    roof = if i == 0 { station } else { rail.point.height + rail.spare - crawl }
    is_held = held == :all_points or (held == :turning_points and turns_back(laid.line, i))
    rooms.push(Room {
      ..(if is_held { no_room(place_of(rail.point)) } else { room_around(place_of(drawn[i])) }),
      floor: meters(max(floor, drawn[i].height - laid.drop_at(i) - leeway)),
      roof: meters(min(roof, drawn[i].height + leeway)),
    })
  }

  for hill in laid.hills {
    if is_strict and hill.needed > 0 { rooms[hill.crest].floor = rooms[hill.crest].roof }
  }

  for i, rail in laid.rails {
    if not attempt.is_loose[i] { rooms[i] = no_room(place_of(rail.point)) }
  }

  rooms
}

// Whether the lap stops going right here, or stops going left.
fn turns_back(lap: [Point], i: Int) -> Bool {
  count = lap.size - 1
  (before, after) = (lap[(i - 1).floor_mod(count)], lap[(i + 1) % count])
  (lap[i].x - before.x) * (after.x - lap[i].x) <= 0
}

// Lowering a hill can pinch a bend, and rounding that bend changes the energy a little. So mending
// goes in *passes*, each of which eases the bends and then lays the track again. Laying always
// comes last, since that's what keeps the rules.
import ./attempt { Attempt }
import ./bends { corners, harsh_bends }
import ./budget
import ./energy { Point, crawl }
import ./leeway { leeway }
import ./meters { meters, place_of }
import ./rooms { Room, no_room, room_around }
import ./rounding { blunted, most_sweeps, rounded_within }

// At first, rounding has to leave each corrected crest at its height. If that leaves a bend no
// room, it may then go lower. It never goes higher than the car can climb, or a hill could flip
// between a chain and lowering without end.
const strict_passes = 4
const most_passes = 40

// Which points may only move up or down. Friction goes by the distance across, so the more of them
// are held, the less it changes. That lets a bend be mended beside a hill that's just at the limit.
pub type Held = no_points | turning_points | all_points

// One way to go about mending. A strict pass stops after `strict_sweeps`.
pub data Start { strict_sweeps: Int, boldness: F64 = 1.0, held: Held = :no_points }

// Opens the harsh bends. It returns the work that this took, which can be a little more than it was
// allowed.
pub fn mend(edit attempt: Attempt, start: Start, allowed: Int) -> Int {
  var work = allowed, is_strict = true
  for pass in 0..most_passes {
    sweeps = if is_strict { start.strict_sweeps } else { most_sweeps }
    ring = attempt.ring()
    rooms = rooms_for(attempt, is_strict: is_strict, held: start.held)
    eased = rounded_within(ring, rooms, edit work, sweeps: sweeps, boldness: start.boldness)
    if eased == ring { break }
    has_moved = attempt.lay_along(eased, edit work)

    is_jammed = not has_moved or harsh_bends(eased).has(true)
    if is_jammed and not is_strict { break }
    if is_jammed or pass + 1 == strict_passes { is_strict = false }
  }

  allowed - work
}

// This has work of its own, so that a bend that couldn't be opened is at least no corner.
pub fn blunt_corners(edit attempt: Attempt) {
  var work = budget.blunting
  for held in Held.all {
    for _ in 0..most_passes {
      ring = attempt.ring()
      if work <= 0 or not corners(ring).has(true) { return }
      rooms = rooms_for(attempt, is_strict: held != :no_points, held: held)
      eased = blunted(ring, rooms, edit work)
      if not attempt.lay_along(eased, edit work) { break }
    }
  }
}

// The station keeps its height, and nothing may go below it.
fn rooms_for(attempt: Attempt, is_strict: Bool = false, held: Held = :no_points) -> List<Room> {
  (laid, drawn) = (attempt.laid, attempt.shape.drawn)
  station = laid.line[0].height
  var rooms = List<Room>()
  for i, rail in laid.rails {
    floor = if is_strict { max(laid.line[i].height - laid.limit, station) } else { station }
    roof = if i == 0 { station } else { rail.point.height + rail.spare - crawl }
    is_held = held == :all_points or (held == :turning_points and turns_back(laid.line, i))
    rooms.push(Room {
      ..(if is_held { no_room(place_of(rail.point)) } else { room_around(place_of(drawn[i])) }),
      floor: meters(max(floor, drawn[i].height - laid.drop_at(i) - leeway)),
      roof: meters(min(roof, drawn[i].height + leeway)),
    })
  }

  for hill in laid.hills {
    if is_strict and hill.needed > 0 { rooms[hill.crest].floor = rooms[hill.crest].roof }
  }

  for i, rail in laid.rails {
    if not attempt.is_loose[i] { rooms[i] = no_room(place_of(rail.point)) }
  }

  rooms
}

// Whether the lap stops going right here, or stops going left.
fn turns_back(lap: [Point], i: Int) -> Bool {
  count = lap.size - 1
  (before, after) = (lap[(i - 1).floor_mod(count)], lap[(i + 1) % count])
  (lap[i].x - before.x) * (after.x - lap[i].x) <= 0
}

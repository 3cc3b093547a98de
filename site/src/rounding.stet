// Rounds the harsh bends of a ring, and leaves the rest of it exactly where it was.
//
// Corners are cut first, which looks best. But more of that would melt a narrow spike down to a
// stump, so whatever is still tight is then sprung open, like a wire that was bent too hard.
import ./bends {
  after, arm_at, arms, before, corners, felt_radius, harsh_bends, is_loop, longest_arm, radius_at,
  rounded_radius, turn_at,
}
import ./budget
import ./circuit { inside_park }
import ./rooms { Room, no_room, room_around }
import ./vector { Vector }

// Each nudge aims wider than it needs to, which lets the wire settle sooner.
const aimed_radius = 3.7

// A corner is blunted this far, and each nudge aims further.
const blunt_turn = 0.85
const aimed_turn = 0.65

// A bend at the park's edge may swell this far past it.
const edge_room = 3.5

// This is enough to round off a right angle.
const cutting_sweeps = 50

// What's still tight after this is a tiny loop, which needs more track in it to be round.
const patient_sweeps = 300

// A knot that's still tight after this is short of room. Opening it in full would only roll it
// about, so it just has to stop being harsh.
const exacting_sweeps = 1000
const cramped_radius = 2.6

// By now a loop has filled its room, and more swelling would only press it into a corner.
const swelling_sweeps = 5000

// A tangle that hasn't settled by now never will.
pub const most_sweeps = 10_000

// Only the points that are marked loose may move.
pub fn rounded(ring: [Vector], is_loose: [Bool]) -> List<Vector> {
  rooms = List.filled_by(ring.size, i => if is_loose[i] {
    room_around(ring[i])
  } else {
    no_room(ring[i])
  })

  var work = budget.rounding
  rounded_within(ring, rooms, edit work)
}

// It stops where it is once `work` runs out. A bolder nudge settles sooner, but sprawls more.
pub fn rounded_within(
  take ring: List<Vector>,
  rooms: [Room],
  edit work: Int,
  sweeps: Int = most_sweeps,
  boldness: F64 = 1.0,
) -> List<Vector> {
  claim result.size == old ring.size

  can_move = movable_bends(rooms)
  var is_due = harsh_bends(ring)
  for sweep in 0..sweeps {
    if work <= 0 or not is_due.has(true) { break }
    work -= budget.per_sweep(ring.size)
    wanted = if sweep > exacting_sweeps { cramped_radius } else { rounded_radius }
    for i in 0..ring.size {
      if not is_due[i] { continue }
      work -= budget.per_look
      is_due[i] = can_move[i] and felt_radius(ring, i) < wanted
      if not is_due[i] { continue }
      work -= if sweep < cutting_sweeps { budget.per_cut } else { budget.per_nudge }

      // A corner between long arms only needs them swung. Sliding or cutting would move it meters.
      is_tight = arm_at(ring, i) <= longest_arm or radius_at(ring, i) < wanted
      if is_tight { even_out(edit ring, i) }
      is_cut = is_tight and sweep < cutting_sweeps and not is_loop(ring, i)
      if is_cut { cut_corner(edit ring, i) } else { open_bend(edit ring, i, boldness) }
      if patient_sweeps < sweep < swelling_sweeps { swell(edit ring, i) }

      keep_in_bounds(edit ring, i, rooms)

      // Only the neighbors of a point that moved may follow it, so that a bend stays one stretch.
      reach = if is_cut { 1 } else { 2 }
      for near in i - reach..=i + reach { is_due[near.floor_mod(ring.size)] = true }
    }
  }

  ring
}

// Spreads each corner over the points around it, however tight that leaves the bend. That takes
// far less work and room than rounding does.
pub fn blunted(take ring: List<Vector>, rooms: [Room], edit work: Int) -> List<Vector> {
  claim result.size == old ring.size

  var is_due = corners(ring)
  for _ in 0..most_sweeps {
    if work <= 0 or not is_due.has(true) { break }
    work -= budget.per_sweep(ring.size)
    for i in 0..ring.size {
      if not is_due[i] { continue }
      work -= budget.per_look
      is_due[i] = turn_at(ring, i).abs() > blunt_turn
      if not is_due[i] { continue }
      work -= budget.per_nudge

      // A slide that its room forbids would only seem to ease the turn, so it's undone first.
      even_out(edit ring, i)
      keep_in_bounds(edit ring, i, rooms)
      swing_arms(edit ring, i, aimed_turn)
      keep_in_bounds(edit ring, i, rooms)
      for near in i - 2..=i + 2 { is_due[near.floor_mod(ring.size)] = true }
    }
  }

  ring
}

// A bend can be worked on if any of its three points has room to move.
fn movable_bends(rooms: [Room]) -> List<Bool> {
  has_room = rooms.map(room => room.left < room.right or room.floor < room.roof)
  List.filled_by(
    rooms.size,
    i => [i - 1, i, i + 1].any(near => has_room[near.floor_mod(rooms.size)]),
  )
}

// Moves the tip of a tight bend inward a little.
fn cut_corner(edit ring: [Vector], i: Int) {
  (arriving, leaving) = arms(ring, i)
  nudge(edit ring, i, (leaving - arriving) / 6.0)
}

// Moves the tip of a tight bend outward a very little.
fn swell(edit ring: [Vector], i: Int) {
  (arriving, leaving) = arms(ring, i)
  nudge(edit ring, i, (arriving.unit() - leaving.unit()) / 200.0)
}

// Swings both arms of a tight bend outward a little.
fn open_bend(edit ring: [Vector], i: Int, boldness: F64) {
  arm = arm_at(ring, i)
  growth = if arm < longest_arm { 0.5 / aimed_radius } else { 0.0 }
  swing_arms(edit ring, i, min(arm, longest_arm) / aimed_radius, growth: growth, boldness: boldness)
}

// Eases a turn toward `aim`. `growth` is how much more it may turn for each meter that an arm
// grows.
fn swing_arms(edit ring: [Vector], i: Int, aim: F64, growth: F64 = 0.0, boldness: F64 = 1.0) {
  (arriving, leaving) = arms(ring, i)
  turn = arriving.turn_to(leaving)
  excess = ((turn.abs() - aim) * boldness).clamp(0.0, 0.5)

  // These are the changes to the arms that open the bend fastest. Each swings out and grows.
  first = swing(arriving) * turn.sign() + arriving.unit() * growth
  second = swing(leaving) * -turn.sign() + leaving.unit() * growth

  // One step of Newton's method then moves the three points as little as it can.
  tip = first - second
  scale = excess / max(first.squared() + tip.squared() + second.squared(), 0.1)
  nudge(edit ring, before(ring, i), first * -scale)
  nudge(edit ring, i, tip * scale)
  nudge(edit ring, after(ring, i), second * scale)
}

inline fn swing(arm: Vector) -> Vector { arm.unit().turned_left() / max(arm.length(), 0.1) }

// Slides a point along its longer arm, so that points don't bunch up. Pushing them apart instead
// would add length, and the wire would buckle.
fn even_out(edit ring: [Vector], i: Int) {
  (arriving, leaving) = arms(ring, i)
  longer = if leaving.length() > arriving.length() { leaving } else { arriving }
  nudge(edit ring, i, longer.unit() * ((leaving.length() - arriving.length()) / 4.0))
}

fn keep_in_bounds(edit ring: [Vector], i: Int, rooms: [Room]) {
  for at in [before(ring, i), i, after(ring, i)] {
    inside = inside_park(ring[at], room: edge_room)
    ring[at].x = inside.x.clamp(rooms[at].left, rooms[at].right)
    ring[at].y = inside.y.clamp(rooms[at].floor, rooms[at].roof)
  }
}

inline fn nudge(edit ring: [Vector], i: Int, shift: Vector) {
  ring[i].x += shift.x
  ring[i].y += shift.y
}

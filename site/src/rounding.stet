// Rounds the harsh bends of a ring, and leaves the rest of it exactly where it was.
//
// Corners are cut first, which looks best. But more of that would melt a narrow spike down to a
// stump, so whatever is still tight is then sprung open, like a wire that was bent too hard.
import ./bends {
  after, arm_at, arms, before, corners, felt_radius, harsh_bends, is_loop, longest_arm, radius_at,
  rounded_radius, turn_at,
}
import ./budget
import ./circuit { inside_park }
import ./rooms { Room, no_room, room_around }
import ./vector { Vector }

// Each nudge aims wider than it needs to, which lets the wire settle sooner.
const aimed_radius = 3.7

// A corner is blunted this far, and each nudge aims further.
const blunt_turn = 0.85
const aimed_turn = 0.65

// How many bends a move changes on each side of its own. A cut moves one point, and a swing three.
type Disturbed = Int where 1 <= it <= 2
const disturbed_by_cut = 1
const disturbed_by_swing = 2

// A bend at the park's edge may swell this far past it.
const edge_room = 3.5

// A tangle that hasn't settled by now never will.
pub const most_sweeps = 10_000

// This is only just wide enough not to be harsh.
const cramped_radius = 2.6

// Each stage lasts until that many sweeps have been made in all, and opens bends to its radius.
table Stage | until: Int  | radius: F64    | cuts: Bool | swells: Bool {
  // This is enough to round off a right angle.
  cutting   | 50          | rounded_radius | true       | false
  springing | 301         | rounded_radius | false      | false
  // What's still tight is a tiny loop, which needs more track in it to be round.
  swelling  | 1001        | rounded_radius | false      | true
  // A knot that's still tight is short of room. Opening it in full would only roll it about.
  cramped   | 5000        | cramped_radius | false      | true
  // By now a loop has filled its room, and more swelling would only press it into a corner.
  filled    | most_sweeps | cramped_radius | false      | false
}

// Only the points that are marked loose may move.
pub fn rounded(ring: [Vector], is_loose: [Bool]) -> List<Vector> {
  rooms = List.filled_by(ring.size, i => if is_loose[i] {
    room_around(ring[i])
  } else {
    no_room(ring[i])
  })

  var work = budget.rounding
  rounded_within(ring, rooms, edit work)
}

// It stops where it is once `work` runs out. A bolder nudge settles sooner, but sprawls more.
pub fn rounded_within(
  take ring: List<Vector>,
  rooms: [Room],
  edit work: Int,
  sweeps: Int = most_sweeps,
  boldness: F64 = 1.0,
) -> List<Vector> {
  claim result.size == old ring.size

  can_move = movable_bends(rooms)
  var is_due = harsh_bends(ring), from = 0
  for stage in Stage.all {
    cost = if stage.cuts { budget.per_cut } else { budget.per_nudge }
    sweep(edit is_due, edit work, min(stage.until, sweeps) - from, cost, i => {
      if not (can_move[i] and felt_radius(ring, i) < stage.radius) { return none }
      round_bend(edit ring, i, rooms, stage, boldness)
    })

    from = stage.until
  }

  ring
}

// Spreads each corner over the points around it, however tight that leaves the bend. That takes
// far less work and room than rounding does.
pub fn blunted(take ring: List<Vector>, rooms: [Room], edit work: Int) -> List<Vector> {
  claim result.size == old ring.size

  var is_due = corners(ring)
  sweep(edit is_due, edit work, most_sweeps, budget.per_nudge, i => {
    if turn_at(ring, i).abs() <= blunt_turn { return none }
    blunt_corner(edit ring, i, rooms)
  })

  ring
}

// Goes round the ring up to `times` times, and calls `ease` on each bend that's due a look. That
// gives none if the bend needs nothing, and otherwise moves it, for `cost`. Only the bends that a
// move disturbs become due, so that a rounded bend stays one stretch. This is inline for speed.
inline fn sweep(
  edit is_due: [Bool],
  edit work: Int,
  times: Int,
  cost: Int,
  ease: fn(Int) -> Disturbed?,
) {
  for _ in 0..times {
    if work <= 0 or not is_due.has(true) { break }
    work -= budget.per_sweep(is_due.size)
    for i in 0..is_due.size {
      if not is_due[i] { continue }
      is_due[i] = false
      work -= budget.per_look
      disturbed = ease(i) else continue
      work -= cost
      for near in i - disturbed..=i + disturbed { is_due[near.floor_mod(is_due.size)] = true }
    }
  }
}

fn round_bend(
  edit ring: [Vector],
  i: Int,
  rooms: [Room],
  stage: Stage,
  boldness: F64,
) -> Disturbed {
  // A corner between long arms only needs them swung. Sliding or cutting would move it meters.
  is_tight = arm_at(ring, i) <= longest_arm or radius_at(ring, i) < stage.radius
  if is_tight { even_out(edit ring, i) }
  is_cut = is_tight and stage.cuts and not is_loop(ring, i)
  if is_cut { cut_corner(edit ring, i) } else { open_bend(edit ring, i, boldness) }
  if stage.swells { swell(edit ring, i) }
  keep_in_bounds(edit ring, i, rooms)
  if is_cut { disturbed_by_cut } else { disturbed_by_swing }
}

fn blunt_corner(edit ring: [Vector], i: Int, rooms: [Room]) -> Disturbed {
  // A slide that its room forbids would only seem to ease the turn, so it's undone first.
  even_out(edit ring, i)
  keep_in_bounds(edit ring, i, rooms)
  swing_arms(edit ring, i, aimed_turn)
  keep_in_bounds(edit ring, i, rooms)
  disturbed_by_swing
}

// A bend can be worked on if any of its three points has room to move.
fn movable_bends(rooms: [Room]) -> List<Bool> {
  has_room = rooms.map(room => room.left < room.right or room.floor < room.roof)
  List.filled_by(
    rooms.size,
    i => [i - 1, i, i + 1].any(near => has_room[near.floor_mod(rooms.size)]),
  )
}

// Moves the tip of a tight bend inward a little.
fn cut_corner(edit ring: [Vector], i: Int) {
  (arriving, leaving) = arms(ring, i)
  nudge(edit ring, i, (leaving - arriving) / 6.0)
}

// Moves the tip of a tight bend outward a very little.
fn swell(edit ring: [Vector], i: Int) {
  (arriving, leaving) = arms(ring, i)
  nudge(edit ring, i, (arriving.unit() - leaving.unit()) / 200.0)
}

// Swings both arms of a tight bend outward a little.
fn open_bend(edit ring: [Vector], i: Int, boldness: F64) {
  arm = arm_at(ring, i)
  growth = if arm < longest_arm { 0.5 / aimed_radius } else { 0.0 }
  swing_arms(edit ring, i, min(arm, longest_arm) / aimed_radius, growth: growth, boldness: boldness)
}

// Eases a turn toward `aim`. `growth` is how much more it may turn for each meter that an arm
// grows.
fn swing_arms(edit ring: [Vector], i: Int, aim: F64, growth: F64 = 0.0, boldness: F64 = 1.0) {
  (arriving, leaving) = arms(ring, i)
  turn = arriving.turn_to(leaving)
  excess = ((turn.abs() - aim) * boldness).clamp(0.0, 0.5)

  // These are the changes to the arms that open the bend fastest. Each swings out and grows.
  first = swing(arriving) * turn.sign() + arriving.unit() * growth
  second = swing(leaving) * -turn.sign() + leaving.unit() * growth

  // One step of Newton's method then moves the three points as little as it can.
  tip = first - second
  scale = excess / max(first.squared() + tip.squared() + second.squared(), 0.1)
  nudge(edit ring, before(ring, i), first * -scale)
  nudge(edit ring, i, tip * scale)
  nudge(edit ring, after(ring, i), second * scale)
}

inline fn swing(arm: Vector) -> Vector { arm.unit().turned_left() / max(arm.length(), 0.1) }

// Slides a point along its longer arm, so that points don't bunch up. Pushing them apart instead
// would add length, and the wire would buckle.
fn even_out(edit ring: [Vector], i: Int) {
  (arriving, leaving) = arms(ring, i)
  longer = if leaving.length() > arriving.length() { leaving } else { arriving }
  nudge(edit ring, i, longer.unit() * ((leaving.length() - arriving.length()) / 4.0))
}

fn keep_in_bounds(edit ring: [Vector], i: Int, rooms: [Room]) {
  for at in [before(ring, i), i, after(ring, i)] {
    inside = inside_park(ring[at], room: edge_room)
    ring[at].x = inside.x.clamp(rooms[at].left, rooms[at].right)
    ring[at].y = inside.y.clamp(rooms[at].floor, rooms[at].roof)
  }
}

inline fn nudge(edit ring: [Vector], i: Int, shift: Vector) {
  ring[i].x += shift.x
  ring[i].y += shift.y
}

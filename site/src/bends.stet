// Rounds the harsh bends of a ring, and leaves the rest of it exactly where it was.
//
// The ring is treated as a stiff wire. Plain smoothing would melt a narrow spike down to a stump,
// and shrink a small loop to nothing, but a wire that's bent too hard springs open instead.
import ./circuit { inside_park, spacing }
import ./vector { Vector }

// A bend whose radius is less than this many meters is harsh.
pub const harsh_radius = 2.5

// A harsh bend is opened this far, which leaves it room to be squashed a little afterward.
const rounded_radius = 3.0

// Each nudge aims wider than it needs to, which lets the wire settle sooner.
const aimed_radius = 3.7

// A tangle that hasn't settled by now is left as it is, so that the page never hangs.
const most_sweeps = 10_000

// The heights that a point has to stay between, in meters.
pub data Headroom { floor: F64 = 0.0, roof: F64 = F64.infinity() }

pub fn rounded(ring: [Vector]) -> List<Vector> {
  rounded_within(ring, List.filled(ring.size, Headroom {}))
}

pub fn rounded_within(take ring: List<Vector>, rooms: [Headroom]) -> List<Vector> {
  var is_due = List.filled_by(ring.size, i => radius_at(ring, i) < harsh_radius)
  for _ in 0..most_sweeps {
    if not is_due.has(true) { break }
    for i in 0..ring.size {
      if not replace(edit is_due[i], false) { continue }
      was_respaced = keep_spacing(edit ring, i)
      if open_bend(edit ring, i) or was_respaced {
        keep_in_bounds(edit ring, i, rooms)
        for near in i - 2..=i + 2 { is_due[near.floor_mod(ring.size)] = true }
      }
    }
  }

  ring
}

// It's infinite where the ring is straight.
pub fn radius_at(ring: [Vector], i: Int) -> F64 {
  (arriving, leaving) = arms(ring, i)
  turn = arriving.turn_to(leaving).abs()
  if turn == 0.0 { F64.infinity() } else { (arriving.length() + leaving.length()) / 2.0 / turn }
}

fn arms(ring: [Vector], i: Int) -> (Vector, Vector) {
  (ring[i] - ring[(i - 1).floor_mod(ring.size)], ring[(i + 1) % ring.size] - ring[i])
}

// Swings both arms of a tight bend outward a little. Returns whether it had to.
fn open_bend(edit ring: [Vector], i: Int) -> Bool {
  if radius_at(ring, i) >= rounded_radius { return false }

  (arriving, leaving) = arms(ring, i)
  turn = arriving.turn_to(leaving)
  arm = (arriving.length() + leaving.length()) / 2.0
  excess = min(turn.abs() - arm / aimed_radius, 0.5)

  // These are the changes to the arms that open the bend fastest. Each swings out, and grows a
  // little, since a tiny loop hasn't enough track in it to be round.
  first = swing(arriving) * turn.sign() + arriving.unit() / (2.0 * aimed_radius)
  second = swing(leaving) * -turn.sign() + leaving.unit() / (2.0 * aimed_radius)

  // One step of Newton's method then moves the three points as little as it can.
  moves = [first * -1.0, first - second, second]
  scale = excess / moves.sum(move => move.length() * move.length())
  for step, move in moves { nudge(edit ring, i - 1 + step, move * scale) }
  true
}

fn swing(arm: Vector) -> Vector { arm.unit().turned_left() / max(arm.length(), 0.1) }

// Stops a point from bunching up with the next, or drifting from it. Returns whether it had to.
fn keep_spacing(edit ring: [Vector], i: Int) -> Bool {
  (_, step) = arms(ring, i)
  if 0.5 * spacing <= step.length() <= 2.0 * spacing { return false }

  direction = if step.length() == 0.0 { Vector { x: 1.0 } } else { step.unit() }
  slack = step.length() - step.length().clamp(0.6 * spacing, 1.8 * spacing)
  nudge(edit ring, i, direction * (slack / 2.0))
  nudge(edit ring, i + 1, direction * (-slack / 2.0))
  true
}

fn keep_in_bounds(edit ring: [Vector], i: Int, rooms: [Headroom]) {
  bend = [(i - 1).floor_mod(ring.size), i, (i + 1) % ring.size]

  // The park's edge pushes the whole bend back, since stopping just one arm would close it again.
  for at in bend {
    back = inside_park(ring[at]) - ring[at]
    for other in bend { nudge(edit ring, other, back) }
  }

  for at in bend {
    ring[at].y = ring[at].y.clamp(rooms[at].floor, rooms[at].roof)
  }
}

fn nudge(edit ring: [Vector], i: Int, shift: Vector) {
  at = i.floor_mod(ring.size)
  ring[at] = ring[at] + shift
}

// Rounds the harsh bends of a ring, and leaves the rest of it exactly where it was.
//
// The ring is treated as a stiff wire. Plain smoothing would melt a narrow spike down to a stump,
// and shrink a small loop to nothing, but a wire that's bent too hard springs open instead.
import ./circuit { inside_park, spacing }
import ./vector { Vector }

// A bend whose radius is less than this many meters is harsh.
pub const harsh_radius = 2.5

// Aiming past the least that will do lets the wire settle sooner.
const rounded_radius = 3.2

// A tangle that hasn't settled by now is left as it is, so that the page never hangs.
const most_sweeps = 2000

pub fn rounded(take ring: List<Vector>) -> List<Vector> {
  var is_due = List.filled(ring.size, true)
  for _ in 0..most_sweeps {
    if not is_due.has(true) { break }
    for i in 0..ring.size {
      if not replace(edit is_due[i], false) { continue }
      was_respaced = keep_spacing(edit ring, i)
      if open_bend(edit ring, i) or was_respaced {
        for near in i - 2..=i + 2 { is_due[near.floor_mod(ring.size)] = true }
      }
    }
  }

  ring
}

// It's infinite where the ring is straight.
pub fn radius_at(ring: [Vector], i: Int) -> F64 {
  (arriving, leaving) = arms(ring, i)
  turn = arriving.turn_to(leaving).abs()
  if turn == 0.0 { F64.infinity() } else { (arriving.length() + leaving.length()) / 2.0 / turn }
}

fn arms(ring: [Vector], i: Int) -> (Vector, Vector) {
  (ring[i] - ring[(i - 1).floor_mod(ring.size)], ring[(i + 1) % ring.size] - ring[i])
}

// Swings both arms of a harsh bend outward a little. Returns whether it was harsh.
fn open_bend(edit ring: [Vector], i: Int) -> Bool {
  if radius_at(ring, i) >= harsh_radius { return false }

  (arriving, leaving) = arms(ring, i)
  turn = arriving.turn_to(leaving)
  arm = (arriving.length() + leaving.length()) / 2.0
  excess = min(turn.abs() - arm / rounded_radius, 0.5)

  // A bend opens by six times this angle, since its tip moves in as its arms move out.
  push = excess.copysign(turn) * arm / 6.0
  (first, second) = (arriving.unit().turned_left() * push, leaving.unit().turned_left() * push)
  nudge(edit ring, i, first + second)

  // The arms grow a little too, since a tiny loop hasn't enough track in it to be round.
  growth = push.abs() / 3.0
  nudge(edit ring, i - 1, arriving.unit() * -growth - first)
  nudge(edit ring, i + 1, leaving.unit() * growth - second)
  true
}

// Stops a point from bunching up with the next, or drifting from it. Returns whether it had to.
fn keep_spacing(edit ring: [Vector], i: Int) -> Bool {
  (_, step) = arms(ring, i)
  if 0.5 * spacing <= step.length() <= 2.0 * spacing { return false }

  direction = if step.length() == 0.0 { Vector { x: 1.0 } } else { step.unit() }
  slack = step.length() - step.length().clamp(0.6 * spacing, 1.8 * spacing)
  nudge(edit ring, i, direction * (slack / 2.0))
  nudge(edit ring, i + 1, direction * (-slack / 2.0))
  true
}

fn nudge(edit ring: [Vector], i: Int, shift: Vector) {
  at = i.floor_mod(ring.size)
  ring[at] = inside_park(ring[at] + shift)
}

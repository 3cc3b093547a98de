// Measures the bends of a ring, and says which are harsh. A *turn* is the angle at one point, and a
// bend's *arms* are the steps to and from that point.
import math { pi }
import ./vector { Vector }

// A bend whose radius is less than this many meters is harsh.
const harsh_radius = 2.5

// A harsh bend is opened this far, which leaves it room to be squashed a little afterward.
pub const rounded_radius = 3.0

// A turn of more than this many radians, or 54°, is a corner, which is worse than any harsh bend.
const sharp_turn = 0.95

// Points that are closer than this many meters are bunched.
const least_arm = 0.15

// Long arms would make a sharp corner measure as a wide bend, so none counts for more than this
// many meters. A turn of 53° at one point is then harsh, however long they are.
pub const longest_arm = 2.3

// Raising guards against long arms more strictly. It gets no credit for stretching a bend's two
// arms past this many meters in all, or past what they were. `longest_arm` has to be lenient, since
// it judges all track and whatever fails it is rounded. But no rounding comes after raising, which
// by that measure could stretch a gentle bend into a turn of 52° and leave it.
const widest_span = 2.4

// A bend that only moves may still measure this much tighter, since floats aren't exact.
const noise = 0.000_001

// These two have a mark for each point of the ring.
pub fn harsh_bends(ring: [Vector]) -> List<Bool> {
  List.filled_by(ring.size, i => felt_radius(ring, i) < harsh_radius)
}

pub fn corners(ring: [Vector]) -> List<Bool> {
  List.filled_by(ring.size, i => turn_at(ring, i).abs() > sharp_turn)
}

// How many meters the tightest bend's radius is short by, which is 0 if no bend is harsh.
pub fn harshness(ring: [Vector]) -> F64 { max(0.0, harsh_radius - least_radius(ring)) }

// Whether raising has made a bend harsh or a corner, or made one worse. Each is three points.
pub fn is_pinched(was: [Vector], raised: [Vector]) -> Bool {
  stretch = max(1.0, span(raised) / max(widest_span, span(was)))
  radius_at(raised, 1) / stretch < min(harsh_radius, radius_at(was, 1) - noise)
    or turn_at(raised, 1).abs() > max(sharp_turn, turn_at(was, 1).abs() + noise)
}

fn span(bend: [Vector]) -> F64 { bend[0].distance(bend[1]) + bend[1].distance(bend[2]) }

pub fn least_radius(ring: [Vector]) -> F64 {
  List.filled_by(ring.size, i => felt_radius(ring, i)).min() else F64.infinity()
}

// The radius by which a bend is judged, which is less than its true one if its arms are long.
pub fn felt_radius(ring: [Vector], i: Int) -> F64 { radius_at(ring, i, longest: longest_arm) }

// It's infinite where the ring is straight. No arm counts as longer than `longest`.
pub fn radius_at(ring: [Vector], i: Int, longest: F64 = F64.infinity()) -> F64 {
  (arriving, leaving) = arms(ring, i)
  turn = arriving.turn_to(leaving).abs()
  arm = min((arriving.length() + leaving.length()) / 2.0, longest)
  radius = if turn == 0.0 { F64.infinity() } else { arm / turn }

  // Bunched points could hide a turn, or gain one when they're rounded to whole millimeters.
  // So they count as a tight bend, and the more so the closer they are.
  shortest = min(arriving.length(), leaving.length())
  if shortest < least_arm { min(radius, rounded_radius * shortest / least_arm) } else { radius }
}

// It's positive for a turn to the left.
pub fn turn_at(ring: [Vector], i: Int) -> F64 {
  (arriving, leaving) = arms(ring, i)
  arriving.turn_to(leaving)
}

// Whether the ring turns more than halfway round near here. Cutting would only shrink such a loop.
pub fn is_loop(ring: [Vector], i: Int) -> Bool {
  var turn = 0.0
  for near in i - 6..=i + 6 { turn += turn_at(ring, near.floor_mod(ring.size)) }
  turn.abs() > pi
}

pub inline fn arms(ring: [Vector], i: Int) -> (Vector, Vector) {
  (ring[i] - ring[before(ring, i)], ring[after(ring, i)] - ring[i])
}

// The mean length of the two arms.
pub fn arm_at(ring: [Vector], i: Int) -> F64 {
  (arriving, leaving) = arms(ring, i)
  (arriving.length() + leaving.length()) / 2.0
}

pub fn before(ring: [Vector], i: Int) -> Int {
  if i == 0 { ring.size - 1 } else { i - 1 }
}

pub fn after(ring: [Vector], i: Int) -> Int {
  if i == ring.size - 1 { 0 } else { i + 1 }
}

// How far along the track from a harsh bend rounding may move anything.
import ./bends { harsh_bends }
import ./energy { Point }
import ./vector { Vector }

// In points, which are about a meter apart. A spike needs most of this to open into a loop.
const reach = 15

// Marks the points of a ring that are at a harsh bend, or near one.
pub fn near_harsh_bends(ring: [Vector]) -> List<Bool> {
  is_harsh = harsh_bends(ring)
  List.filled_by(ring.size, i => is_in_reach(is_harsh, i))
}

fn is_in_reach(is_harsh: [Bool], i: Int) -> Bool {
  require not is_harsh.is_empty()
  claim result == any near in i - 15..=i + 15 { is_harsh[near.floor_mod(is_harsh.size)] }

  for near in i - reach..=i + reach {
    if is_harsh[near.floor_mod(is_harsh.size)] { return true }
  }

  false
}

// Every point that isn't loose is exactly where it was.
pub spec fn moves_only(is_loose: [Bool], line: [Point], before: [Point]) -> Bool {
  line.size == before.size
    and is_loose.size == line.size
    and every i, point in line { is_loose[i] or point == before[i] }
}

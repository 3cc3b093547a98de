// Scores an attempt at mending, so that the best of several can be chosen.
import math { tau }
import ./attempt { Attempt }
import ./bends { harsh_bends, harshness, turn_at }
import ./meters { place_of, ring_of }
import ./outline { Outline }
import ./vector { Vector }

// A knot that's moved by more than this many meters has sprawled.
const tidy_move = 5.0

// A lap of more points than this is more than one knot, however harsh it is.
const longest_knot = 100

// Less is better, and each field matters more than the next.
pub data Faults {
  has_new_loop: Bool,
  // How much too tight the tightest bend is, and how much too far any point moved, in meters.
  kink: F64,
  sprawl: F64,
}

pub Faults is Ordered

pub fn Faults.new(attempt: Attempt) -> Faults {
  (ring, drawn) = (attempt.ring(), attempt.shape.drawn)
  var farthest = 0.0
  for i, point in attempt.laid.line {
    farthest = max(farthest, place_of(point).distance(place_of(drawn[i])))
  }

  Faults {
    has_new_loop: not is_all_knot(attempt.shape) and has_new_loop(ring, ring_of(drawn)),
    kink: harshness(ring),
    sprawl: max(0.0, farthest - tidy_move),
  }
}

// Whether a stretch that was drawn with no harsh bend has gained or lost most of a full turn.
fn has_new_loop(ring: [Vector], drawn: [Vector]) -> Bool {
  was_harsh = harsh_bends(drawn)
  first = was_harsh.find(true) else 0
  var gained = 0.0, least = 0.0, most = 0.0
  for step in first..first + ring.size {
    i = step % ring.size
    gained += turn_at(ring, i) - turn_at(drawn, i)
    if was_harsh[i] { (least, most) = (gained, gained) }
    (least, most) = (min(least, gained), max(most, gained))
    if most - least > 0.75 * tau { return true }
  }

  false
}

// A short stroke or a small tangle has no smooth stretch to keep.
pub fn is_all_knot(shape: Outline) -> Bool {
  shape.line.size <= longest_knot and not shape.is_near_harsh.has(false)
}

// A hill's way up, on a track whose high hills have been lowered.
import ./hills { Hill }
import ./track { Rail }

// A brake is this many rails long, if there's room.
const brake_rails = 7

// The car coasts the last third of a braked climb, or this many millimeters of a tall one.
const coasted = 3300

// The top is the hill's highest rail, and the foot is the lowest one before it. The crest comes
// after the top if the hill slopes down gently.
pub data Climb { foot: Size, top: Size, rise: Int }

pub fn Climb.new(rails: [Rail], hill: Hill) -> Climb {
  require hill.from < hill.crest < rails.size
  claim hill.from <= result.foot < result.top <= hill.crest
  claim result.rise == rails[result.top].point.height - rails[result.foot].point.height
  claim every i in hill.from + 1..=hill.crest {
    rails[i].point.height <= rails[result.top].point.height
  }

  claim every i in hill.from..result.top {
    rails[i].point.height >= rails[result.foot].point.height
  }

  var top: Size = hill.from + 1
  for i in hill.from + 1..=hill.crest {
    if rails[i].point.height > rails[top].point.height { top = i }
  }

  var foot = hill.from
  for i in hill.from..top {
    if rails[i].point.height <= rails[foot].point.height { foot = i }
  }

  Climb { foot, top, rise: rails[top].point.height - rails[foot].point.height }
}

// The first and last rails of a brake. It's as long as it can be without crossing a wobble, and
// even a short climb leaves the car a rail or two to coast.
pub fn Climb.place_for_brake(self, rails: [Rail]) -> (Size, Size) {
  require @foot < @top < rails.size
  claim @foot <= result.0 < result.1 <= @top

  level = rails[@top].point.height - min(coasted, @rise / 3)
  var best: (Size, Size) = (@foot, @foot + 1), best_fit = (0, 0), from = @foot
  for to in @foot + 1..=@top - min(2, (@top - @foot) / 2) {
    is_rising = rails[to].point.height > rails[to - 1].point.height
    from = if is_rising { max(from, to - brake_rails) } else { to }
    fit = (to - from, -(rails[to].point.height - level).abs())
    if fit > best_fit { (best, best_fit) = ((from, to), fit) }
  }

  best
}

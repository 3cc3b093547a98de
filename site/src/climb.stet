// A hill's way up, on a track whose high hills have been lowered.
import ./hills { Hill }
import ./track { Rail }

// The top is the hill's highest rail, and the foot is the lowest one before it. The crest comes
// after the top if the hill slopes down gently.
pub data Climb { foot: Size, top: Size, rise: Int }

pub fn Climb.new(rails: [Rail], hill: Hill) -> Climb {
  require hill.from < hill.crest < rails.size

  var top: Size = hill.from + 1
  for i in hill.from + 1..=hill.crest {
    if rails[i].point.height > rails[top].point.height { top = i }
  }

  var foot = hill.from
  for i in hill.from..top {
    if rails[i].point.height <= rails[foot].point.height { foot = i }
  }

  Climb { foot, top, rise: rails[top].point.height - rails[foot].point.height }
}

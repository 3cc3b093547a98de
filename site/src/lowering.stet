// Suggests how far to lower each point, so that a lowered hill keeps its shape.
//
// This is only about looks. The track takes a suggestion as far as the rules allow, and no further.
import ./energy { Point }
import ./hills { Hill }

// A slope may lose or gain this much of its height before the valley at its foot has to move too.
const give_percent = 35

pub fn suggested_drops(line: [Point], effort: [Int], hills: [Hill], limit: Size) -> List<Int> {
  claim result.size == line.size

  var drops = List.filled(line.size, 0)
  for hill in hills {
    if hill.fix(limit) == :lower { drops[hill.crest] = hill.needed }
  }

  for k in 1..hills.size {
    valley = hills[k].from
    room = max(0, line[valley].height - line[0].height)
    drops[valley] =
      min(room, valley_drop(drops, effort, hills[k - 1].crest, valley, hills[k].crest))
  }

  for hill in hills {
    blend(edit drops, effort, hill.from, hill.crest)
    blend(edit drops, effort, hill.crest, hill.to)
  }

  drops
}

// A valley goes down with the crests beside it, rather than let either slope be squashed flat.
fn valley_drop(drops: [Int], effort: [Int], before: Size, valley: Size, after: Size) -> Int {
  var unsquashed = 0, unstretched = Int.max_value()
  for crest in [before, after] {
    give = (effort[crest] - effort[valley]) * give_percent / 100
    unsquashed = max(unsquashed, drops[crest] - give)
    unstretched = min(unstretched, drops[crest] + give)
  }

  if unsquashed <= unstretched { unsquashed } else { (unsquashed + unstretched) / 2 }
}

// Fills in the drops along a slope in proportion to height, which scales it and leaves no kink.
fn blend(edit drops: [Int], effort: [Int], from: Size, to: Size) {
  (first, last) = (drops[from], drops[to])
  rise = effort[to] - effort[from]
  if rise == 0 { return }
  for i in from + 1..to {
    scaled = first + (last - first) * (effort[i] - effort[from]) / rise
    drops[i] = scaled.clamp(min(first, last), max(first, last))
  }
}

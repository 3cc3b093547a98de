// Finds how far to lift each rail of a hill, so that it keeps its shape and no bend turns harsh.
//
// The hill goes up in one piece from its top to its crest, and its two slopes stretch to follow.
import ./bends { is_pinched }
import ./budget
import ./climb { Climb }
import ./energy { Point }
import ./hills { Hill }
import ./lowering { gives }
import ./meters { meters, ring_of }
import ./vector { Vector }

// After each try, the steps beside a pinched bend keep this share of their give.
const stiffening = 0.7
const most_tries = 200

// Gives a lift for each rail from `hill.from` to `hill.to`, or none if every try pinches a bend.
pub fn lifts_for(lap: [Point], hill: Hill, way_up: Climb, amount: Size) -> List<Int>? {
  require hill.from <= way_up.foot < way_up.top <= hill.crest <= hill.to < lap.size
  claim if result is some(lifts) { are_lifts_for(lifts, hill, amount) }

  // Only the steps that go the way of their slope may stretch, so a wobble isn't made deeper.
  var give = gives(lap)
  for i in hill.from..hill.to {
    rise = lap[i + 1].height - lap[i].height
    if i < way_up.foot or (if i < hill.crest { rise < 0 } else { rise > 0 }) { give[i] = 0.0 }
  }

  ring = ring_of(lap)
  for _ in 0..min(most_tries, budget.raising / lap.size) {
    lifts = ramp(amount, give[hill.from..way_up.top])
      + List.filled(hill.crest - way_up.top + 1, Int(amount))
      + ramp(amount, give[hill.crest..hill.to].reversed()).reversed()
    pinched = pinched_bends(ring, hill.from, lifts)
    if pinched.is_empty() { return lifts }
    for i in hill.from..hill.to {
      if pinched.has(i) or pinched.has(i + 1) { give[i] *= stiffening }
    }
  }

  none
}

// The crest goes up by the whole amount, and nothing by more. The hill's two ends stay where they
// are, unless it ends at its crest.
pub spec fn are_lifts_for(lifts: [Int], hill: Hill, amount: Int) -> Bool {
  lifts.size == hill.to - hill.from + 1
    and lifts[hill.crest - hill.from] == amount
    and every lift in lifts { 0 <= lift <= amount }
    and lifts[0] == 0
    and (hill.crest == hill.to or lifts[lifts.size - 1] == 0)
}

// The lift at the start of each step up a slope. The steps share the amount by what each can give.
fn ramp(amount: Size, give: [F64]) -> List<Int> {
  claim result.size == give.size and every lift in result { 0 <= lift <= amount }
  claim result.size == 0 or result[0] == 0

  total = give.sum()
  var lifts = List<Int>(), lift = 0, passed = 0.0
  for step in give {
    lifts.push(lift)
    passed += step
    if passed > 0.0 {
      lift = (F64(amount) * passed / total).round().to_int_clamped(0, amount)
    }
  }

  lifts
}

// The rails whose bends would be made harsh, or harsher, by lifting those from `first` on.
fn pinched_bends(ring: [Vector], first: Int, lifts: [Int]) -> Set<Int> {
  var pinched = Set<Int>()
  for rail in first..=first + lifts.size {
    before = List.filled_by(3, i => ring[(rail - 1 + i).floor_mod(ring.size)])
    after = List.filled_by(3, i => {
      lift = lifts.get((rail - 1 + i - first).floor_mod(ring.size)) else 0
      before[i] + Vector { y: meters(lift) }
    })

    if is_pinched(before, after) { pinched.add(rail) }
  }

  pinched
}

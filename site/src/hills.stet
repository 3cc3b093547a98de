// Divides a line into hills, and decides what each one needs.
import ./energy { crawl }

// A dip that's shallower than this is a wobble of the pen, and doesn't part two hills.
const least_dip = 1500

pub type Fix = leave | lower | chain

// A hill has the points after `from`, up to and including `to`.
pub data Hill {
  from: Size,
  crest: Size,
  to: Size,
  // How far the crest would have to come down for the car to crawl over it. It's negative if the
  // car has more than enough.
  needed: Int,
}

pub fn Hill.fix(self, limit: Size) -> Fix {
  if @needed <= 0 { :leave } else if @needed <= limit { :lower } else { :chain }
}

// Follows the car's energy from hill to hill, starting with `launch`.
pub fn survey(heights: [Int], effort: [Int], launch: Int, limit: Size) -> List<Hill> {
  require effort.size >= 2 and heights.size == effort.size
  claim is_survey(result, effort, launch, limit)
  claim are_chains_needed(result, effort, launch, limit)
  claim every hill in result { has_no_dip(heights, hill.from, hill.to) }

  var hills = List<Hill>(), given = launch
  var from: Size = 0
  while from < effort.size - 1 {
    invariant if hills.is_empty() {
      from == 0 and given == launch
    } else {
      hills[0].given_before(effort) == launch
        and given == hills[hills.size - 1].given_after(effort, limit)
    }

    invariant is_out_of_reach(given - crawl + 1, hills, effort, launch, limit)

    // A hill ends at the next dip, or sooner if a long, level run starts to slow the car again.
    dip = next_valley(heights, from)
    to = next_valley(effort[..=dip], from)
    crest = highest(effort, from, to)
    hill = Hill { from, crest, to, needed: effort[crest] + crawl - given }
    if hill.fix(limit) == :chain { given += hill.needed }
    hills.push(hill)
    from = to
  }

  hills
}

// The first of these hills whose chain a line with other efforts could do without.
pub fn needless_chain(hills: [Hill], effort: [Int], launch: Int, limit: Size) -> Hill? {
  proved require every hill in hills { hill.from < hill.to < effort.size }
  claim if result is none { are_chains_needed(hills, effort, launch, limit) }

  var given = launch
  for hill in hills {
    if hill.fix(limit) != :chain { continue }
    needed = effort[highest(effort, hill.from, hill.to)] + crawl - given
    if needed <= limit { return hill }
    given += needed
  }

  none
}

// The bottom of the next real dip, or else the end of the line.
fn next_valley(levels: [Int], from: Size) -> Size {
  require from < levels.size - 1
  claim from < result < levels.size
  claim has_no_dip(levels, from, result)

  var top = levels[from]
  var bottom: Size = from + 1
  for i in from + 1..levels.size {
    invariant has_no_dip(levels, from, i - 1) and every j in from..i { levels[j] <= top }
    invariant every low in from..i {
      every before in from..low {
        if levels[before] - levels[low] >= least_dip { levels[bottom] <= levels[low] }
      }
    }

    if min(top, levels[i]) - levels[bottom] >= least_dip { return bottom }
    if levels[i] > top or levels[i] < levels[bottom] { bottom = i }
    top = max(top, levels[i])
  }

  levels.size - 1
}

fn highest(effort: [Int], from: Size, to: Size) -> Size {
  require from < to < effort.size
  claim from < result <= to
  claim every i in from + 1..=to { effort[i] <= effort[result] }

  var best: Size = from + 1
  for i in from + 1..=to {
    if effort[i] > effort[best] { best = i }
  }

  best
}

// The energy that the car has been given when it comes to this hill, and when it leaves.
pub spec fn Hill.given_before(self, effort: [Int]) -> Int { effort[@crest] + crawl - @needed }

pub spec fn Hill.given_after(self, effort: [Int], limit: Size) -> Int {
  @given_before(effort) + (if @needed > limit { @needed } else { 0 })
}

pub spec fn Hill.has_true_crest(self, effort: [Int]) -> Bool {
  @from < @crest <= @to < effort.size and every i in @from + 1..=@to { effort[i] <= effort[@crest] }
}

// No point from `from` to `to` is 1.5 m below both an earlier one and a later one.
pub spec fn has_no_dip(levels: [Int], from: Size, to: Int) -> Bool {
  to < levels.size and every after in from..=to {
    every low in from..after {
      every before in from..low { min(levels[before], levels[after]) - levels[low] < 1500 }
    }
  }
}

// The hills cover the whole line, and each takes up the place and the energy that the last left.
pub spec fn is_survey(hills: [Hill], effort: [Int], launch: Int, limit: Size) -> Bool {
  hills.size > 0
    and every hill in hills { hill.has_true_crest(effort) }
    and every later in 0..hills.size {
      every earlier in 0..later { hills[earlier].to <= hills[later].from }
    }
    and hills[0].from == 0
    and hills[0].given_before(effort) == launch
    and hills[hills.size - 1].to == effort.size - 1
    and every k in 1..hills.size {
      hills[k].from == hills[k - 1].to
        and hills[k].given_before(effort) == hills[k - 1].given_after(effort, limit)
    }
}

// Each chained hill has a point that's too high by more than the limit, judging by these efforts.
pub spec fn are_chains_needed(hills: [Hill], effort: [Int], launch: Int, limit: Size) -> Bool {
  every k, hill in hills {
    if hill.needed > limit {
      any i in hill.from + 1..=hill.to {
        i < effort.size and is_out_of_reach(effort[i] - limit, hills[..k], effort, launch, limit)
      }
    }
  }
}

// Neither the station's push nor a chain on an earlier hill gets the car up to this level.
spec fn is_out_of_reach(
  level: Int,
  earlier: [Hill],
  effort: [Int],
  launch: Int,
  limit: Size,
) -> Bool {
  level + crawl > launch and every hill in earlier {
    if hill.needed > limit {
      every i in hill.from + 1..=hill.to { i < effort.size and level > effort[i] }
    }
  }
}

// Whether this point is between a lowered crest and the crest, or the station, on either side.
pub spec fn is_beside_lowered_crest(i: Int, hills: [Hill], limit: Size) -> Bool {
  any k in 0..hills.size { takes_down(hills, k, i, limit) }
}

spec fn takes_down(hills: [Hill], k: Int, i: Int, limit: Size) -> Bool {
  0 <= k < hills.size
    and 0 < hills[k].needed <= limit
    and i >= (if k == 0 { hills[k].from } else { hills[k - 1].crest })
    and i <= (if k == hills.size - 1 { hills[k].to } else { hills[k + 1].crest })
}

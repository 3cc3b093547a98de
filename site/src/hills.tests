import ./coaster { coaster_of }
import ./drawings { sketch_of }

// With this much, the car crawls over a crest whose effort is 10 m.
const launch = 10_000 + crawl

// Without friction, a point's effort is its height.
fn hills_of(effort: [Int], limit: Size) -> List<Hill> { survey(effort, effort, launch, limit) }

fn fixes(effort: [Int], limit: Size) -> List<Fix> {
  hills_of(effort, limit).map(hill => hill.fix(limit))
}

test "a hill gets a chain only if it needs more than the limit" {
  expect fixes([0, 10_000, 0], 5000) == [:leave]
  expect fixes([0, 10_001, 0], 5000) == [:lower]
  expect fixes([0, 15_000, 0], 5000) == [:lower]
  expect fixes([0, 15_001, 0], 5000) == [:chain]
  expect fixes([0, 10_001, 0], 0) == [:chain]
}

test "a chain helps with the hills after it, and lowering doesn't" {
  hills = hills_of([0, 13_000, 0, 30_000, 5000, 32_000, 0, 20_000, 0], 5000)
  expect hills == [
    Hill { from: 0, crest: 1, to: 2, needed: 3000 },
    Hill { from: 2, crest: 3, to: 4, needed: 20_000 },
    Hill { from: 4, crest: 5, to: 6, needed: 2000 },
    Hill { from: 6, crest: 7, to: 8, needed: -10_000 },
  ]
}

test "a wobble on the way up, on top or on the way down doesn't make another hill" {
  wobbly = [0, 6000, 5500, 12_000, 11_000, 12_500, 7000, 7500, 0]
  expect hills_of(wobbly, 5000) == [Hill { from: 0, crest: 5, to: 8, needed: 2500 }]
}

test "a level line is one hill, which needs nothing" { expect fixes([0, 0, 0, 0], 0) == [:leave] }

test "a dip of 1.5 m parts two hills, and one that's a millimeter shallower doesn't" {
  expect fixes([0, 12_000, 10_500, 30_000, 0], 5000) == [:lower, :chain]
  expect fixes([0, 12_000, 10_501, 30_000, 0], 5000) == [:chain]
  expect fixes([0, 30_000, 10_500, 12_000, 0], 5000) == [:chain, :leave]
  expect fixes([0, 30_000, 10_501, 12_000, 0], 5000) == [:chain]
}

test "a dip parts two hills even if friction hides it from the car" {
  hills = survey([0, 12_000, 10_500, 30_000, 0], [0, 12_000, 13_000, 33_000, 4000], launch, 5000)
  expect hills.map(hill => (hill.to, hill.needed)) == [(2, 3000), (4, 23_000)]
}

test "a long shelf on the way down is a hill of its own, since the car has to get across it" {
  hills = survey([0, 12_000, 8000, 8000, 0], [0, 12_000, 8000, 11_000, 3000], launch, 5000)
  expect hills.map(hill => (hill.crest, hill.needed)) == [(1, 2000), (3, 1000)]
}

// With so few heights, ties and dips of exactly 1.5 m are common.
type HalfMeters = Int where 0 <= it <= 8
type Profile = List<HalfMeters> where 2 <= it.size <= 40

// How deep water would stand at this point.
fn depth(effort: [Int], at: Int) -> Int {
  min(effort[..=at].max() else 0, effort[at..].max() else 0) - effort[at]
}

// If two hills were taken for one, the smaller could get a chain and keep every claim true.
test "hills are parted at every real dip, and nowhere else" (profile: Profile) {
  effort = profile.map(height => height * 500)
  hills = hills_of(effort, 0)
  for k, hill in hills {
    own = effort[hill.from..=hill.to]
    for at in 0..own.size { expect depth(own, at) < 1500 }
    if hills.get(k + 1) is some(next) {
      expect depth(effort[hill.from..=next.to], own.size - 1) >= 1500
    }
  }
}

test "a long, gentle dip parts a hill that can be lowered from one that needs a chain" {
  // The first hill is about 6 m too high. The car gains speed on the way to a dip at 26 m, and
  // loses it on the way to one at 28 m.
  drawing = sketch_of([
    (50, 5), (10, 7), (6, 20), (12, 30), (20, 31), (85, each(26, 28)), (100, 55), (108, 55),
    (114, 10), (50, 5),
  ])
  rails = coaster_of(drawing, 10).laid.rails
  first_hill = rails.filter(rail => rail.point.x < 80_000)
  expect not first_hill.any(rail => rail.is_chained)
  expect first_hill.all(rail => rail.point.height < 26_000) and rails.any(rail => rail.is_chained)
}

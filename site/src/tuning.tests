// A track through these heights in millimeters, straight up and down, so that there's no friction.
// Until it meets a chain, the car could crawl over 8,940 mm.
fn shaft(heights: [Int], limit: Size = 0) -> Track {
  Track(([0] + heights + [0]).map(height => Point { x: 0, height }), limit)
}

fn verdicts(tuned: Tuned) -> List<Verdict> { tuned.crests.map(crest => crest.verdict) }

test "a hill that climbs less than 1.5 m is skipped, unless it's too high" {
  expect verdicts(Tuned(shaft([1499]))) == [:skipped]
  expect verdicts(Tuned(shaft([1500]))) == [:left]

  // The chain leaves 2 m to spare on this shelf, and crossing it takes 3 m.
  places = [(0, 0), (0, 30), (0, 28), (48, 28), (48, 0), (0, 0)]
  tuned = Tuned(Track(places.map(((x, height)) => Point { x: x * 1000, height: height * 1000 }), 0))
  expect verdicts(tuned) == [:too_high, :too_high, :skipped]
  expect (tuned.close_calls(), tuned.hill_count()) == (2, 2)
}

test "a hill that was drawn just right is a close call" {
  tuned = Tuned(shaft([8940, 0, 8939, 0, 8941]))
  expect verdicts(tuned) == [:left, :left, :too_high]
  expect (tuned.close_calls(), tuned.hill_count()) == (2, 3)
}

fn spares(tuned: Tuned) -> List<Int> { tuned.rails.map(rail => rail.spare) }

test "a brake takes off exactly the excess, and counts toward the hills after it" {
  tuned = Tuned(shaft([6940, 0, 3940, 0, 3940]), is_on: true)
  expect verdicts(tuned) == [
    :braked(Brake { from: 0, to: 1, excess: 2000 }),
    :braked(Brake { from: 2, to: 3, excess: 3000 }),
    :left,
  ]
  expect spares(tuned) == [9000, 60, 7000, 60, 4000, 60, 4000]
  expect tuned.close_calls() == 3
}

test "a hill gets no brake if anything after it needs the speed" {
  // These are a millimeter higher, lowered, and chained.
  laid = shaft([5000, 0, each(5001, 9000, 20_000)], limit: each(0, 100))
  expect verdicts(Tuned(laid, is_on: true))[0] == :left

  // A bump that's too slight to count still has to be crossed.
  bump = Tuned(shaft([5000, 3500, 5000, 3600, 5001]), is_on: true)
  expect verdicts(bump)[0] == :left
}

test "a brake is several meters long, and the car coasts the last of the climb" {
  ramp = List.filled_by(30, i => (i + 1) * 1000)
  tuned = Tuned(shaft([40_000, 0] + ramp), is_on: true)
  expect verdicts(tuned)[1] == :braked(Brake { from: 21, to: 28, excess: 10_000 })
  expect spares(tuned)[21] == 21_060 and spares(tuned)[28..=32] == [4060, 3060, 2060, 1060, 60]

  short = Tuned(shaft(ramp[..4]), is_on: true)
  expect verdicts(short) == [:braked(Brake { from: 0, to: 2, excess: 4940 })]
}

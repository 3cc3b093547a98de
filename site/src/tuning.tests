// A track through these heights in millimeters, straight up and down, so that there's no friction.
// Until it meets a chain, the car could crawl over 8,940 mm.
fn shaft(heights: [Int], limit: Size = 0) -> Track {
  Track(([0] + heights + [0]).map(height => Point { x: 0, height }), limit)
}

fn verdicts(tuned: Tuned) -> List<Verdict> { tuned.crests.map(crest => crest.verdict) }

test "a hill that climbs less than 1.5 m is skipped, unless it's too high" {
  expect verdicts(Tuned(shaft([1499]))) == [:skipped]
  expect verdicts(Tuned(shaft([1500]))) == [:left]

  // The chain leaves 2 m to spare on this shelf, and crossing it takes 3 m.
  places = [(0, 0), (0, 30), (0, 28), (48, 28), (48, 0), (0, 0)]
  tuned = Tuned(Track(places.map(((x, height)) => Point { x: x * 1000, height: height * 1000 }), 0))
  expect verdicts(tuned) == [:too_high, :too_high, :skipped]
  expect (tuned.close_calls(), tuned.hill_count()) == (2, 2)
}

test "a hill that was drawn just right is a close call" {
  tuned = Tuned(shaft([8940, 0, 8939, 0, 8941]))
  expect verdicts(tuned) == [:left, :left, :too_high]
  expect (tuned.close_calls(), tuned.hill_count()) == (2, 3)
}

import ./coaster { coaster_of }
import ./drawings { mountain_range, rough_shed, sketch_of }
import ./link { Limit }
import ./samples { doodle }
import ./sketch { Dot, Sketch }

// A track through these heights in millimeters, straight up and down, so that there's no friction.
// Until it meets a chain, the car could crawl over 8,940 mm.
fn shaft(heights: [Int], limit: Size = 0) -> Track {
  Track(([0] + heights + [0]).map(height => Point { x: 0, height }), limit)
}

fn verdicts(tuned: Tuned) -> List<Verdict> { tuned.crests.map(crest => crest.verdict) }

test "a hill that climbs less than 1.5 m is skipped, unless it's too high" {
  expect verdicts(Tuned(shaft([1499]))) == [:skipped]
  expect verdicts(Tuned(shaft([1500]))) == [:left]

  // The chain leaves 2 m to spare on this shelf, and crossing it takes 3 m.
  places = [(0, 0), (0, 30), (0, 28), (48, 28), (48, 0), (0, 0)]
  tuned = Tuned(Track(places.map(((x, height)) => Point { x: x * 1000, height: height * 1000 }), 0))
  expect verdicts(tuned) == [:too_high, :too_high, :skipped]
  expect (tuned.close_calls(), tuned.hill_count()) == (2, 2)
}

test "a hill that was drawn just right is a close call" {
  tuned = Tuned(shaft([8940, 0, 8939, 0, 8941]))
  expect verdicts(tuned) == [:left, :left, :too_high]
  expect (tuned.close_calls(), tuned.hill_count()) == (2, 3)
}

fn spares(tuned: Tuned) -> List<Int> { tuned.rails.map(rail => rail.spare) }

test "a brake takes off exactly the excess, and counts toward the hills after it" {
  tuned = Tuned(shaft([6940, 0, 3940, 0, 3940]), has_close_calls: true)
  expect verdicts(tuned) == [
    :braked(Brake { from: 0, to: 1, excess: 2000 }),
    :braked(Brake { from: 2, to: 3, excess: 3000 }),
    :left,
  ]
  expect spares(tuned) == [9000, 60, 7000, 60, 4000, 60, 4000]
  expect tuned.close_calls() == 3
}

test "a hill gets no brake if anything after it needs the speed" {
  // These are a millimeter higher, lowered, and chained.
  laid = shaft([5000, 0, each(5001, 9000, 20_000)], limit: each(0, 100))
  expect verdicts(Tuned(laid, has_close_calls: true))[0] == :left

  // A bump that's too slight to count still has to be crossed.
  bump = Tuned(shaft([5000, 3500, 5000, 3600, 5001]), has_close_calls: true)
  expect verdicts(bump)[0] == :left
}

test "a brake is several meters long, and the car coasts the last of the climb" {
  ramp = List.filled_by(30, i => (i + 1) * 1000)
  tuned = Tuned(shaft([40_000, 0] + ramp), has_close_calls: true)
  expect verdicts(tuned)[1] == :braked(Brake { from: 22, to: 29, excess: 10_000 })
  expect spares(tuned)[22] == 20_060 and spares(tuned)[29..=32] == [3060, 2060, 1060, 60]

  short = Tuned(shaft(ramp[..4]), has_close_calls: true)
  expect verdicts(short) == [:braked(Brake { from: 0, to: 2, excess: 4940 })]
}

fn is_raised(laid: Track, k: Int) -> Bool {
  verdicts(Tuned(laid, has_close_calls: true))[k] == :raised
}

test "a hill is raised by no more than the limit or its own climb, and to no more than 63 m" {
  expect is_raised(shaft([6940], limit: 2000), 0) and not is_raised(shaft([6940], limit: 1999), 0)
  expect is_raised(shaft([4470], limit: 9000), 0) and not is_raised(shaft([4469], limit: 9000), 0)
  expect is_raised(shaft([63_000, 0, 60_000], limit: 9000), 1)
  expect not is_raised(shaft([63_001, 0, 60_000], limit: 9000), 1)
}

test "a raised hill costs the next one nothing, and a brake leaves less to raise" {
  laid = shaft([6940, 0, 2940, 0, 1940], limit: 3000)
  tuned = Tuned(laid, has_close_calls: true)
  expect tuned.points().map(point => point.height) == [0, 8940, 0, 2940, 0, 2940, 0]
  expect spares(tuned) == [9000, 60, 9000, 60, 3000, 60, 3000]
  expect Tuned(laid).rails == laid.rails
}

// A plain model of the rules for low hills, which follows the car from rail to rail. It leaves it
// to the code whether a hill has a shape with no harsh bend. It returns how many had none.
fn expect_to_match_model(laid: Track) -> Int {
  tuned = Tuned(laid, has_close_calls: true)
  (line, last) = (laid.points(), laid.rails.size - 1)
  var braked = 0, refused = 0, counted = 0, crawled = 0
  for k, hill in laid.hills {
    levels = line[hill.from..=hill.to].map(point => point.height)
    top = levels[1..].max() else panic("the hill has no rails")
    foot = levels[..=levels[1..].find(top) else 0].min() else panic("the hill has no foot")
    excess = laid.rails[hill.crest].spare - braked - 60
    var spare = 60, can_coast = true
    for i in hill.crest..last {
      spare -= energy.toll(line[i], line[i + 1])
      if spare < 60 { can_coast = false }
    }

    is_skipped = hill.needed <= 0 and (top - foot < 1500 or hill.crest == last)
    is_low = hill.needed <= 0 and not is_skipped and excess > 0
    fits = is_low and excess <= laid.limit and excess <= top - foot and top + excess <= 63_000
    verdict = tuned.crests[k].verdict
    lift = if fits and verdict == :raised { excess } else { 0 }
    if fits and lift == 0 { refused += 1 }
    has_brake = is_low and lift == 0 and can_coast
    expect (verdict == :raised, verdict is :braked(_)) == (lift > 0, has_brake)
    if verdict is :braked(brake) {
      expect brake.excess == excess
      for i in brake.from..brake.to { expect line[i].height < line[i + 1].height }
      expect hill.from <= brake.from and brake.to <= hill.from + (levels.find_last(top) else 0)
      braked += excess
    }

    expect tuned.rails[hill.crest].point.height == line[hill.crest].height + lift
    expect tuned.rails[hill.crest].spare == 60 + (if has_brake { 0 } else { excess - lift })
    if not is_skipped { counted += 1 }
    if not is_skipped and (not is_low or lift > 0 or has_brake) { crawled += 1 }
  }

  expect (tuned.close_calls(), tuned.hill_count()) == (crawled, counted)
  refused
}

test "a scribble's low hills are treated as the model says" (dots: [Dot], limit: Limit) {
  if Sketch(dots).is_big_enough() {
    _ = expect_to_match_model(coaster_of(Sketch(dots), limit).laid)
  }
}

test "hills, loops and roofs are treated as the model says" (seed: u32, limit: Limit) {
  set_time_limit(120s)
  for drawing in [mountain_range(seed), doodle(seed), rough_shed(seed)] {
    _ = expect_to_match_model(coaster_of(drawing, limit).laid)
  }
}

// The model would let the code find every hill too harsh to raise.
test "nearly every hill that has room is raised" {
  set_time_limit(120s)
  var raised = 0, refused = 0
  for seed in 0..100 {
    laid = coaster_of(mountain_range(u32(seed)), 20).laid
    refused += expect_to_match_model(laid)
    raised += verdicts(Tuned(laid, has_close_calls: true)).count(verdict => verdict == :raised)
  }

  expect raised > 50 and refused * 20 < raised
}

test "a brake keeps clear of a wobble on the way up" {
  drawing = sketch_of([(8.0, 6.6), (4.0, 5.3), (27.2, 4.0)])
  laid = coaster_of(drawing, 0).laid
  expect verdicts(Tuned(laid, has_close_calls: true))[0]
    == :braked(Brake { from: 0, to: 7, excess: 2817 })
}

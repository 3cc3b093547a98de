import ./bends { radius_at }
import ./coaster { Coaster, coaster_of }
import ./drawings { mountain_range, sketch_of }
import ./link { Limit }
import ./sketch { Dot, Sketch }
import ./tuning { Verdict }

fn expect_gentle_raising(built: Coaster) {
  (before, after) = (ring_of(built.laid.points()), ring_of(built.tuned.points()))
  for i in 0..before.size {
    expect radius_at(after, i) >= min(2.5, radius_at(before, i) - 0.0001)

    // Each step slopes the way that it did, and no less steeply. But if a hill ends at its crest,
    // the next one's first step has to start from higher up.
    next = (i + 1) % before.size
    (was, now) = (before[next].y - before[i].y, after[next].y - after[i].y)
    ends_at_crest = built.laid.hills.any(hill => hill.crest == i and hill.to == i)
    if not ends_at_crest {
      expect now.abs() >= was.abs() - 0.0001 and now.sign() == was.sign()
    }
  }
}

test "raising pinches no bend of a scribble, and keeps its slopes" (dots: [Dot], limit: Limit) {
  if Sketch(dots).is_big_enough() {
    expect_gentle_raising(coaster_of(Sketch(dots), limit, has_close_calls: true))
  }
}

test "raising pinches no bend of a range of hills, and keeps its slopes" (seed: u32) {
  expect_gentle_raising(coaster_of(mountain_range(seed), 20, has_close_calls: true))
}

test "a spike is raised with its tip in one piece" {
  spikes = sketch_of([
    (20, 6), (10, 10), (20, 58), (40, 14), (55, each(38, 41, 44, 47)), (70, 10), (20, 6),
  ])
  built = coaster_of(spikes, 20, has_close_calls: true)
  crest = built.tuned.crests[1]
  lifts = List.filled_by(5, i => {
    built.tuned.rails[crest.at - 2 + i].point.height
      - built.laid.rails[crest.at - 2 + i].point.height
  })

  expect crest.verdict == :raised and lifts[2] > 5000
  expect lifts.all(lift => lifts[2] - lift < 150)
}

test "a hill isn't raised if the dip after it would become a cliff" {
  // The second hill is 12 m too low and climbs 30 m. The third needs the speed.
  (dip, verdict) = each((40.0, Verdict.left), (25.0, Verdict.raised))
  drawing = sketch_of([
    (20, 6), (10, 10), (12, 58), (25, 58), (35, 14), (50, 44), (56, 44), (60, dip), (75, 54),
    (85, 54), (90, 10), (20, 6),
  ])
  expect coaster_of(drawing, 20, has_close_calls: true).tuned.crests[1].verdict == verdict
}

test "a lap of one hill isn't pinched at the station, where both its slopes meet" {
  drawing = sketch_of([(78.1, 4.0), (87.4, 16.0), (84.7, 8.1)])
  built = coaster_of(drawing, 2, has_close_calls: true)
  expect built.tuned.crests.map(crest => crest.verdict) == [:raised]
  expect_gentle_raising(built)
}

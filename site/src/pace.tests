import ./coaster { coaster_of }
import ./drawings { drawing_in, gentle_hill, mountain_range, rough_shed }
import ./link { Limit }
import ./samples { Sample }
import ./sketch { Dot, Sketch }

const second = 1_000_000

fn seconds(time: Int) -> F64 { F64(time) / F64(second) }

// How long it takes to watch from the launch until this time, a hundredth of a second at a time.
fn seconds_until(pace: Pace, end: Int) -> F64 {
  var time: Size = 0, watched = 0
  while time < end {
    time = pace.after(time, 10_000)
    watched += 10_000
  }

  seconds(watched)
}

test "a slow stretch is hurried on both sides of its crest, and takes 8 s" {
  tuned = coaster_of(drawing_in(gentle_hill), 18).tuned
  schedule = Timetable(tuned)
  pace = Pace(tuned, schedule)
  [before, after] = pace.hurries else panic("there aren't two hurried parts")
  ends = [before.from, before.to, after.from, after.to].map(time => seconds(time).to_fixed(1))
  expect ends == ["7.3", "20.8", "23.8", "42.2"]
  expect seconds(schedule.duration()).is_near(59.8, 0.05)
  expect seconds_until(pace, schedule.duration()).is_near(59.8 - (43.2 - 6.3) + 8.0, 0.1)
}

test "no sample is hurried at a limit of 10 m, and Loops takes 38 s" {
  sample = each(Sample.all)
  tuned = coaster_of(sample.drawing(), 10).tuned
  schedule = Timetable(tuned)
  pace = Pace(tuned, schedule)
  expect pace.hurries.is_empty()
  if sample == :loops {
    expect seconds_until(pace, schedule.duration()).is_near(38.0, 0.5)
  }
}

// A ride that's slow from the launch until `length`. All of these are in seconds.
fn seconds_to_watch(length: Int, crests: [Int]) -> F64 {
  stretch = Span { from: 0, to: length * second }
  pace = Pace { hurries: hurries_in(stretch, crests.map(crest => crest * second)) }
  seconds_until(pace, stretch.to)
}

test "a stretch of exactly 8 s isn't hurried, and one that's any longer is" {
  expect hurries_in(Span { from: 0, to: 8 * second }, []).is_empty()
  expect hurries_in(Span { from: 0, to: 8 * second + 1 }, []).size == 1
}

test "time that's kept for two reasons only counts once" {
  crests: List<Int> = each([], [1], [59], [30, 31], [0, 60], [30, 90])
  expect seconds_to_watch(60, crests).is_near(8.0, 0.02)
}

test "crests keep their pace even past 8 s, and the car doesn't jump between them" {
  expect seconds_to_watch(60, [20, 40]).is_near(2.0 + 6.0 + 0.25, 0.02)
  expect seconds_to_watch(60, [15, 30, 45]).is_near(2.0 + 9.0 + 0.25, 0.02)

  // Nothing is left to hurry here.
  expect hurries_in(Span { from: 0, to: 10 * second }, [2, 5, 8].map(n => n * second)).is_empty()
}

// A plain model of the rules, which reads the speedometer at least every 5 ms. It gives each of
// those moments, and how many seconds it should take to watch the ride until then.
fn model(tuned: Tuned, schedule: Timetable) -> List<(Int, F64)> {
  var moments = List<Int>()
  for i in 1..schedule.times.size {
    for time in schedule.times[i - 1]..schedule.times[i] by 5000 { moments.push(time) }
  }

  moments.push(schedule.duration())
  is_slow = moments.map(time => schedule.motion_at(time).meters_a_second * 3.6 < 10.0)
  crests = tuned.crests
    .filter(crest => crest.verdict is not (:skipped | :left))
    .map(crest => schedule.times[crest.at])

  var clock: List<(Int, F64)> = [(0, 0.0)], first = 0
  for last in 1..moments.size {
    if last < moments.size - 1 and is_slow[last] == is_slow[first] { continue }
    (start, end) = (moments[first], moments[last])
    steps = List.filled_by(last - first, i => {
      time = moments[first + i]
      is_kept = min(time - start, end - time) < second
        or crests.any(crest => seconds(time - crest).abs() < 1.5)
      (seconds(moments[first + i + 1] - time), is_kept)
    })

    kept = steps.filter(step => step.1).sum(step => step.0)
    is_long = is_slow[first] and seconds(end - start) > 8.0
    shrink = if is_long {
      min(1.0, max(8.0 - kept, 0.25) / (seconds(end - start) - kept))
    } else {
      1.0
    }

    for i, (length, is_kept) in steps {
      watched = clock[first + i].1 + (if is_kept { length } else { length * shrink })
      clock.push((moments[first + i + 1], watched))
    }

    first = last
  }

  clock
}

// Plays the ride in frames of this many microseconds, and times each one against the model.
fn expect_to_match_model(tuned: Tuned, frame: Size) {
  schedule = Timetable(tuned)
  (pace, clock) = (Pace(tuned, schedule), model(tuned, schedule))

  // The model can be out by one of its steps at each change of pace.
  tolerance = 0.01 + 0.02 * F64(pace.hurries.size)
  var time: Size = 0, watched = 0
  while time < schedule.duration() {
    expect clock[clock.partition_point(tick => tick.0 < time)].1.is_near(
      seconds(watched),
      tolerance,
    )
    time = pace.after(time, frame)
    watched += frame
  }
}

test "a roof is shown as the model says, at any frame rate" (seed: u32, limit: Limit) {
  set_time_limit(120s)
  tuned = coaster_of(rough_shed(seed), limit).tuned
  for frame in [16_667, 250_000, 5 * second] { expect_to_match_model(tuned, frame) }
}

test "a scribble is shown as the model says" (dots: [Dot], limit: Limit) {
  set_time_limit(120s)
  if not Sketch(dots).is_big_enough() { return }
  expect_to_match_model(coaster_of(Sketch(dots), limit).tuned, 100_000)
}

test "raised and braked hills are shown as the model says" (seed: u32, limit: Limit) {
  set_time_limit(120s)
  expect_to_match_model(
    coaster_of(mountain_range(seed), limit, has_close_calls: true).tuned,
    100_000,
  )
}

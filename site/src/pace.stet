// How fast the ride is shown. A long crawl is fast-forwarded, but the timetable stays as it is.
// Times are the timetable's, in microseconds.
import ./timetable { Timetable }
import ./tuning { Tuned }

// A slow stretch should take no longer than this to watch.
const longest_crawl = 8_000_000

// What keeps its true pace at each end of a slow stretch, and on each side of a corrected crest.
const kept_at_end = 1_000_000
const kept_at_crest = 1_500_000

// What's kept can use up all of a stretch's time. The rest still gets this much, so that the car
// doesn't jump.
const least_hurry = 250_000

// A rate is in thousandths of the true pace.
const true_rate = 1000

// It has the moments from `from` up to, but not including, `to`.
data Span { from: Int, to: Int }

data Hurry { from: Int, to: Int, rate: Int } where from < to and rate > true_rate

pub type Pace { hurries: List<Hurry> }
  claim are_in_order(@hurries)

spec fn are_in_order(hurries: [Hurry]) -> Bool {
  every later in 0..hurries.size {
    every earlier in 0..later { hurries[earlier].to <= hurries[later].from }
  }
}

spec fn are_apart(spans: [Span]) -> Bool {
  every later in 0..spans.size {
    every earlier in 0..later { spans[earlier].to <= spans[later].from }
  }
}

spec fn is_sorted(times: [Int]) -> Bool {
  every later in 0..times.size {
    every earlier in 0..later { times[earlier] <= times[later] }
  }
}

pub fn Pace.new(tuned: Tuned, schedule: Timetable) -> Pace {
  require schedule.times.size == tuned.rails.size
  claim every crest in tuned.crests {
    crossed = schedule.times[crest.at]
    if crest.is_corrected() {
      result.is_true_between(crossed - 1_500_000, crossed + 1_500_000)
    }
  }

  // Nothing is hurried within a second of a rail that the car passes at 10 km/h or more.
  claim every i, passed in schedule.times {
    if schedule.speeds[i] * 3600 >= 10_000_000 {
      result.is_true_between(passed - 1_000_000, passed + 1_000_000)
    }
  }

  crests = tuned.crests.filter(crest => crest.is_corrected()).map(crest => schedule.times[crest.at])
  var hurries = List<Hurry>()
  stretches = slow_stretches(schedule)
  for k, stretch in stretches {
    invariant every hurry in hurries {
      every later in k..stretches.size { hurry.to <= stretches[later].from }
    }

    hurries.append(hurries_in(stretch, crests))
  }

  Pace { hurries }
}

// The times in which the car goes under 10 km/h. Its speed changes steadily from rail to rail, so
// they begin and end in between.
fn slow_stretches(schedule: Timetable) -> List<Span> {
  claim are_apart(result)
  claim every stretch in result {
    every i, passed in schedule.times {
      schedule.speeds[i] * 3600 < 10_000_000 or passed <= stretch.from or stretch.to <= passed
    }
  }

  (times, speeds) = (schedule.times, schedule.speeds)
  var found = List<Span>(), from = 0
  for i in 1..times.size {
    invariant from <= times[i - 1] and every stretch in found { stretch.to <= times[i - 1] }
    invariant if past_slow(speeds[i - 1]) < 0 {
      every stretch in found { stretch.to <= from }
        and every j in 0..i { past_slow(speeds[j]) < 0 or times[j] <= from }
    }

    (before, after) = (past_slow(speeds[i - 1]), past_slow(speeds[i]))
    if (before < 0) == (after < 0) { continue }
    crossing = times[i - 1] + (times[i] - times[i - 1]) * before.abs() / (after - before).abs()
    if after < 0 { from = crossing } else { found.push(Span { from, to: crossing }) }
  }

  if past_slow(speeds[times.size - 1]) < 0 { found.push(Span { from, to: schedule.duration() }) }
  found
}

// How far a speed in millimeters a second is above 10 km/h, in decimeters an hour.
fn past_slow(speed: Int) -> Int { speed * 36 - 100_000 }

// All the parts of one stretch are hurried at the same rate.
fn hurries_in(stretch: Span, crests: [Int]) -> List<Hurry> {
  proved require is_sorted(crests)
  claim are_in_order(result)
  claim every hurry in result {
    stretch.from + kept_at_end <= hurry.from
      and hurry.to <= stretch.to - kept_at_end
      and every crest in crests {
        hurry.to <= crest - kept_at_crest or crest + kept_at_crest <= hurry.from
      }
  }

  parts = clear_of(crests, Span { from: stretch.from + kept_at_end, to: stretch.to - kept_at_end })
  hurried = parts.sum(part => part.to - part.from)
  kept = stretch.to - stretch.from - hurried
  watched = max(longest_crawl - kept, least_hurry)
  if hurried <= watched { return [] }

  rate = (hurried * true_rate).ceil_div(watched)
  parts.map(part => Hurry { from: part.from, to: part.to, rate })
}

// What's left of a span, once the time around each crest has been taken out.
fn clear_of(crests: [Int], whole: Span) -> List<Span> {
  proved require is_sorted(crests)
  claim are_apart(result)
  claim every part in result {
    whole.from <= part.from and part.to <= whole.to and every crest in crests {
      part.to <= crest - kept_at_crest or crest + kept_at_crest <= part.from
    }
  }

  var parts = List<Span>(), from = whole.from
  for crest in crests {
    to = min(crest - kept_at_crest, whole.to)
    if from < to { parts.push(Span { from, to }) }
    from = max(from, crest + kept_at_crest)
  }

  if from < whole.to { parts.push(Span { from, to: whole.to }) }
  parts
}

spec fn Pace.is_true_between(self, from: Int, to: Int) -> Bool {
  every hurry in @hurries { hurry.to <= from or to <= hurry.from }
}

pub fn Pace.is_hurried(self, time: Size) -> Bool {
  @hurries.any(hurry => hurry.from <= time < hurry.to)
}

// Where the ride gets to from `time`, if it's watched for this long. A frame may cross several
// changes of pace, and pays for each part at that part's rate.
pub fn Pace.after(self, time: Size, watched: Size) -> Size {
  // The car never goes backward or falls behind, so it gets to the end.
  claim result >= time + watched

  // However long the frame is, it takes no more out of an unhurried time than its own length.
  claim every from: Int {
    every to: Int {
      if @is_true_between(from, to) { min(result, to) - max(time, from) <= watched }
    }
  }

  // The ride gains time whenever it's said to be hurried, and only then.
  claim if @is_hurried(time) and watched >= 1000 { result > time + watched }
  claim if @is_true_between(time, time + watched) { result == time + watched }

  var now: Int = time, left: Int = watched
  for k, hurry in @hurries {
    invariant if now + left == time + watched {
      now == time and every j in 0..k { @hurries[j].to <= time }
    }

    if hurry.to <= now { continue }
    wait = max(0, hurry.from - now)
    if left <= wait { break }
    now += wait
    left -= wait

    cost = (hurry.to - now) * true_rate / hurry.rate
    if left < cost { return now + left * hurry.rate / true_rate }
    now = hurry.to
    left -= cost
  }

  now + left
}

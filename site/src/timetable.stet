// When the car passes each rail. The ride just reads this off, so it goes the same way at any frame
// rate, and no rounding can leave the car short of a crest.
import ./energy { Point, crawl, speed }
import ./tuning { Tuned }

// The station gives its push over several rails, this much on each, and brakes in the same way.
const station_grip = 2500

// Times are in microseconds from the launch, and speeds are in millimeters a second.
pub type Timetable { pub readonly times: List<Int>, pub readonly speeds: List<Int> }
  claim @times.size >= 2 and @speeds.size == @times.size and @times[0] == 0
  claim every later in 0..@times.size {
    every earlier in 0..later { @times[earlier] < @times[later] }
  }

pub fn Timetable.new(tuned: Tuned) -> Timetable {
  claim result.times.size == tuned.rails.size and result.speeds.size == tuned.rails.size

  // The car passes every rail at 1 m/s or more, and each corrected crest at under 4 km/h.
  claim every passing in result.speeds { passing >= 1000 }
  claim every crest in tuned.crests {
    if crest.is_corrected() { result.speeds[crest.at] <= 1111 }
  }

  // It goes as fast as its energy allows, except while the station is pushing or braking it.
  claim every i, rail in tuned.rails {
    from_station = min(i, tuned.rails.size - 1 - i)
    rail.spare > from_station * 2500 or result.speeds[i] == speed(rail.spare)
  }

  speeds = List.filled_by(tuned.rails.size, i => passing_speed(tuned, i))
  var times: List<Int> = [0]
  for i in 1..tuned.rails.size {
    (from, to) = (tuned.rails[i - 1], tuned.rails[i])
    mean_speed = (speeds[i - 1] + speeds[i]) / 2
    times.push(times[i - 1] + travel_time(from.point, to.point, mean_speed))
  }

  Timetable { times, speeds }
}

fn passing_speed(tuned: Tuned, i: Size) -> Int {
  from_station = min(i, tuned.rails.size - 1 - i)
  speed(min(tuned.rails[i].spare, crawl + from_station * station_grip))
}

fn travel_time(from: Point, to: Point, mean_speed: Int) -> Int {
  proved require mean_speed >= 1000
  claim result > 0

  (across, up) = (to.x - from.x, to.height - from.height)
  max(1, (across * across + up * up).isqrt() * 1_000_000 / mean_speed)
}

pub fn Timetable.duration(self) -> Int { @times[@times.size - 1] }

// The last rail that the car has reached by this time.
pub fn Timetable.rail_at(self, time: Size) -> Size {
  claim result < @times.size
  claim every rail, passed in @times { (passed <= time) == (rail <= result) }

  // The car is at the end once the ride's time is up, and not before.
  claim (result == @times.size - 1) == (time >= @duration())

  @times.partition_point(passed => passed <= time) - 1
}

pub data Motion {
  rail: Size,
  // How much of the way to the next rail the car has gone, from 0 to 1.
  share: F64 = 0.0,
  meters_a_second: F64 = 0.0,
}

// The car's speed changes steadily from one rail to the next. At the end, it stands still.
pub fn Timetable.motion_at(self, time: Size) -> Motion {
  rail = @rail_at(time)
  next = @times.get(rail + 1) else return Motion { rail }
  elapsed = F64(time - @times[rail]) / F64(next - @times[rail])
  (first, last) = (F64(@speeds[rail]), F64(@speeds[rail + 1]))
  now = first + (last - first) * elapsed
  Motion { rail, share: elapsed * (first + now) / (first + last), meters_a_second: now / 1000.0 }
}

// When the car passes each rail. The ride just reads this off, so it goes the same way at any frame
// rate, and no rounding can leave the car short of a crest.
import ./energy { Point, speed }
import ./track { Track }

// Times are in microseconds from the launch.
pub type Timetable { pub readonly times: List<Int> }
  claim @times.size >= 2 and @times[0] == 0
  claim every later in 0..@times.size {
    every earlier in 0..later { @times[earlier] < @times[later] }
  }

pub fn Timetable.new(laid: Track) -> Timetable {
  claim result.times.size == laid.rails.size

  var times: List<Int> = [0]
  for i in 1..laid.rails.size {
    (from, to) = (laid.rails[i - 1], laid.rails[i])
    mean_speed = (speed(from.spare) + speed(to.spare)) / 2
    times.push(times[i - 1] + travel_time(from.point, to.point, mean_speed))
  }

  Timetable { times }
}

fn travel_time(from: Point, to: Point, mean_speed: Int) -> Int {
  proved require mean_speed >= 1000
  claim result > 0

  (across, up) = (to.x - from.x, to.height - from.height)
  max(1, (across * across + up * up).isqrt() * 1_000_000 / mean_speed)
}

pub fn Timetable.duration(self) -> Int { @times[@times.size - 1] }

// The last rail that the car has reached by this time.
pub fn Timetable.rail_at(self, time: Size) -> Size {
  claim result < @times.size
  claim every rail, passed in @times { (passed <= time) == (rail <= result) }

  // The car is at the end once the ride's time is up, and not before.
  claim (result == @times.size - 1) == (time >= @duration())

  @times.partition_point(passed => passed <= time) - 1
}

// How far along the car is, counted in rails, so 2.5 is halfway from the third to the fourth.
pub fn Timetable.progress_at(self, time: Size) -> F64 {
  rail = @rail_at(time)
  next = @times.get(rail + 1) else return F64(rail)
  F64(rail) + F64(time - @times[rail]) / F64(next - @times[rail])
}

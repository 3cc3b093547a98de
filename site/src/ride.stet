// The clock of the ride, and where that puts the car.
import ./course { Course }
import ./mood { mood_at }
import ./pen
import ./timetable { Timetable }
import ./workshop

// Microseconds since the launch.
pub var time: Size = 0
pub var is_playing = not prefers_stillness()

pub live route = Course(workshop.built.track)
pub live schedule = Timetable(workshop.built.track)
pub live motion = @schedule.motion_at(@time)
pub live distance = @route.distance_of(@motion)
pub live feeling = mood_at(workshop.built.track, @schedule, @time)
pub live has_arrived = @time >= @schedule.duration()
pub live is_moving = @is_playing and not @has_arrived

task run_clock {
  run while @is_moving and not pen.is_down

  var last_frame = await Window.next_frame()
  loop {
    now = await Window.next_frame()

    // A hidden tab gets no frames, so a long gap counts as a short one.
    @time += ((now - last_frame) * 1000.0).to_int_clamped(0, 250_000)
    last_frame = now
  }
}

// Puts the car back in the station. It sets off by itself, unless the person has asked for less
// motion.
pub fn restart() {
  @time = 0
  @is_playing = not prefers_stillness()
}

pub fn play_or_pause() {
  @is_playing = not @is_moving
  if @has_arrived { @time = 0 }
}

// Plays the ride from a second before this rail.
pub fn watch(rail: Size) {
  @time = max(0, @schedule.times[rail] - 1_000_000)
  @is_playing = true
}

// Finds the first moment at which the car has gone this many meters, and holds it there.
pub fn stop_at(meters: F64) {
  var early = 0, late = @schedule.duration()
  while early < late {
    middle = (early + late) / 2
    if @route.distance_of(@schedule.motion_at(middle)) < meters {
      early = middle + 1
    } else {
      late = middle
    }
  }

  @time = early
  @is_playing = false
}

fn prefers_stillness() -> Bool { Window.matches_media("(prefers-reduced-motion: reduce)") }

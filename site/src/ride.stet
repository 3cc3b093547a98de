// The clock of the ride, and where that puts the car.
import ./course { Course }
import ./mood { mood_at }
import ./notes { Note }
import ./pace { Pace }
import ./pen
import ./timetable { Timetable }
import ./unveiling
import ./workshop

// Microseconds since the launch, by the timetable. It runs ahead while the ride is hurried.
pub var time: Size = 0
pub var is_playing = not prefers_stillness()

pub live route = Course(workshop.built.tuned)
pub live schedule = Timetable(workshop.built.tuned)
live pacing = Pace(workshop.built.tuned, @schedule)
pub live motion = @schedule.motion_at(@time)
pub live distance = @route.distance_of(@motion)
pub live feeling = mood_at(workshop.built.tuned, @schedule, @time)

// This changes less often than the motion does, so the list isn't gone through on every frame.
live last_rail = @motion.rail

pub fn is_in(note: Note) -> Bool { note.covers(@last_rail, workshop.built.drawn.size - 1) }

// The positions of the numbered notes whose stretches the car is in.
pub live passing =
  List.filled_by(workshop.numbered.size, i => i).filter(i => is_in(workshop.numbered[i]))

pub live has_arrived = @time >= @schedule.duration()
pub live is_moving = @is_playing and not @has_arrived

// The ride also holds still while a new line is being drawn.
live is_clock_running = @is_moving and not pen.is_down
pub live is_hurried = @is_clock_running and @pacing.is_hurried(@time)

task run_clock {
  run while @is_clock_running

  var last_frame = await Window.next_frame()
  loop {
    now = await Window.next_frame()

    // A hidden tab gets no frames, so a long gap counts as a short one.
    passed = min(now - last_frame, 250.0)
    last_frame = now
    if unveiling.is_done {
      @time = @pacing.after(@time, (passed * 1000.0).to_int_clamped(0))
    } else {
      unveiling.advance(passed)
    }
  }
}

// Puts the car back in the station. It sets off by itself, unless the person has asked for less
// motion.
pub fn restart() { go_to(0, plays: not prefers_stillness()) }

// Shows a new coaster being corrected, before a car that has just been restarted sets off.
pub fn unveil() {
  if @is_playing { unveiling.start() }
}

pub fn play_or_pause() {
  go_to(if @has_arrived { 0 } else { @time }, plays: not @is_moving)
}

// Plays the ride from a second before this rail.
pub fn watch(rail: Size) {
  go_to(max(0, @schedule.times[rail] - 1_000_000), plays: true)
}

// Finds the first moment at which the car has gone this many meters, and holds it there.
pub fn stop_at(meters: F64) {
  var early = 0, late = @schedule.duration()
  while early < late {
    middle = (early + late) / 2
    if @route.distance_of(@schedule.motion_at(middle)) < meters {
      early = middle + 1
    } else {
      late = middle
    }
  }

  go_to(early, plays: false)
}

fn go_to(moment: Size, plays: Bool = false) {
  unveiling.skip()
  @time = moment
  @is_playing = plays
}

fn prefers_stillness() -> Bool { Window.matches_media("(prefers-reduced-motion: reduce)") }

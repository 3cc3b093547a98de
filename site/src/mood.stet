// How the passengers feel.
import ./timetable { Timetable }
import ./tuning { Tuned }

pub table Mood | shout: Str | has_arms_up: Bool {
  calm         | ""         | false
  worried      | "Come on…" | false
  relieved     | "Phew!"    | false
  thrilled     | ""         | true
  home         | "Again!"   | true
}

// They hold their breath for this many microseconds before a corrected crest, and let it out after.
const suspense = 1_200_000

const thrilling_speed = 11.0

pub fn mood_at(tuned: Tuned, schedule: Timetable, time: Size) -> Mood {
  if time >= schedule.duration() { return :home }
  for crest in tuned.crests {
    since = time - schedule.times[crest.at]
    if crest.is_corrected() and since.abs() < suspense {
      return if since <= 0 { :worried } else { :relieved }
    }
  }

  if schedule.motion_at(time).meters_a_second > thrilling_speed { :thrilled } else { :calm }
}

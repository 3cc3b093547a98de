// The track that's ridden, and how the car comes to take each of its hills.
import ./climb { Climb }
import ./energy { Point, crawl }
import ./hills { Hill }
import ./track { Rail, Track }

// A hill that climbs less than this is too slight to be a close call.
const least_climb = 1500

// A hill that's too high has a chain or a lowered crest.
pub type Verdict = too_high | skipped | left

pub data Crest { at: Size, verdict: Verdict }

pub fn Crest.is_corrected(self) -> Bool { @verdict is :too_high }

// It has a crest for each of the track's hills.
pub type Tuned { pub readonly rails: List<Rail>, pub readonly crests: List<Crest> }

pub fn Tuned.new(laid: Track) -> Tuned {
  crests = laid.hills.map(hill => Crest { at: hill.crest, verdict: verdict_on(laid, hill) })
  Tuned { rails: laid.rails, crests }
}

fn verdict_on(laid: Track, hill: Hill) -> Verdict {
  if hill.needed > 0 { return :too_high }
  is_station = hill.crest == laid.rails.size - 1
  if is_station or Climb(laid.rails, hill).rise < least_climb { :skipped } else { :left }
}

pub fn Tuned.points(self) -> List<Point> { @rails.map(rail => rail.point) }

pub fn Tuned.hill_count(self) -> Int { @crests.count(crest => crest.verdict != :skipped) }

pub fn Tuned.close_calls(self) -> Int {
  @crests.count(crest => crest.verdict != :skipped and @rails[crest.at].spare == crawl)
}

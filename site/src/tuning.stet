// Makes close calls of the hills that are too low. It starts from a track whose high hills have
// been corrected, and gives the one that's ridden.
import ./climb { Climb }
import ./energy { Point, crawl, toll }
import ./hills { Hill }
import ./raising { lifts_for }
import ./track { Rail, Track }

// A hill that climbs less than this is too slight to be a close call.
const least_climb = 1500

// No hill is raised above the part of the park that can be drawn on.
const highest_top = 63_000

// A brake runs from one rail to a later one, and takes `excess` off the car's energy on the way.
pub data Brake { from: Size, to: Size, excess: Int }

// A hill that's too high has a chain or a lowered crest.
pub type Verdict = too_high | skipped | left | raised | braked(Brake)

pub data Crest { at: Size, verdict: Verdict }

pub fn Crest.is_corrected(self) -> Bool { @verdict is :too_high | :raised | :braked(_) }

// It has a crest for each of the track's hills.
pub type Tuned { pub readonly rails: List<Rail>, pub readonly crests: List<Crest> }

// Whether the car has lost more than the climb and friction account for.
pub spec fn is_slowed(before: Rail, rail: Rail) -> Bool {
  rail.spare < before.spare - toll(before.point, rail.point)
}

// Unless it's on, this leaves the rails as they are.
pub fn Tuned.new(laid: Track, is_on: Bool = false) -> Tuned {
  var rails = laid.rails, crests = List<Crest>()
  for hill in laid.hills {
    verdict = if hill.needed > 0 {
      Verdict.too_high
    } else if is_skipped(laid, hill) {
      :skipped
    } else if is_on {
      tune_hill(edit rails, laid, hill)
    } else {
      :left
    }

    crests.push(Crest { at: hill.crest, verdict })
  }

  Tuned { rails, crests }
}

fn is_skipped(laid: Track, hill: Hill) -> Bool {
  hill.crest == laid.rails.size - 1 or Climb(laid.rails, hill).rise < least_climb
}

fn tune_hill(edit rails: List<Rail>, laid: Track, hill: Hill) -> Verdict {
  excess = rails[hill.crest].spare - crawl
  if excess == 0 { return :left }

  way_up = Climb(laid.rails, hill)
  if may_raise(laid, hill, way_up, excess)
      and lifts_for(rails.map(rail => rail.point), hill, way_up, excess) is some(lifts) {
    apply_lifts(edit rails, hill, lifts)
    return :raised
  }

  if not can_coast_home(laid, hill.crest) { return :left }
  (from, to) = way_up.place_for_brake(laid.rails)
  brake = Brake { from, to, excess }
  apply_brake(edit rails, brake)
  :braked(brake)
}

fn may_raise(laid: Track, hill: Hill, way_up: Climb, excess: Int) -> Bool {
  // A gentle slope may end at its crest, where the next hill's chain may begin.
  would_move_chain = hill.crest == hill.to and laid.rails[hill.to + 1].is_chained
  excess <= min(laid.limit, way_up.rise)
    and laid.rails[way_up.top].point.height + excess <= highest_top
    and not would_move_chain
}

// Whether a car that crawled over this crest would never be slower, with no help from a chain.
fn can_coast_home(laid: Track, crest: Size) -> Bool {
  laid.rails[crest..].all(rail => not rail.is_chained and rail.spare >= laid.rails[crest].spare)
}

// The car gets back on the way down what it pays on the way up, so no other hill is affected.
fn apply_lifts(edit rails: List<Rail>, hill: Hill, lifts: [Int]) {
  for i in hill.from + 1..=hill.to {
    rails[i].point.height += lifts[i - hill.from]
    rails[i].spare -= lifts[i - hill.from]
  }
}

fn apply_brake(edit rails: List<Rail>, brake: Brake) {
  grip = brake.excess.ceil_div(brake.to - brake.from)
  var taken = 0
  for i in brake.from + 1..rails.size {
    taken = if i < brake.to { min(taken + grip, brake.excess) } else { brake.excess }
    rails[i].spare -= taken
  }
}

pub fn Tuned.points(self) -> List<Point> { @rails.map(rail => rail.point) }

pub fn Tuned.brakes(self) -> List<Brake> {
  @crests.filter_map(crest => if crest.verdict is :braked(brake) { some(brake) } else { none })
}

pub fn Tuned.hill_count(self) -> Int { @crests.count(crest => crest.verdict != :skipped) }

pub fn Tuned.close_calls(self) -> Int {
  @crests.count(crest => crest.verdict != :skipped and @rails[crest.at].spare == crawl)
}

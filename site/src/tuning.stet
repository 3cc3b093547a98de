// Makes close calls of the hills that are too low. It starts from a track whose high hills have
// been corrected, and gives the one that's ridden.
import ./climb { Climb }
import ./energy { Point, crawl, toll }
import ./hills { Hill }
import ./raising { lifts_for }
import ./track { Rail, Track, is_slowest_at_crest }

// A hill that climbs less than this is too slight to be a close call.
const least_climb = 1500

// No hill is raised above the part of the park that can be drawn on.
const highest_top = 63_000

// A brake runs from one rail to a later one, and takes `excess` off the car's energy on the way.
pub data Brake { from: Size, to: Size, excess: Int }

// A hill that's too high has a chain or a lowered crest.
pub type Verdict = too_high | skipped | left | raised | braked(Brake)

pub data Crest { at: Size, verdict: Verdict }

pub fn Crest.is_corrected(self) -> Bool {
  claim result == (@verdict != :skipped and @verdict != :left)

  @verdict is :too_high | :raised | :braked(_)
}

// It has a crest for each of the track's hills.
pub type Tuned {
  pub readonly rails: List<Rail>,
  pub readonly crests: List<Crest>,
  pub readonly has_close_calls: Bool,
}
  claim @rails.size >= 2 and @rails[@rails.size - 1].point == @rails[0].point
  claim every rail in @rails { rail.point.height >= @rails[0].point.height }

  // The car never stalls, and only a chain ever gives it energy.
  claim every rail in @rails { rail.spare >= crawl }
  claim every i in 1..@rails.size {
    @rails[i].is_chained
      or @rails[i].spare <= @rails[i - 1].spare - toll(@rails[i - 1].point, @rails[i].point)
  }

  // It takes every corrected crest at exactly a crawl.
  claim every crest in @crests {
    crest.at < @rails.size and (if crest.is_corrected() { @rails[crest.at].spare == crawl })
  }
  claim every later in 0..@crests.size {
    every earlier in 0..later { @crests[earlier].at < @crests[later].at }
  }

// Whether this is that track, with nothing done to it but what the rules for low hills call for.
pub spec fn Tuned.is_made_from(self, laid: Track) -> Bool {
  is_only_raised_or_braked(@rails, laid)
    and (@has_close_calls or @rails == laid.rails)
    and @crests.size == laid.hills.size
    and every k, hill in laid.hills { is_tuned(hill, @crests[k], @rails, laid, @has_close_calls) }
}

spec fn lift_at(rails: [Rail], laid: Track, i: Int) -> Int {
  rails[i].point.height - laid.rails[i].point.height
}

// All the energy that brakes have taken by this rail.
spec fn taken_by(rails: [Rail], laid: Track, i: Int) -> Int {
  laid.rails[i].spare - rails[i].spare - lift_at(rails, laid, i)
}

// Rails only go straight up, energy is only taken away, and the station and chains are as they
// were.
spec fn is_only_raised_or_braked(rails: [Rail], laid: Track) -> Bool {
  rails.size == laid.rails.size
    and rails[0] == laid.rails[0]
    and lift_at(rails, laid, rails.size - 1) == 0
    and every i, rail in rails {
      rail.point.x == laid.rails[i].point.x
        and rail.is_chained == laid.rails[i].is_chained
        and rail.spare >= crawl
        and 0 <= lift_at(rails, laid, i) <= laid.limit
        and taken_by(rails, laid, i) >= 0
    }
    and every i in 1..rails.size {
      taken_by(rails, laid, i) >= taken_by(rails, laid, i - 1)
        and (if rails[i].is_chained {
          rails[i] == laid.rails[i] and rails[i - 1] == laid.rails[i - 1]
        })
    }
}

// No rail after `from`, up to and including `to`, is raised or braked.
spec fn is_left_alone(rails: [Rail], laid: Track, from: Int, to: Int) -> Bool {
  every i in from + 1..=to {
    lift_at(rails, laid, i) == 0 and taken_by(rails, laid, i) == taken_by(rails, laid, from)
  }
}

// The rules for one hill. Whether a raise would pinch a bend is judged in floats, so they let any
// hill go unraised.
spec fn is_tuned(
  hill: Hill,
  crest: Crest,
  rails: [Rail],
  laid: Track,
  has_close_calls: Bool,
) -> Bool {
  way_up = Climb(laid.rails, hill)
  taken = taken_by(rails, laid, hill.from)
  excess = laid.rails[hill.crest].spare - taken - crawl
  counts = hill.needed <= 0 and way_up.rise >= 1500 and hill.crest != rails.size - 1
  is_low = has_close_calls and counts and excess > 0
  is_same = is_left_alone(rails, laid, hill.from, hill.to)
  can_brake = every i in hill.crest..rails.size {
    not laid.rails[i].is_chained and laid.rails[i].spare >= laid.rails[hill.crest].spare
  }

  crest.at == hill.crest and match crest.verdict {
    :too_high => hill.needed > 0 and is_same and rails[hill.crest] == laid.rails[hill.crest]
    :skipped => hill.needed <= 0 and not counts and is_same
    :left => counts and is_same and not (is_low and can_brake)
    :raised => is_low
      and lift_at(rails, laid, hill.crest) == excess
      and excess <= min(laid.limit, way_up.rise)
      and every i in hill.from + 1..=hill.to {
        lift_at(rails, laid, i) <= excess
          and rails[i].point.height <= 63_000
          and taken_by(rails, laid, i) == taken
      }
    :braked(brake) => is_low
      and can_brake
      and brake.excess == excess
      and way_up.foot <= brake.from < brake.to <= way_up.top
      and every i in hill.from + 1..=hill.to {
        lift_at(rails, laid, i) == 0
          and (if i <= brake.from { taken_by(rails, laid, i) == taken })
          and (if i >= brake.to { taken_by(rails, laid, i) == taken + excess })
      }
  }
}

// Whether the car has lost more than the climb and friction account for.
pub spec fn is_slowed(before: Rail, rail: Rail) -> Bool {
  rail.spare < before.spare - toll(before.point, rail.point)
}

pub proof fn only_brakes_slow(tuned: Tuned, laid: Track, k: Size, rail: Size) {
  require tuned.is_made_from(laid) and k < laid.hills.size
  require laid.hills[k].from < rail <= laid.hills[k].to
  require is_slowed(tuned.rails[rail - 1], tuned.rails[rail])
  claim tuned.crests[k].verdict is :braked(brake) and brake.from < rail <= brake.to

  prove taken_by(tuned.rails, laid, rail) > taken_by(tuned.rails, laid, rail - 1)
}

// Without close calls, this leaves the rails as they are.
pub fn Tuned.new(laid: Track, has_close_calls: Bool = false) -> Tuned {
  claim result.has_close_calls == has_close_calls and result.is_made_from(laid)

  var rails = laid.rails, crests = List<Crest>()
  for k, hill in laid.hills {
    invariant crests.size == k
      and is_only_raised_or_braked(rails, laid)
      and (has_close_calls or rails == laid.rails)
    invariant is_left_alone(
      rails,
      laid,
      if k == 0 { 0 } else { laid.hills[k - 1].to },
      rails.size - 1,
    )
    invariant every j in 0..k {
      is_tuned(laid.hills[j], crests[j], rails, laid, has_close_calls)
    }

    verdict = if hill.needed > 0 {
      Verdict.too_high
    } else if is_skipped(laid, hill) {
      :skipped
    } else if has_close_calls {
      tune_hill(edit rails, laid, hill)
    } else {
      :left
    }

    crests.push(Crest { at: hill.crest, verdict })
  }

  Tuned { rails, crests, has_close_calls }
}

fn is_skipped(laid: Track, hill: Hill) -> Bool {
  hill.crest == laid.rails.size - 1 or Climb(laid.rails, hill).rise < least_climb
}

fn tune_hill(edit rails: List<Rail>, laid: Track, hill: Hill) -> Verdict {
  proved require laid.hills.has(hill) and hill.needed <= 0 and not is_skipped(laid, hill)
  proved require is_only_raised_or_braked(rails, laid)
    and is_left_alone(rails, laid, hill.from, rails.size - 1)
  claim is_only_raised_or_braked(rails, laid)
    and is_left_alone(rails, laid, hill.to, rails.size - 1)
  claim every i in 0..=hill.from { rails[i] == old rails[i] }
  claim is_tuned(hill, Crest { at: hill.crest, verdict: result }, rails, laid, true)

  prove every i in hill.from + 1..=hill.to {
    laid.rails[i].spare >= laid.rails[hill.crest].spare
      and (i <= hill.crest or laid.rails[i].point.height <= laid.rails[hill.crest].point.height)
  } by {
    is_slowest_at_crest(laid, hill, i)
  }

  excess = rails[hill.crest].spare - crawl
  if excess == 0 { return :left }

  way_up = Climb(laid.rails, hill)
  if may_raise(laid, hill, way_up, excess)
      and lifts_for(rails.map(rail => rail.point), hill, way_up, excess) is some(lifts) {
    apply_lifts(edit rails, hill, lifts)
    return :raised
  }

  if not can_coast_home(laid, hill.crest) { return :left }
  (from, to) = way_up.place_for_brake(laid.rails)
  brake = Brake { from, to, excess }
  apply_brake(edit rails, brake)
  :braked(brake)
}

fn may_raise(laid: Track, hill: Hill, way_up: Climb, excess: Int) -> Bool {
  // A gentle slope may end at its crest, where the next hill's chain may begin.
  would_move_chain = hill.crest == hill.to and laid.rails[hill.to + 1].is_chained
  excess <= min(laid.limit, way_up.rise)
    and laid.rails[way_up.top].point.height + excess <= highest_top
    and not would_move_chain
}

// Whether a car that crawled over this crest would never be slower, with no help from a chain.
fn can_coast_home(laid: Track, crest: Size) -> Bool {
  laid.rails[crest..].all(rail => not rail.is_chained and rail.spare >= laid.rails[crest].spare)
}

// The car gets back on the way down what it pays on the way up, so no other hill is affected.
fn apply_lifts(edit rails: List<Rail>, hill: Hill, lifts: [Int]) {
  claim rails.size == old rails.size and every i, rail in rails {
    lift = if hill.from < i <= hill.to { lifts[i - hill.from] } else { 0 }
    was = (old rails)[i]
    rail.point.x == was.point.x
      and rail.is_chained == was.is_chained
      and rail.point.height == was.point.height + lift
      and rail.spare == was.spare - lift
  }

  for i in hill.from + 1..=hill.to {
    rails[i].point.height += lifts[i - hill.from]
    rails[i].spare -= lifts[i - hill.from]
  }
}

fn apply_brake(edit rails: List<Rail>, brake: Brake) {
  proved require brake.from < brake.to and brake.excess > 0
  claim rails.size == old rails.size and every i, rail in rails {
    was = (old rails)[i]
    rail.point == was.point
      and rail.is_chained == was.is_chained
      and 0 <= was.spare - rail.spare <= brake.excess
      and (if i <= brake.from { rail.spare == was.spare })
      and (if i >= brake.to { rail.spare == was.spare - brake.excess })
  }

  claim every i in 1..rails.size {
    (old rails)[i].spare - rails[i].spare >= (old rails)[i - 1].spare - rails[i - 1].spare
  }

  grip = brake.excess.ceil_div(brake.to - brake.from)
  var taken = 0
  for i in brake.from + 1..rails.size {
    taken = if i < brake.to { min(taken + grip, brake.excess) } else { brake.excess }
    rails[i].spare -= taken
  }
}

pub fn Tuned.points(self) -> List<Point> { @rails.map(rail => rail.point) }

pub fn Tuned.brakes(self) -> List<Brake> {
  @crests.filter_map(crest => if crest.verdict is :braked(brake) { some(brake) } else { none })
}

pub fn Tuned.hill_count(self) -> Int { @crests.count(crest => crest.verdict != :skipped) }

pub fn Tuned.close_calls(self) -> Int {
  @crests.count(crest => crest.verdict != :skipped and @rails[crest.at].spare == crawl)
}

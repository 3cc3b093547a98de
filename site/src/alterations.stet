// The list of everything that was done to a drawing.
import ./coaster { Coaster }
import ./hills { Hill }
import ./track { Track }

pub type Kind = joined | rounded | chained | lowered | raised | braked

// `at` is the rail where the alteration begins. For a lowered or raised hill, it's the crest.
pub data Alteration { at: Size, kind: Kind }

pub fn list(built: Coaster) -> List<Alteration> {
  // The list goes from start to finish, and so strictly that nothing can be in it twice.
  claim every later in 0..result.size {
    every earlier in 0..later { comes_before(result[earlier], result[later]) }
  }

  // It has every alteration that shows in the track, and no others.
  claim every entry in result { entry.at < built.drawn.size and shows(built, entry) }
  claim every entry: Alteration {
    if entry.at < built.drawn.size and shows(built, entry) { result.has(entry) }
  }

  // One bend is never listed twice. If there are several, each follows two unmoved points in a row.
  claim every entry in result {
    every other in result {
      if entry.kind == :rounded and other.kind == :rounded and entry.at != other.at {
        is_unmoved(built, entry.at - 1) and is_unmoved(built, entry.at - 2)
      }
    }
  }

  var found = List<Alteration>()
  for at in 0..built.drawn.size {
    for rank, kind in Kind.all {
      invariant every entry in found {
        entry.at < at or (entry.at == at and Int(entry.kind) < rank)
      }

      invariant every entry: Alteration {
        is_passed = entry.at < at or (entry.at == at and Int(entry.kind) < rank)
        if is_passed and shows(built, entry) { found.has(entry) }
      }

      if begins(built, at, kind) { found.push(Alteration { at, kind }) }
    }
  }

  found
}

fn begins(built: Coaster, at: Size, kind: Kind) -> Bool {
  proved require at < built.drawn.size
  claim result == shows(built, Alteration { at, kind })

  match kind {
    :joined => built.joint?.at == at
    :rounded => begins_bend(built, at)
    :chained => begins_chain(built.laid, at)
    :lowered => is_lowered_crest(built.laid, at)
    :raised => is_raised_crest(built, at)
    :braked => begins_brake(built, at)
  }
}

pub fn is_rounded(built: Coaster, at: Int) -> Bool { built.laid.line[at] != built.drawn[at] }

// It takes a gap, which is two unmoved points in a row, to part two bends. A bend that the station
// stands on counts once, where the car enters it near the end of the lap.
fn begins_bend(built: Coaster, at: Size) -> Bool {
  claim result == shows(built, Alteration { at, kind: :rounded })

  if at >= built.drawn.size - 1 or not is_rounded(built, at) { return false }
  if at > 0 and is_rounded(built, at - 1) { return false }
  follows_gap(built, at) or start_of_endless_bend(built) == at
}

fn follows_gap(built: Coaster, at: Int) -> Bool {
  proved require 0 <= at < built.drawn.size - 1
  claim built.drawn.size == 2 or result == is_gap(built, at - 2)

  before = point_before(built, at)
  not is_rounded(built, before) and not is_rounded(built, point_before(built, before))
}

fn point_before(built: Coaster, at: Int) -> Int {
  if at == 0 { built.drawn.size - 2 } else { at - 1 }
}

// A small ring may have no gap at all. Its one bend begins where its first rounded stretch does, or
// at the station if every point was moved.
fn start_of_endless_bend(built: Coaster) -> Int? {
  claim built.drawn.size == 2 or (result is not none) == has_no_gap(built)
  claim if result is some(at) { is_first_start(built, at) }

  lap = built.drawn.size - 1
  for at in 0..lap {
    if follows_gap(built, at) { return none }
  }

  prove every i in 0..lap {
    lap == 1 or not is_gap(built, (if i + 2 < lap { i + 2 } else { i + 2 - lap }) - 2)
  }

  for at in 0..lap {
    invariant every i in 0..at { not is_unmoved(built, i - 1) }

    if not is_rounded(built, point_before(built, at)) { return at }
  }

  0
}

// A hill has one chain, even if the car coasts free of it over a wobble on the way up.
fn begins_chain(laid: Track, at: Size) -> Bool {
  laid.rails[at].is_chained and laid.hills.any(hill => is_first_chained(laid, hill, at))
}

fn is_first_chained(laid: Track, hill: Hill, at: Size) -> Bool {
  hill.from < at <= hill.to and not laid.rails[hill.from + 1..at].any(rail => rail.is_chained)
}

fn is_lowered_crest(laid: Track, at: Size) -> Bool {
  laid.hills.any(hill => hill.crest == at and hill.fix(laid.limit) == :lower)
}

fn is_raised_crest(built: Coaster, at: Size) -> Bool {
  proved require at < built.drawn.size
  claim result == shows(built, Alteration { at, kind: :raised })

  built.tuned.crests.any(crest => crest.at == at and crest.verdict == :raised)
}

fn begins_brake(built: Coaster, at: Size) -> Bool {
  claim result == shows(built, Alteration { at, kind: :braked })

  built.tuned.crests.any(crest => crest.verdict is :braked(brake) and brake.from + 1 == at)
}

spec fn comes_before(a: Alteration, b: Alteration) -> Bool {
  a.at < b.at or (a.at == b.at and Int(a.kind) < Int(b.kind))
}

// The lap is a ring, so this counts on through the station, either way.
pub spec fn is_unmoved(built: Coaster, at: Int) -> Bool {
  lap = built.drawn.size - 1
  i = if at < 0 { at + lap } else if at >= lap { at - lap } else { at }
  0 <= i < lap and built.laid.line[i] == built.drawn[i]
}

pub spec fn is_gap(built: Coaster, at: Int) -> Bool {
  is_unmoved(built, at) and is_unmoved(built, at + 1)
}

pub spec fn has_no_gap(built: Coaster) -> Bool {
  every i in 0..built.drawn.size - 1 { not is_gap(built, i) }
}

// Whether this is the first point to follow an unmoved one, or the station if none does.
spec fn is_first_start(built: Coaster, at: Int) -> Bool {
  if is_unmoved(built, at - 1) {
    every i in 0..at { not is_unmoved(built, i - 1) }
  } else {
    at == 0 and every i in 0..built.drawn.size - 1 { not is_unmoved(built, i) }
  }
}

// What someone would find by comparing the finished rails with the drawing.
pub spec fn shows(built: Coaster, entry: Alteration) -> Bool {
  (at, laid, lap) = (entry.at, built.laid, built.drawn.size - 1)
  match entry.kind {
    :joined => built.joint?.at == at
    :rounded => at < lap
      and laid.line[at] != built.drawn[at]
      and (is_gap(built, at - 2) or (has_no_gap(built) and is_first_start(built, at)))
    :chained => laid.rails[at].is_chained and any hill in laid.hills {
      hill.from < at <= hill.to and every i in hill.from + 1..at { not laid.rails[i].is_chained }
    }
    :lowered => laid.rails[at].point.height < laid.line[at].height
      and any hill in laid.hills { hill.crest == at }
    :raised => built.tuned.rails[at].point.height > laid.rails[at].point.height
      and any hill in laid.hills { hill.crest == at }
    :braked => any crest in built.tuned.crests {
      crest.verdict is :braked(brake) and brake.from + 1 == at
    }
  }
}

// Shows that every rail that was changed is part of an alteration in the list. None of this is run.
import ./alterations { Alteration, Kind, has_no_gap, is_gap, is_unmoved, shows }
import ./coaster { Coaster }
import ./track { Track }
import ./tuning { Tuned, is_slowed, only_brakes_slow }

pub spec fn is_changed(built: Coaster, rail: Int, kind: Kind) -> Bool {
  0 <= rail < built.drawn.size and match kind {
    :joined => false
    :rounded => rail < built.drawn.size - 1 and is_moved(built, rail)
    :chained => built.laid.rails[rail].is_chained
    :lowered => built.laid.rails[rail].point.height < built.laid.line[rail].height
    :raised => built.tuned.rails[rail].point.height > built.laid.rails[rail].point.height
    :braked => rail > 0 and is_slowed(built.tuned.rails[rail - 1], built.tuned.rails[rail])
  }
}

pub spec fn is_part_of(built: Coaster, rail: Int, entry: Alteration) -> Bool {
  is_changed(built, rail, entry.kind) and match entry.kind {
    :joined => false
    :rounded => is_in_bend(built, rail, entry.at)
    :chained => is_on_climb(built.laid, rail, entry.at)
    :lowered => is_below_crest(built.laid, rail, entry.at)
    :raised => is_on_hill(built.laid, rail, entry.at)
    :braked => is_in_brake(built.tuned, rail, entry.at)
  }
}

spec fn is_moved(built: Coaster, i: Int) -> Bool {
  0 <= i < built.drawn.size and built.laid.line[i] != built.drawn[i]
}

// There's no gap from `at` to this rail, which may be by way of the station.
pub spec fn is_in_bend(built: Coaster, rail: Int, at: Int) -> Bool {
  every i in 0..built.drawn.size - 1 {
    is_between = if at <= rail { at <= i <= rail } else { at <= i or i <= rail }
    if is_between { not is_gap(built, i) }
  }
}

pub spec fn is_on_climb(laid: Track, rail: Int, at: Int) -> Bool {
  any hill in laid.hills { hill.from < at <= rail <= hill.crest }
}

pub spec fn is_below_crest(laid: Track, rail: Int, at: Int) -> Bool {
  any k, hill in laid.hills { hill.crest == at and goes_with(laid, rail, k) }
}

pub spec fn is_on_hill(laid: Track, rail: Int, at: Int) -> Bool {
  any hill in laid.hills { hill.crest == at and hill.from < rail <= hill.to }
}

pub spec fn is_in_brake(tuned: Tuned, rail: Int, at: Int) -> Bool {
  any crest in tuned.crests {
    crest.verdict is :braked(brake) and brake.from + 1 == at and at <= rail <= brake.to
  }
}

// A hill answers for its own rails, and for the near side of a neighbor that isn't lowered itself.
spec fn goes_with(laid: Track, rail: Int, k: Int) -> Bool {
  hills = laid.hills
  0 <= k < hills.size
    and rail >= (if is_kept(laid, k - 1) { hills[k - 1].crest } else { hills[k].from })
    and rail <= (if is_kept(laid, k + 1) { hills[k + 1].crest } else { hills[k].to })
}

spec fn is_kept(laid: Track, k: Int) -> Bool {
  0 <= k < laid.hills.size and not (0 < laid.hills[k].needed <= laid.limit)
}

pub spec fn answers_for(built: Coaster, rail: Int, entry: Alteration) -> Bool {
  entry.at < built.drawn.size and shows(built, entry) and is_part_of(built, rail, entry)
}

pub spec fn has_entry(built: Coaster, rail: Int, kind: Kind) -> Bool {
  any entry: Alteration { entry.kind == kind and answers_for(built, rail, entry) }
}

pub proof fn every_change_has_entry(built: Coaster, rail: Size, kind: Kind) {
  require is_changed(built, rail, kind)
  claim has_entry(built, rail, kind)

  if kind == :rounded {
    if has_no_gap(built) {
      endless_bend_has_entry(built, rail, 0)
    } else {
      bend_has_entry(built, rail, rail)
    }
  }

  if kind == :chained { chain_has_entry(built, rail, rail) }
  if kind == :lowered { drop_has_entry(built, rail) }
  if kind is :raised | :braked { low_hill_has_entry(built, rail, kind, 0) }
}

// This walks back from `at` to where the bend begins.
proof fn bend_has_entry(built: Coaster, rail: Size, at: Size) {
  require is_changed(built, rail, :rounded) and not has_no_gap(built)
  require is_changed(built, at, :rounded) and is_in_bend(built, rail, at)
  claim has_entry(built, rail, :rounded)
  decreases if at <= rail { at + built.drawn.size } else { at }

  if is_gap(built, at - 2) {
    prove answers_for(built, rail, Alteration { at, kind: :rounded })
  } else {
    before = if is_unmoved(built, at - 1) { at - 2 } else { at - 1 }
    bend_has_entry(built, rail, if before < 0 { before + built.drawn.size - 1 } else { before })
  }
}

// This walks on from `at` to the first point that follows an unmoved one.
proof fn endless_bend_has_entry(built: Coaster, rail: Size, at: Size) {
  require is_changed(built, rail, :rounded) and has_no_gap(built)
  require at < built.drawn.size and every i in 0..at { not is_unmoved(built, i - 1) }
  claim has_entry(built, rail, :rounded)
  decreases built.drawn.size - at

  if at == built.drawn.size - 1 {
    prove every i in 0..at {
      not is_unmoved(built, (if i + 1 < at { i + 1 } else { 0 }) - 1)
    }

    prove answers_for(built, rail, Alteration { at: 0, kind: :rounded })
  } else if is_unmoved(built, at - 1) {
    prove answers_for(built, rail, Alteration { at, kind: :rounded })
  } else {
    endless_bend_has_entry(built, rail, at + 1)
  }
}

// This walks back from `at` to the hill's first chained rail.
proof fn chain_has_entry(built: Coaster, rail: Size, at: Size) {
  require is_changed(built, rail, :chained) and is_changed(built, at, :chained)
  require is_on_climb(built.laid, rail, at)
  claim has_entry(built, rail, :chained)
  decreases at

  if built.laid.rails[..at].find_last_where(other => other.is_chained) is some(before)
      and is_on_climb(built.laid, rail, before) {
    chain_has_entry(built, rail, before)
  } else {
    prove answers_for(built, rail, Alteration { at, kind: :chained })
  }
}

proof fn drop_has_entry(built: Coaster, rail: Size) {
  require is_changed(built, rail, :lowered)
  claim has_entry(built, rail, :lowered)

  laid = built.laid
  prove any k in 0..laid.hills.size { not is_kept(laid, k) and goes_with(laid, rail, k) }
  prove every k, hill in laid.hills {
    if not is_kept(laid, k) and goes_with(laid, rail, k) { has_entry(built, rail, :lowered) }
  } by {
    prove answers_for(built, rail, Alteration { at: hill.crest, kind: :lowered })
  }
}

// This walks on from hill `k` to the one that the rail is on.
proof fn low_hill_has_entry(built: Coaster, rail: Size, kind: Kind, k: Size) {
  require kind is :raised | :braked and is_changed(built, rail, kind)
  require k < built.laid.hills.size and built.laid.hills[k].from < rail
  claim has_entry(built, rail, kind)
  decreases built.laid.hills.size - k

  hill = built.laid.hills[k]
  if rail > hill.to {
    low_hill_has_entry(built, rail, kind, k + 1)
  } else if kind == :raised {
    prove answers_for(built, rail, Alteration { at: hill.crest, kind })
  } else {
    only_brakes_slow(built.tuned, built.laid, k, rail)
    if built.tuned.crests[k].verdict is :braked(brake) {
      prove answers_for(built, rail, Alteration { at: brake.from + 1, kind })
    }
  }
}

// Puts each alteration into words, and finds the stretch of track that it covers.
import ./alterations { Alteration, Kind, is_gap, is_rounded, is_unmoved }
import ./coaster { Coaster }
import ./energy { Point, heights }
import ./hills { Hill }
import ./meters { meters, place_of }
import ./stretches {
  every_change_has_entry, has_entry, is_below_crest, is_changed, is_in_bend, is_in_brake,
  is_on_climb, is_on_hill, is_part_of,
}
import ./track { Track }

pub data Note {
  kind: Kind,
  at: Size,
  title: Text,
  detail: Text,
  // The first and last rails of the stretch. If it runs through the station, `to` goes on counting.
  from: Int,
  to: Int,
  // Whether it's a bend whose figure reads less than 1.0 m.
  is_small: Bool = false,
}

// There's one note for each alteration, in the same order.
pub fn notes_for(built: Coaster) -> List<Note> {
  claim result.map(note => Alteration { at: note.at, kind: note.kind }) == alterations.list(built)
  claim every note in result { note.kind == :rounded or not note.is_small }

  // No rail is moved, chained, lowered, raised or braked without being in the stretch of a note
  // that says so.
  claim every rail in 0..built.drawn.size {
    every kind: Kind {
      if is_changed(built, rail, kind) {
        any note in result { note.kind == kind and note.reaches(rail, built) }
      }
    }
  }

  prove every rail in 0..built.drawn.size {
    every kind: Kind {
      if is_changed(built, rail, kind) { has_entry(built, rail, kind) }
    }
  } by {
    every_change_has_entry(built, rail, kind)
  }

  alterations.list(built).map(entry => note_for(built, entry))
}

spec fn Note.reaches(self, rail: Int, built: Coaster) -> Bool {
  @from <= rail <= @to or rail + built.drawn.size - 1 <= @to
}

fn note_for(built: Coaster, entry: Alteration) -> Note {
  claim result.kind == entry.kind and result.at == entry.at
  claim result.kind == :rounded or not result.is_small
  claim every rail in 0..built.drawn.size {
    if is_part_of(built, rail, entry) { result.reaches(rail, built) }
  }

  match entry.kind {
    :joined => joint_note(built, entry.at)
    :rounded => bend_note(built, entry.at)
    :chained => chain_note(built.laid, entry.at)
    :lowered => lowering_note(built.laid, entry.at)
    :raised => raising_note(built, entry.at)
    :braked => brake_note(built, entry.at)
  }
}

fn joint_note(built: Coaster, at: Size) -> Note {
  joint = built.joint else panic("a joint is listed, but there's none")
  (title, detail) = if joint.trimmed > 0.0 {
    ("Ends trimmed and joined", "About {joint.trimmed.to_fixed(0)} m of the line was cut off.")
  } else {
    ("Ends joined", "The line stopped {joint.gap.to_fixed(1)} m from its start.")
  }

  Note { kind: :joined, at, title, detail, from: at, to: at + joint.rail_count }
}

fn bend_note(built: Coaster, at: Size) -> Note {
  require at < built.drawn.size - 1
  claim every rail in 0..built.drawn.size - 1 {
    if is_rounded(built, rail) and is_in_bend(built, rail, at) { result.reaches(rail, built) }
  }

  lap = built.drawn.size - 1
  var to: Int = at, moved = 0.1
  for step in at..at + lap {
    invariant at <= to <= step <= to + 1
    invariant every i in to..step { is_unmoved(built, i) }

    rail = step % lap
    if is_rounded(built, rail) {
      moved = max(moved, place_of(built.drawn[rail]).distance(place_of(built.laid.line[rail])))
      to = step + 1
    } else if step > to {
      // This is the second unmoved point in a row.
      prove is_gap(built, if to < lap { to } else { to - lap })
      break
    }
  }

  // It goes by the figure that's shown, so a move of 0.96 m, which reads 1.0, isn't small.
  figure = moved.to_fixed(1)
  is_small = figure.starts_with("0.")
  detail = "The track moved by up to {figure} m."
  Note { kind: :rounded, at, title: "Harsh bend rounded", detail, from: at, to, is_small }
}

fn chain_note(laid: Track, at: Size) -> Note {
  claim every rail in 0..laid.rails.size {
    if laid.rails[rail].is_chained and is_on_climb(laid, rail, at) {
      result.from <= rail <= result.to
    }
  }

  hill = laid.hills[hill_at(laid, at)]
  to = laid.rails[..hill.crest + 1].find_last_where(rail => rail.is_chained)
    else panic("a chain is listed, but its hill has none")
  detail = "The hill was {rounded_up(hill.needed)} m too high."
  Note { kind: :chained, at, title: "Lifting chain added", detail, from: at - 1, to }
}

fn lowering_note(laid: Track, at: Size) -> Note {
  claim every rail in 0..laid.rails.size {
    if laid.drop_at(rail) > 0 and is_below_crest(laid, rail, at) {
      result.from <= rail <= result.to
    }
  }

  k = hill_at(laid, at)
  var from: Int = laid.hills[k].from, to: Int = laid.hills[k].to

  // A valley may go down with this hill, and take the near side of the next hill with it.
  if laid.hills.get(k - 1) is some(before) and before.fix(laid.limit) != :lower {
    from = before.crest
  }

  if laid.hills.get(k + 1) is some(after) and after.fix(laid.limit) != :lower { to = after.crest }
  while from + 1 < at and laid.drop_at(from) == 0 and laid.drop_at(from + 1) == 0 { from += 1 }
  while to - 1 > at and laid.drop_at(to) == 0 and laid.drop_at(to - 1) == 0 { to -= 1 }

  title = "Hill lowered by {rounded_up(laid.drop_at(at))} m"
  Note { kind: :lowered, at, title, detail: new_top(laid.points(), laid.hills[k]), from, to }
}

fn raising_note(built: Coaster, at: Size) -> Note {
  claim every rail in 0..built.drawn.size {
    if built.lift_at(rail) > 0 and is_on_hill(built.laid, rail, at) {
      result.from <= rail <= result.to
    }
  }

  hill = built.laid.hills[hill_at(built.laid, at)]
  var from: Int = hill.from, to: Int = hill.to
  while from + 1 < at and built.lift_at(from + 1) == 0 { from += 1 }
  while to - 1 > at and built.lift_at(to) == 0 and built.lift_at(to - 1) == 0 { to -= 1 }

  title = "Hill raised by {rounded_up(built.lift_at(at))} m"
  Note { kind: :raised, at, title, detail: new_top(built.tuned.points(), hill), from, to }
}

fn brake_note(built: Coaster, at: Size) -> Note {
  claim every rail in 0..built.drawn.size {
    if is_in_brake(built.tuned, rail, at) { result.from <= rail <= result.to }
  }

  :braked(brake) = built.tuned.crests[hill_at(built.laid, at)].verdict
    else panic("a brake is listed, but its hill has none")
  detail = "The hill was {rounded_up(brake.excess)} m too low."
  Note { kind: :braked, at, title: "Brake added", detail, from: brake.from, to: brake.to }
}

// The crest is where the car is slowest, which on a gentle slope down is well below the top.
fn new_top(points: [Point], hill: Hill) -> Text {
  top = heights(points[hill.from + 1..=hill.to]).max() else panic("the hill has no rails")
  "Its top is now {meters(top).to_fixed(1)} m up."
}

fn hill_at(laid: Track, rail: Size) -> Int {
  laid.hills.find_where(hill => rail <= hill.to) else panic("the hills don't cover the track")
}

// Rounding up means that a hill that's just past a limit of 10 m never reads as 10.0.
fn rounded_up(millimeters: Int) -> Text { (F64(millimeters.ceil_div(100)) / 10.0).to_fixed(1) }

// The rail that a note's marker points at.
pub fn Note.middle(self) -> Int {
  if @kind is :lowered | :raised { @at } else { (@from + @to) / 2 }
}

// Whether a car that has just passed this rail is in the stretch, on a lap of this many rails.
pub fn Note.covers(self, rail: Int, lap: Int) -> Bool { @from <= rail < @to or rail + lap < @to }

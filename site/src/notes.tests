import ./coaster { coaster_of, moved_by }
import ./drawings { mountain_range, sketch_of }
import ./energy { Point }
import ./link { Limit }
import ./samples { Sample }
import ./sketch { Dot, Sketch }

test "an amount is never rounded down to the limit, or to nothing" {
  expect [1, 10_000, 10_001].map(amount => rounded_up(amount)) == ["0.1", "10.0", "10.1"]
}

test "wherever the track differs from the drawing, a note covers it" (dots: [Dot], limit: Limit) {
  if Sketch(dots).is_big_enough() { expect_all_covered(Sketch(dots), limit) }
}

test "a hill that ends up not being lowered leaves no sag behind" {
  expect_all_covered(sketch_of([(4.9, 5.9), (99.9, 25.5)]), 10)
}

test "a valley that's lowered by itself belongs to the hills beside it" {
  line = [0, 12, 6, 3, 6, 12, 0].map(height => Point { x: 0, height: height * 1000 })
  laid = Track(line, 5000, draft: [0, 3060, 0, 200, 0, 3060, 0])
  expect [2, 3, 4].map(rail => laid.drop_at(rail)) == [0, 200, 0]
  expect lowering_note(laid, 1).to == 3 and lowering_note(laid, 5).from == 3
}

// The energy that a brake takes between this rail and the next.
fn loss_after(built: Coaster, rail: Int) -> Int {
  (here, next) = (built.tuned.rails[rail], built.tuned.rails[rail + 1])
  here.spare - energy.toll(here.point, next.point) - next.spare
}

fn expect_all_covered(drawing: Sketch, limit: Limit) {
  built = coaster_of(drawing, limit, has_close_calls: true)
  notes = notes_for(built)
  lap = built.drawn.size - 1
  for rail in 0..lap {
    kinds = notes
      .filter(note => note.from <= rail <= note.to or rail + lap <= note.to)
      .map(note => note.kind)
    if built.laid.drop_at(rail) > 0 { expect kinds.has(:lowered) }
    if built.laid.rails[rail].is_chained { expect kinds.has(:chained) }
    if built.lift_at(rail) > 0 { expect kinds.has(:raised) }
    if loss_after(built, rail) > 0 { expect kinds.has(:braked) }
    if built.laid.line[rail] != built.drawn[rail] { expect kinds.has(:rounded) }
  }
}

test "each hill that's too high has exactly one note" (dots: [Dot], limit: Limit) {
  if not Sketch(dots).is_big_enough() { return }
  built = coaster_of(Sketch(dots), limit)
  listed = notes_for(built).map(note => note.kind).filter(kind => kind is :chained | :lowered)
  too_high = built.laid.hills.filter(hill => hill.needed > 0)
  expect listed
    == too_high.map(hill => if hill.needed > limit * 1000 { Kind.chained } else { :lowered })
}

fn figure_in(text: Str) -> F64 {
  [figure] = text.words().list().filter_map(word => word.to_float()) else panic("not one figure")
  figure
}

test "a sloping hill's top is its high end, although the car is slowest at the other" {
  roof = sketch_of([(60, 5), (10, 5), (10, 32), (110, 27), (110, 5), (60, 5)])
  built = coaster_of(roof, 20)
  [note] = notes_for(built).filter(note => note.kind == :lowered) else panic("not one lowered hill")
  top = built.laid.rails.map(rail => rail.point.height).max() else panic("there are no rails")
  expect figure_in(note.detail).is_near(meters(top), 0.051)
}

// The claims would let a stretch be too long, and say nothing of the figures.
fn expect_exact_notes(built: Coaster) {
  (laid, lap) = (built.laid, built.drawn.size - 1)
  for note in notes_for(built) {
    expect note.is_small == (note.kind == :rounded and figure_in(note.detail) < 1.0)
    match note.kind {
      :joined => {
        joint = built.joint else panic("there's no joint")
        figure = if joint.trimmed > 0.0 { joint.trimmed } else { joint.gap }
        expect figure_in(note.detail).is_near(figure, 0.051)
      }
      :rounded => {
        moves = List.filled_by(note.to - note.from, step => {
          rail = (note.from + step) % lap
          place_of(built.drawn[rail]).distance(place_of(laid.line[rail]))
        })

        expect moves[0] > 0.0 and moves[moves.size - 1] > 0.0
        for i in 1..moves.size { expect moves[i - 1] > 0.0 or moves[i] > 0.0 }
        expect figure_in(note.detail).is_near(max(0.1, moves.max() else -1.0), 0.051)
      }
      :chained => {
        [hill] = laid.hills.filter(hill => hill.from <= note.from and note.to <= hill.crest)
          else panic("the stretch isn't on one climb")
        expect laid.rails[note.from + 1].is_chained and laid.rails[note.to].is_chained
        expect figure_in(note.detail) > meters(laid.limit)
        expect 0.0 <= figure_in(note.detail) - meters(hill.needed) < 0.1
      }
      :lowered => {
        [hill] = laid.hills.filter(hill => hill.crest == note.at) else panic("it isn't one crest")
        levels = laid.rails.map(rail => rail.point.height)
        top = levels[hill.from + 1..=hill.to].max() else panic("the hill has no rails")
        drop = laid.line[note.at].height - levels[note.at]
        expect figure_in(note.title) <= meters(laid.limit)
        expect 0.0 <= figure_in(note.title) - meters(drop) < 0.1
        expect figure_in(note.detail).is_near(meters(top), 0.051)
        expect laid.drop_at(note.from) > 0 or laid.drop_at(note.from + 1) > 0
        expect laid.drop_at(note.to) > 0 or laid.drop_at(note.to - 1) > 0
      }
      :raised => {
        [hill] = laid.hills.filter(hill => hill.crest == note.at) else panic("it isn't one crest")
        levels = built.tuned.rails.map(rail => rail.point.height)
        top = levels[hill.from + 1..=hill.to].max() else panic("the hill has no rails")
        lift = levels[note.at] - laid.line[note.at].height
        expect figure_in(note.title) <= meters(laid.limit)
        expect 0.0 <= figure_in(note.title) - meters(lift) < 0.1
        expect figure_in(note.detail).is_near(meters(top), 0.051)
        expect hill.from <= note.from and note.to <= hill.to
        expect built.lift_at(note.from + 1) > 0
          and built.lift_at(note.to - 1) + built.lift_at(note.to) > 0
      }
      :braked => {
        loss = List.filled_by(note.to - note.from, i => loss_after(built, note.from + i)).sum()
        expect note.at == note.from + 1 and loss_after(built, note.from) > 0
        expect 0.0 <= figure_in(note.detail) - meters(loss) < 0.1
      }
    }
  }
}

test "each note's figures and ends are those of the track" (dots: [Dot], limit: Limit) {
  if Sketch(dots).is_big_enough() {
    expect_exact_notes(coaster_of(Sketch(dots), limit, has_close_calls: true))
  }
}

test "the samples' notes have the track's figures and ends" {
  drawing = each(Sample.all).drawing()
  expect_exact_notes(coaster_of(drawing, each(0, 10, 20), has_close_calls: true))
}

test "the switch adds a note for each raise or brake, and changes no other" (
  seed: u32,
  limit: Limit,
) {
  drawing = mountain_range(seed)
  built = coaster_of(drawing, limit, has_close_calls: true)
  notes = notes_for(built)
  expect notes.filter(note => note.kind is not (:raised | :braked))
    == notes_for(coaster_of(drawing, limit))
  expect notes.count(note => note.kind is :chained | :lowered | :raised | :braked)
    == built.tuned.crests.count(crest => crest.is_corrected())
  expect_exact_notes(built)
}

test "the list says so when a drawing's legs are cut off to close it" {
  // The legs are 17.8 m long, and come within 3 m of each other without crossing.
  body = sketch_of([(48, 8), (59, 22), (40, 35), (45, 55), (75, 55), (80, 35), (62, 22), (73, 8)])
  notes = notes_for(coaster_of(body, 0)).filter(note => note.kind == :joined)
  expect notes.map(note => "{note.title}. {note.detail}")
    == ["Ends trimmed and joined. About 36 m of the line was cut off."]
}

test "every meter of the pen's line is in the track, or listed as cut off" (dots: [Dot]) {
  if not Sketch(dots).is_big_enough() { return }
  pen = Sketch(dots).dots.map(dot => dot.in_meters())
  length = List.filled_by(pen.size - 1, i => pen[i].distance(pen[i + 1])).sum()

  built = coaster_of(Sketch(dots), 0)
  kept = built.drawn.size - 1 - (built.joint?.rail_count else 0)
  cuts = notes_for(built).filter(note => note.detail.contains("cut off"))

  // A rail stands for a meter, to within half a meter in all. Ends that touch share a rail.
  expect (F64(kept) + cuts.sum(note => figure_in(note.detail))).is_near(length, 1.5)
}

// A plain model of the rule for bends. It gives each one's first point, and the point after its
// last.
fn model_bends(moves: [Int]) -> List<(Int, Int)> {
  lap = moves.size
  if not moves.has(0) { return [(0, lap)] }

  var bends = List<(Int, Int)>()
  for from in 0..lap {
    if moves[from] == 0 or moves[(from + lap - 1) % lap] != 0 { continue }
    var to = from
    while moves[to % lap] != 0 { to += 1 }
    if bends.last()?.1 == from - 1 { bends[bends.size - 1].1 = to } else { bends.push((from, to)) }
  }

  // The last may run on through the station, and take in the first.
  if bends.size > 1 and bends[bends.size - 1].1 == lap + bends[0].0 - 1 {
    first = bends.remove(0)
    bends[bends.size - 1].1 = lap + first.1
  }

  bends
}

test "however the points of a small lap are moved, its bends are listed as the model says" {
  lap = each(3..=10)
  for pattern in 0..1 << lap {
    moves = List.filled_by(lap, i => ((pattern >> i) & 1) * (200 + i * 7 % 11 * 100))
    expected = model_bends(moves).map(((from, to)) => {
      greatest = (moves + moves)[from..to].max() else panic("the bend is empty")
      (from, to, "The track moved by up to {meters(greatest).to_fixed(1)} m.")
    })

    notes = notes_for(moved_by(moves))
    expect notes.map(note => (Int(note.at), note.to, note.detail)) == expected
    expect notes.all(note => note.from == note.at)
  }
}

test "a bend is small if its figure reads less than 1.0 m" {
  (move, figure, is_small) =
    each((1, 0.1, true), (949, 0.9, true), (951, 1.0, false), (999, 1.0, false), (1000, 1.0, false))
  [note] = notes_for(moved_by([0, move, 0, 0])) else panic("not one bend")
  expect figure_in(note.detail) == figure and note.is_small == is_small
}

test "a bend that's halfway between two figures goes by the one that's shown" {
  [note] = notes_for(moved_by([0, 950, 0, 0])) else panic("not one bend")
  expect note.is_small == (figure_in(note.detail) < 1.0)
}

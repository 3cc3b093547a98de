import ./coaster { coaster_of }
import ./drawings { sketch_of }
import ./samples { Sample }

fn kinds(built: Coaster) -> List<Kind> { list(built).map(entry => entry.kind) }

test "a box has four rounded corners, and its top is chained or lowered" {
  box = sketch_of([(20, 10), (110, 10), (110, 36), (10, 26), (10, 10), (20, 10)])
  chained = kinds(coaster_of(box, 5))
  expect chained == [:rounded, :chained, :rounded, :rounded, :rounded]
  lowered = kinds(coaster_of(box, 20))
  expect lowered == [:rounded, :rounded, :lowered, :rounded, :rounded]
}

test "a corner that the station stands on is listed once" {
  diamond = sketch_of([(40, 15), (50, 20), (30, 30), (10, 20), (30, 10), (40, 15)])
  expect kinds(coaster_of(diamond, 0)).count(kind => kind == :rounded) == 4
}

test "a gap is listed where the pen stopped" {
  open = coaster_of(sketch_of([(10, 20), (10, 10), (40, 10), (40, 40), (10, 40), (10, 30)]), 0)
  [joint] = list(open).filter(entry => entry.kind == :joined) else panic("there isn't one joint")
  expect open.drawn[joint.at].x == 10_000 and open.drawn[joint.at].height == 30_000
}

test "with a limit of nothing, nothing is lowered" {
  expect not kinds(coaster_of(each(Sample.all).drawing(), 0)).has(:lowered)
}

test "a bend that isn't harsh gets no entry, even right beside one that is" {
  // Closing this line makes two sharp tips. The drawn corner at the station is only nearly harsh.
  drawing = sketch_of([(4.0, 22.3), (21.5, 4.0), (26.0, 4.2)])
  expect kinds(coaster_of(drawing, 0)).count(kind => kind == :rounded) == 2
}

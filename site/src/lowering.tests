import ./coaster { coaster_of }
import ./drawings { shaky_loop, sketch_of, stairs }
import ./energy { crawl }
import ./outline { Outline }
import ./sketch { Dot, Sketch }
import ./track { Track }

test "the car doesn't crawl all the way down a gentle slope that was lowered" {
  drawing = sketch_of([(4.0, 48.4), (88.8, 30.5), (116.0, 55.9)])
  rails = coaster_of(drawing, 18).laid.rails

  // A rail is about a meter, and 100 mm to spare is 5 km/h.
  expect 0 < rails.count(rail => rail.spare < 100) < 25
}

test "lowering leaves a slope a quarter of the energy that it gave" (dots: [Dot], seed: u32) {
  drawing = each(Sketch(dots), shaky_loop(seed))
  if not drawing.is_big_enough() { return }
  laid = Track(Outline(drawing).line, 20_000)
  effort = efforts(laid.line)
  for hill in laid.hills.filter(hill => 0 < hill.needed <= 20_000) {
    for i in hill.from + 1..=hill.to {
      // Nothing may go below the station.
      if laid.rails[i].point.height == laid.line[0].height { continue }
      expect laid.rails[i].spare - crawl >= (effort[hill.crest] - effort[i]) / 4
    }
  }
}

// Rounding would open such a fold into a loop.
test "lowering never folds an upright step over" {
  shape = Outline(stairs(u32(each(0..150))))
  (line, lowered) = (shape.line, Track(shape.line, 20_000).points())
  for i in 1..line.size {
    if line[i].x != line[i - 1].x { continue }
    expect (line[i].height - line[i - 1].height) * (lowered[i].height - lowered[i - 1].height) >= 0
  }
}

import ./drawings { mountain_range, shaky_loop, sketch_of }
import ./energy { crawl, efforts }
import ./link { Limit }
import ./meters { lap_of, place_of, ring_of }
import ./outline { Outline }
import ./samples { Sample }
import ./sketch { Dot, Sketch }
import ./bends
import ./vector

// The limit is in meters, as it is on the page.
pub fn coaster_of(drawing: Sketch, limit: Limit, has_close_calls: Bool = false) -> Coaster {
  Coaster(Outline(drawing), limit * 1000, has_close_calls: has_close_calls)
}

// A level lap whose points were moved by these many millimeters, starting at the station.
pub fn moved_by(moves: [Int]) -> Coaster {
  line = List.filled_by(moves.size, i => Point { x: i * 1000, height: 0 })
  drawn = List.filled_by(moves.size, i => Point { x: i * 1000, height: moves[i] })
  laid = Track(lap_of(line), 0)
  Coaster { drawn: lap_of(drawn), track: laid, tuned: Tuned(laid), joint: none }
}

// Rolls a car along the track by Newton's laws, in floats, without any of the rules' own code.
// Returns its speed at each rail in meters a second, or none if it stalls.
fn rolled_speeds(laid: Tuned) -> List<F64>? {
  var squared = 2.0 * 9.81 * F64(laid.rails[0].spare) / 1000.0
  var speeds: List<F64> = [squared.sqrt()]
  for i in 1..laid.rails.size {
    step = place_of(laid.rails[i].point) - place_of(laid.rails[i - 1].point)
    acceleration = -9.81 * (step.angle().sin() + step.angle().cos().abs() / 16.0)
    squared += 2.0 * acceleration * step.length()
    if laid.rails[i].is_chained { squared = 2.0 * 9.81 * F64(laid.rails[i].spare) / 1000.0 }
    for crest in laid.crests {
      if crest.verdict is :braked(brake) and brake.to == i {
        squared -= 2.0 * 9.81 * F64(brake.excess) / 1000.0
      }
    }

    if squared <= 0.0 { return none }
    speeds.push(squared.sqrt())
  }

  speeds
}

test "a car that obeys Newton finishes any scribble" (dots: [Dot], limit: Limit) {
  if not Sketch(dots).is_big_enough() { return }
  built = coaster_of(Sketch(dots), limit, has_close_calls: true)
  expect_newton_to_finish(Tuned(built.track))
  expect_newton_to_finish(built.tuned)
}

test "a car that obeys Newton crawls over raised and braked hills" (seed: u32, limit: Limit) {
  expect_newton_to_finish(coaster_of(mountain_range(seed), limit, has_close_calls: true).tuned)
}

pub fn expect_newton_to_finish(laid: Tuned) {
  speeds = rolled_speeds(laid) else panic("the car stalled")

  // The rules round friction to whole millimeters, and so can be out by one at each turn back.
  xs = laid.rails.map(rail => rail.point.x)
  turns = List.filled_by(xs.size - 2, i => (xs[i] < xs[i + 1]) != (xs[i + 1] < xs[i + 2]))
  rounding = F64(2 + turns.count(is_turn => is_turn)) / 1000.0
  for crest in laid.crests {
    spare = speeds[crest.at].powi(2) / (2.0 * 9.81)
    if crest.is_corrected() { expect spare.is_near(0.06, rounding) }
  }
}

fn has_harsh_bend(drawing: Sketch, limit: Limit) -> Bool {
  ring = ring_of(coaster_of(drawing, limit).track.points())

  // Rounding to whole millimeters can take a few centimeters off a radius.
  List.filled_by(ring.size, i => bends.radius_at(ring, i)).any(radius => radius < 2.4)
}

test "lowering leaves no harsh bend in a scribble" (dots: [Dot], limit: Limit) {
  if Sketch(dots).is_big_enough() { expect not has_harsh_bend(Sketch(dots), limit) }
}

test "scribbles that once kept a harsh bend now settle" {
  // This one's hill flipped between a chain and lowering.
  expect not has_harsh_bend(sketch_of([(10.0, 5.9), (99.9, 23.2)]), each(9..=14))

  // This one was torn open between two points.
  expect not has_harsh_bend(sketch_of([(4.2, 25.5), (4.2, 12.8), (4.2, 24.2)]), 0)

  // This one's points bunched up where the pen went back and forth.
  expect not has_harsh_bend(
    sketch_of([(4.0, 5.5), (27.8, 4.0), (29.6, 29.7), (29.4, 25.4), (29.6, 29.4)]),
    0,
  )

  // This one kept a step beside the station.
  expect not has_harsh_bend(sketch_of([(100.0, 9.9), (100.1, 4.0), (100.1, 25.6)]), 12)

  // These jammed, and needed a fresh start.
  expect not has_harsh_bend(sketch_of([(4.0, 50.5), (4.1, 27.9)]), 15)
  expect not has_harsh_bend(sketch_of([(99.9, 30.0), (100.0, 5.0), (100.1, 30.0)]), 18)

  // These rolled about, and kinked at the station.
  expect not has_harsh_bend(sketch_of([(4.0, 20.6), (4.0, 32.9)]), 6)
  expect not has_harsh_bend(sketch_of([(25.7, 26.3), (25.9, 46.4)]), 15)

  // This one swelled until it was pressed against the end of its leeway.
  knot = sketch_of([
    (72.5, 36.0), (75.4, 23.5), (76.8, 19.6), (72.9, 21.1), (70.6, 19.8), (73.2, 20.3),
    (69.2, 20.2), (54.2, 14.7),
  ])
  expect not has_harsh_bend(knot, 16)

  // These had a small loop, which was pressed into the ground.
  expect not has_harsh_bend(sketch_of([(63.9, 31.0), (62.3, 12.0)]), 16)
  expect not has_harsh_bend(
    sketch_of([(4.0, 21.8), (13.5, 30.5), (13.2, 9.6), (6.2, 21.7), (21.0, 14.9)]),
    11,
  )
}

test "a stroke at either side of the park keeps no kink" {
  expect not has_harsh_bend(sketch_of([(4.0, 31.4), (7.2, 48.8)]), 15)
  expect not has_harsh_bend(sketch_of([(116.0, 32.7), (115.0, 11.7)]), 16)
}

// Generated dots seldom give these, which have the least room of any drawing.
test "upright strokes along the sides keep no kink, however far they're lowered" {
  set_time_limit(120s)
  (left, right) = (F64(sketch.left) / 10.0, F64(sketch.right) / 10.0)
  (x, lean) = each((left, 0.0), (left, 2.0), (right, 0.0), (right, -2.0))
  for length in 13..=29 by 2 {
    expect not has_harsh_bend(sketch_of([(x, 20.0), (x + lean, 20.0 + F64(length))]), 20)
  }
}

test "the station is at the lowest point, and the car sets off the way that the pen went" {
  corners: List<(F64, F64)> = [(60, 50), (90, 30), (70, 11), (60, 10), (50, 11), (30, 30), (60, 50)]
  clockwise = coaster_of(sketch_of(corners), 0).track.rails
  backward = coaster_of(sketch_of(corners.reversed()), 0).track.rails
  expect place_of(clockwise[0].point).distance(vector.Vector { x: 60.0, y: 10.0 }) < 1.0
  expect clockwise[1].point.x < clockwise[0].point.x and backward[1].point.x > backward[0].point.x
}

test "lowering a hill doesn't push the track below the station" {
  // With a limit of 20 m, this once dipped by 4.7 m.
  drawing = sketch_of([(14.0, 17.0), (5.0, 44.0)])
  limit = each(10, 15, 20)
  heights = coaster_of(drawing, limit).track.points().map(point => point.height)
  expect heights.min() == heights[0] and heights[0] == Outline(drawing).line[0].height
  expect not has_harsh_bend(drawing, limit)
}

test "of several points that are as low, the station takes the middle one" {
  box = sketch_of([(20, 36), (10, 36), (10, 10), (110, 10), (110, 36), (20, 36)])
  station = coaster_of(box, each(0, 20)).track.rails[0].point
  expect station == Point { x: 60_000, height: 10_000 }
}

// The most that rounding moved any rail, in meters.
fn farthest_rounding(drawing: Sketch, limit: Limit) -> F64 {
  built = coaster_of(drawing, limit)
  var farthest = 0.0
  for i, point in built.drawn {
    farthest = max(farthest, place_of(point).distance(place_of(built.track.line[i])))
  }

  farthest
}

test "a loop that's lowered just before a chain comes down in one piece" {
  // With a limit of 20 m it was once squashed flat, and rounding then threw it 78.5 m.
  drawing = sketch_of([(32.0, 19.0), (56.0, 60.0), (87.0, 8.0), (23.0, 50.0)])
  expect farthest_rounding(drawing, each(15..=20)) < 3.0
}

test "a hill that's lowered to a third of its height is rounded without sprawling" {
  // Rounding once moved this by 22.2 m.
  drawing = sketch_of([(each(13.7, 14.0, 14.3), 17.0), (5.0, each(43.7, 44.0, 44.3))])
  expect farthest_rounding(drawing, 20) < 5.5
}

// The proved bound has to allow for knots. An ordinary drawing should stay well inside it.
test "rounding moves no sample by as much as 4 m, whatever the limit" {
  expect farthest_rounding(each(Sample.all).drawing(), each(0..=20)) < 4.0
}

test "a long, gentle dip parts a hill that can be lowered from one that needs a chain" {
  // The first hill is about 6 m too high. The car gains speed on the way to a dip at 26 m, and
  // loses it on the way to one at 28 m.
  drawing = sketch_of([
    (50, 5), (10, 7), (6, 20), (12, 30), (20, 31), (85, each(26, 28)), (100, 55), (108, 55),
    (114, 10), (50, 5),
  ])
  rails = coaster_of(drawing, 10).track.rails
  first_hill = rails.filter(rail => rail.point.x < 80_000)
  expect not first_hill.any(rail => rail.is_chained)
  expect first_hill.all(rail => rail.point.height < 26_000) and rails.any(rail => rail.is_chained)
}

test "a hill that's just within the limit is lowered, even if that pinches its bends" {
  drawing = sketch_of([(114.2, 42.2), (98.9, 36.2), (93.4, 12.3)])
  [hill] = coaster_of(drawing, 0).track.hills else panic("there isn't one hill")
  expect 18_900 < hill.needed <= 19_000
  expect not coaster_of(drawing, 19).track.rails.any(rail => rail.is_chained)
  expect not has_harsh_bend(drawing, 19)
}

test "the car doesn't crawl all the way down a gentle slope that was lowered" {
  drawing = sketch_of([(4.0, 48.4), (88.8, 30.5), (116.0, 55.9)])
  rails = coaster_of(drawing, 18).track.rails

  // A rail is about a meter, and 100 mm to spare is 5 km/h.
  expect 0 < rails.count(rail => rail.spare < 100) < 25
}

test "lowering leaves a slope a quarter of the energy that it gave" (dots: [Dot], seed: u32) {
  drawing = each(Sketch(dots), shaky_loop(seed))
  if not drawing.is_big_enough() { return }
  laid = Track(Outline(drawing).line, 20_000)
  effort = efforts(laid.line)
  for hill in laid.hills.filter(hill => 0 < hill.needed <= 20_000) {
    for i in hill.from + 1..=hill.to {
      // Nothing may go below the station.
      if laid.rails[i].point.height == laid.line[0].height { continue }
      expect laid.rails[i].spare - crawl >= (effort[hill.crest] - effort[i]) / 4
    }
  }
}

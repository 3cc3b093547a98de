import ./circuit { Circuit }
import ./drawings { circle, shaky_loop, sketch_of }
import ./reach { near_harsh_bends }
import ./sketch { Dot, Sketch }

fn smoothed(ring: [Vector]) -> List<Vector> { rounded(ring, near_harsh_bends(ring)) }

// These tests go by a bend's true radius, which bends.tests checks. The code goes by `felt_radius`,
// which is less where the arms are long.
fn tightest(ring: [Vector]) -> F64 {
  List.filled_by(ring.size, i => radius_at(ring, i)).min() else panic("the ring is empty")
}

test "a box gets round corners, and keeps its sides" {
  ring = Circuit(sketch_of([(20, 10), (40, 10), (40, 30), (10, 30), (10, 10), (20, 10)])).ring
  smooth = smoothed(ring)
  expect tightest(ring) < 1.0 and tightest(smooth) >= 2.5
  for side in [5, 30, 55, 80] { expect smooth[side] == ring[side] }
  expect smoothed(smooth) == smooth
}

test "a narrow spike keeps most of its height" {
  spike = sketch_of([(10, 10), (50, 10), (52, 60), (54, 10), (90, 10), (50, 5), (10, 10)])
  smooth = smoothed(Circuit(spike).ring)
  expect tightest(smooth) >= 2.5
  expect smooth.any(point => point.y > 54.0)
}

test "a straight line opens out at its ends, even along the park's edge" {
  height = each(4.0, 30.0, 63.0)
  expect tightest(smoothed(Circuit(sketch_of([(4, height), (each(16, 116), height)])).ring)) >= 2.5
}

test "a knot in the park's corner opens out" {
  drawing = sketch_of([(16.0, 4.0), (4.0, 4.0), (9.7, 4.0), (4.0, 5.1)])
  expect tightest(smoothed(Circuit(drawing).ring)) >= 2.5
}

test "a line that doubles back gets a bulb at each end, and doesn't buckle in between" {
  smooth = smoothed(Circuit(sketch_of([(40, 14), (41, 44)])).ring)
  expect smooth.filter(point => 25.0 < point.y < 33.0).all(point => 40.0 < point.x < 41.0)
}

test "a tight coil opens out in the end" {
  coil = sketch_of([
    (5.4, 5.7), (4.1, 5.9), (9.9, 11.3), (12.1, 5.9), (12.9, 12.8), (12.8, 5.9), (25.6, 10.6),
  ])
  expect tightest(smoothed(Circuit(coil).ring)) >= 2.5
}

test "no harsh bend is left in a scribble" (dots: [Dot]) {
  drawing = Sketch(dots)
  if drawing.is_big_enough() { expect tightest(smoothed(Circuit(drawing).ring)) >= 2.5 }
}

test "a circle is only rounded if its radius is under 2.5 m" {
  expect smoothed(circle(2.55)) == circle(2.55)
  expect tightest(smoothed(circle(2.45))) > 2.9
}

test "each stretch that rounding moves had a harsh bend in it" (dots: [Dot]) {
  if Sketch(dots).is_big_enough() { expect_only_harsh_bends_moved(Sketch(dots)) }
}

test "each stretch that rounding moves in a shaky line had a harsh bend in it" (seed: u32) {
  expect_only_harsh_bends_moved(shaky_loop(seed))
}

test "rounding doesn't jump from a harsh bend to a nearly harsh one beside it" {
  drawing = sketch_of([(4.0, 22.3), (21.5, 4.0), (26.0, 4.2)])
  expect_only_harsh_bends_moved(drawing)
}

fn expect_only_harsh_bends_moved(drawing: Sketch) {
  ring = Circuit(drawing).ring
  smooth = smoothed(ring)
  is_moved = List.filled_by(ring.size, i => smooth[i] != ring[i])
  start = is_moved.find(false) else return

  var least: F64? = none
  for step in 1..=ring.size {
    i = (start + step) % ring.size
    if is_moved[i] {
      least = min(least else F64.infinity(), radius_at(ring, i))
    } else if least.take() is some(radius) {
      expect radius < 2.5
    }
  }
}

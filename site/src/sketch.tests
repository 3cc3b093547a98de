import math { tau }
import random

// A sketch through these places, which are in meters.
pub fn sketch_of(places: [(Int, Int)]) -> Sketch {
  Sketch(places.map(((x, height)) => Dot { x: x * 10, height: height * 10 }))
}

// A loop as an unsteady hand draws it, with many bends that are only just harsh, or only just not.
// Generated dots are far apart, and give long, straight lines instead.
pub fn shaky_loop(seed: u32) -> Sketch {
  var dice = random.new(seed)
  (across, up) = (100.0 + dice.float() * 300.0, 80.0 + dice.float() * 170.0)
  Sketch(List.filled_by(90 + Int(dice.below(20)), step => {
    angle = F64(step) * tau / 100.0
    x = 600.0 + across * angle.cos() + dice.float() * 12.0
    Dot.nearest(x, 330.0 + up * angle.sin() + dice.float() * 12.0)
  }))
}

// A wide box whose uneven roof slopes about as much as friction needs, so the car creeps along it.
pub fn rough_shed(seed: u32) -> Sketch {
  var dice = random.new(seed)
  (eaves, fall) = (300.0 + dice.float() * 120.0, 5.0 + dice.float() * 2.5)
  shake = dice.float() * 12.0
  roof = List.filled_by(11, step => {
    Dot.nearest(100.0 + F64(step) * 100.0, eaves - F64(step) * fall + dice.float() * shake)
  })

  corner = Dot { x: 100, height: 60 }
  Sketch([corner] + roof + [Dot { x: 1100, height: 60 }, corner])
}

// Peaks of any height in a row, with a run home underneath. Many of them are too low.
pub fn mountain_range(seed: u32) -> Sketch {
  var dice = random.new(seed)
  count = 5 + Int(dice.below(12))
  peaks = List.filled_by(count, i => {
    Dot.nearest(60.0 + 1080.0 * F64(i) / F64(count), 150.0 + dice.float() * 480.0)
  })

  Sketch(peaks + [Dot { x: 1100, height: 50 }, Dot { x: 100, height: 50 }])
}

test "a pen outside the park follows its edge" {
  expect Dot.nearest(-50.0, 9000.0) == Dot { x: left, height: top }
  expect Dot.nearest(100.4, 99.6) == Dot { x: 100, height: 100 }
}

test "a trembling pen leaves one dot" {
  dots = [Dot { x: 100, height: 100 }, Dot { x: 103, height: 98 }, Dot { x: 100, height: 100 }]
  expect Sketch(dots).dots == [dots[0]]
}

test "a tap or a slip is too small, and a line of 12 m isn't" {
  expect not Sketch().is_big_enough()
  expect not sketch_of([(10, 10), (21, 21)]).is_big_enough()
  expect sketch_of([(10, 10), (22, 10)]).is_big_enough()
  expect sketch_of([(10, 22), (10, 10)]).is_big_enough()
}

test "the pen runs out after 2 km" {
  zigzag = sketch_of(List.filled_by(30, i => (10 + i % 2 * 100, 10)))
  expect zigzag.is_full() and zigzag.dots.size == 21
}

// The drawings that the tests share, and the ways to make one.
import math { pi, tau }
import random
import ./link
import ./sketch { Dot, Sketch }
import ./vector { Vector }

// A drawing through these places, which are in meters.
pub fn sketch_of(places: [(F64, F64)]) -> Sketch {
  Sketch(places.map(((x, height)) => Dot.nearest(x * 10.0, height * 10.0)))
}

pub fn drawing_in(code: Str) -> Sketch {
  link.decode(code)?.drawing else panic("the link is refused")
}

// A loop as an unsteady hand draws it, with many bends that are only just harsh, or only just not.
// Generated dots are far apart, and give long, straight lines instead.
pub fn shaky_loop(seed: u32) -> Sketch {
  var dice = random.new(seed)
  (across, up) = (100.0 + dice.float() * 300.0, 80.0 + dice.float() * 170.0)
  Sketch(List.filled_by(90 + Int(dice.below(20)), step => {
    angle = F64(step) * tau / 100.0
    x = 600.0 + across * angle.cos() + dice.float() * 12.0
    Dot.nearest(x, 330.0 + up * angle.sin() + dice.float() * 12.0)
  }))
}

// A wide box whose uneven roof slopes about as much as friction needs, so the car creeps along it.
pub fn rough_shed(seed: u32) -> Sketch {
  var dice = random.new(seed)
  (eaves, fall) = (300.0 + dice.float() * 120.0, 5.0 + dice.float() * 2.5)
  shake = dice.float() * 12.0
  roof = List.filled_by(11, step => {
    Dot.nearest(100.0 + F64(step) * 100.0, eaves - F64(step) * fall + dice.float() * shake)
  })

  corner = Dot { x: 100, height: 60 }
  Sketch([corner] + roof + [Dot { x: 1100, height: 60 }, corner])
}

// Peaks of any height in a row, with a run home underneath. Many of them are too low.
pub fn mountain_range(seed: u32) -> Sketch {
  var dice = random.new(seed)
  count = 5 + Int(dice.below(12))
  peaks = List.filled_by(count, i => {
    Dot.nearest(60.0 + 1080.0 * F64(i) / F64(count), 150.0 + dice.float() * 480.0)
  })

  Sketch(peaks + [Dot { x: 1100, height: 50 }, Dot { x: 100, height: 50 }])
}

// A box as wide as the park, with gently curved corners and one spike on top.
pub fn spiked_box(seed: u32) -> Sketch {
  var dice = random.new(seed)
  (top, foot) = (22.0 + dice.float() * 10.0, 20.0 + dice.float() * 70.0)
  spike = [
    (foot, top),
    (foot - 4.0 + dice.float() * 8.0, top + 3.0 + dice.float() * 11.0),
    (foot + 1.0 + dice.float() * 7.0, top),
  ]

  left = curve(12.0, 13.0, 3) + curve(12.0, top - 8.0, 2)
  right = curve(108.0, top - 8.0, 1) + curve(108.0, 13.0, 0)
  sketch_of([(60.0, 5.0)] + left + spike + right + [(60.0, 5.0)])
}

// A clockwise quarter of a circle of 8 m, which starts this many quarters round from the right.
fn curve(x: F64, height: F64, quarters: Int) -> List<(F64, F64)> {
  List.filled_by(5, step => {
    angle = F64(4 * quarters - step) * pi / 8.0
    (x + 8.0 * angle.cos(), height + 8.0 * angle.sin())
  })
}

// Level and upright lines, which generated dots seldom give.
pub fn stairs(seed: u32) -> Sketch {
  var dice = random.new(seed)
  var places: List<(F64, F64)> = [(60, 10), (20, 10)]
  for _ in 0..2 + Int(dice.below(4)) {
    (x, height) = (5.0 + 5.0 * F64(dice.below(23)), 5.0 + 5.0 * F64(dice.below(9)))
    places.extend([(places[places.size - 1].0, height), (x, height)])
  }

  sketch_of(places + [(places[places.size - 1].0, 10), (60, 10)])
}

// A ring of 16 points, whose radius is in meters.
pub fn circle(radius: F64) -> List<Vector> {
  List.filled_by(16, i => {
    angle = F64(i) * pi / 8.0
    Vector { x: 50.0 + radius * angle.cos(), y: 30.0 + radius * angle.sin() }
  })
}

// A drawing with no harsh bend, whose figures can be worked out by hand.
//
// It starts at the station, which is 6.05 m up once the line is steadied. A lap is 192 m across,
// which loses 12 m to friction, so the push is 12 + 9 = 21 m. The last rail on the first crest is
// 73 m across from the start, where 4.56 m are lost. So the car could crawl over 6.05 + 21 - 4.56 -
// 0.06 = 22.43 m, and 40 m is 17.57 m too high. The second crest is just over 56 m further across
// and 3 m higher, so after a chain it's just over 3.5 + 3 = 6.5 m too high. The page rounds these
// up.
pub const twin_peaks = [
  (60, 6), (24, 10), (16, 14), (12, 21), (12, 28), (16, 35), (23, 39), (28, 40), (38, 40), (45, 36),
  (53, 29), (58, 27), (63, 27), (68, 30), (77, 40), (83, 43), (94, 43), (101, 39), (106, 32),
  (108, 25), (107, 19), (103, 13), (96, 10), (60, 6),
]

// The rest are links. All but the last are from before there was a switch, and open with it off.

// Three hills, each lower than the last, with a limit of 8 m.
pub const falling_hills = "CADIADwAPABQALQCRAFoAIwCHAHgAtAAjAOYAZAETAB4AlgAUADIADw"

// At its limit of 18 m, it's slow from 6.3 s to 43.2 s, and has a lowered crest at 22.3 s, 74 m
// along.
pub const gentle_hill = "EgAoAeQDeAExBIgCLw"

// Its roof slopes down just enough to keep the car at a crawl, for 69 s of an 80 s ride.
pub const shed = "CgDIAFAAyAGQA-gBXgPoAFAAyABQ"

// Its second hill has a long roof that slopes down a little more than friction needs.
pub const low_shed = "CgDIADwAPABQAIwCRADwAHgBQAEsBGAA-QRgAFAAyAA8"

// One hill, which is 2.4 m too low.
pub const low_box = "CgJYAIIBkACMAZAA0gJYANwDIAC-AyAAjAJYAII"

// A tall hill and a low one, and then a bump before a long floor home.
pub const hills_and_bump = "CgBkADwAPABQALQCRAGQAHgD6AEsBHQAUAQkAEYD1ABuA4QARgBkADw"

// An L with level and upright sides, and a limit of 20 m.
pub const plain_l = "lAJYAGQBwgBkAcIBkAQaAZAEGgDIAlgAyAJYAGQ"

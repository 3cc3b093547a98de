// Ready-made drawings, for the first screen and for anyone who can't use a pointer.
import math { tau }
import random
import ./sketch { Dot, Sketch }
import ./vector { Vector }

pub table Sample | label: Str {
  loops          | "Loops"
  dinosaur       | "Dinosaur"
  cat            | "Cat"
  heart          | "Heart"
}

pub fn Sample.drawing(self) -> Sketch {
  match self {
    :loops => curve_through([
      (46, 7), (24, 8), (11, 14), (9, 32), (15, 47), (23, 47), (29, 30), (39, 21), (52, 28),
      (58, 43), (52, 52), (44, 48), (45, 34), (56, 22), (70, 21), (81, 30), (84, 43), (77, 50),
      (70, 43), (73, 30), (83, 22), (92, 28), (98, 43), (105, 44), (111, 30), (109, 15), (94, 10),
      (70, 7), (58, 6), (46, 7),
    ])
    :dinosaur => lines_through([
      (46, 6), (36, 7), (37, 19), (31, 25), (27, 33), (22, 37), (12, 39), (9, 42), (9, 46),
      (13, 50), (21, 51), (28, 49), (36, 38), (43, 35), (50, 55), (58, 38), (66, 58), (73, 37),
      (82, 51), (87, 31), (96, 26), (103, 30), (110, 47), (111, 26), (101, 17), (86, 16), (83, 8),
      (70, 8), (68, 16), (58, 16), (56, 7), (46, 6),
    ])
    :cat => lines_through([
      (60, 6), (46, 8), (35, 14), (30, 24), (32, 35), (33, 54), (48, 43), (60, 44), (72, 43),
      (87, 57), (88, 35), (90, 24), (85, 14), (74, 8), (60, 6),
    ])
    :heart => curve_through([
      (60, 6), (45, 18), (32, 32), (30, 46), (41, 55), (53, 51), (60, 41), (67, 52), (80, 58),
      (91, 48), (88, 32), (75, 18), (60, 6),
    ])
  }
}

// A row of hills and loops, with a run home underneath. The same seed gives the same one.
pub fn doodle(seed: u32) -> Sketch {
  var dice = random.new(seed)
  count = 3 + Int(dice.below(3))
  width = 92.0 / F64(count)

  var places: List<Vector> = [at((60, 6)), at((30, 7)), at((10, 12)), at((10, 22))]
  var peak = 32.0 + dice.float() * 16.0
  for hump in 0..count {
    foot = 17.0 + dice.float() * 8.0

    // Leaning far enough forward on the way up, and back on the way down, makes a hill a loop.
    lean = if 0 < hump < count - 1 and dice.float() < 0.7 { 6.0 + width / 4.0 } else { 0.0 }
    for step in (if hump == 0 { 3 } else { 1 })..(if hump == count - 1 { 6 } else { 8 }) {
      share = F64(step) / 8.0
      x = 14.0 + (F64(hump) + share) * width + lean * (share * tau).sin()
      places.push(Vector { x, y: foot + (peak - foot) * (1.0 - (share * tau).cos()) / 2.0 })
    }

    peak = min(peak - 4.0 + dice.float() * 14.0, 61.0)
  }

  pen_along(curved(places + [at((111, 22)), at((108, 11)), at((88, 8)), at((60, 6))]))
}

fn at(place: (Int, Int)) -> Vector { Vector { x: F64(place.0), y: F64(place.1) } }

fn lines_through(places: [(Int, Int)]) -> Sketch { pen_along(places.map(at)) }

fn curve_through(places: [(Int, Int)]) -> Sketch { pen_along(curved(places.map(at))) }

fn pen_along(places: [Vector]) -> Sketch {
  Sketch(places.map(place => Dot.nearest(place.x * 10.0, place.y * 10.0)))
}

// A Catmull-Rom spline, which passes through every one of the places.
fn curved(places: [Vector]) -> List<Vector> {
  var curve: List<Vector> = [places[0]]
  for i in 1..places.size {
    (a, b, c, d) =
      (places[max(i - 2, 0)], places[i - 1], places[i], places[min(i + 1, places.size - 1)])
    for step in 1..=8 {
      t = F64(step) / 8.0
      bend = (a * 2.0 - b * 5.0 + c * 4.0 - d) + ((b - c) * 3.0 + d - a) * t
      curve.push(b + (c - a + bend * t) * (t / 2.0))
    }
  }

  curve
}

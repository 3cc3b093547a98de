// The tests' own measures of a track's shape. They use none of bends.stet, so that a slip there
// can't hide itself.
import math { pi, tau }
import ./coaster { Coaster }
import ./meters { ring_of }
import ./vector { Vector }

// How far a ring turns left at a point, in radians.
pub fn turn_of(ring: [Vector], at: Int) -> F64 {
  [a, b, c] = [at - 1, at, at + 1].map(i => ring[i.floor_mod(ring.size)]) else panic("not three")
  turn = (c - b).angle() - (b - a).angle()
  turn - tau * (turn / tau).round()
}

// This is the README's rule, with a little to spare for whole millimeters.
pub fn is_harsh(ring: [Vector], at: Int) -> Bool {
  [a, b, c] = [at - 1, at, at + 1].map(i => ring[i.floor_mod(ring.size)]) else panic("not three")
  turn = turn_of(ring, at).abs()
  turn > 0.91
    or turn * 2.55 > (a.distance(b) + b.distance(c)) / 2.0
    or min(a.distance(b), b.distance(c)) < 0.13
}

pub fn sharpest_degrees(built: Coaster) -> F64 {
  ring = ring_of(built.tuned.points())
  List.filled_by(ring.size, i => turn_of(ring, i).abs() * 180.0 / pi).max() else panic("no rails")
}

// This is the README's rule: the line turns back on itself 10 times in one square of 12 m.
pub fn is_shading(built: Coaster) -> Bool {
  drawn = ring_of(built.drawn)
  turns = List.filled_by(drawn.size, i => (drawn[i], turn_of(drawn, i).abs()))
  drawn.any(middle => {
    near = turns.filter(
      ((place, _)) => max((place.x - middle.x).abs(), (place.y - middle.y).abs()) <= 6.0
    )
    near.sum(((_, turn)) => turn) >= 10.0 * pi
  })
}

// Each pair of rails whose steps cross, of those that are at most this many rails apart.
pub fn crossings(ring: [Vector], within: Int) -> List<(Int, Int)> {
  var found = List<(Int, Int)>()
  for from in 0..ring.size {
    (a, b) = (ring[from], ring[(from + 1) % ring.size])
    for to in from + 2..=from + min(within, ring.size / 2) {
      (c, d) = (ring[to % ring.size], ring[(to + 1) % ring.size])
      if is_left(a, b, c) != is_left(a, b, d) and is_left(c, d, a) != is_left(c, d, b) {
        found.push((from, to))
      }
    }
  }

  found
}

fn is_left(from: Vector, to: Vector, place: Vector) -> Bool {
  (to.x - from.x) * (place.y - from.y) > (to.y - from.y) * (place.x - from.x)
}

// Converts between the rules' exact millimeters and the meters that shapes are worked out in.
import ./energy { Point }
import ./vector { Vector }

pub fn meters(millimeters: Int) -> F64 { F64(millimeters) / 1000.0 }

pub fn place_of(point: Point) -> Vector { Vector { x: meters(point.x), y: meters(point.height) } }

pub fn point_of(place: Vector) -> Point {
  scaled = place * 1000.0
  Point { x: scaled.x.round().to_int_clamped(), height: scaled.y.round().to_int_clamped() }
}

// A lap goes once round a ring, and ends on the point that it started from.
pub fn lap_of<T: Copy>(ring: [T], first: Size = 0) -> List<T> { ring[first..] + ring[..=first] }

pub fn ring_of(lap: [Point]) -> List<Vector> { lap[..lap.size - 1].map(place_of) }

// How far along the lap each of its points is.
pub fn distances_along(lap: [Point]) -> List<F64> {
  var distances: List<F64> = [0.0]
  for i in 1..lap.size {
    distances.push(distances[i - 1] + place_of(lap[i - 1]).distance(place_of(lap[i])))
  }

  distances
}

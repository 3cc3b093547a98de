// Turns places in the park into SVG paths. The picture's unit is a decimeter, and its y points
// down.
import ./meters { place_of }
import ./sketch { Sketch }
import ./tuning { Tuned }
import ./vector { Vector }

pub const width = 1200.0
pub const height = 720.0
pub const ground = 680.0

// The distance between the trestle's posts, in meters.
const bay = 4.0

pub fn on_screen(place: Vector) -> Vector {
  Vector { x: place.x * 10.0, y: ground - place.y * 10.0 }
}

pub fn pair(spot: Vector) -> Text { "{spot.x.to_fixed(1)},{spot.y.to_fixed(1)}" }

// A path through spots that are already in the picture's units.
pub fn polyline(spots: [Vector]) -> Text {
  if spots.is_empty() { "" } else { "M" + spots.map(pair).join(" ") }
}

pub fn path(places: [Vector]) -> Text { polyline(places.map(on_screen)) }

pub fn sketch_path(drawing: Sketch) -> Text { path(drawing.dots.map(dot => dot.in_meters())) }

// A path with a piece for each stretch of chain, given where each rail is in the picture.
pub fn chain_path(tuned: Tuned, spots: [Vector]) -> Text {
  var pieces = ""
  for i in 1..spots.size {
    if not tuned.rails[i].is_chained { continue }
    if not tuned.rails[i - 1].is_chained { pieces += "M{pair(spots[i - 1])}" }
    pieces += " {pair(spots[i])}"
  }

  pieces
}

// A path with a piece for each brake, as far as the spots go.
pub fn brake_path(tuned: Tuned, spots: [Vector]) -> Text {
  var pieces = ""
  for brake in tuned.brakes() {
    if brake.from < spots.size {
      pieces += polyline(spots[brake.from..=min(brake.to, spots.size - 1)])
    }
  }

  pieces
}

// Posts from the ground to the highest track above them, with braces between neighbors.
pub fn trestle_path(tuned: Tuned) -> Text {
  tops = post_heights(tuned.points().map(place_of))
  var timber = ""
  for post, top in tops {
    if top == 0.0 { continue }
    x = F64(post) * bay
    timber += path([Vector { x }, Vector { x, y: top }])

    storeys = (min(top, tops.get(post + 1) else 0.0) / bay).floor().to_int_clamped(0)
    if storeys == 0 { continue }
    timber += path(List.filled_by(storeys + 1, up => {
      Vector { x: x + F64((up + post) % 2) * bay, y: F64(up) * bay }
    }))
  }

  timber
}

fn post_heights(places: [Vector]) -> List<F64> {
  var tops = List.filled((width / 10.0 / bay).to_int_clamped(0) + 1, 0.0)
  for i in 1..places.size {
    (from, to) = (places[i - 1], places[i])
    post = (max(from.x, to.x) / bay).floor()
    if post * bay <= min(from.x, to.x) { continue }
    crossing = from.toward(to, (post * bay - from.x) / (to.x - from.x))
    edit top = tops[post.to_int_clamped(0)]
    top = max(top, crossing.y)
  }

  tops
}

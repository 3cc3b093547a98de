// Helpers with which the page tests draw, and read the picture back.
import test_tabs { BrowserTab, css, role }
import ./vector { Vector }

// Reads "x,y" in the picture's units.
pub fn spot_in(text: Str) -> Vector {
  (x, some(y)) = text.cut(',') else panic("a spot has no comma")
  Vector {
    x: x.to_float() else panic("x isn't a number"),
    y: y.to_float() else panic("y isn't a number"),
  }
}

// All the spots of a path, in the picture's units.
pub fn spots_of(tab: BrowserTab, selector: Str) -> List<Vector> {
  path = tab.attribute(css(selector), "d") else panic("that isn't a path")
  path.replace("M", " ").words().list().map(word => spot_in(word))
}

// How far a path in the park reaches above the ground, in meters.
pub fn top_of(tab: BrowserTab, selector: Str) -> F64 {
  68.0 - (spots_of(tab, selector).map(spot => spot.y).min() else panic("the path is empty")) / 10.0
}

// Puts the pen down, and takes it through these places, which are in meters.
pub fn start_drawing(tab: BrowserTab, places: [(Int, Int)]) {
  for i, (x, height) in places {
    tab.point_at(park(), F64(x) * 10.0, 680.0 - F64(height) * 10.0)
    if i == 0 { tab.pointer_down() }
  }
}

pub fn draw(tab: BrowserTab, places: [(Int, Int)]) {
  start_drawing(tab, places)
  tab.pointer_up()
}

pub fn park() -> Text { role(:img, "The park") }

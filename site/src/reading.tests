// Helpers with which the page tests read back what the page shows.
import test_tabs { BrowserTab, css }
import ./vector { Vector }

// Reads "x,y" in the picture's units.
pub fn spot_in(text: Str) -> Vector {
  (x, some(y)) = text.cut(',') else panic("a spot has no comma")
  Vector {
    x: x.to_float() else panic("x isn't a number"),
    y: y.to_float() else panic("y isn't a number"),
  }
}

// All the spots of a path, in the picture's units.
pub fn spots_of(tab: BrowserTab, selector: Str) -> List<Vector> {
  path = tab.attribute(css(selector), "d") else panic("that isn't a path")
  path.replace("M", " ").words().list().map(word => spot_in(word))
}

// How far a path in the park reaches above the ground, in meters.
pub fn top_of(tab: BrowserTab, selector: Str) -> F64 {
  68.0 - (spots_of(tab, selector).map(spot => spot.y).min() else panic("the path is empty")) / 10.0
}

// The middle of the car, which is between its two middle seats.
pub fn car_spot(tab: BrowserTab) -> Vector {
  (seat_spot(tab, ".seat.second") + seat_spot(tab, ".seat.third")) / 2.0
}

fn seat_spot(tab: BrowserTab, selector: Str) -> Vector {
  transform = tab.attribute(css(selector), "transform") else panic("the seat isn't placed")
  spot_in(transform.replace("translate(", "").cut(')').0)
}

pub fn speed_shown(tab: BrowserTab) -> Int {
  tab.texts(css(".speed strong"))[0].to_int() else panic("the speed isn't a number")
}

// How many changes the heading counts.
pub fn change_count(tab: BrowserTab) -> Int {
  tab.texts(css("h2"))[0].cut(' ').0.to_int() else panic("the heading has no number")
}

// How many changes there are, and what's said beside the switch.
pub fn tally(tab: BrowserTab) -> (Int, Text) {
  (change_count(tab), tab.texts(css(".close-calls p"))[0])
}

// Ends any unveiling, opens every line of small bends, and reads the whole list.
pub fn all_entries(tab: BrowserTab) -> List<Text> {
  if tab.is_visible("Pause") { tab.click("Pause") }
  for place in 1..=tab.count(css("ol > li")) {
    line = css("ol > li:nth-child({place}) [aria-expanded=false]")
    if tab.count(line) == 1 { tab.click(line) }
  }

  tab.texts(css(".entry"))
}

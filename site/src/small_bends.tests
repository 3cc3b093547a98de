// The lines of small bends, as the page shows them.
import test_tabs { BrowserTab, becomes_true, css, open_tab, wait }
import ./controls { draw, open_touch_screen, switch }
import ./drawings { gentle_hill, low_shed }
import ./reading { all_entries, car_spot, change_count, spots_of }

with test_tabs

// Picks a ready-made drawing, and holds the car in the station.
fn open_sample(label: Str) -> BrowserTab {
  tab = open_tab("/")
  tab.set_frame_rate(10)
  tab.click(label)
  tab.click("Pause")
  tab
}

// These two are for a list with no line at its top.
fn row(number: Int) -> Text { css("ol > li:nth-child({number}) > .entry") }
fn line_under(number: Int) -> Text { css("ol > li:nth-child({number}) .line") }

fn bend_at(meters: Int) -> Text { css(".tucked .along", text: "at {meters} m") }

// Each line, with the number of its row.
fn lines(tab: BrowserTab) -> List<Text> {
  List
    .filled_by(tab.count(css("ol > li")), i => i + 1)
    .flat_map(number => tab.texts(line_under(number)).map(line => "{number}: {line}"))
}

fn open_count(tab: BrowserTab) -> Int { tab.count(css(".line[aria-expanded=true]")) }

// The rows are numbered with no gaps, and each has one marker, with its number and of its kind.
fn expect_numbered(tab: BrowserTab, count: Int) {
  numbers = List.filled_by(count, i => "{i + 1}")
  expect tab.texts(css(".count")) == numbers
  expect tab.texts(css(".marker text")).sorted() == numbers.sorted()
  for kind in ["joined", "rounded", "chained", "lowered", "raised", "braked"] {
    expect tab.texts(css(".marker.{kind} text")).sorted()
      == tab.texts(css("li.{kind} .count")).sorted()
  }
}

test "the Dinosaur's 20 changes are in 12 rows" {
  set_time_limit(120s)
  tab = open_sample("Dinosaur")
  expect tab.texts(css("h2")) == ["20 changes from start to finish"]
  expect_numbered(tab, 12)
  expect [1, 2, 9, 11, 12].flat_map(number => tab.texts(row(number))) == [
    "1 Harsh bend rounded at 8 m The track moved by up to 1.0 m.",
    "2 Lifting chain added at 28 m The hill was 25.9 m too high.",
    "9 Hill lowered by 0.6 m at 181 m Its top is now 47.1 m up.",
    "11 Hill raised by 1.2 m at 234 m Its top is now 45.3 m up.",
    "12 Brake added at 303 m The hill was 25.9 m too low.",
  ]
  expect lines(tab) == [
    "1: Then 1 small bend",
    "9: Then 1 small bend",
    "11: Then 3 small bends",
    "12: Then 3 small bends",
  ]
  expect open_count(tab) == 0 and tab.count(css(".entry")) == 12
  expect all_entries(tab).size == 20 and open_count(tab) == 4
}

test "opening and closing a line leaves the car going as it was" {
  set_time_limit(120s)
  (tab, untouched) = (open_sample("Dinosaur"), open_sample("Dinosaur"))
  tab.click("Ride")
  untouched.click("Ride")
  for count in [1, 0] {
    wait(1s)
    before = car_spot(tab)
    tab.click(line_under(12))
    wait(500ms)
    expect open_count(tab) == count and tab.is_visible("Pause")
    expect car_spot(tab) != before and car_spot(tab) == car_spot(untouched)
  }
}

test "an open line's bends have no numbers, and can be pointed at and clicked" {
  set_time_limit(120s)
  tab = open_sample("Dinosaur")
  tab.click(line_under(12))
  expect tab.texts(css(".tucked .entry")) == [
    "Harsh bend rounded at 310 m The track moved by up to 0.5 m.",
    "Harsh bend rounded at 319 m The track moved by up to 0.5 m.",
    "Harsh bend rounded at 328 m The track moved by up to 0.4 m.",
  ]
  expect_numbered(tab, 12)

  tab.type("Meters along the track", "320")
  expect tab.count(css(".glow")) == 0
  tab.hover(bend_at(319))
  glow = spots_of(tab, ".glow")
  expect glow.size < 8 and glow.any(spot => spot.distance(car_spot(tab)) < 10.0)
  expect tab.count(css(".marker.lit")) == 0

  tab.type("Meters along the track", "0")
  tab.click(bend_at(319))
  expect becomes_true(2s, () => tab.texts(css("[aria-current] .along")) == ["at 319 m"])
  expect becomes_true(2s, () => tab.texts(css("[aria-current] .along")) == ["at 328 m"])
}

test "turning the switch off closes the lines, and the bends go under the rows that are left" {
  set_time_limit(120s)
  tab = open_sample("Dinosaur")
  tab.click(line_under(1))
  tab.click(line_under(12))
  expect open_count(tab) == 2
  tab.click(switch)
  expect change_count(tab) == 18 and open_count(tab) == 0
  expect_numbered(tab, 10)
  expect tab.texts(row(10))[0].starts_with("10 Harsh bend rounded at 223 m ")
  expect lines(tab).last() == "10: Then 6 small bends"
}

test "a line closes when the drawing or the limit changes, and going back doesn't open it" {
  set_time_limit(120s)
  tab = open_sample("Dinosaur")
  address = tab.address()
  tab.click(line_under(1))
  expect open_count(tab) == 1 and tab.address() == address
  match each(0..3) {
    0 => for limit in ["9", "10"] { tab.type(css("#limit"), limit) }
    1 => for step in ["Undo", "Redo"] { tab.click(step) }
    else => for link in ["/#{low_shed}", address] { tab.visit(link) }
  }

  tab.click("Pause")
  expect lines(tab).size == 4 and open_count(tab) == 0
}

test "picking the same drawing again closes its lines, and unveils it again" {
  set_time_limit(120s)
  tab = open_sample("Dinosaur")
  tab.type("Meters along the track", "100")
  tab.click(line_under(12))
  expect open_count(tab) == 1 and tab.count(css(".spark")) == 0
  tab.click("Dinosaur")
  expect open_count(tab) == 0 and tab.count(css(".spark")) == 1
  expect tab.texts(css(".traveled")) == ["0 of 338 m"]
}

test "a bend's stretch doesn't stay lit once its line has closed" {
  set_time_limit(120s)
  tab = open_sample("Dinosaur")
  tab.click(line_under(1))
  (control, key) = each((line_under(1), "enter"), (css("#limit"), "left"), (switch, "space"))
  tab.focus(control)
  tab.hover(bend_at(21))
  expect tab.count(css(".glow")) == 1
  bend = spots_of(tab, ".glow")
  tab.press(key)
  expect open_count(tab) == 0

  // The row that slides under the pointer may be lit instead.
  expect tab.count(css(".glow")) == 0 or spots_of(tab, ".glow") != bend
}

test "the Heart has one small bend, and Loops and Cat have none" {
  set_time_limit(120s)
  heart = open_sample("Heart")
  expect change_count(heart) == 4 and lines(heart) == ["3: Then 1 small bend"]
  expect heart.texts(row(3))[0].starts_with("3 Hill lowered by 5.2 m ")
  expect_numbered(heart, 3)
  for label in ["Loops", "Cat"] {
    tab = open_sample(label)
    expect change_count(tab) == 4 and lines(tab).is_empty()
    expect_numbered(tab, 4)
  }
}

test "a line moves under a brake that comes before its bends, and is closed after a reload" {
  set_time_limit(120s)
  tab = open_tab("/#{low_shed}")
  tab.click("Pause")
  expect change_count(tab) == 7 and lines(tab) == ["4: Then 3 small bends"]
  expect_numbered(tab, 4)
  expect tab.texts(row(4))[0].starts_with("4 Harsh bend rounded at 100 m ")
  tab.click(line_under(4))
  expect tab.texts(css(".tucked .detail"))
    == ["0.3", "0.9", "0.9"].map(move => "The track moved by up to {move} m.")

  tab.click(switch)
  expect change_count(tab) == 8 and lines(tab) == ["5: Then 3 small bends"]
  expect tab.texts(row(5))[0].starts_with("5 Brake added ")
  tab.click(line_under(5))
  expect open_count(tab) == 1
  tab.reload()
  tab.click("Pause")
  expect lines(tab) == ["5: Then 3 small bends"] and open_count(tab) == 0
}

test "small bends that come before any row have a line at the top" {
  tab = open_tab("/#{gentle_hill}")
  tab.click("Pause")
  expect tab.texts(css("ol > li"))[0] == "2 small bends" and change_count(tab) == 5
  expect_numbered(tab, 3)
}

test "the car lights a closed line, or the bend that it's in once the line is open" {
  set_time_limit(120s)
  tab = open_sample("Dinosaur")
  expect tab.count(css("[aria-current]")) == 0
  tab.type("Meters along the track", "320")
  expect tab.attribute(line_under(12), "aria-current") == "step"
  expect tab.count(css("[aria-current]")) == 1 and open_count(tab) == 0
  expect tab.count(css(".marker.lit")) == 0

  tab.click(line_under(12))
  wait(1s)
  expect tab.texts(css(".traveled")) == ["320 of 338 m"]
  expect tab.texts(css("[aria-current]"))
    == ["Harsh bend rounded at 319 m The track moved by up to 0.5 m."]
}

test "a line isn't lit between its bends, and a row's marker is lit by its new number" {
  set_time_limit(120s)
  tab = open_sample("Dinosaur")
  tab.type("Meters along the track", "317")
  expect tab.count(css("[aria-current]")) == 0
  tab.type("Meters along the track", "50")
  expect tab.texts(css("[aria-current] .count")) == ["2"] and tab.texts(css(".lit text")) == ["2"]
  tab.hover(row(12))
  expect tab.texts(css(".lit text")) == ["2", "12"]
  expect spots_of(tab, ".glow") == spots_of(tab, ".park .brake")
}

test "during the unveiling, a line appears when its first bend is reached" {
  set_time_limit(120s)
  tab = open_tab("/")
  tab.click("Dinosaur")
  expect not tab.is_visible(line_under(1))

  // The raised tail is at 234 m, and the bends in its line are at 282, 290 and 302 m.
  expect becomes_true(3s, () => tab.count(css(".marker")) == 11)
  expect tab.is_visible(line_under(9)) and not tab.is_visible(line_under(11))
  expect becomes_true(1s, () => tab.is_visible(line_under(11)))
  expect tab.count(css(".marker")) == 11 and not tab.is_visible(line_under(12))

  // Opening it doesn't cut the show short.
  tab.click(line_under(11))
  expect tab.count(css(".spark")) == 1 and tab.count(css(".tucked .entry.unreached")) > 0
  wait(1s)
  expect lines(tab).size == 4 and tab.count(css(".unreached")) == 0
}

test "Enter opens a line, and Tab goes through its bends only while it's open" {
  set_time_limit(120s)
  tab = open_sample("Dinosaur")
  tab.focus(row(11))
  tab.press("tab")
  expect tab.is_focused(line_under(11))
  tab.press("enter")
  for meters in [282, 290, 302] {
    tab.press("tab")
    expect tab.texts(css(":focus .along")) == ["at {meters} m"] and tab.count(css(".glow")) == 1
  }

  for _ in 0..3 { tab.press("shift+tab") }
  tab.press("space")
  expect open_count(tab) == 0 and tab.is_visible("Ride")
  tab.press("tab")
  expect tab.is_focused(row(12))
}

test "on a phone the open lines fit, and a tap on one leaves the car where it is" {
  set_time_limit(120s)
  tab = open_touch_screen(390, 800)
  tab.set_frame_rate(10)
  tab.tap("Dinosaur")
  tab.type("Meters along the track", "100")

  // Each line is scrolled to the same place, where taps with no time between are one double tap.
  for number in [1, 9, 11, 12] {
    tab.tap(line_under(number))
    wait(1s)
    expect tab.bounding_box(line_under(number)).height >= 24.0
  }

  expect open_count(tab) == 4 and tab.texts(css(".traveled")) == ["100 of 338 m"]
  expect not tab.overflows_horizontally(css("html")) and not tab.overflows_horizontally(css("ol"))

  // A tapped bend stays lit on the track, until its line closes.
  tab.tap(bend_at(319))
  wait(1s)
  expect tab.count(css(".glow")) == 1
  tab.tap(line_under(12))
  expect open_count(tab) == 3 and tab.count(css(".glow")) == 0
}

test "a hexagon whose corners are all small bends has one line, and no rows or markers" {
  set_time_limit(120s)
  tab = open_tab("/")
  tab.click(switch)
  draw(tab, [(50, 10), (70, 10), (74, 15), (70, 20), (30, 20), (26, 15), (30, 10), (50, 10)])
  expect tab.texts(css("section")) == ["6 changes from start to finish 6 small bends"]
  expect_numbered(tab, 0)
}

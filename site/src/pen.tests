import test_tabs { css, open_tab, wait }
import ./controls { draw, park, start_drawing }
import ./reading { spot_in, spots_of, top_of }

with test_tabs

const triangle = [(20, 10), (50, 60), (90, 15), (20, 10)]

test "a line shows as it's drawn, and becomes the coaster when the pen lifts" {
  set_time_limit(120s)
  tab = open_tab("/")
  start_drawing(tab, triangle)
  line = "M200.0,580.0 500.0,80.0 900.0,530.0 200.0,580.0"
  expect tab.attribute(css(".ink"), "d") == line
  tab.pointer_up()
  expect tab.count(css(".ink")) == 0 and tab.attribute(css(".original"), "d") == line
  wait(2500ms)
  expect 55.0 < top_of(tab, ".rail") < 60.0
}

test "a line that's left open is closed" {
  set_time_limit(120s)
  tab = open_tab("/")
  draw(tab, triangle[..3])
  rail = spots_of(tab, ".rail")
  expect rail.first() == rail.last()
  for i in 1..rail.size { expect rail[i - 1].distance(rail[i]) < 25.0 }
}

test "a slip of the pen leaves the coaster, and says what to do" {
  set_time_limit(120s)
  tab = open_tab("/")
  before = spots_of(tab, ".original")
  draw(tab, [(20, 60), (23, 61)])
  expect spots_of(tab, ".original") == before
  expect tab.is_visible("That's too small to ride. Press and drag to draw a big loop.")
}

test "Escape abandons a line" {
  set_time_limit(120s)
  tab = open_tab("/")
  before = spots_of(tab, ".original")
  start_drawing(tab, triangle)
  tab.press("escape")
  tab.point_at(park(), 900.0, 100.0)
  tab.pointer_up()
  expect tab.count(css(".ink")) == 0 and spots_of(tab, ".original") == before
}

test "while the pen is down, a ring marks where the line began, and the hint speaks of it" {
  set_time_limit(120s)
  tab = open_tab("/")
  (hint, ring) = (css(".hint"), css(".park circle.start"))
  expect tab.texts(hint) == ["Draw anywhere to make your own"] and tab.count(ring) == 0
  start_drawing(tab, triangle[..3])
  expect tab.texts(hint) == ["Come back to the ring, or just let go"]
  center = spot_in("{tab.attribute(ring, "cx") else ""},{tab.attribute(ring, "cy") else ""}")
  expect center == spots_of(tab, ".ink")[0]
  tab.press("escape")
  expect tab.texts(hint) == ["Draw anywhere to make your own"] and tab.count(ring) == 0
}

test "a second finger neither draws nor ends the line" {
  set_time_limit(120s)
  tab = open_tab("/")
  tab.finger_down(park(), 200.0, 500.0)
  tab.finger_down(park(), 900.0, 100.0, finger: 2)
  tab.finger_move(park(), 1000.0, 80.0, finger: 2)
  tab.finger_up(finger: 2)
  tab.finger_move(park(), 700.0, 400.0)
  tab.finger_up()
  expect top_of(tab, ".original").is_near(28.0, 0.2)
}

test "a touch that's interrupted leaves the coaster" {
  set_time_limit(120s)
  tab = open_tab("/")
  before = spots_of(tab, ".original")
  tab.finger_down(park(), 200.0, 500.0)
  tab.finger_move(park(), 700.0, 200.0)
  tab.cancel_touch()
  expect tab.count(css(".ink")) == 0 and spots_of(tab, ".original") == before
}

test "a scribble ends by itself when the track runs out" {
  set_time_limit(120s)
  tab = open_tab("/")
  start_drawing(tab, List.filled_by(25, i => (10 + i % 2 * 100, 10 + 2 * i)))
  expect tab.is_visible("That's all the track we have: two whole kilometers!")
  tab.pointer_up()
  expect spots_of(tab, ".original").size == 21
}

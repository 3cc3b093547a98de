import test_tabs { BrowserTab, becomes_true, css, open_tab }
import ./controls { open_touch_screen, switch }
import ./drawings { falling_hills, hills_and_bump, low_box }
import ./reading { speed_shown, spots_of, top_of }

with test_tabs

test "the first screen has a lowered track, a chain, and the original behind them" {
  tab = open_tab("/")
  expect top_of(tab, ".original").is_near(52.1, 0.2)
  expect top_of(tab, ".rail") < 49.0
  expect not spots_of(tab, ".park .chain").is_empty()
}

test "with a limit of nothing, every hill keeps its height" {
  tab = open_tab("/")
  tab.type("Raise or lower a hill by at most", "0")
  expect tab.texts(css(".setting strong")) == ["0 m"]
  expect top_of(tab, ".rail").is_near(52.1, 0.2)
}

test "each surprise is another drawing" {
  tab = open_tab("/")
  tab.click("Surprise me")
  first = spots_of(tab, ".original")
  tab.click("Surprise me")
  expect spots_of(tab, ".original") != first
}

test "the keys undo, redo and pause" {
  tab = open_tab("/")
  tab.click("Cat")
  tab.press("ctrl+z")
  expect tab.is_disabled("Undo")
  tab.press("ctrl+shift+z")
  expect tab.is_enabled("Undo")
  tab.press("p")
  expect tab.is_visible("Ride")
}

test "the page fits a phone" {
  tab = open_tab("/")
  tab.resize(360, 740)
  expect not tab.overflows_horizontally(css("html"))
}

test "the slider warns that a sharp top may lose more than the limit, in words that fit a phone" {
  // This spike was drawn 28.6 m high, and the limit is 10 m.
  tab = open_tab("/#CgJYADwCHAA8AlgBHgKUADwCWAA8")
  expect tab.count(css("li.chained")) == 0
  expect tab.texts(css("li.lowered strong, li.lowered .detail"))
    == ["Hill lowered by 9.9 m", "Its top is now 15.6 m up."]

  tab.resize(320, 640)
  words = css(".limit small")
  expect tab.texts(words)[0].ends_with(" Rounding a sharp top may take off a few meters more.")
  (slider, box) = (tab.bounding_box(css("#limit")), tab.bounding_box(words))
  expect box.y >= slider.y + slider.height and box.x >= 0.0 and box.x + box.width <= 320.0
  expect not tab.overflows_horizontally(words)
}

test "nothing that's pressed at random breaks the page" {
  set_time_limit(180s)
  tab = open_tab("/")
  tab.set_frame_rate(4)
  tab.run_random_steps(40)
}

test "the count is of the crests that are taken at a crawl, and leaves out a floor" {
  (code, count) = each(
    (falling_hills, "1 of 3 hills"),
    (hills_and_bump, "1 of 3 hills"),
    (low_box, "0 of 1 hill"),
  )
  expect open_tab("/#{code}").is_visible("Close calls: {count}")
}

test "the slider speaks of raising and brakes only while the switch is on" {
  tab = open_tab("/")
  expect tab.texts(css(".setting label")) == ["Raise or lower a hill by at most"]
  expect tab.texts(css(".limit small"))[0].contains("brake")
  tab.click(switch)
  expect tab.texts(css(".setting label")) == ["Lower a hill by at most"]
  expect not tab.texts(css(".limit small"))[0].contains("brake")
}

test "on a phone the switch fits, and a lit marker can be read" {
  set_time_limit(120s)
  tab = open_touch_screen(390, 800)
  tab.set_frame_rate(10)
  tab.tap("Dinosaur")
  expect not tab.overflows_horizontally(css("html"))
  for part in [css(".close-calls label"), css(".close-calls p")] {
    box = tab.bounding_box(part)
    expect box.x >= 0.0 and box.x + box.width <= 390.0 and not tab.overflows_horizontally(part)
  }

  // The second tap doesn't move the focus.
  for _ in 0..2 {
    tab.tap(css("li.braked > .entry"))
    expect speed_shown(tab) > 80 and tab.count(css(".marker.braked.lit")) == 1
    expect becomes_true(2s, () => tab.count(css("li.braked > [aria-current]")) == 1)
    expect becomes_true(3s, () => speed_shown(tab) < 10)
    expect is_readable(tab, ".marker.braked") and not is_readable(tab, ".marker.raised")
  }
}

// A line of text is no more than 1.4 times as tall as the size that it's set in.
fn is_readable(tab: BrowserTab, marker: Str) -> Bool {
  tab.bounding_box(css("{marker} text")).height >= 14.0
}

test "a marker is lit while the car is in its stretch, and stays inside a phone's park" {
  set_time_limit(120s)
  tab = open_tab("/#{falling_hills}")
  tab.resize(390, 800)
  expect tab.count(css(".lit")) == 0
  tab.type("Meters along the track", "14")
  expect tab.texts(css(".lit text")) == ["1"] and tab.texts(css(".marker text")).last() == "1"
  expect is_readable(tab, ".lit")
  expect tab.bounding_box(css(".lit circle")).x >= tab.bounding_box(css(".park")).x - 1.5
}

test "in a narrow window, the switch leaves the list room for two entries" {
  tab = open_tab("/")
  tab.resize(910, 800)
  expect tab.bounding_box(css("ol")).height >= 2.0 * tab.bounding_box(css("li:first-child")).height
}

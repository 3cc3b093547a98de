import test_tabs { BrowserTab, css, open_tab, wait }
import ./controls { open_with_close_calls }
import ./drawings { falling_hills }
import ./reading { speed_shown, spots_of }

with test_tabs

test "the track and its markers appear bit by bit, and then the car sets off" {
  set_time_limit(120s)
  tab = open_tab("/")
  tab.click("Dinosaur")
  expect tab.count(css(".marker")) <= 1
  wait(1s)
  partway = spots_of(tab, ".rail").size
  expect 1 < tab.count(css(".marker")) < tab.count(css("ol li"))
  expect tab.count(css(".spark")) == 1 and speed_shown(tab) == 0
  wait(2s)
  expect spots_of(tab, ".rail").size > partway
  expect tab.count(css(".marker")) == tab.count(css("ol li"))
  expect tab.count(css(".spark")) == 0 and speed_shown(tab) > 0
}

test "using a control in the middle never leaves half a track" {
  set_time_limit(120s)
  tab = open_tab("/")
  tab.click("Heart")
  wait(500ms)
  match each(0..4) {
    0 => tab.click("Pause")
    1 => tab.click(css("li.lowered > .entry"))
    2 => tab.type("Meters along the track", "150")
    else => tab.type("Raise or lower a hill by at most", "2")
  }

  rail = spots_of(tab, ".rail")
  expect rail.size > 150 and rail.first() == rail.last()
}

test "a hill goes up, and a brake appears, only once the spark has come to it" {
  set_time_limit(120s)
  tab = open_with_close_calls(falling_hills)
  tab.set_frame_rate(10)
  tab.click("Cat")
  tab.click("Undo")

  // The spark is at about 155 m, just past the second crest, which was drawn 47 m up.
  wait(1s)
  expect second_top(tab) < 49.0 and spots_of(tab, ".park .brake").is_empty()
  expect tab.count(css(".marker.braked")) == 0
  wait(800ms)
  expect second_top(tab).is_near(52.4, 0.06) and spots_of(tab, ".park .brake").size == 8
  expect tab.count(css(".marker.raised, .marker.braked")) == 2 and tab.count(css(".spark")) == 1
}

fn second_top(tab: BrowserTab) -> F64 {
  spots = spots_of(tab, ".rail").filter(spot => spot.x > 400.0)
  68.0 - (spots.map(spot => spot.y).min() else panic("the spark isn't there yet")) / 10.0
}

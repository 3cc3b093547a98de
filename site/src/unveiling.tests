import test_tabs { css, open_tab, wait }
import ./reading { speed_shown, spots_of }

with test_tabs

test "the track and its markers appear bit by bit, and then the car sets off" {
  set_time_limit(120s)
  tab = open_tab("/")
  tab.click("Dinosaur")
  expect tab.count(css(".marker")) <= 1
  wait(1s)
  partway = spots_of(tab, ".rail").size
  expect 1 < tab.count(css(".marker")) < tab.count(css("ol li"))
  expect tab.count(css(".spark")) == 1 and speed_shown(tab) == 0
  wait(2s)
  expect spots_of(tab, ".rail").size > partway
  expect tab.count(css(".marker")) == tab.count(css("ol li"))
  expect tab.count(css(".spark")) == 0 and speed_shown(tab) > 0
}

test "using a control in the middle never leaves half a track" {
  set_time_limit(120s)
  tab = open_tab("/")
  tab.click("Heart")
  wait(500ms)
  match each(0..4) {
    0 => tab.click("Pause")
    1 => tab.click(css("li.lowered button"))
    2 => tab.type("Meters along the track", "150")
    else => tab.type("Raise or lower a hill by at most", "2")
  }

  rail = spots_of(tab, ".rail")
  expect rail.size > 150 and rail.first() == rail.last()
}

import test_tabs { BrowserTab, becomes_true, css, open_blank_tab, open_tab, wait }
import ./link { Design }
import ./reading { car_spot, draw, speed_shown, spots_of, twin_peaks }
import ./samples { Sample }
import ./sketch { rough_shed }

with test_tabs

test "the car crawls over each corrected crest, and comes home to the station" {
  set_time_limit(120s)
  tab = open_tab("/")
  tab.set_frame_rate(10)
  tab.click(each(Sample.all).label)
  for _ in 0..tab.count(css("li.lowered, li.chained")) {
    expect becomes_true(20s, () => tab.texts(css(".bubble")) == ["Come on…"])
    expect becomes_true(2s, () => tab.texts(css(".bubble")) == ["Phew!"])

    // It crossed at 4 km/h, and has had up to a tenth of a second to speed up.
    expect 4 <= speed_shown(tab) <= 5
  }

  ride_to_the_end(tab)
  expect tab.is_visible("Again!") and speed_shown(tab) == 0
  expect car_spot(tab).distance(spots_of(tab, ".rail")[0]) < 5.0
}

test "Pause holds the car, and Ride lets it go on" {
  set_time_limit(120s)
  tab = open_tab("/")
  wait(4s)
  tab.click("Pause")
  held = car_spot(tab)
  wait(1s)
  expect car_spot(tab) == held
  tab.click("Ride")
  wait(100ms)
  expect 0.0 < car_spot(tab).distance(held) < 30.0
}

fn ride_to_the_end(tab: BrowserTab) {
  tab.set_frame_rate(4)
  expect becomes_true(2m, () => tab.is_visible("Ride again"))
}

test "Ride again starts from the station" {
  set_time_limit(120s)
  tab = open_tab("/")
  ride_to_the_end(tab)
  tab.click("Ride again")
  expect tab.is_visible("Pause") and tab.texts(css(".traveled"))[0].starts_with("0 of")
  ride_to_the_end(tab)
}

test "changing the limit in the middle of a ride starts it over" {
  set_time_limit(120s)
  tab = open_tab("/")
  wait(5s)
  tab.type("Lower a hill by at most", "3")
  expect tab.texts(css(".traveled"))[0].starts_with("0 of")
  ride_to_the_end(tab)
}

test "clicking a lowered hill in the list shows the car crossing it" {
  set_time_limit(120s)
  tab = open_tab("/")
  tab.click("Heart")
  tab.click(css("li.lowered button"))
  wait(1s)
  expect speed_shown(tab) == 4 and tab.count(css("li.lowered [aria-current]")) == 1
  expect 780.0 < car_spot(tab).x < 820.0
  expect tab.count(css("li [aria-current]")) == 1
}

test "the car points along the track, with its passengers on top" {
  set_time_limit(120s)
  tab = open_tab("/")
  draw(tab, twin_peaks)
  tab.type("Meters along the track", "20")

  // Here it goes left and climbs 4 m in 36, which is 6.3 degrees.
  seat = tab.attribute(css(".seat.front"), "transform") else ""
  expect seat.ends_with("rotate(-173.7) scale(1 -1.00)")
}

test "for someone who wants less motion, a new coaster is whole at once and waits to be ridden" {
  tab = open_blank_tab()
  tab.set_reduced_motion(true)
  tab.visit("/")
  expect tab.is_visible("Ride")
  tab.click("Cat")
  expect tab.is_visible("Ride") and tab.count(css(".marker")) == tab.count(css("ol li"))
}

// Its roof slopes down just enough to keep the car at a crawl, for 69 s of an 80 s ride.
const shed = "CgDIAFAAyAGQA-gBXgPoAFAAyABQ"

// Opens a link, and sends the car off without waiting for the track to be unveiled.
fn launch(code: Str, frame_rate: Int = 10) -> BrowserTab {
  tab = open_tab("/#{code}")
  tab.set_frame_rate(frame_rate)
  tab.click("Pause")
  tab.click("Ride")
  tab
}

test "the shed takes 18.5 s to watch" {
  set_time_limit(120s)
  tab = launch(shed)
  wait(18s)
  expect tab.is_visible("Pause")
  wait(1s)
  expect tab.is_visible("Ride again")
}

// This knows nothing of the code. It watches the speedometer, as a person would.
test "no crawl takes more than 8 s to watch, after a chain or on a lowered hill" {
  set_time_limit(120s)
  tab = launch(link.encode(Design { drawing: rough_shed(u32(each(0..3))), limit: each(0, 20) }), 4)
  var crawl = 0s, longest = 0s
  while not tab.is_visible("Ride again") {
    crawl = if speed_shown(tab) < 10 { crawl + 500ms } else { 0s }
    longest = max(longest, crawl)
    wait(500ms)
  }

  expect 3s <= longest <= 8500ms
}

import test_tabs { BrowserTab, becomes_true, css, open_blank_tab, open_tab, wait }
import ./controls { draw, open_with_close_calls, start_drawing }
import ./drawings { falling_hills, gentle_hill, low_shed, rough_shed, shed, twin_peaks }
import ./link { Design }
import ./reading { car_spot, change_count, speed_shown, spot_in, spots_of }
import ./samples { Sample }

with test_tabs

test "the car crawls over each corrected crest, and comes home to the station" {
  set_time_limit(120s)
  tab = open_tab("/")
  tab.set_frame_rate(10)
  tab.click(each(Sample.all).label)
  for _ in 0..tab.count(css("li.lowered, li.chained, li.raised, li.braked")) {
    expect becomes_true(20s, () => tab.texts(css(".bubble")) == ["Come on…"])
    expect becomes_true(2s, () => tab.texts(css(".bubble")) == ["Phew!"])

    // It crossed at 4 km/h, and has had up to a tenth of a second to speed up.
    expect 4 <= speed_shown(tab) <= 5
  }

  ride_to_the_end(tab)
  expect tab.is_visible("Again!") and speed_shown(tab) == 0
  expect car_spot(tab).distance(spots_of(tab, ".rail")[0]) < 5.0
}

test "Pause holds the car, and Ride lets it go on" {
  set_time_limit(120s)
  tab = open_tab("/")
  wait(4s)
  tab.click("Pause")
  held = car_spot(tab)
  wait(1s)
  expect car_spot(tab) == held
  tab.click("Ride")
  wait(100ms)
  expect 0.0 < car_spot(tab).distance(held) < 30.0
}

fn ride_to_the_end(tab: BrowserTab) {
  tab.set_frame_rate(4)
  expect becomes_true(2m, () => tab.is_visible("Ride again"))
}

test "Ride again starts from the station" {
  set_time_limit(120s)
  tab = open_tab("/")
  ride_to_the_end(tab)
  tab.click("Ride again")
  expect tab.is_visible("Pause") and tab.texts(css(".traveled"))[0].starts_with("0 of")
  ride_to_the_end(tab)
}

test "changing the limit in the middle of a ride starts it over" {
  set_time_limit(120s)
  tab = open_tab("/")
  wait(5s)
  tab.type("Raise or lower a hill by at most", "3")
  expect tab.texts(css(".traveled"))[0].starts_with("0 of")
  ride_to_the_end(tab)
}

test "clicking a lowered hill in the list shows the car crossing it" {
  set_time_limit(120s)
  tab = open_tab("/")
  tab.click("Heart")
  tab.click(css("li.lowered > .entry"))
  wait(1s)
  expect speed_shown(tab) == 4 and tab.count(css("li.lowered > [aria-current]")) == 1
  expect 780.0 < car_spot(tab).x < 820.0
  expect tab.count(css("li [aria-current]")) == 1
}

test "the car points along the track, with its passengers on top" {
  set_time_limit(120s)
  tab = open_tab("/")
  draw(tab, twin_peaks)
  tab.type("Meters along the track", "20")

  // Here it goes left and climbs 4 m in 36, which is 6.3 degrees.
  seat = tab.attribute(css(".seat.front"), "transform") else ""
  expect seat.ends_with("rotate(-173.7) scale(1 -1.00)")
}

test "the passengers' arms are up at speed, and down on the chain" {
  tab = open_tab("/")
  (meters, speed, are_arms_up) = each((20, 77, true), (70, 29, false))
  tab.type("Meters along the track", "{meters}")
  expect speed_shown(tab) == speed

  // The picture's y points down, and a hand is at the end of the arm's last step.
  for seat in ["back", "third", "second", "front"] {
    arms = tab.attribute(css(".seat.{seat} .arms"), "d") else panic("there are no arms")
    last_step = arms.cut_last('l').1 else panic("the arm has no step")
    expect (spot_in(last_step).y < 0.0) == are_arms_up
  }
}

test "for someone who wants less motion, a new coaster is whole at once and waits to be ridden" {
  tab = open_blank_tab()
  tab.set_reduced_motion(true)
  tab.visit("/")
  expect tab.is_visible("Ride")
  tab.click("Cat")
  expect tab.is_visible("Ride") and tab.count(css(".marker")) == tab.count(css("ol li"))
}

// Opens a link, and sends the car off without waiting for the track to be unveiled.
fn launch(code: Str, frame_rate: Int = 10) -> BrowserTab {
  tab = open_tab("/#{code}")
  tab.set_frame_rate(frame_rate)
  tab.click("Pause")
  tab.click("Ride")
  tab
}

fn is_fast_forward(tab: BrowserTab) -> Bool { tab.texts(css(".park .hurry")) == ["Fast-forward"] }

fn meters_shown(tab: BrowserTab) -> Int {
  tab.texts(css(".traveled"))[0].cut(' ').0.to_int() else panic("the distance isn't a number")
}

test "the shed takes 18.5 s to watch" {
  set_time_limit(120s)
  tab = launch(shed)
  expect change_count(tab) == 5
  expect not becomes_true(9s, () => is_fast_forward(tab))
  wait(2s)
  expect tab.is_visible("Fast-forward") and speed_shown(tab) == 4
  wait(2600ms)
  expect not becomes_true(4400ms, () => is_fast_forward(tab))
  expect tab.is_visible("Pause")
  wait(1s)
  expect tab.is_visible("Ride again") and not is_fast_forward(tab)
}

test "the car waits where it's dragged to in a hurried part, and then hurries on" {
  set_time_limit(120s)
  tab = launch(shed)
  tab.type("Meters along the track", "106")
  wait(1s)
  expect meters_shown(tab) == 106 and not is_fast_forward(tab)
  tab.click("Ride")
  expect is_fast_forward(tab)
  wait(9900ms)
  expect tab.is_visible("Ride again")
}

test "pausing or drawing stops a hurried ride, which then goes on from the same place" {
  set_time_limit(120s)
  tab = launch(shed)
  wait(10s)
  is_drawing = each(false, true)
  if is_drawing { start_drawing(tab, [(50, 50), (60, 50)]) } else { tab.click("Pause") }
  held = meters_shown(tab)
  wait(1s)
  expect meters_shown(tab) == held and not is_fast_forward(tab)
  if is_drawing { tab.press("escape") } else { tab.click("Ride") }
  expect meters_shown(tab) == held and is_fast_forward(tab)

  // At its true pace, the car would go about a meter.
  wait(1s)
  expect 12 < meters_shown(tab) - held < 24
}

test "the ride is hurried before a crest and after it, but not over it" {
  set_time_limit(120s)
  tab = launch(gentle_hill, frame_rate: each(4, 10))

  // The two parts are 13.5 s and 18.4 s long, and share 3 s. So they play from 7.3 s to 8.6 s, and
  // from 11.6 s to 13.3 s.
  wait(8s)
  expect is_fast_forward(tab)
  wait(1s)
  expect not becomes_true(2500ms, () => is_fast_forward(tab))
  wait(1s)
  expect is_fast_forward(tab)
  wait(18s)
  expect tab.is_visible("Pause")
  wait(1s)
  expect tab.is_visible("Ride again")
}

test "the car is seen crawling over the crest, even at one frame a second" {
  set_time_limit(120s)
  tab = launch(gentle_hill, frame_rate: 1)
  expect becomes_true(1m, () => tab.texts(css(".bubble")) == ["Come on…"])
  expect speed_shown(tab) == 4 and not is_fast_forward(tab)
  expect becomes_true(6s, () => tab.texts(css(".bubble")) == ["Phew!"])
  expect meters_shown(tab) == 74 and not is_fast_forward(tab)
}

test "clicking an entry in the middle of a hurried part plays it at its own pace" {
  set_time_limit(120s)
  tab = launch(gentle_hill)
  wait(8s)
  expect is_fast_forward(tab)
  tab.click(css("li.lowered > .entry"))
  expect meters_shown(tab) == 73 and not is_fast_forward(tab)

  // It starts 1 s before the crest, at 1.1 m/s, and is hurried from 1.5 s after it.
  wait(2400ms)
  expect meters_shown(tab) == 76 and not is_fast_forward(tab)
  wait(400ms)
  expect is_fast_forward(tab)
}

// This knows nothing of the code. It watches the speedometer, as a person would.
test "no crawl takes more than 8 s to watch, after a chain or on a lowered hill" {
  set_time_limit(120s)
  tab = launch(link.encode(Design { drawing: rough_shed(u32(each(0..3))), limit: each(0, 20) }), 4)
  var crawl = 0s, longest = 0s
  while tab.texts(css("button.primary")) != ["Ride again"] {
    crawl = if speed_shown(tab) < 10 { crawl + 500ms } else { 0s }
    longest = max(longest, crawl)
    wait(500ms)
  }

  expect 3s <= longest <= 8500ms
}

test "the car takes three falling hills at a crawl, whether they're raised or braked" {
  set_time_limit(120s)
  tab = open_with_close_calls(falling_hills)
  tab.set_frame_rate(10)
  tab.type("Raise or lower a hill by at most", each("8", "7", "0"))
  for _ in 0..3 {
    expect becomes_true(20s, () => tab.texts(css(".bubble")) == ["Come on…"])
    expect becomes_true(2s, () => tab.texts(css(".bubble")) == ["Phew!"])

    // It crossed at 4 km/h, and has had up to a tenth of a second to speed up.
    expect 4 <= speed_shown(tab) <= 5
  }
}

test "with the switch off, the low shed takes 19.7 s and is never hurried" {
  set_time_limit(120s)
  tab = launch(low_shed)
  expect not becomes_true(19_500ms, () => is_fast_forward(tab) or tab.is_visible("Ride again"))
  wait(500ms)
  expect tab.is_visible("Ride again")
}

test "a braked crest keeps its pace and worries the passengers, and the creep after it is hurried" {
  set_time_limit(120s)
  tab = open_with_close_calls(low_shed)
  tab.set_frame_rate(10)
  expect tab.texts(css(".braked .detail")) == ["The hill was 24.0 m too low."]

  // What's shown in each tenth of a second from the launch.
  var shouts = List<Text>(), hurried = List<Bool>()
  while tab.texts(css("button.primary")) != ["Ride again"] {
    shouts.push(tab.texts(css(".bubble")).join(""))
    hurried.push(is_fast_forward(tab))
    wait(100ms)
  }

  last_worry = shouts.find_last("Come on…") else panic("nobody is worried")
  expect shouts.chunks_by(shout => shout).count(run => run[0] == "Phew!") == 2
  expect shouts[last_worry + 1] == "Phew!" and 260 <= shouts.size <= 300
  expect not hurried[last_worry - 14..=last_worry + 14].has(true)
  expect hurried[last_worry..].has(true)
}

import test_tabs { BrowserTab, css, open_tab, wait }
import ./controls { draw, open_with_close_calls }
import ./drawings { falling_hills, twin_peaks }
import ./reading { car_spot, speed_shown, spots_of }

with test_tabs

fn heights(tab: BrowserTab, selector: Str) -> List<F64> {
  spots_of(tab, selector).map(spot => 70.0 - spot.y)
}

test "the chart shows the drawing, the track, and the energy that just clears it" {
  set_time_limit(120s)
  tab = open_tab("/")
  draw(tab, twin_peaks)
  (drawn, track, reach) =
    (heights(tab, ".drawn-profile"), heights(tab, ".track-profile"), heights(tab, ".reach-profile"))
  expect drawn.max() == 43.0 and track.max() == 40.0

  // The push reaches 27.05 m. The chain adds 17.57 m, and the lap loses 12 m.
  expect reach[0].is_near(27.05, 0.1) and reach[reach.size - 1].is_near(32.62, 0.1)
  for i, height in track { expect reach[i] >= height }
}

test "dragging on the chart stops the car there, and the speed is what its energy gives" {
  set_time_limit(120s)
  tab = open_tab("/")
  draw(tab, twin_peaks)
  tab.type("Meters along the track", "30")
  wait(1s)
  expect tab.is_visible("Ride") and tab.texts(css(".traveled"))[0].starts_with("30 of")

  // That's 29.8 m across and 9.3 m up, which leaves 27.05 - 1.86 - 9.3 = 15.9 m, or 63.6 km/h.
  expect car_spot(tab).distance(Vector { x: 302.0, y: 587.0 }) < 2.0
  expect F64(speed_shown(tab)).is_near(63.6, 0.7)
}

test "the arrow keys move the car a meter at a time, and End brings it home" {
  tab = open_tab("/")
  tab.type("Meters along the track", "160")
  for _ in 0..9 { tab.press_in("Meters along the track", "right") }
  expect tab.texts(css(".traveled")) == ["169 of 387 m"]
  tab.press("end")
  expect tab.is_visible("Ride again")
  tab.press("left")
  expect tab.is_visible("Ride")
}

test "the cursor is as far across the chart as the car is round the lap" {
  tab = open_tab("/")
  tab.type("Meters along the track", "290")
  (plot, cursor) = (tab.bounding_box(css(".plot")), tab.bounding_box(css(".cursor")))
  expect ((cursor.x - plot.x) / plot.width).is_near(290.0 / 387.0, 0.005)
}

test "the chart shows a raised hill meeting the car's reach, and a brake bringing that down" {
  tab = open_with_close_calls(falling_hills)
  (drawn, track, reach) =
    (heights(tab, ".drawn-profile"), heights(tab, ".track-profile"), heights(tab, ".reach-profile"))
  second = 120 + (track[120..180].find_max_by(height => height) else panic("there's no hill"))
  expect track[second].is_near(52.4, 0.06) and drawn[second] < 48.0
  expect reach[second].is_near(track[second], 0.11)

  // Friction takes less than a decimeter a rail, and the brake takes 12.4 m.
  falls = List.filled_by(reach.size - 1, i => reach[i] - reach[i + 1]).filter(fall => fall > 0.5)
  expect falls.size == 7 and falls.sum().is_near(12.4 + 0.3, 0.15)
}

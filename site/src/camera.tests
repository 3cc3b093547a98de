import test_tabs { open_tab, role }
import ./reading { car_spot }

test "the camera keeps the car in view" with test_tabs {
  set_time_limit(120s)
  tab = open_tab("/")
  for along in 0..387 by 43 {
    tab.type("Meters along the track", "{along}")
    frame = tab.attribute(role(:img, "The passengers, close up"), "viewBox") else ""
    [left, top, ..] =
      frame.words().list().filter_map(word => word.to_float()) else panic("no frame")
    spot = car_spot(tab)
    expect left < spot.x < left + width and top < spot.y < top + height
  }
}

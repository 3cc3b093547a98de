// Helpers with which the page tests open the page and work it.
import test_tabs { BrowserTab, open_blank_tab, open_tab, role, wait }

pub const switch = "Make every hill a close call"

pub fn park() -> Text { role(:img, "The park") }

// Opens a link from before there was a switch, and turns it on.
pub fn open_with_close_calls(code: Str) -> BrowserTab {
  tab = open_tab("/#{code}")
  tab.click(switch)
  tab
}

// With less motion the car waits, so the page is quick to test, and its button reads "Ride".
pub fn open_touch_screen(width: Int, height: Int, has_less_motion: Bool = false) -> BrowserTab {
  tab = open_blank_tab()
  tab.add_touch_screen()
  tab.set_reduced_motion(has_less_motion)
  tab.resize(width, height)
  tab.visit("/")
  tab
}

// Puts the pen down, and takes it through these places, which are in meters.
pub fn start_drawing(tab: BrowserTab, places: [(Int, Int)]) {
  for i, (x, height) in places {
    tab.point_at(park(), F64(x) * 10.0, 680.0 - F64(height) * 10.0)
    if i == 0 { tab.pointer_down() }
  }
}

// Draws a line, and waits while it's corrected.
pub fn draw(tab: BrowserTab, places: [(Int, Int)]) {
  start_drawing(tab, places)
  tab.pointer_up()
  tab.set_frame_rate(10)
  wait(2600ms)
}

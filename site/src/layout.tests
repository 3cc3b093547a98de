import test_tabs { BoundingBox, BrowserTab, css }
import ./controls { open_touch_screen, park }
import ./reading { spots_of }

with test_tabs

// Swipes up or down, 43 px in from the screen's left edge, until a part is wholly in view.
fn swipe_to(tab: BrowserTab, part: Str, height: Int) {
  for _ in 0..12 {
    box = tab.bounding_box(part)
    if box.y >= 0.0 and box.y + box.height <= F64(height) { return }
    off_middle = box.y + (box.height - F64(height)) / 2.0
    middle = F64(height) / 2.0 - tab.bounding_box(css("html")).y
    tab.finger_down(css("html"), 43.0, middle)
    tab.finger_move(
      css("html"),
      43.0,
      middle - off_middle.clamp(-150.0, 150.0) - 15.0 * off_middle.sign(),
    )
    tab.finger_up()
  }

  panic("{part} never came into view")
}

test "on a sideways phone, swipes beside the park reach everything, and a finger can still draw" {
  set_time_limit(120s)
  (width, height) = each((844, 390), (844, 340), (800, 360), (667, 375))
  tab = open_touch_screen(width, height, has_less_motion: true)
  loops = spots_of(tab, ".original")
  expect not tab.overflows_horizontally(css("html"))
  expect tab.bounding_box(park()).height <= F64(height)
  for part in [
    css(".controls button"), css("[role=switch]"), css("#limit"), css("ol > li:last-child"),
    css("[aria-label=Undo]"), park(),
  ] {
    swipe_to(tab, part, height)
  }

  expect spots_of(tab, ".original") == loops
  corners = [(200.0, 580.0), (500.0, 80.0), (900.0, 530.0), (200.0, 580.0)]
  tab.finger_down(park(), 200.0, 580.0)
  for (x, y) in corners[1..] { tab.finger_move(park(), x, y) }
  ink = spots_of(tab, ".ink")
  tab.finger_up()
  expect spots_of(tab, ".original") == ink
  for (x, y) in corners { expect ink.any(spot => (spot.x - x).hypot(spot.y - y) < 3.0) }
}

test "an upright phone has the panel under the park, and a laptop has it beside" {
  (width, height, park_span, panel_span) =
    each((1280, 800, (21.0, 902.0), (940.0, 320.0)), (390, 844, (9.0, 372.0), (8.0, 374.0)))
  tab = open_touch_screen(width, height, has_less_motion: true)
  (picture, panel) = (tab.bounding_box(park()), tab.bounding_box(css("aside")))
  expect (picture.x, picture.width) == park_span and (panel.x, panel.width) == panel_span
}

// Whether some square of 44 px in this part of the page is clear of all the boxes.
fn has_clear_square(shown: BoundingBox, taken: [BoundingBox]) -> Bool {
  lefts = [0.0] + taken.map(box => box.x + box.width)
  tops = [shown.y] + taken.map(box => max(shown.y, box.y + box.height))
  lefts.any(x => tops.any(y => {
    square = BoundingBox { x, y, width: 44.0, height: 44.0 }
    x + 44.0 <= shown.width
      and y + 44.0 <= shown.y + shown.height
      and not taken.any(box => box.overlaps(square))
  }))
}

// The sizes include both sides of each place where the styles change.
test "on any screen from 667 by 340 px, the park fits, and there's always a place to swipe" {
  set_time_limit(120s)
  tab = open_touch_screen(667, 340, has_less_motion: true)
  tab.tap("Dinosaur")
  for width in [667, 800, 896, 897, 1024, 1366] {
    for height in [340, 412, 520, 641, 704, 705, 768, 1024] {
      tab.resize(width, height)
      expect tab.bounding_box(park()).height <= F64(height)
      expect not tab.overflows_horizontally(css("html"))

      page = tab.bounding_box(css("html"))
      taken = tab.bounding_boxes(css(".park, header button, .controls button, input, label, ol"))
      for scrolled in 0..=max(0, page.height.to_int_clamped() - height) by 10 {
        shown = BoundingBox {
          x: 0.0,
          y: page.y + F64(scrolled),
          width: F64(width),
          height: F64(height),
        }

        expect has_clear_square(shown, taken)
      }
    }
  }
}

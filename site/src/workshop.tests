import test_tabs { css, open_tab, role, wait }
import ./controls { switch }
import ./drawings { falling_hills, plain_l }
import ./reading { all_entries, change_count, spot_in, spots_of, tally }

with test_tabs

const warning = "That link has no coaster in it. Part of it may be missing."

test "a coaster and its limit outlast a reload" {
  tab = open_tab("/")
  tab.click("Cat")
  tab.type("Raise or lower a hill by at most", "4")
  cat = spots_of(tab, ".original")
  wait(400ms)
  tab.reload()
  expect spots_of(tab, ".original") == cat and tab.value("Raise or lower a hill by at most") == "4"
}

test "a drawing outlasts a reload that comes straight after it" {
  tab = open_tab("/")
  tab.click("Cat")
  cat = spots_of(tab, ".original")
  tab.reload()
  expect spots_of(tab, ".original") == cat
}

test "a drawing outlasts a reload after a damaged link" {
  tab = open_tab("/")
  tab.click("Cat")
  cat = spots_of(tab, ".original")
  wait(400ms)
  tab.visit("/#CgHMAD")
  expect tab.is_visible(warning)
  expect spots_of(tab, ".original") == cat
  tab.reload()
  expect spots_of(tab, ".original") == cat
}

type Step =
  | surprise
  | limit
  | flip
  | undo
  | redo
  | open_link
  | open_damaged_link
  | open_link_and_go_back

test "whatever came before, a reload shows the same drawing and settings" {
  set_time_limit(120s)
  steps = [each(Step.all), each(Step.all)]
  tab = open_tab("/")
  tab.set_frame_rate(4)
  for i, step in steps {
    match step {
      :surprise => tab.click("Surprise me")
      :limit => tab.type(css("#limit"), "{i}")
      :flip => tab.click(role(:switch))
      :undo => tab.press("ctrl+z")
      :redo => {
        tab.press("ctrl+z")
        tab.press("ctrl+shift+z")
      }
      :open_link => tab.visit("/#FARRAQoDlAFV")
      :open_damaged_link => tab.visit("/#CgHMAD")
      :open_link_and_go_back => {
        tab.visit("/#BwM7Af8CuAFk")
        tab.back()
      }
    }
  }

  shown = (spots_of(tab, ".original"), tab.value(css("#limit")), tab.is_checked(role(:switch)))
  tab.reload()
  expect (spots_of(tab, ".original"), tab.value(css("#limit")), tab.is_checked(role(:switch)))
    == shown
}

test "a friend who opens the link sees the same coaster" {
  set_time_limit(120s)
  tab = open_tab("/")
  tab.click("Dinosaur")
  tab.type("Raise or lower a hill by at most", "3")
  tab.click("Copy link")
  expect tab.is_visible("Link copied. Send it to a friend!")
  (_, some(fragment)) = (tab.copied() else "").cut('#') else panic("the link has no fragment")
  friend = open_tab("/#{fragment}", browser: "friend")
  expect all_entries(friend) == all_entries(tab)
}

test "a damaged link says so, and shows a sample" {
  tab = open_tab("/#CgHMAD")
  expect tab.is_visible(warning)
  expect tab.count(css("ol li")) == 4
}

test "a link that's cut off just after a dot opens as part of its drawing, with no warning" {
  set_time_limit(120s)
  four_dots = "lAJYAGQBwgBkAcIBkAQaAZA"
  tab = open_tab("/#{four_dots}")
  tab.click("Pause")
  expect not tab.is_visible(warning) and tab.texts(css(".traveled")) == ["0 of 142 m"]
  rows = tab.texts(css("ol > li > .entry"))
  expect change_count(tab) == 5
  expect rows[2] == "3 Ends joined at 78 m The line stopped 54.1 m from its start."
  expect rows[3].starts_with("4 Hill lowered by 17.4 m ")

  mid_dot = open_tab("/#{four_dots}E")
  expect mid_dot.is_visible(warning)
  expect spots_of(mid_dot, ".original") == spots_of(open_tab("/"), ".original")
}

test "Undo brings back a drawing that was replaced, and Redo takes it away again" {
  tab = open_tab("/")
  loops = spots_of(tab, ".original")
  expect tab.is_disabled("Undo") and tab.is_disabled("Redo")

  // The same drawing twice is one step.
  tab.click("Cat")
  tab.click("Cat")
  cat = spots_of(tab, ".original")
  wait(400ms)
  tab.click("Undo")
  wait(400ms)
  expect spots_of(tab, ".original") == loops and tab.is_disabled("Undo")
  tab.click("Redo")
  expect spots_of(tab, ".original") == cat and tab.is_disabled("Redo")
}

test "Undo on a freshly opened link goes to Loops, and keeps the link's settings" {
  set_time_limit(120s)
  loops = spots_of(open_tab("/"), ".original")
  tab = open_tab("/#{plain_l}")
  expect spots_of(tab, ".original") != loops
  tab.click("Undo")
  expect spots_of(tab, ".original") == loops
  expect tab.value(css("#limit")) == "20" and tab.is_checked(switch)
  expect tab.is_disabled("Undo") and tab.is_enabled("Redo")
}

test "a new drawing clears Redo, and Undo then goes to the one that it replaced" {
  set_time_limit(120s)
  tab = open_tab("/")
  tab.click("Cat")
  cat = spots_of(tab, ".original")
  tab.click("Heart")
  tab.click("Undo")
  expect tab.is_enabled("Redo")
  tab.click("Dinosaur")
  expect tab.is_disabled("Redo")
  tab.click("Undo")
  tab.click("Pause")
  expect spots_of(tab, ".original") == cat
  expect tab.texts(css(".chained .detail")) == ["The hill was 31.1 m too high."]
}

test "Undo still reaches a drawing after a long run of surprises" {
  set_time_limit(120s)
  tab = open_tab("/#FARRAQoDlAFV")
  tab.set_frame_rate(4)
  own = spots_of(tab, ".original")
  for _ in 0..55 { tab.click("Surprise me") }
  for _ in 0..55 { tab.press("ctrl+z") }
  expect spots_of(tab, ".original") == own
}

test "a link whose loop was once thrown across the park keeps it where it was drawn" {
  set_time_limit(120s)
  tab = open_tab("/#FAFAAL4CMAJYA2YAUADmAfQ")
  tab.click("Pause")
  expect tab.texts(css(".rounded .detail"))
    == ["2.9", "2.4", "2.4"].map(move => "The track moved by up to {move} m.")
  expect spots_of(tab, ".rail").all(spot => spot.x < 900.0)
}

test "a link whose track once dipped below the station has the station at the bottom" {
  set_time_limit(120s)
  tab = open_tab("/#FACMAKoAMgG4")
  tab.click("Pause")
  rail = spots_of(tab, ".rail")
  station = (tab.attribute(css(".station"), "transform") else "").replace("translate(", "")
  expect spot_in(station.cut(')').0) == rail[0] and rail.last() == rail[0]

  // The picture's y points down.
  expect rail.size > 50 and rail.all(spot => spot.y <= rail[0].y)
}

test "the switch works by keyboard, goes with the link, and outlasts Undo and a reload" {
  set_time_limit(120s)
  tab = open_tab("/#{falling_hills}")
  tab.set_frame_rate(4)
  expect not tab.is_checked(switch) and tally(tab) == (8, "Close calls: 1 of 3 hills")
  wait(5s)
  expect not tab.texts(css(".traveled"))[0].starts_with("0 of")
  tab.press_in(switch, "space")
  expect tab.is_checked(switch) and tab.texts(css(".traveled"))[0].starts_with("0 of")
  entries = all_entries(tab)
  expect entries.size == 10

  tab.click("Copy link")
  (_, some(fragment)) = (tab.copied() else "").cut('#') else panic("the link has no fragment")
  friend = open_tab("/#{fragment}", browser: "friend")
  expect friend.is_checked(switch) and all_entries(friend) == entries

  tab.click("Cat")
  tab.click("Undo")
  expect tab.is_checked(switch) and all_entries(tab) == entries
  tab.click(switch)
  tab.reload()
  expect not tab.is_checked(switch) and all_entries(tab).size == 8
}

test "Undo and Redo leave the switch as it is, and an address with no link turns it on" {
  set_time_limit(120s)
  tab = open_tab("/")
  tab.click("Cat")
  tab.click(switch)
  for step in ["Undo", "Redo", "Heart"] {
    tab.click(step)
    expect not tab.is_checked(switch)
  }

  tab.visit("/")
  expect tab.is_checked(switch)
}

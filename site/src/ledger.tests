import test_tabs { BrowserTab, css, open_tab }
import ./controls { draw, open_with_close_calls, switch }
import ./drawings { falling_hills, gentle_hill, hills_and_bump, low_box, twin_peaks }
import ./reading {
  all_entries, car_spot, change_count, speed_shown, spot_in, spots_of, tally, top_of,
}
import ./vector { Vector }

with test_tabs

test "the list gives each alteration's place and size" {
  set_time_limit(120s)
  tab = open_tab("/")
  draw(tab, twin_peaks)
  expect tab.texts(css("h2")) == ["2 changes from start to finish"]
  expect tab.texts(css("ol li")) == [
    "1 Lifting chain added at 54 m The hill was 17.6 m too high.",
    "2 Hill lowered by 6.6 m at 152 m Its top is now 36.5 m up.",
  ]
  expect tab.texts(css(".marker text")) == ["1", "2"]
}

test "the README's example gives the list that it shows" {
  set_time_limit(120s)
  tab = open_tab("/#igJYADwBGABkAUoCHAJYAUADZgI6A6wAZAJYADw")
  tab.click("Pause")
  expect change_count(tab) == 7 and tab.value(css("#limit")) == "10"
  expect tab.texts(css(".entry, .line")) == [
    "1 small bend",
    "1 Lifting chain added at 40 m The hill was 30.6 m too high.",
    "2 Harsh bend rounded at 69 m The track moved by up to 2.6 m.",
    "Then 1 small bend",
    "3 Harsh bend rounded at 132 m The track moved by up to 2.8 m.",
    "4 Hill lowered by 6.0 m at 135 m Its top is now 48.2 m up.",
    "5 Harsh bend rounded at 173 m The track moved by up to 1.0 m.",
  ]
  tab.type(css("#limit"), "5")
  expect tab.count(css("li.chained")) == 2 and tab.count(css("li.lowered")) == 0
}

test "moving the limit trades lowering for chains" {
  set_time_limit(120s)
  tab = open_tab("/")
  draw(tab, twin_peaks)
  tab.type("Raise or lower a hill by at most", "6")
  expect tab.texts(css(".detail"))
    == ["The hill was 17.6 m too high.", "The hill was 6.6 m too high."]

  // Without the first chain, the second hill is too high by both amounts. Halving the first hill
  // also pinches two of its corners.
  tab.type("Raise or lower a hill by at most", "18")
  tab.click("2 small bends")
  expect tab.texts(css("ol strong"))
    == ["Harsh bend rounded", "Harsh bend rounded", "Hill lowered by 17.6 m", "Lifting chain added"]
  expect tab.is_visible("The hill was 24.1 m too high.")
}

test "a gentle loop needs no changes, and the page says so" {
  set_time_limit(120s)
  tab = open_tab("/")
  tab.click(switch)
  draw(tab, [
    (50, 10), (80, 10), (83, 11), (85, 13), (86, 16), (85, 19), (83, 21), (80, 22), (70, 22),
    (22, 21), (18, 20), (16, 18), (15, 16), (15, 15), (16, 13), (18, 11), (22, 10), (50, 10),
  ])
  expect tab.count(css("ol li")) == 0
  expect tab.is_visible("The car can finish this just as you drew it. Try a taller one!")
}

test "pointing at a line of the list lights up its stretch of track" {
  set_time_limit(120s)
  tab = open_tab("/")
  draw(tab, twin_peaks)
  expect tab.count(css(".glow")) == 0
  tab.hover(css("li.chained button"))
  expect spots_of(tab, ".glow") == spots_of(tab, ".park .chain")
  tab.hover(css("h1"))
  expect tab.count(css(".glow")) == 0
}

test "no line is lit while the car waits in the station" {
  tab = open_tab("/")
  expect tab.count(css("li [aria-current]")) == 0
  tab.type("Meters along the track", "70")
  expect tab.texts(css("li [aria-current] strong")) == ["Lifting chain added"]
}

test "the chain, the arrow and the markers are where the list says" {
  set_time_limit(120s)
  tab = open_tab("/")
  draw(tab, twin_peaks)

  // The chain takes over 3.3 m below where the car would stall, and lets go as far below the crest.
  chain = spots_of(tab, ".park .chain")
  expect chain[0].distance(Vector { x: 120.0, y: 473.0 }) < 10.0
  expect top_of(tab, ".park .chain").is_near(38.0, 0.7)

  // The second crest was drawn at (94, 43), and is now 36.5 m up.
  arrow = tab.attribute(css(".arrow"), "d") else ""
  expect spot_in(arrow[1..].cut(' ').0).distance(Vector { x: 940.0, y: 250.0 }) < 10.0
  expect arrow.contains(" V305.")
  expect marker_spot(tab, 2).distance(Vector { x: 940.0, y: 315.0 }) < 45.0
  expect chain.any(link => link.distance(marker_spot(tab, 1)) < 40.0)
}

fn marker_spot(tab: BrowserTab, number: Int) -> Vector {
  label = css(".marker text", text: "{number}")
  spot_in("{tab.attribute(label, "x") else ""},{tab.attribute(label, "y") else ""}")
}

test "an open box lists its four corners and its gap, in the order that the car meets them" {
  set_time_limit(120s)
  tab = open_tab("/")
  tab.click(switch)
  draw(tab, [(40, 20), (10, 20), (10, 10), (110, 10), (110, 20), (70, 20)])
  bend = "Harsh bend rounded"
  expect tab.texts(css("ol strong")) == [bend, bend, "Ends joined", bend, bend]
  expect tab.texts(css(".joined .detail")) == ["The line stopped 30.0 m from its start."]

  // Rounding a right angle to just past 3 m moves its tip about 1.3 m, of which steadying did 0.35
  // m.
  expect tab.texts(css(".rounded .detail"))[0] == "The track moved by up to 1.0 m."
}

test "a corner with one unmoved point in it has one entry" {
  tab = open_tab("/#DgF4AmkBNgJvBFAAKADjACgAogAo")
  expect tab.texts(css("ol li")) == [
    "1 Ends joined at 88 m The line stopped 61.5 m from its start.",
    "2 Lifting chain added at 105 m The hill was 46.4 m too high.",
    "3 Harsh bend rounded at 157 m The track moved by up to 2.6 m.",
    "4 Harsh bend rounded at 255 m The track moved by up to 2.9 m.",
  ]
}

test "two bends that become one are listed where the first began, and light up together" {
  tab = open_tab("/#{gentle_hill}")
  expect all_entries(tab) == [
    "Harsh bend rounded at 0 m The track moved by up to 0.1 m.",
    "Harsh bend rounded at 30 m The track moved by up to 0.3 m.",
    "1 Ends joined at 31 m The line stopped 112.3 m from its start.",
    "2 Hill lowered by 13.0 m at 74 m Its top is now 50.2 m up.",
    "3 Harsh bend rounded at 138 m The track moved by up to 3.3 m.",
  ]

  tab.focus(css(".tucked li:nth-child(2) .entry"))
  glow = spots_of(tab, ".glow")
  for meters in 30..=35 {
    tab.type("Meters along the track", "{meters}")
    expect glow.any(spot => spot.distance(car_spot(tab)) < 10.0)
  }
}

test "a strip of shading always gives the same short lap" {
  set_time_limit(120s)
  tab = open_tab(
    "/#igJYAFAClABVAlgAWgKUAF8CWABkApQAaQJYAG4ClABzAlgAeAKUAH0CWACCApQAhwJYAIwClACRAlgAlgKUAJsCWACgApQApQJYAKoClACvAlgAtAKUALkCWAC-ApQAwwJYAMgClADNAlgA0gKUANcCWADcApQA4Q"
  )
  expect all_entries(tab) == [
    "1 Hill lowered by 4.6 m at 12 m Its top is now 17.9 m up.",
    "2 Ends joined at 16 m The line stopped 15.7 m from its start.",
    "3 Harsh bend rounded at 22 m The track moved by up to 5.7 m.",
  ]
  expect tab.texts(css(".traveled")) == ["0 of 27 m"]
}

test "a small knot is rounded, joined and lowered, and its one hill is a close call" {
  set_time_limit(120s)
  tab = open_tab("/#DgSIAeUEiAJgBIQCdg")
  expect all_entries(tab) == [
    "1 Harsh bend rounded at 0 m The track moved by up to 3.2 m.",
    "2 Ends joined at 13 m The line stopped 14.5 m from its start.",
    "3 Hill lowered by 7.2 m at 13 m Its top is now 57.3 m up.",
  ]
  expect tab.texts(css(".traveled")) == ["0 of 26 m"]
  expect tally(tab) == (3, "Close calls: 1 of 1 hill")
}

test "two unmoved points still part the Dinosaur's closest bends" {
  tab = open_tab("/")
  tab.click("Dinosaur")
  tab.click(switch)
  expect all_entries(tab).size == 18
}

test "a small ring with only lone unmoved points is one bend" {
  tab = open_tab("/#BQBmASMAXwD9AIgAXQ")
  expect all_entries(tab).count(entry => entry.contains("Harsh bend")) == 1
}

fn low_hills(tab: BrowserTab) -> List<Text> {
  tab.texts(css(".raised strong, .raised .detail, .braked .detail"))
}

// The speed shown at a place, to the meter.
fn speed_at(tab: BrowserTab, meters: Int) -> Int {
  tab.type("Meters along the track", "{meters}")
  speed_shown(tab)
}

test "the Dinosaur's tail is raised, and the hump between its legs gets a brake" {
  set_time_limit(120s)
  tab = open_tab("/")
  expect tab.is_checked(switch)
  tab.click("Dinosaur")
  expect tally(tab) == (20, "Close calls: 6 of 6 hills")
  expect tab.texts(css(".raised strong, .braked strong, .braked .detail"))
    == ["Hill raised by 1.2 m", "Brake added", "The hill was 25.9 m too low."]
  tab.click(switch)
  expect tally(tab) == (18, "Close calls: 4 of 6 hills")
}

test "the other samples are the same with the switch on or off" {
  set_time_limit(120s)
  tab = open_tab("/")
  tab.click(each("Loops", "Cat", "Heart"))
  shown = (all_entries(tab), tally(tab), spots_of(tab, ".rail"))
  tab.click(switch)
  expect not tab.is_checked(switch)
  expect (all_entries(tab), tally(tab), spots_of(tab, ".rail")) == shown
}

test "moving the limit trades raising for brakes" {
  set_time_limit(120s)
  tab = open_with_close_calls(falling_hills)
  limit = each(8, 7, 0)
  tab.type("Raise or lower a hill by at most", "{limit}")
  expect low_hills(tab) == match limit {
    8 => ["Hill raised by 7.7 m", "Its top is now 52.4 m up.", "The hill was 12.5 m too low."]
    7 => ["The hill was 7.7 m too low.", "Hill raised by 4.8 m", "Its top is now 42.4 m up."]
    else => ["The hill was 7.7 m too low.", "The hill was 4.8 m too low."]
  }

  expect tally(tab) == (10, "Close calls: 3 of 3 hills")
  expect tab.texts(css(".chained .detail")) == ["The hill was 28.6 m too high."]
}

test "a low hill between two tall ones is left alone, until the limit lets it be raised" {
  set_time_limit(120s)
  tab = open_with_close_calls("CgDIADwAPABQALQCRAFoAIwCHAGQAtAAjAOYAkQETAB4AlgAUADIADw")
  for limit in ["10", "14"] {
    tab.type("Raise or lower a hill by at most", limit)
    expect tally(tab) == (9, "Close calls: 2 of 3 hills") and low_hills(tab).is_empty()
    expect tab.texts(css(".lowered strong")) == ["Hill lowered by 4.5 m"]

    // The low hill's rounded top begins at 131 m.
    expect List.filled_by(6, i => speed_at(tab, 131 + i)).min() == 62
  }

  tab.type("Raise or lower a hill by at most", "15")
  expect tally(tab) == (10, "Close calls: 3 of 3 hills")
  expect tab.texts(css(".raised strong, .lowered strong"))
    == ["Hill raised by 14.9 m", "Hill lowered by 4.5 m"]
}

test "a bump gets no brake if the car would then stop on the floor home" {
  tab = open_with_close_calls(hills_and_bump)
  expect low_hills(tab) == ["The hill was 20.4 m too low."]
  expect tally(tab) == (8, "Close calls: 2 of 3 hills") and speed_at(tab, 203) == 66
}

test "a hill gets a brake if its top would pass 63 m, or it climbs less than it needs" {
  set_time_limit(120s)
  box = open_with_close_calls(low_box)
  expect box.texts(css(".raised strong, .braked strong")) == ["Hill raised by 2.4 m"]
  expect box.is_visible("Close calls: 1 of 1 hill")
  high_box = open_with_close_calls("CgJYAhIBkAIcAZACYgJYAmwDIAJOAyACHAJYAhI")
  expect low_hills(high_box) == ["The hill was 2.4 m too low."]
  short = open_with_close_calls("CgDIADwAPABQALQCRAFUAZACHAHMAtABVARMAHgCWABQAMgAPA")
  expect low_hills(short) == ["The hill was 7.1 m too low."]
}

test "a raised hill has an arrow that points up, however little it was raised" {
  set_time_limit(120s)
  tab = open_tab("/")
  tab.click("Dinosaur")
  tab.click("Pause")
  arrow = tab.attribute(css(".raised .arrow"), "d") else panic("there's no arrow")
  [tail, tip, ..] = arrow[1..].words().list() else panic("the arrow has no tip")

  // The picture's y points down.
  tip_y = tip[1..].to_float() else panic("the tip isn't a number")
  expect spot_in(tail).y - tip_y > 20.0 and arrow.ends_with(" l7,-9 l7,9")
  expect spots_of(tab, ".rail")
    .any(spot => spot.distance(Vector { ..spot_in(tail), y: tip_y - 10.0 }) < 0.2)
}

test "a brake and a raised hill are drawn where the list says, and light up" {
  set_time_limit(120s)
  tab = open_with_close_calls(falling_hills)
  tab.click("Pause")
  expect tab.texts(css(".marker.raised text, .marker.braked text")) == ["6", "8"]

  // The third hill climbs from (72, 14) to (92, 40).
  brake = spots_of(tab, ".park .brake")
  expect brake.size == 8 and brake.all(spot => 800.0 < spot.x < 890.0 and 320.0 < spot.y < 430.0)
  tab.focus(css("li.braked > .entry"))
  expect spots_of(tab, ".glow") == brake
  tab.focus(css("li.raised > .entry"))
  expect top_of(tab, ".glow").is_near(52.4, 0.06)
  expect spots_of(tab, ".glow").all(spot => 350.0 < spot.x < 730.0)

  tab.click(switch)
  expect spots_of(tab, ".park .brake").is_empty() and tab.count(css(".raised, .braked")) == 0
}

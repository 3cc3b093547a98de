import test_tabs { css, open_tab }
import ./reading { draw, spots_of, twin_peaks }

with test_tabs

test "the list gives each alteration's place and size" {
  tab = open_tab("/")
  draw(tab, twin_peaks)
  expect tab.texts(css("h2")) == ["2 changes from start to finish"]
  expect tab.texts(css("ol li")) == [
    "1 Lifting chain added at 54 m The hill was 17.6 m too high.",
    "2 Hill lowered by 6.6 m at 152 m Its top is now 36.5 m up.",
  ]
  expect tab.texts(css(".marker text")) == ["1", "2"]
}

test "moving the limit trades lowering for chains" {
  tab = open_tab("/")
  draw(tab, twin_peaks)
  tab.type("Lower a hill by at most", "6")
  expect tab.texts(css(".detail"))
    == ["The hill was 17.6 m too high.", "The hill was 6.6 m too high."]

  // Without the first chain, the second hill is too high by both amounts. Halving the first hill
  // also pinches two of its corners.
  tab.type("Lower a hill by at most", "18")
  expect tab.texts(css("ol strong"))
    == ["Harsh bend rounded", "Harsh bend rounded", "Hill lowered by 17.6 m", "Lifting chain added"]
  expect tab.is_visible("The hill was 24.1 m too high.")
}

test "a gentle loop needs no changes, and the page says so" {
  tab = open_tab("/")
  draw(tab, [
    (50, 10), (80, 10), (83, 11), (85, 13), (86, 16), (85, 19), (83, 21), (80, 22), (70, 22),
    (22, 21), (18, 20), (16, 18), (15, 16), (15, 15), (16, 13), (18, 11), (22, 10), (50, 10),
  ])
  expect tab.count(css("ol li")) == 0
  expect tab.is_visible("The car can finish this just as you drew it. Try a taller one!")
}

test "pointing at a line of the list lights up its stretch of track" {
  tab = open_tab("/")
  draw(tab, twin_peaks)
  expect tab.count(css(".glow")) == 0
  tab.hover(css("li.chained button"))
  expect spots_of(tab, ".glow") == spots_of(tab, ".park .chain")
  tab.hover(css("h1"))
  expect tab.count(css(".glow")) == 0
}

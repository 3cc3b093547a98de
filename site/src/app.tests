import test_tabs { css, open_tab }
import ./reading { spots_of, top_of }

with test_tabs

test "the first screen has a lowered track, a chain, and the original behind them" {
  tab = open_tab("/")
  expect top_of(tab, ".original").is_near(52.1, 0.2)
  expect top_of(tab, ".rail") < 49.0
  expect not spots_of(tab, ".park .chain").is_empty()
}

test "with a limit of nothing, every hill keeps its height" {
  tab = open_tab("/")
  tab.type("Lower a hill by at most", "0")
  expect tab.texts(css(".setting strong")) == ["0 m"]
  expect top_of(tab, ".rail").is_near(52.1, 0.2)
}

test "each surprise is another drawing" {
  tab = open_tab("/")
  tab.click("Surprise me")
  first = spots_of(tab, ".original")
  tab.click("Surprise me")
  expect spots_of(tab, ".original") != first
}

import test_tabs { BrowserTab, css }
import ./driver { click, open_sample }
import ./rules/helpers { at }

fn number(tab: BrowserTab, selector: Str, name: Str) -> F64? {
  (try tab.attribute(css(selector), name)).to_float().map(value => value.round_to(1))
}

test "the section plots wood by row and depth, and keeps the road to itself" with test_tabs {
  set_time_limit(120s)
  tab = open_sample()
  for cell in [at(3, 3), at(4, 4)] { click(tab, cell) }
  expect tab.texts(css(".profile .depth")) == ["110", "125", "140"]
  expect tab.count(css(".profile circle")) == 2

  // The find is in row 6 of 30, and its 124 cm is 14 thirtieths of the way down.
  expect number(tab, ".profile .unsure", "cx") == 84.8
  expect number(tab, ".profile .unsure", "cy") == 67.2
  expect tab.attribute(css(".profile polyline"), "points") == ""
}

import test_tabs { BoundingBox, BrowserTab, TestColor, css, wait }
import ./driver {
  click, color, colors_around, drag, message, open_bog, open_sample, point_at, tally, walk,
}
import ./rules/helpers { at }
import ./rules/hex { Cell }
import ./rules/sites { Dig }

// These have the same par, and the same depth at the shore. The first road runs north past (4, 4).
// The second turns off at (3, 3), and has a stump at (4, 4) that feels just like the first's
// timber.
const straight_on = Dig { site: :forest, number: 416 }
const turning_off = Dig { site: :forest, number: 1225 }

test "the twin bogs differ under the moss" {
  (one, twin) = (straight_on.bog(), turning_off.bog())
  expect one.probe(at(4, 4)) == twin.probe(at(4, 4))
  expect one.road.has(at(4, 4)) and not twin.road.has(at(4, 4))
  expect one.probe(at(3, 2)) is none and twin.probe(at(3, 2)) is not none
  expect one.road.timbers.size != twin.road.timbers.size
}

data Sight { words: Text, chart: List<BoundingBox>, doubts: Int, colors: List<(Cell, TestColor)> }

fn look(tab: BrowserTab, dig: Dig, here: Cell = hex.origin) -> Sight {
  wait(1s)
  Sight {
    words: tab.screen().replace("{dig.number}", "N"),
    chart: tab.bounding_boxes(css(".profile svg > *")),
    doubts: tab.count(css(".profile .unsure")),
    colors: colors_around(tab, here),
  }
}

// What's seen after each of some moves. The twins give the same answer to all but the last.
fn sights_in(dig: Dig) -> List<Sight> {
  tab = open_bog("/?site={dig.site.name}&bog={dig.number}", browser: "bog{dig.number}")
  var sights: List<Sight> = [look(tab, dig)]
  for cell in [at(1, 3), at(4, 4)] {
    click(tab, cell)
    sights.push(look(tab, dig))
  }

  // This step sinks over a stump in one bog, and over bare peat in the other.
  here = at(2, 2)
  drag(tab, [at(0, 0), here, at(3, 2)])
  walk(tab)
  sights.push(look(tab, dig, here))

  // These stakes, and the pointer, end up over the road in only one of them.
  drag(tab, [here, at(6, 6)], from: here)
  point_at(tab, at(5, 5), from: here)
  sights.push(look(tab, dig, here))
  expect tally(tab) == "2 23 1" and message(tab).starts_with("4 stakes set.")

  click(tab, at(3, 3), from: here)
  sights.push(look(tab, dig, here))
  tab.close()
  sights
}

test "two bogs look and read alike until a probe tells them apart" with test_tabs {
  set_time_limit(240s)
  (one, twin) = (sights_in(straight_on), sights_in(turning_off))
  last = one.size - 1
  for i in 0..last { expect one[i] == twin[i] }
  expect one[last].words != twin[last].words and one[last].colors != twin[last].colors
}

// A row of pixels through the drifting mist, a column down the ground, and the cells nearby.
fn snapshot(tab: BrowserTab, here: Cell) -> List<TestColor> {
  box = tab.bounding_box(css("#bog"))
  var colors = colors_around(tab, here).map(((_, color)) => color)
  for i in 0..30 {
    share = F64(i) / 30.0
    colors.push(tab.color_at(css("#bog"), box.width * share, box.height * 0.2))
    colors.push(tab.color_at(css("#bog"), box.width * 0.47, box.height * share))
  }

  colors
}

// This lets one frame show the latest move, and then watches for two seconds.
fn is_at_rest(tab: BrowserTab, here: Cell = hex.origin) -> Bool {
  wait(500ms)
  before = snapshot(tab, here)
  wait(2s)
  snapshot(tab, here) == before
}

test "the picture rests between moves exactly when less motion is asked for" with test_tabs {
  set_time_limit(240s)
  is_reduced = each(true, false)
  tab = open_sample()
  tab.set_reduced_motion(is_reduced)
  expect is_at_rest(tab) == is_reduced

  click(tab, at(3, 3))
  expect is_at_rest(tab) == is_reduced
  expect color(tab, at(3, 3), 0.0, -0.4) == "#d9c7a5"

  here = at(1, 1)
  drag(tab, [at(0, 0), here])
  tab.click("Walk")
  expect is_at_rest(tab, here) == is_reduced

  drag(tab, [here, at(2, 1)], from: here)
  tab.click("Walk")
  expect is_at_rest(tab, here) == is_reduced

  // The finale begins a moment after the last step.
  drag(tab, [here, at(1, 2)], from: here)
  tab.click("Walk")
  wait(1s)
  expect is_at_rest(tab, here) == is_reduced
  expect tally(tab) == "1 8 0"
}

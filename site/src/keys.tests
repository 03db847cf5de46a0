import test_tabs { BrowserTab, css, wait }
import ./driver { message, open_first_moor, open_sample, point_at, press_at, tally }
import ./picture/camera { Point }
import ./rules/helpers { at }

with test_tabs

fn press_all(tab: BrowserTab, names: Str) {
  for name in names.words() { tab.press(name) }
}

test "a bog can be crossed by keyboard alone, and leads on to the next site" {
  set_time_limit(120s)
  tab = open_sample()
  expect tab.has_text(css(".nudge"), "Find it, and cross.")

  // A step south would be ashore, so the aim stays put.
  press_all(tab, "down up up up right p")
  expect tab.texts(css(".bearing")) == ["3 north, 1 north-east"]
  expect message(tab).starts_with("Wood at 123 cm. The grain runs north-east.")
  expect tab.has_text(css(".nudge"), "Drag from your feet")

  press_all(tab, "down left m w")
  for way in ["right", "up", "up", "left"] {
    wait(2s)
    press_all(tab, "{way} {way} {way} {way} m w")
  }

  wait(2s)
  expect message(tab) == "Across in 1 probe, 7 under par. Up come the timbers!"
  tab.click("On to Alder Fen")
  expect tab.address().starts_with("/?site=fen&bog=") and not tab.is_visible(css(".nudge"))
}

test "Backspace pulls up one stake at a time, and then does nothing" {
  set_time_limit(120s)
  tab = open_first_moor()
  press_at(tab, 2, 2, "m")
  tab.press("backspace")
  expect message(tab) == "1 stake set. Walk when you trust the route."
  tab.press("backspace")
  expect message(tab) == "No stakes are set." and tab.is_disabled("Walk")
  before = tab.screen()
  tab.press("backspace")
  expect tab.screen() == before and tab.is_disabled("Walk")
}

test "Escape stops a walk, and W takes it up again" {
  set_time_limit(120s)
  tab = open_first_moor()
  press_at(tab, 3, 3, "m")
  press_all(tab, "w escape")
  expect message(tab) == "You stop, and the moss settles."
  wait(2s)
  expect message(tab) == "You stop, and the moss settles."
  tab.press("w")
  wait(2s)
  expect message(tab) == "The moss trembles, but holds. That's 3 steps along the road."
}

test "keys do nothing to the bog while the help is open" {
  set_time_limit(120s)
  tab = open_sample()
  tab.click("Help")
  press_all(tab, "up p escape")
  expect tally(tab) == "0 8 2"
  press_all(tab, "up p")
  expect tally(tab) == "1 8 2"
}

test "the keys can stake further than the rod reaches, but can't probe there" {
  set_time_limit(120s)
  tab = open_sample()
  press_all(tab, "up up up m right right right right m")
  expect message(tab).starts_with("7 stakes set.")
  tab.press("p")
  expect message(tab).starts_with("That's beyond your rod.") and tally(tab) == "0 8 2"
}

test "the aim doesn't go off the foot of the canvas" {
  set_time_limit(120s)
  tab = open_sample()
  press_all(tab, "up up up m w")
  wait(3s)
  press_all(tab, "down down down")
  expect tab.texts(css(".bearing")) == ["1 south"]
}

test "the arrows work while the mouse rests on dry land" {
  set_time_limit(120s)
  tab = open_sample()
  point_at(tab, at(-1, -1))
  press_all(tab, "left p")
  expect tab.texts(css(".bearing")) == ["0 north, 1 north-west"] and tally(tab) == "1 8 2"
}

test "the arrows start under a mouse that's in reach, and otherwise at the walker" {
  set_time_limit(240s)
  tab = open_sample()
  point_at(tab, at(2, 3))
  tab.press("up")
  expect tab.texts(css(".bearing")) == ["3 north, 1 north-east"]

  box = tab.bounding_box(css("#bog"))
  lens = camera.following(Point {}, box.width, box.height)
  for down in [0.1, 0.195, 0.25, 0.4, 0.7, 0.98] {
    for across in [0.01, 0.25, 0.5, 0.99] {
      pixel = Point { x: box.width * across, y: box.height * down }
      is_in_reach =
        lens.cell_at(pixel) is some(cell) and cell.row() >= 0 and cell.distance_to(at(0, 0)) <= 4
      tab.point_at(css("#bog"), pixel.x, pixel.y)
      tab.press("up")
      expect (tab.texts(css(".bearing")) == ["1 north"]) == not is_in_reach
    }
  }
}

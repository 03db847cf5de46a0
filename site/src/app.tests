import test_tabs { css, wait }
import ./driver { click, color, drag, message, open_first_moor, open_sample, tally, walk }
import ./rules/helpers { at }

with test_tabs

test "there's a pale sky over dark moss" {
  set_time_limit(120s)
  tab = open_sample()
  expect tab.color_at(css("canvas"), 20.0, 5.0).b > 140
  expect 10 < tab.color_at(css("canvas"), 20.0, 400.0).b < 110
}

test "the first bog goes as README.md shows" {
  set_time_limit(120s)
  tab = open_first_moor()
  click(tab, at(3, 3))
  expect message(tab)
    == "Wood at 145 cm. The grain bends from north to north-west. Road, or a stump?"
  click(tab, at(4, 4))
  expect message(tab) == "Soft peat all the way down."
  click(tab, at(4, 3))
  expect message(tab)
    == "Wood at 147 cm. The grain runs north-west. It's the road. So the find 3 north of you is road."
  drag(tab, [at(0, 0), at(1, 1), at(2, 2), at(3, 3), at(4, 3)])
  expect message(tab) == "4 stakes set. Walk when you trust the route."
  walk(tab)
  expect message(tab) == "The moss trembles, but holds. That's 4 steps along the road."
}

test "the page states the limits that this road keeps" {
  set_time_limit(120s)
  stated = open_sample().texts(css(".lore li"))
  expect stated[0].ends_with("It turns 60° at most, and then runs straight for at least 3 cells.")
  expect stated[1].ends_with("Its depth changes by 2 cm a cell at most.")
}

test "a probe gives depth and grain, and a second one there gives the same for nothing" {
  set_time_limit(120s)
  tab = open_sample()
  expect tally(tab) == "0 8 2"
  answer = "Wood at 124 cm. The grain bends from north to north-east. Road, or a stump?"
  click(tab, at(3, 3))
  expect message(tab) == answer
  click(tab, at(3, 3))
  expect message(tab) == "Same as before. {answer}"
  expect tally(tab) == "1 8 2"
}

test "a probe out of reach or ashore is refused, and isn't counted" {
  set_time_limit(120s)
  tab = open_sample()
  click(tab, at(5, 5))
  expect message(tab) == "That's beyond your rod. Mark a route and walk closer."
  click(tab, at(-1, -1))
  expect message(tab) == "That's dry land."
  expect tally(tab) == "0 8 2"
}

test "the first timber is probed for nothing, and the shore can't be marked" {
  set_time_limit(120s)
  tab = open_first_moor()
  click(tab, at(0, 0))
  expect message(tab) == "Same as before. Wood at 145 cm. The grain runs north. It's the road."
  expect tally(tab) == "0 8 2" and tab.stored(:local, "logbook") is none
  tab.click("Mark")
  click(tab, at(-1, -1))
  expect message(tab) == "That's dry land."
}

test "wood is drawn along its grain, and turns gold once it's known to be road" {
  set_time_limit(120s)
  tab = open_sample()
  click(tab, at(3, 3))
  wait(3s)
  expect color(tab, at(3, 3), 0.0, -0.4) == "#d9c7a5"
  expect color(tab, at(3, 3), 0.37, 0.21) == "#d9c7a5"
  expect color(tab, at(3, 3), -0.33, 0.19) == "#261c15"

  click(tab, at(3, 4))
  expect message(tab).ends_with("It's the road. So the find 3 north of you is road.")
  wait(3s)
  expect color(tab, at(3, 3), 0.0, -0.4) == "#f0b84f"
}

test "the sketch is gold only where the road is certain, and can be put away for good" {
  set_time_limit(120s)
  tab = open_sample()
  click(tab, at(3, 3))
  wait(3s)
  expect color(tab, at(2, 2), 0.0, 0.0) != "#f0b84f"
  click(tab, at(3, 4))
  wait(3s)
  expect color(tab, at(2, 2), 0.0, 0.0) == "#f0b84f"

  tab.click("Sketch where it could run")
  wait(1s)
  expect color(tab, at(2, 2), 0.0, 0.0) != "#f0b84f"
  tab.reload()
  expect not tab.is_checked("Sketch where it could run")
}

test "the gold stops in the middle of a cell where the road could go more than one way" {
  set_time_limit(120s)
  tab = open_sample()
  expect color(tab, at(1, 1), 0.0, -0.3) == "#f0b84f"
  for (east, north) in [(0.0, 0.3), (0.29, 0.17), (-0.29, 0.17), (0.0, 0.7)] {
    expect color(tab, at(1, 1), east, north) != "#f0b84f"
  }
}

test "sound stays muted after a reload" {
  set_time_limit(120s)
  tab = open_sample()
  tab.click("Mute")
  tab.reload()
  expect tab.is_visible("Unmute")
}

test "random clicks, keys and reloads never break the page" {
  set_time_limit(240s)
  open_sample().run_random_steps(60)
}

import test_tabs { css, wait }
import ./driver { click, color, drag, message, open_first_moor, open_sample, point_at, tally, walk }
import ./rules/helpers { at }

with test_tabs

test "a marked route is flagged and walked, which brings new ground in reach" {
  set_time_limit(120s)
  tab = open_sample()
  expect tab.is_disabled("Walk")
  tab.click("Mark")
  click(tab, at(3, 3))
  expect message(tab) == "3 stakes set. Walk when you trust the route."
  wait(1s)
  expect color(tab, at(1, 1), 0.34, 0.29) == "#ff7a52"
  expect color(tab, at(1, 2), 0.34, 0.29) != "#ff7a52"

  walk(tab)
  expect message(tab) == "The moss trembles, but holds. That's 3 steps along the road."
  tab.click("Probe")
  click(tab, at(5, 5), from: at(3, 3))
  expect message(tab) == "Wood at 126 cm. The grain runs north. Road, or a stump?"
  click(tab, at(4, 4), from: at(3, 3))
  expect message(tab) == "Soft peat all the way down. So the find 2 north of you is a stump."
  expect tally(tab) == "2 8 2"
}

test "a drag marks without probing, forgives a wobble, and can be taken back" {
  set_time_limit(120s)
  tab = open_sample()
  drag(tab, [at(0, 0), at(1, 1), at(1, 2), at(2, 2), at(3, 3), at(3, 4), at(3, 3)])
  expect message(tab).starts_with("3 stakes")
  tab.click("Pull up a stake")
  expect message(tab).starts_with("2 stakes")
  point_at(tab, at(2, 2))
  tab.right_click(css("#bog"))
  expect message(tab).starts_with("1 stake ")
  expect tally(tab) == "0 8 2"
}

test "a click with Shift or Ctrl marks, even while Probe is chosen" {
  set_time_limit(120s)
  tab = open_first_moor()
  for (key, far) in [("shift", 2), ("ctrl", 3)] {
    tab.key_down(key)
    click(tab, at(far, far))
    tab.key_up(key)
    expect message(tab) == "{far} stakes set. Walk when you trust the route."
  }

  expect tally(tab) == "0 8 2"
  click(tab, at(1, 1))
  expect message(tab) == "Wood at 145 cm. The grain runs north. It's the road."
}

test "a drag through a bend that two probes have settled is walked dry" {
  set_time_limit(120s)
  tab = open_first_moor()
  click(tab, at(3, 3))
  expect message(tab)
    == "Wood at 145 cm. The grain bends from north to north-west. Road, or a stump?"
  click(tab, at(4, 3))
  expect message(tab)
    == "Wood at 147 cm. The grain runs north-west. It's the road. So the find 3 north of you is road."
  drag(tab, [at(0, 0), at(3, 3), at(4, 3)])
  walk(tab)
  expect message(tab) == "The moss trembles, but holds. That's 4 steps along the road."
  expect tally(tab) == "2 8 2"
}

test "a stake that no road could reach is refused, with the reason" {
  set_time_limit(120s)
  tab = open_sample()
  tab.click("Mark")
  click(tab, at(2, 3))
  expect message(tab).starts_with("Mark a cell in a straight line")
  for cell in [at(1, 1), at(1, 2), at(2, 3)] { click(tab, cell) }
  expect message(tab) == "The road can't turn so sharply: 60° at most, and then 3 straight cells."
}

test "a false step costs one boot, and ends the walk on the last timber" {
  set_time_limit(120s)
  tab = open_sample()
  drag(tab, [at(0, 0), at(5, 5)])
  walk(tab)
  expect message(tab).starts_with("In to the waist!")
  expect tally(tab) == "0 8 1" and tab.is_disabled("Walk")
  expect color(tab, at(4, 4), 0.25, 0.0, from: at(3, 3)) == "#0e1414"
}

test "a walk takes no probes, isn't doubled by a second press, and can be stopped and resumed" {
  set_time_limit(120s)
  tab = open_sample()
  drag(tab, [at(0, 0), at(3, 3)])
  tab.double_click("Walk")
  click(tab, at(2, 2))
  tab.click("Stop")
  wait(2s)
  expect message(tab) == "You stop, and the moss settles."
  walk(tab)
  expect message(tab).ends_with("3 steps along the road.") and tally(tab) == "0 8 2"
}

test "a touch that's interrupted, or joined by a second finger, wastes no probe" {
  set_time_limit(120s)
  tab = open_sample()
  tab.finger_down(css("#bog"), 400.0, 450.0)
  tab.cancel_touch()
  tab.finger_down(css("#bog"), 400.0, 450.0)
  tab.finger_down(css("#bog"), 550.0, 450.0, finger: 2)
  tab.finger_up()
  tab.finger_up(finger: 2)
  expect tally(tab) == "0 8 2"

  tab.finger_down(css("#bog"), 400.0, 450.0)
  tab.finger_up()
  expect tally(tab) == "1 8 2"
}

// Each way that up to three fingers can touch `count` times in all, with one always down until the
// end. A finger's number stands for putting it down, or for lifting it if it's down.
fn touch_orders(count: Int, down: [Int]) -> List<List<Int>> {
  if count == 0 and down.is_empty() { return [[]] }
  var orders = List<List<Int>>()
  if count > 0 and [1, 2, 3].first_where(finger => not down.has(finger)) is some(free) {
    orders += touch_orders(count - 1, down + [free]).map(rest => [free] + rest)
  }

  if count > 0 and down.size == 1 { return orders }
  for lifted in down {
    others = down.filter(finger => finger != lifted)
    orders += touch_orders(count, others).map(rest => [lifted] + rest)
  }

  orders
}

test "a touch probes only if it's alone on the bog from start to finish" {
  set_time_limit(240s)
  tab = open_sample()
  for count in [3, 2, 1] {
    for order in touch_orders(count, []) {
      for i, finger in order {
        if order[..i].count(earlier => earlier == finger) % 2 == 0 {
          tab.finger_down(css("#bog"), 300.0 + 80.0 * F64(finger), 450.0, finger: finger)
        } else {
          tab.finger_up(finger: finger)
        }
      }

      expect (order, tally(tab)) == (order, if count == 1 { "1 8 2" } else { "0 8 2" })
    }
  }
}

test "a double click on a past dig opens it, and wastes no probe there" {
  set_time_limit(120s)
  tab = open_sample()
  click(tab, at(3, 3))
  tab.click("Bogs")
  tab.double_click("Sedge Moor 542")
  expect not tab.is_visible(css(".atlas")) and tally(tab) == "1 8 2"
}

test "however a double click closes a dialog, the bog only hears the click after it" {
  set_time_limit(240s)

  // The last two are outside the dialog.
  (opener, target, x, y) = each(
    ("Bogs", ".sites button:first-child", 20.0, 20.0),
    ("Bogs", ".atlas > header button", 5.0, 20.0),
    ("Help", ".help > header button", 5.0, 20.0),
    ("Bogs", ".atlas", -40.0, 300.0),
    ("Help", ".help", -40.0, 300.0),
  )

  tab = open_sample()
  tab.click(opener)
  tab.point_at(css(target), x, y)
  tab.double_click(css(target))
  expect not tab.is_visible(css("dialog"))
  expect message(tab).starts_with("The first timber") and tally(tab).starts_with("0 ")
  wait(1s)
  click(tab, at(1, 1))
  expect tally(tab).starts_with("1 ")
}

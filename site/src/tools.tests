import test_tabs { BrowserTab, css, wait }
import ./driver { click, color, drag, message, open_bog, open_first_moor, point_at, tally }
import ./rules/helpers { at }

with test_tabs

const into_the_hole = "That route runs into the hole that took your boot."
const across_the_grain = "That route cuts across the grain of known wood."

fn right_click(tab: BrowserTab, cell: Cell, from: Cell = hex.origin) {
  point_at(tab, cell, from)
  tab.right_click(css("#bog"))
}

type Marker = tool | right_button | dragging | keys

test "however it's marked, a hole can't take the other boot" {
  set_time_limit(240s)
  marker = each(Marker.all)
  tab = open_first_moor()
  tab.click("Mark")
  click(tab, at(4, 4))
  expect message(tab).starts_with("4 stakes set.")
  driver.walk(tab)

  here = at(3, 3)
  for distance in [1, 2] {
    cell = at(3 + distance, 3 + distance)
    match marker {
      :tool => click(tab, cell, from: here)
      :right_button => right_click(tab, cell, from: here)
      :dragging => drag(tab, [here, cell], from: here)
      :keys => {
        point_at(tab, here, from: here)
        for _ in 0..distance { tab.press("up") }
        tab.press("m")
      }
    }

    expect message(tab) == into_the_hole and tab.is_disabled("Walk")
    click(tab, at(4, 3), from: here)
    expect message(tab).starts_with("1 stake set.")
    tab.click("Pull up a stake")
  }

  expect tally(tab) == "0 8 1"
}

test "a mark across the grain costs nothing, and leaves the stakes as they were" {
  set_time_limit(120s)
  tab = open_first_moor()
  right_click(tab, at(2, 0))
  expect message(tab) == across_the_grain and tab.is_disabled("Walk")
  click(tab, at(2, 2))
  right_click(tab, at(2, 2))
  expect message(tab).starts_with("2 stakes set.")
  right_click(tab, at(2, 4))
  expect message(tab) == across_the_grain
  driver.walk(tab)
  expect message(tab).ends_with("2 steps along the road.") and tally(tab) == "1 8 2"
}

test "a drag passes silently over a false cell, and gives the reason only if it ends there" {
  set_time_limit(120s)
  tab = open_first_moor()
  click(tab, at(4, 4))
  point_at(tab, at(0, 0))
  tab.pointer_down()
  for cell in [at(3, 3), at(4, 4)] { point_at(tab, cell) }
  expect message(tab).starts_with("3 stakes set.")
  tab.pointer_up()
  expect message(tab) == "That route runs into bare peat."

  drag(tab, [at(3, 3), at(4, 4), at(4, 3)])
  expect message(tab).starts_with("4 stakes set.")

  // One that ends out of line still says nothing.
  drag(tab, [at(4, 3), at(1, 3)])
  expect message(tab).starts_with("4 stakes set.")

  // This would have moved the last stake, which stays where it was.
  drag(tab, [at(4, 3), at(4, 4)])
  expect message(tab) == "That route runs into bare peat."
  driver.walk(tab)
  expect message(tab).ends_with("4 steps along the road.") and tally(tab) == "1 8 2"
}

test "a probe that finds peat pulls up the stakes from there on" {
  set_time_limit(120s)
  tab = open_first_moor()
  right_click(tab, at(5, 5))
  expect message(tab).starts_with("5 stakes set.")
  click(tab, at(4, 4))
  expect message(tab) == "Soft peat all the way down. 2 stakes come up."
  right_click(tab, at(4, 4))
  expect message(tab) == "That route runs into bare peat."
  driver.walk(tab)
  expect message(tab).ends_with("3 steps along the road.") and tally(tab) == "1 8 2"
}

test "a probe off the route can pull up stakes, by showing a stump or the grain underfoot" {
  set_time_limit(120s)
  tab = open_first_moor()
  here = at(3, 3)
  right_click(tab, here)
  driver.walk(tab)
  click(tab, at(7, 7), from: here)
  expect message(tab) == "Wood at 132 cm. The grain runs north. Road, or a stump?"
  right_click(tab, at(7, 7), from: here)
  expect message(tab).starts_with("4 stakes set.")

  click(tab, at(2, 2), from: here)
  expect message(tab).ends_with("So the find 4 north of you is a stump. 1 stake comes up.")
  right_click(tab, at(7, 7), from: here)
  expect message(tab) == "That route runs into a stump."

  click(tab, here, from: here)
  expect message(tab).ends_with("bends from north to north-west. It's the road. 3 stakes come up.")
  expect tab.is_disabled("Walk") and tally(tab) == "3 8 2"
}

test "a step that shows a staked stump pulls up its stake, and stops the walk to say so" {
  set_time_limit(120s)
  tab = open_bog("/?site=forest&bog=142")
  here = at(1, 1)
  right_click(tab, here)
  driver.walk(tab)
  click(tab, at(5, 5), from: here)
  expect message(tab).ends_with("Road, or a stump?")
  right_click(tab, at(5, 5), from: here)
  expect message(tab).starts_with("4 stakes set.")

  driver.walk(tab)
  expect message(tab)
    == "The moss trembles, but holds. That's 2 steps along the road. So the find 3 north of you is a stump. 1 stake comes up."
  driver.walk(tab)
  expect message(tab).ends_with("4 steps along the road.") and tally(tab).ends_with(" 2")
}

test "a reading names the finds that it settles by where they lie, or counts three or more" {
  set_time_limit(240s)
  (address, probes, words) = each(
    (
      "/?site=forest&bog=1",
      [at(1, 2), at(1, 1)].list(),
      "Wood at 124 cm. The grain runs north. It's the road. So the find 1 north, 1 north-east of you is a stump.",
    ),
    (
      "/?site=fen&bog=1",
      [at(2, 2), at(1, 4), at(2, 1)].list(),
      "Wood at 129 cm. The grain runs north-west. It's a stump. So the find 2 north of you is road.",
    ),
    (
      "/?site=fen&bog=1",
      [at(2, 2), at(2, 1), at(1, 2)].list(),
      "Soft peat all the way down. So the find 2 north of you is road.",
    ),
    (
      "/?site=fen&bog=22",
      [at(4, 4), at(2, 2), at(2, 1), at(3, 3)].list(),
      "Wood at 113 cm. The grain runs north. It's the road. That settles 3 earlier finds: 2 are road, and 1 is a stump.",
    ),
  )

  tab = open_bog(address)
  for cell in probes { click(tab, cell) }
  expect message(tab) == words
}

test "unprobed moss is the player's own guess, even off a gold line, with or without the sketch" {
  set_time_limit(120s)
  tab = open_first_moor()
  for cell in [at(3, 3), at(4, 3)] { click(tab, cell) }
  wait(3s)
  expect color(tab, at(2, 2), 0.0, 0.0) == "#f0b84f"
  if each(true, false) { tab.click("Sketch where it could run") }
  for cell in [at(1, 1), at(1, 3)] { right_click(tab, cell) }
  expect message(tab).starts_with("3 stakes set.")
  driver.walk(tab)
  expect message(tab).starts_with("In to the waist!") and tally(tab) == "2 8 1"
}

// The page can't make these saves any more, but people's browsers hold them.
fn resume_first_moor(steps: [Str]) -> BrowserTab {
  moves = steps.map(heading => `{"step":"` + heading + `"}`).join(",")
  tab = open_first_moor()
  entry = `{"dig":{"site":"moor","number":1},"moves":[` + moves + `]}`
  tab.store(:local, "logbook", `{"entries":[` + entry + `]}`)
  tab.reload()
  wait(2s)
  tab
}

test "a saved dig that fell twice into one hole still opens as lost" {
  set_time_limit(120s)
  tab = resume_first_moor(["north"; 5])
  expect message(tab).starts_with("Both boots gone, with 17 steps to go.")
  expect tally(tab) == "0 8 0"
}

test "a saved step across the first timber's grain still leaves its hole" {
  set_time_limit(120s)
  tab = resume_first_moor(["north_west"])
  expect message(tab) == "You're back where you left off." and tally(tab) == "0 8 1"
  expect color(tab, at(1, 0), 0.25, 0.0) == "#0e1414"
}

test "the help says which stakes are refused" {
  set_time_limit(120s)
  tab = open_first_moor()
  tab.click("Help")
  expect tab.has_text(css(".help"), "You can't stake into a hole, probed peat or a known stump")
}

import test_tabs { BrowserTab, TestColor, css, wait }
import ./driver {
  click, cross, lose_both_boots, message, open_bog, open_first_moor, open_sample, place, press_at,
  store, tally, visit_crossed, walk_to,
}
import ./picture/camera { Point, middle }
import ./picture/outlines
import ./picture/stage { Stage }
import ./rules/entries { completed, crossing }
import ./rules/helpers { at, crossed, first_moor, sample_dig }
import ./rules/hex { Cell }
import ./rules/logbook { Entry, Move }
import ./rules/sites { Site }
import ./rules/wood

with test_tabs

// What's painted over some ground, at the height of a plank, once the camera has drawn back.
fn color_from_afar(tab: BrowserTab, ground: Point, dig: Dig) -> TestColor {
  box = tab.bounding_box(css("#bog"))
  var scene = Stage { is_still: true }
  scene.raise(crossed(dig))
  scene.advance(10.0, hex.origin, box.width.round(), box.height.round())
  pixel = scene.spot(ground) - Point { y: 0.1 * scene.camera.scale(ground.y) }
  expect 0.0 <= pixel.x < box.width and 0.0 <= pixel.y < box.height
  tab.color_at(css("#bog"), pixel.x, pixel.y)
}

fn shows_stump(tab: BrowserTab, cell: Cell, dig: Dig = sample_dig) -> Bool {
  color = color_from_afar(tab, middle(cell), dig)
  color.b > 100 and color.r - color.b < 35
}

fn shows_plank(tab: BrowserTab, cell: Cell, dig: Dig = sample_dig) -> Bool {
  grain = dig.bog().probe(cell)?.grain else wood.straight(:north)
  color = color_from_afar(tab, outlines.along(cell, grain, 0.5), dig)
  color.r > 190 and color.r - color.b > 80
}

test "a dry crossing under par earns three stars and a find, and raises the road" {
  set_time_limit(120s)
  tab = open_sample()
  click(tab, at(3, 3))
  cross(tab, sample_dig, is_dragged: true)
  expect message(tab) == "Across in 1 probe, 7 under par. Up come the timbers!"
  expect tab.is_visible("3 of 3 stars") and tab.count(css(".earned")) == 3
  expect tab.is_visible("A jade axe head") and not tab.is_visible("Walk")

  wait(3s)
  expect [at(1, 1), at(3, 5), at(7, 11)].all(cell => shows_plank(tab, cell))
  expect not [at(4, 4), at(5, 5), at(5, 3)].any(cell => shows_plank(tab, cell))
  expect shows_stump(tab, at(5, 5)) and not shows_stump(tab, at(4, 4))

  // The section now has all 20 timbers, from 127 cm to 119 cm on a scale from 100 to 140.
  points = (tab.attribute(css(".profile polyline"), "points") else "").words().list()
  expect points.size == 20 and points[0].starts_with("34") and points[19].starts_with("288")
  expect points[0].contains(",84.") and points[19].contains(",67.")

  tab.click("Bogs")
  expect tab.count(css(".sites .earned")) == 3 and tab.count(css("tbody .earned")) == 3
}

test "a probe over par gets the warning color, and costs a star" {
  set_time_limit(120s)
  tab = open_first_moor()
  for far in 1..=4 { click(tab, at(far, 0)) }
  for far in 1..=4 { click(tab, at(0, far)) }
  expect tally(tab) == "8 8 2" and tab.count(css(".tally .over")) == 0
  click(tab, at(2, 1))
  expect tab.texts(css(".tally .over")) == ["9"]
  cross(tab, first_moor)
  expect message(tab) == "Across in 9 probes, 1 over par. Up come the timbers!"
  expect tab.is_visible("2 of 3 stars")
  expect tab.texts(css(".stars li"))
    == ["Reach the far shore", "Keep both boots", "Cross in par or better (missed)"]
}

test "a crossing's challenge has its probes, its par and the whole address" {
  set_time_limit(120s)
  tab = open_first_moor()
  click(tab, at(1, 1))
  cross(tab, first_moor)
  tab.click("Copy a challenge")
  copied = tab.copied() else ""
  expect copied.starts_with("I crossed Sedge Moor in 1 probe (par 8). Try the same bog: http")
  expect copied.ends_with("/?site=moor&bog=1")
  expect tab.has_text(css(".toast"), "Copied, with a link to this bog.")
}

test "losing both boots earns nothing, but still shows the road" {
  set_time_limit(120s)
  tab = open_sample()
  lose_both_boots(tab)

  ending = "Both boots gone, with 18 steps to go. Here's where the road lay."
  expect message(tab) == ending
  expect tab.is_visible("0 of 3 stars") and not tab.is_visible("A jade axe head")
  wait(4s)
  expect shows_plank(tab, at(3, 5))
  tab.click(css("#bog"))
  expect message(tab) == ending
}

test "the finale shows the whole road and all four stumps, even one that's far to the side" {
  set_time_limit(120s)
  (dig, width, height) =
    each((Dig { site: :moor, number: 203 }, 1280, 800), (Dig { site: :moor, number: 6 }, 390, 800))

  tab = open_sample()
  tab.resize(width, height)
  visit_crossed(tab, dig)
  wait(10s)
  bog = dig.bog()

  // The walker stands in front of the last two timbers.
  for timber in bog.road.timbers[..bog.road.timbers.size - 2] {
    expect shows_plank(tab, timber.cell, dig)
  }

  expect bog.stumps.count(stump => shows_stump(tab, stump.cell, dig)) == 4
}

// Presses the middle of Walk, and 0.6 seconds later whatever is there by then.
fn press_walk_twice(tab: BrowserTab) {
  tab.hover("Walk")
  tab.pointer_down()
  tab.pointer_up()
  wait(600ms)
  tab.pointer_down()
  tab.pointer_up()
}

test "a second press on Walk doesn't skip the finale of a crossing" {
  set_time_limit(120s)
  tab = open_first_moor()
  whole = crossing(first_moor)
  store(tab, [Entry { ..whole, moves: whole.moves[..whole.moves.size - 1], score: none }])
  press_at(tab, 0, 1, "m")
  press_walk_twice(tab)
  expect place(tab) == "Sedge Moor, bog 1" and message(tab).ends_with("Up come the timbers!")
  wait(2400ms)
  tab.click("On to Alder Fen")
  expect place(tab).starts_with("Alder Fen")
}

test "a second press on Walk doesn't skip a lost dig's finale, which a reload can leave at once" {
  set_time_limit(120s)
  tab = open_sample()
  for (nw, ne) in [(1, 1), (1, 0)] { walk_to(tab, nw, ne) }
  press_at(tab, 0, 1, "m")
  press_walk_twice(tab)
  expect place(tab) == "Sedge Moor, bog 542" and message(tab).starts_with("Both boots gone")
  tab.reload()
  expect tab.is_enabled("Another bog")
  tab.click("Another bog")
  expect place(tab) != "Sedge Moor, bog 542"
}

// The names of the buttons in the bar that can be pressed.
fn pressable(tab: BrowserTab) -> List<Text> {
  all = List.filled_by(tab.count(css(".bar button")), i => css(".bar button:nth-child({i + 1})"))
  all.filter(button => tab.is_enabled(button)).map(button => tab.name_of(button))
}

test "however a step ends a dig, nothing in the bar leads on for just two seconds, in just that tab" {
  set_time_limit(240s)
  (site, is_leg, is_crossing, next) = each<(Site, Bool, Bool, Text?)>(
    (:moor, false, true, "On to Alder Fen"),
    (:moor, true, true, "On to Alder Fen"),
    (:forest, true, true, none),
    (:fen, false, false, none),
    (:fen, true, false, none),
  )

  legs = completed(1).reversed()
  whole = legs[Int(site)]
  moves = if is_crossing {
    whole.moves[..whole.moves.size - 1].list()
  } else {
    [Move.step(:north), :step(:north_west)]
  }

  earlier = if is_leg { legs[..Int(site)].list() } else { [] }
  tab = open_bog("/")
  store(tab, [Entry { ..whole, moves, score: none, is_leg }] + earlier)
  driver.visit(tab, "/")
  watching = open_bog("/")

  timbers = whole.dig.bog().road.timbers
  last =
    hex.origin.step(if is_crossing { timbers[timbers.size - 1].grain.into } else { :north_east })
  press_at(tab, last.nw, last.ne, "m")
  tab.press("w")
  var all: List<Text> = ["Copy a challenge", "Another bog"]
  if next is some(name) { all.push(name) }
  expect pressable(tab) == ["Copy a challenge"] and pressable(watching) == all
  wait(1900ms)
  expect pressable(tab) == ["Copy a challenge"]
  wait(200ms)
  expect pressable(tab) == all
}

test "a finale that's opened by a link has its buttons at once, even just after another has begun" {
  set_time_limit(120s)
  tab = open_sample()
  store(tab, [crossing(first_moor)])
  for (nw, ne) in [(1, 1), (1, 0)] { walk_to(tab, nw, ne) }
  press_at(tab, 0, 1, "m")
  tab.press("w")
  expect pressable(tab) == ["Copy a challenge"]
  tab.click("Bogs")
  tab.click("Sedge Moor 1")
  expect pressable(tab) == ["Copy a challenge", "Another bog", "On to Alder Fen"]
}

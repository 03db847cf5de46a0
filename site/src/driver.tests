// Steps that the page tests share.
import json
import test_tabs { BrowserTab, TestColor, css, open_blank_tab, wait }
import ./picture/camera { Point, middle }
import ./rules/entries { crossing }
import ./rules/helpers { at }
import ./rules/hex { Cell }
import ./rules/logbook { Entry, Logbook }
import ./rules/sites { Dig }

// Few frames are drawn, to keep the tests quick.
pub fn open_bog(address: Str, browser: Str = "tab") -> BrowserTab {
  tab = open_blank_tab(browser: browser)
  tab.set_frame_rate(2)
  tab.visit(address)
  wait(2s)
  tab
}

// The two bogs that rules/helpers.tests describes.
pub fn open_sample() -> BrowserTab { open_bog("/?site=moor&bog=542") }
pub fn open_first_moor() -> BrowserTab { open_bog("/?site=moor&bog=1") }

pub fn visit(tab: BrowserTab, address: Str) {
  tab.visit(address)
  wait(1s)
}

// Goes to a bog that was crossed without a probe, and leaves the page to score it.
pub fn visit_crossed(tab: BrowserTab, dig: Dig) {
  store(tab, [Entry { ..crossing(dig), score: none }])
  tab.visit("/?site={dig.site.name}&bog={dig.number}")
}

// Where some ground is on the canvas, once the walker has come to rest on `from`.
fn pixel(tab: BrowserTab, ground: Point, from: Cell) -> Point {
  box = tab.bounding_box(css("#bog"))
  camera.following(middle(from), box.width.round(), box.height.round()).project(ground)
}

pub fn point_at(tab: BrowserTab, cell: Cell, from: Cell = hex.origin) {
  at = pixel(tab, middle(cell), from)
  tab.point_at(css("#bog"), at.x, at.y)
}

pub fn click(tab: BrowserTab, cell: Cell, from: Cell = hex.origin) {
  point_at(tab, cell, from)
  tab.pointer_down()
  tab.pointer_up()
}

// The color that's painted so far east and north of a cell's middle, as "#rrggbb".
pub fn color(tab: BrowserTab, cell: Cell, east: F64, north: F64, from: Cell = hex.origin) -> Text {
  at = pixel(tab, middle(cell) + Point { x: east, y: north }, from)
  found = tab.color_at(css("#bog"), at.x, at.y)
  "#{found.r.hex(2)}{found.g.hex(2)}{found.b.hex(2)}"
}

// The color at the middle of each cell in reach, and of the ring of cells just beyond.
pub fn colors_around(tab: BrowserTab, here: Cell) -> List<(Cell, TestColor)> {
  box = tab.bounding_box(css("#bog"))
  lens = camera.following(middle(here), box.width.round(), box.height.round())
  shown = here.within(5).filter(cell => lens.cell_at(lens.project(middle(cell))) == cell)
  expect shown.size > 40
  shown.map(cell => {
    at = lens.project(middle(cell))
    (cell, tab.color_at(css("#bog"), at.x, at.y))
  })
}

pub fn message(tab: BrowserTab) -> Text { tab.texts(css(".message")).join("") }

// Any probes in hand, and then probes used, par and boots.
pub fn tally(tab: BrowserTab) -> Text { tab.texts(css(".tally dd")).join(" ") }

// A line for each row in Bogs, or in just one of its lists, without the row's button.
pub fn listed(tab: BrowserTab, within: Str = ".atlas") -> List<Text> {
  tab.texts(css("{within} td:not(:last-child)")).chunks(4).map(row => row.join(", "))
}

// The names in both lists of Bogs, with the expeditions first.
pub fn rows(tab: BrowserTab) -> List<Text> { tab.texts(css(".atlas tbody a")) }

pub fn removable(tab: BrowserTab) -> List<Text> {
  rows(tab).filter(name => tab.is_visible("Remove {name}"))
}

pub fn drag(tab: BrowserTab, cells: [Cell], from: Cell = hex.origin) {
  point_at(tab, cells[0], from)
  tab.pointer_down()
  for cell in cells[1..] { point_at(tab, cell, from) }
  tab.pointer_up()
}

// Walks the route, and waits for everything to come to rest.
pub fn walk(tab: BrowserTab) {
  tab.click("Walk")
  wait(5s)
}

// Takes one step along the sample's road, and then falls off each side of it.
pub fn lose_both_boots(tab: BrowserTab) {
  drag(tab, [at(0, 0), at(1, 1), at(2, 1)])
  walk(tab)
  drag(tab, [at(1, 1), at(1, 2)], from: at(1, 1))
  walk(tab)
}

pub fn place(tab: BrowserTab) -> Text { tab.texts(css(".place")).join("") }

// Aims by the arrow keys at a cell so far from the walker, and then presses a key.
pub fn press_at(tab: BrowserTab, nw: Int, ne: Int, key: Str) {
  // Pointing at the sky drops the last aim.
  tab.point_at(css("#bog"), 250.0, 2.0)
  north = min(nw, ne)
  arrows = "up ".repeat(north) + "left ".repeat(nw - north) + "right ".repeat(ne - north)
  for name in (arrows + key).words() { tab.press(name) }
}

// Walks to a cell so far from the walker, or until the moss gives way.
pub fn walk_to(tab: BrowserTab, nw: Int, ne: Int) {
  press_at(tab, nw, ne, "m")
  tab.press("w")
  wait(2s)
}

// Walks the real road to the far shore, from the timber that's `from` steps along it. Each
// stretch is marked by the keys, which is quicker than a drag since the camera needn't be at rest.
pub fn cross(tab: BrowserTab, dig: Dig, from: Int = 0, is_dragged: Bool = false) {
  var here = from
  timbers = dig.bog().road.timbers
  while here < timbers.size - 1 {
    ahead = timbers[here + 1..].first_items(4)
    steps = (ahead.find_where(timber => timber.grain.is_bend()) else (ahead.size - 1)) + 1
    (start, end) = (timbers[here].cell, timbers[here + steps].cell)
    if is_dragged {
      drag(tab, [start, end], from: start)
      walk(tab)
    } else {
      press_at(tab, end.nw - start.nw, end.ne - start.ne, "m")
      tab.press("w")
      wait(400ms * steps)
    }

    here += steps
  }
}

pub fn store(tab: BrowserTab, entries: List<Entry>, is_heard: Bool = true) {
  tab.store(:local, "logbook", json.encode(Logbook { entries }), is_heard: is_heard)
}

import ../rules/sites { Dig }

test "every cell in reach ahead is on the canvas, and a click on it finds it" {
  (width, height) = each((960.0, 640.0), (390.0, 480.0), (800.0, 300.0))
  here = Cell { nw: 3, ne: 7 }
  lens = following(middle(here), width, height)
  for cell in here.within(4).filter(cell => cell.row() >= here.row()) {
    for nudge in [Point {}, Point { x: 0.4, y: 0.2 }, Point { y: -0.45 }] {
      expect lens.cell_at(lens.project(middle(cell) + nudge)) == cell
    }
  }
}

test "north is up, and east is right" {
  lens = following(Point {}, 800.0, 600.0)
  expect lens.project(Point {}) == Point { x: 400.0, y: 510.0 }
  north_east = lens.project(middle(hex.origin.step(:north_east)))
  expect north_east.x > 400.0 and north_east.y < 510.0
}

test "there's no cell in the sky, or off the canvas" {
  lens = following(Point {}, 800.0, 600.0)
  expect lens.cell_at(Point { x: 400.0, y: 50.0 }) is none
  expect lens.cell_at(Point { x: -5.0, y: 400.0 }) is none
}

test "the view at the end holds the whole road" (dig: Dig) {
  (width, height) = each((960.0, 640.0), (390.0, 480.0))
  cells = dig.bog().road.timbers.map(timber => timber.cell)
  lens = overlooking(cells, width, height)
  for cell in cells { expect lens.cell_at(lens.project(middle(cell))) == cell }
}

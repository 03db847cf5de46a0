import random

// The bearing from one cell's middle to another's, worked out with no help from the grain.
fn bearing(from: Cell, to: Cell) -> F64 {
  east = F64(to.column() - from.column()) * 0.75.sqrt()
  north = F64(to.row() - from.row()) / 2.0
  expect east.hypot(north).is_near(1.0, 0.001)
  east.atan2(north).to_degrees()
}

test "measured on a map, a road joins the shores and keeps to its limit" (terms: Terms, seed: u32) {
  var rng = random.new(seed)
  cells = lay(terms, edit rng).timbers.map(timber => timber.cell)
  expect cells[0].row() == 0 and cells[cells.size - 1].row() >= terms.last_row - 1

  bearings = List.filled_by(cells.size - 1, i => bearing(cells[i], cells[i + 1]))
  turns = List.filled_by(max(bearings.size - 1, 0), i => (bearings[i + 1] - bearings[i]).abs())
  for i in 0..turns.size {
    expect turns[i..].first_items(terms.straights + 1).sum() < 60.1
  }
}

test "a long road winds both ways" {
  var rng = random.new(1)
  road = lay(Terms { last_row: 200, reach: 4, straights: 1 }, edit rng)
  expect Set.of(road.timbers.map(timber => timber.grain)).size == 7
}

// The bog is a grid of hexagons with flat tops. The near shore is south, and the far shore north.
import json { Json }

// A cell is named by how many steps north-west and north-east it lies from the road's first timber.
// One of each makes a step north.
pub data Cell { nw: Int, ne: Int }

pub const origin = Cell { nw: 0, ne: 0 }

// The three ways that lead toward the far shore, with their compass bearings.
pub table Heading | degrees: Int | label: Str {
  north_west      | -60          | "north-west"
  north           | 0            | "north"
  north_east      | 60           | "north-east"
}

pub Heading is Json

// How far north the cell is, in half cells, since neighboring columns are half a cell out of line.
pub fn Cell.row(self) -> Int { @nw + @ne }

pub fn Cell.column(self) -> Int { @ne - @nw }

pub fn Cell.step(self, heading: Heading) -> Cell {
  claim @distance_to(result) == 1 and result.row() > @row()

  match heading {
    :north_west => Cell { nw: @nw + 1, ne: @ne }
    :north => Cell { nw: @nw + 1, ne: @ne + 1 }
    :north_east => Cell { nw: @nw, ne: @ne + 1 }
  }
}

pub fn Cell.step_back(self, heading: Heading) -> Cell {
  claim result.step(heading) == self

  match heading {
    :north_west => Cell { nw: @nw - 1, ne: @ne }
    :north => Cell { nw: @nw - 1, ne: @ne - 1 }
    :north_east => Cell { nw: @nw, ne: @ne - 1 }
  }
}

// The fewest steps between two cells, in any of the six directions.
pub fn Cell.distance_to(self, other: Cell) -> Int {
  claim result == fewest_steps(self, other)

  (nw, ne) = (other.nw - @nw, other.ne - @ne)
  max(max(nw.abs(), ne.abs()), (nw - ne).abs())
}

// A cell touches the ones above and below it, and those half a cell up or down in the next columns.
spec fn are_touching(a: Cell, b: Cell) -> Bool {
  (columns, rows) = ((b.ne - b.nw) - (a.ne - a.nw), (b.ne + b.nw) - (a.ne + a.nw))
  (columns == 0 and rows.abs() == 2) or (columns.abs() == 1 and rows.abs() == 1)
}

pub spec fn fewest_steps(from: Cell, to: Cell) -> Int {
  (nw, ne) = (to.nw - from.nw, to.ne - from.ne)
  if (nw < 0) == (ne < 0) { max(nw.abs(), ne.abs()) } else { nw.abs() + ne.abs() }
}

// Every claim about reach rests on that count, so this checks it against the ground. No step to a
// touching cell gains more than one, and some step always gains one.
pub proof fn no_way_is_shorter(from: Cell, to: Cell) {
  claim fewest_steps(from, to) >= 0 and (fewest_steps(from, to) == 0) == (from == to)
  claim every next: Cell {
    if are_touching(from, next) { fewest_steps(next, to) >= fewest_steps(from, to) - 1 }
  }

  claim from == to or any next: Cell {
    are_touching(from, next) and fewest_steps(next, to) == fewest_steps(from, to) - 1
  }

  if from != to {
    spec (nw, ne) = ((to.nw - from.nw).clamp(-1, 1), (to.ne - from.ne).clamp(-1, 1))
    spec nearer = Cell { nw: from.nw + nw, ne: from.ne + (if ne == -nw { 0 } else { ne }) }
    prove are_touching(from, nearer) and fewest_steps(nearer, to) == fewest_steps(from, to) - 1
  }
}

// Every cell up to `radius` steps away, including this one.
pub fn Cell.within(self, radius: Int) -> List<Cell> {
  var cells = List<Cell>()
  for nw in -radius..=radius {
    for ne in -radius..=radius {
      cell = Cell { nw: @nw + nw, ne: @ne + ne }
      if @distance_to(cell) <= radius { cells.push(cell) }
    }
  }

  cells
}

// So many steps north, or south if that's negative, and then so many to one side.
pub data Way { north: Int, north_west: Int, north_east: Int }

pub fn Cell.way_to(self, other: Cell) -> Way {
  claim other.nw == @nw + result.north + result.north_west
  claim other.ne == @ne + result.north + result.north_east
  claim min(result.north_west, result.north_east) == 0

  (nw, ne) = (other.nw - @nw, other.ne - @ne)
  north = min(nw, ne)
  Way { north, north_west: nw - north, north_east: ne - north }
}

// The heading that leads straight to `other`, if one does.
pub fn Cell.heading_to(self, other: Cell) -> Heading? {
  (nw, ne) = (other.nw - @nw, other.ne - @ne)
  if nw > 0 and ne == 0 { return :north_west }
  if nw > 0 and ne == nw { return :north }
  if ne > 0 and nw == 0 { return :north_east }
  none
}

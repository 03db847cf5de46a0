// The bog is a grid of hexagons with flat tops. The near shore is south, and the far shore north.
import json { Json }

// A cell is named by how many steps north-west and north-east it lies from the road's first timber.
// One of each makes a step north.
pub data Cell { nw: Int, ne: Int }

pub const origin = Cell { nw: 0, ne: 0 }

// The three ways that lead toward the far shore, with their compass bearings.
pub table Heading | degrees: Int | label: Str {
  north_west      | -60          | "north-west"
  north           | 0            | "north"
  north_east      | 60           | "north-east"
}

pub Heading is Json

// How far north the cell is, in half cells, since neighboring columns are half a cell out of line.
pub fn Cell.row(self) -> Int { @nw + @ne }

pub fn Cell.column(self) -> Int { @ne - @nw }

pub fn Cell.step(self, heading: Heading) -> Cell {
  claim @distance_to(result) == 1 and result.row() > @row()

  match heading {
    :north_west => Cell { nw: @nw + 1, ne: @ne }
    :north => Cell { nw: @nw + 1, ne: @ne + 1 }
    :north_east => Cell { nw: @nw, ne: @ne + 1 }
  }
}

pub fn Cell.step_back(self, heading: Heading) -> Cell {
  claim result.step(heading) == self

  match heading {
    :north_west => Cell { nw: @nw - 1, ne: @ne }
    :north => Cell { nw: @nw - 1, ne: @ne - 1 }
    :north_east => Cell { nw: @nw, ne: @ne - 1 }
  }
}

// The fewest steps between two cells, in any of the six directions.
pub fn Cell.distance_to(self, other: Cell) -> Int {
  (nw, ne) = (other.nw - @nw, other.ne - @ne)
  max(max(nw.abs(), ne.abs()), (nw - ne).abs())
}

// Every cell up to `radius` steps away, including this one.
pub fn Cell.within(self, radius: Int) -> List<Cell> {
  var cells = List<Cell>()
  for nw in -radius..=radius {
    for ne in -radius..=radius {
      cell = Cell { nw: @nw + nw, ne: @ne + ne }
      if @distance_to(cell) <= radius { cells.push(cell) }
    }
  }

  cells
}

// The heading that leads straight to `other`, if one does.
pub fn Cell.heading_to(self, other: Cell) -> Heading? {
  (nw, ne) = (other.nw - @nw, other.ne - @ne)
  if nw > 0 and ne == 0 { return :north_west }
  if nw > 0 and ne == nw { return :north }
  if ne > 0 and nw == 0 { return :north_east }
  none
}

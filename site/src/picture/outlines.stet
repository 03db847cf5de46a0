// The shapes of cells and of grain, as they lie on the quaking ground.
import math { tau }
import ../rules/hex { Cell }
import ../rules/wood { Grain, Wood }
import ./brush { xy }
import ./camera { Point, middle }
import ./stage { Stage }

// A cell's edge on the canvas, shrunk to `size`. It ends where it began.
pub fn outline(stage: Stage, cell: Cell, size: F64) -> List<Point> {
  List.filled_by(7, corner => {
    angle = tau * F64(corner) / 6.0
    stage.spot(middle(cell) + xy(angle.cos(), angle.sin()) * (size / 3.0.sqrt()))
  })
}

// The ground that's `share` of the way along a grain, from one edge of its cell to another.
pub fn along(cell: Cell, grain: Grain, share: F64) -> Point {
  center = middle(cell)
  entry = center.toward(middle(cell.step_back(grain.into)), 0.5)
  exit = center.toward(middle(cell.step(grain.out)), 0.5)
  entry.toward(center, share).toward(center.toward(exit, share), share)
}

// The same, moved `offset` cells to the right of the grain.
pub fn beside(cell: Cell, grain: Grain, share: F64, offset: F64) -> Point {
  run = along(cell, grain, share + 0.01) - along(cell, grain, share - 0.01)
  along(cell, grain, share) + xy(run.y, -run.x) * (offset / run.length())
}

pub fn grain_line(stage: Stage, cell: Cell, grain: Grain, offset: F64) -> List<Point> {
  List.filled_by(7, i => stage.spot(beside(cell, grain, F64(i) / 6.0, offset)))
}

// The outline of a strip that follows the grain.
pub fn band(stage: Stage, of: Wood, half_width: F64) -> List<Point> {
  grain_line(stage, of.cell, of.grain, -half_width)
    + grain_line(stage, of.cell, of.grain, half_width).reversed()
}

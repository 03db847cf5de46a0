// How the bog maps to the canvas. The ground is wrapped over a drum, so that cells within reach are
// seen almost from above, and yet there's a horizon for the far shore to rise over.
import math { pi }
import ../rules/hex { Cell }

// On the ground, x runs east and y north, in cells. On the canvas, they're pixels right and down.
pub data Point { x: F64 = 0.0, y: F64 = 0.0 }
pub Point is vector

pub fn Point.length(self) -> F64 { @x.hypot(@y) }

pub fn Point.toward(self, other: Point, share: F64) -> Point { self + (other - self) * share }

const column_width = 0.75.sqrt()

pub fn middle(cell: Cell) -> Point {
  Point { x: F64(cell.column()) * column_width, y: F64(cell.row()) / 2.0 }
}

// `focus` is the ground that's drawn low in the middle, where a cell is `unit` pixels across.
pub data Camera { width: F64, height: F64, focus: Point, unit: F64 }

// Shows all that the rod can reach ahead of the walker.
pub fn following(walker: Point, width: F64, height: F64) -> Camera {
  fitting(walker, 8.3, 5.3, width, height)
}

// Shows all of these cells, which start at the near shore.
pub fn overlooking(cells: [Cell], width: F64, height: F64) -> Camera {
  var west = 0.0, east = 0.0, north = 0.0
  for place in cells.map(middle) {
    (west, east, north) = (min(west, place.x), max(east, place.x), max(north, place.y))
  }

  focus = Point { x: (west + east) / 2.0, y: north * 0.07 }
  fitting(focus, east - west + 4.0, north * 0.78, width, height)
}

// The closest view that's `across` cells wide, with a drum of at least this radius.
fn fitting(focus: Point, across: F64, radius: F64, width: F64, height: F64) -> Camera {
  plain = Camera { width, height, focus, unit: 1.0 }
  Camera { ..plain, unit: min(width / across, plain.radius() / radius) }
}

pub fn Camera.horizon(self) -> F64 { (@height * 0.19).round() }

fn Camera.baseline(self) -> F64 { @height * 0.85 }

// How tall a cell is drawn for its width. On a narrow canvas it's taller, and so easier to touch.
fn Camera.tilt(self) -> F64 { (@height / @width).clamp(0.8, 1.15) }

fn Camera.radius(self) -> F64 { (@baseline() - @horizon()) / (@unit * @tilt()) }

// How far round the drum some ground is, from 0 at the focus to 1 at the horizon.
pub fn Camera.remoteness(self, y: F64) -> F64 { (y - @focus.y) / @radius() / (pi / 2.0) }

// How many pixels wide a cell is, this far north.
pub fn Camera.scale(self, y: F64) -> F64 { @unit * (-0.42 * @remoteness(y)).exp() }

pub fn Camera.project(self, ground: Point) -> Point {
  angle = (ground.y - @focus.y) / @radius()
  rise = if angle < 0.0 { angle } else { angle.sin() }
  Point {
    x: @width / 2.0 + (ground.x - @focus.x) * @scale(ground.y),
    y: @baseline() - rise * (@baseline() - @horizon()),
  }
}

// The ground under a pixel. The sky counts as the horizon.
pub fn Camera.unproject(self, pixel: Point) -> Point {
  rise = min((@baseline() - pixel.y) / (@baseline() - @horizon()), 1.0)
  y = @focus.y + @radius() * (if rise < 0.0 { rise } else { rise.asin() })
  Point { x: @focus.x + (pixel.x - @width / 2.0) / @scale(y), y }
}

pub fn Camera.cell_at(self, pixel: Point) -> Cell? {
  if not (0.0 <= pixel.x <= @width and @horizon() < pixel.y <= @height) { return none }
  ground = @unproject(pixel)
  half_columns = ground.x / column_width / 2.0
  guess = Cell {
    nw: try (ground.y - half_columns).round().to_int(),
    ne: try (ground.y + half_columns).round().to_int(),
  }

  guess.within(1).min_by(cell => (middle(cell) - ground).length())
}

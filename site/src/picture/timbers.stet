// The end of a dig, when the road and the stumps are lifted out of the peat.
import browser
import math { tau }
import ../rules/bog { Bog }
import ../rules/notes { Notes }
import ../rules/wood { Wood }
import ./brush { Pen, line, oval, scatter, shape, xy }
import ./camera { Point, middle }
import ./outlines
import ./stage { Stage }
import ./survey

pub fn paint(pen: Pen, stage: Stage, bog: Bog, notes: Notes) {
  for cell in notes.holes { survey.paint_hole(pen, stage, cell) }
  risen = bog.road.timbers.filter(timber => stage.rise(timber.cell) > 0.0)
  for timber in risen { paint_trench(pen, stage, timber) }
  for stump in bog.stumps.filter(stump => stage.rise(stump.cell) > 0.0) {
    paint_stump(pen, stage, stump)
  }

  for timber in reverse risen { paint_sleepers(pen, stage, timber) }
  for timber in reverse risen { paint_planks(pen, stage, timber) }
  for reading in notes.readings[1..] { paint_pin(pen, stage, middle(reading.cell)) }
}

fn paint_trench(pen: Pen, stage: Stage, timber: Wood) {
  shape(pen, outlines.band(stage, timber, 0.62 * stage.rise(timber.cell)), "#2b1f14")
  brush.stroke_path(pen, 2.0, "#2b1f14")
}

// A point on a timber as it's lifted. It overshoots a little, as if it had been sucked free.
fn lifted(stage: Stage, timber: Wood, share: F64, offset: F64) -> Point {
  rise = stage.rise(timber.cell)
  height = (0.1 * rise + 1.6 * rise * (1.0 - rise)) * stage.cell_size(timber.cell)
  stage.spot(outlines.beside(timber.cell, timber.grain, share, offset)) - xy(0.0, height)
}

fn paint_sleepers(pen: Pen, stage: Stage, timber: Wood) {
  pen.global_alpha = stage.rise(timber.cell)
  for i, share in [0.25, 0.75] {
    skew = (scatter(timber.cell.row(), i) - 0.5) * 0.14
    ends = [lifted(stage, timber, share - skew, -0.55), lifted(stage, timber, share + skew, 0.55)]
    line(pen, ends, stage.cell_size(timber.cell) * 0.12, "#7d5730")
  }

  pen.global_alpha = 1
}

// Three planks lie along the grain. They come up black, and pale as they dry.
fn paint_planks(pen: Pen, stage: Stage, timber: Wood) {
  for i, offset in [-0.25, 0.0, 0.25] {
    left = List.filled_by(5, n => lifted(stage, timber, F64(n) / 4.0, offset - 0.125))
    right = List.filled_by(5, n => lifted(stage, timber, F64(4 - n) / 4.0, offset + 0.125))
    lightness = 14.0 + stage.rise(timber.cell) * (40.0 + 16.0 * scatter(timber.cell.row(), i))
    shape(pen, left + right + [left[0]], "hsl(37 58% {lightness.round()}%)")
    brush.stroke_path(pen, stage.cell_size(timber.cell) * 0.025, "#4a3018")
  }
}

fn paint_stump(pen: Pen, stage: Stage, stump: Wood) {
  foot = stage.spot(middle(stump.cell))
  size = stage.cell_size(stump.cell) * stage.rise(stump.cell)
  oval(pen, foot, size * 0.42, size * 0.27, "#20170f")
  for root in 0..6 {
    angle = tau * (F64(root) + scatter(stump.cell.nw + root, stump.cell.ne) * 0.7) / 6.0
    line(
      pen,
      [foot, foot + xy(angle.cos(), angle.sin() * 0.6) * size * 0.42],
      size * 0.09,
      "#766c62",
    )
  }

  top = foot - xy(0.0, size * 0.26)
  side = xy(size * 0.19, 0.0)
  shape(pen, [foot - side, top - side, top + side, foot + side], "#857a6e")
  oval(pen, top, side.x, size * 0.11, "#c4baa8")
  oval(pen, top, size * 0.08, size * 0.045, "#998e7d")
}

// A pin shows where each probe went in.
fn paint_pin(pen: Pen, stage: Stage, ground: Point) {
  if not stage.is_in_sight(ground) { return }
  foot = stage.spot(ground)
  head = foot - xy(0.0, 6.0 + stage.camera.scale(ground.y) * 0.25)
  line(pen, [foot, head], 1.5, "#fff")
  oval(pen, head, 3.2, 3.2, "#7fd4e6")
  brush.stroke_path(pen, 1.0, "#12323a")
}

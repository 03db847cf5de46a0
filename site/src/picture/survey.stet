// The player's notes, drawn on the ground. This file is never given the bog, so it can't show more.
import browser
import ../rules/hex { Cell }
import ../rules/lines { Line }
import ../rules/notes { Notes, Verdict }
import ../rules/wood { Wood }
import ./brush { Pen, line, oval, shape, xy }
import ./camera { Point, middle }
import ./outlines { along, band, grain_line, outline }
import ./stage { Stage }
import ./threads

table colors(verdict: Verdict) -> (Str, Str) {
  :timber => ("#f0b84f", "#a8701f")
  :unsure => ("#d9c7a5", "#9a8462")
  :stump  => ("#6f6a66", "#4a4643")
}

pub fn paint(pen: Pen, stage: Stage, notes: Notes, verdicts: Map<Cell, Verdict>, open: [Line]) {
  paint_reach(pen, stage, notes)
  paint_trail(pen, stage, notes.trail)
  threads.paint(pen, stage, open)
  for cell in notes.holes { paint_hole(pen, stage, cell) }
  readings = notes.readings.filter(
    reading => stage.shows_reading(reading.cell) and not notes.holes.has(reading.cell)
  )
  for reading in readings { shape(pen, outline(stage, reading.cell, 0.93), "#261c15") }
  for reading in readings {
    if reading.wood is some(found) {
      paint_wood(pen, stage, found, verdicts[found.cell])
    } else {
      paint_peat(pen, stage, reading.cell)
    }
  }
}

// These go on after the stakes and the walker, which would hide them on a small screen.
pub fn paint_depths(pen: Pen, stage: Stage, notes: Notes, verdicts: Map<Cell, Verdict>) {
  for found in notes.finds().filter(found => stage.shows_reading(found.cell)) {
    if notes.holes.has(found.cell) { continue }
    paint_depth(pen, stage, found, verdicts[found.cell])
  }
}

fn paint_reach(pen: Pen, stage: Stage, notes: Notes) {
  pen.begin_path()
  for cell in notes.cells_in_reach() { brush.trace_line(pen, outline(stage, cell, 1.0)) }
  pen.fill_style = "rgb(120 118 70 / 0.3)"
  pen.fill()
  brush.stroke_path(pen, 1.0, "rgb(255 240 200 / 0.28)")
}

fn paint_trail(pen: Pen, stage: Stage, trail: [Cell]) {
  for cell in trail.filter(cell => stage.is_in_sight(middle(cell))) {
    shape(pen, outline(stage, cell, 0.93), "rgb(240 184 79 / 0.3)")
    size = stage.cell_size(cell)
    for foot in [xy(-0.08, -0.12), xy(0.08, 0.12)] {
      oval(pen, stage.spot(middle(cell) + foot), size * 0.04, size * 0.07, "#33251a")
    }
  }
}

// Black water, with the boot that was lost in it.
pub fn paint_hole(pen: Pen, stage: Stage, cell: Cell) {
  if not stage.is_in_sight(middle(cell)) { return }
  (at, size) = (stage.spot(middle(cell)), stage.cell_size(cell))
  oval(pen, at, size * 0.44, size * 0.32, "#33271a")
  oval(pen, at, size * 0.37, size * 0.25, "#0e1414")
  if stage.plunge?.cell != cell {
    boot = [xy(0.0, 0.06), xy(-0.04, -0.12), xy(0.07, -0.15)].map(point => at + point * size)
    line(pen, boot, size * 0.09, "#f2c53d")
  }
}

// The route's stakes, with a string that joins them to the cell underfoot.
pub fn paint_stakes(pen: Pen, stage: Stage, here: Cell, stakes: [Cell]) {
  shown = stakes.filter(cell => stage.is_in_sight(middle(cell)))
  line(pen, ([here] + shown).map(cell => stake_foot(stage, cell)), 2.5, "#ff7a52")
  for cell in reverse shown {
    (foot, size) = (stake_foot(stage, cell), stage.cell_size(cell))
    top = foot - xy(0.0, size * 0.42)
    flutter = (stage.breeze() * 5.0 + F64(cell.row())).sin() * 0.015
    oval(pen, foot, size * 0.06, size * 0.03, "#1a130c")
    line(pen, [foot, top], size * 0.03, "#fff3da")
    shape(pen, [top, top + xy(0.24, 0.08 + flutter) * size, top + xy(0.0, 0.17) * size], "#ff7a52")
  }
}

// A stake stands to one side, so that it doesn't hide a reading.
fn stake_foot(stage: Stage, cell: Cell) -> Point { stage.spot(middle(cell) + xy(0.28, -0.14)) }

fn paint_peat(pen: Pen, stage: Stage, cell: Cell) {
  for arm in [xy(0.1, 0.11), xy(0.1, -0.11)] {
    ends = [stage.spot(middle(cell) - arm), stage.spot(middle(cell) + arm)]
    line(pen, ends, stage.cell_size(cell) * 0.035, "#7a6450")
  }
}

fn paint_wood(pen: Pen, stage: Stage, found: Wood, verdict: Verdict) {
  (body, streak) = colors(verdict)
  shape(pen, band(stage, found, 0.2), body)
  for offset in [-0.13, -0.06, 0.06, 0.14] {
    streak_line = grain_line(stage, found.cell, found.grain, offset)
    line(pen, streak_line, stage.cell_size(found.cell) * 0.013, streak)
  }
}

fn paint_depth(pen: Pen, stage: Stage, found: Wood, verdict: Verdict) {
  text = match verdict {
    :timber => "{found.depth}"
    :unsure => "{found.depth}?"
    :stump => "stump"
  }

  at = stage.spot(along(found.cell, found.grain, 0.5))
  size = (stage.cell_size(found.cell) * 0.17).clamp(10.0, 16.0).round()
  pen.font = "600 {size}px system-ui, sans-serif"
  half = xy(pen.measure_text(text).width / 2.0 - size * 0.35, 0.0)
  line(pen, [at - half, at + half], size * 1.25, "rgb(24 17 12 / 0.85)")
  pen.text_align = :center
  pen.fill_style = "#fff3da"
  pen.fill_text(text, at.x, at.y + size * 0.35)
}

pub fn paint_cursor(pen: Pen, stage: Stage, cell: Cell, is_usable: Bool) {
  if not stage.is_in_sight(middle(cell)) { return }
  line(
    pen,
    outline(stage, cell, 0.97),
    2.5,
    if is_usable { "#fff3d0" } else { "rgb(255 243 208 / 0.35)" },
  )
}

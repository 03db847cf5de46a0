// The figure in the red coat, seen from behind, and the rod.
import browser
import math { pi }
import ./brush { Pen, line, oval, shape, xy }
import ./camera { middle }
import ./stage { Stage }

const coat = "#d2512f"
const steel = "#e6e9e4"

pub fn paint(pen: Pen, stage: Stage, boots: Int) {
  paint_rod(pen, stage)

  // Standing to one side leaves the cell's reading in view.
  feet = stage.spot(stage.walker + xy(-0.34, -0.16) * (1.0 - stage.sinking()))
  swing = if stage.is_striding { (stage.now * 18.0).sin() } else { 0.0 }
  size = max(stage.camera.scale(stage.walker.y), 40.0) / 100.0
  pen.save()
  pen.translate(feet.x, feet.y)
  pen.scale(size, size)
  oval(pen, xy(0.0, 0.0), 17.0, 6.0, "rgb(10 8 4 / 0.45)")

  // Whatever has sunk below the surface is cut off.
  pen.begin_path()
  pen.rect(-60, -100, 120, 106)
  pen.clip()
  pen.translate(0, stage.sinking() * 38.0)
  pen.rotate(swing * 0.05 + stage.sinking() * (stage.now * 14.0).sin() * 0.1)
  paint_figure(pen, boots, swing, stage.rod is none)
  pen.restore()
}

// This draws in hundredths of a cell, with the feet at the origin.
fn paint_figure(pen: Pen, boots: Int, swing: F64, holds_rod: Bool) {
  for leg, x in [-5.0, 5.0] {
    foot = xy(x, -2.0 - max(swing * x, 0.0) * 1.4)
    line(pen, [xy(x, -26.0), foot], 7.0, "#39434d")
    line(pen, [foot - xy(0.0, 8.0), foot], 8.5, if leg < boots { "#f2c53d" } else { "#f4efe6" })
  }

  if holds_rod {
    line(pen, [xy(-20.0, 0.0), xy(-18.0, -68.0)], 2.2, steel)
    line(pen, [xy(-24.0, -68.0), xy(-12.0, -68.0)], 3.2, steel)
  }

  line(pen, [xy(-18.0, -38.0), xy(-9.0, -46.0), xy(9.0, -46.0), xy(14.0, -30.0)], 7.0, coat)
  shape(pen, [xy(-9.0, -49.0), xy(9.0, -49.0), xy(13.0, -20.0), xy(-13.0, -20.0)], coat)
  line(pen, [xy(0.0, -39.0), xy(0.0, -33.0)], 14.0, "#6b4a2d")
  oval(pen, xy(0.0, -55.0), 7.0, 7.0, "#4a3020")
  oval(pen, xy(0.0, -58.0), 14.0, 4.5, "#cdb583")
  oval(pen, xy(0.0, -62.0), 7.5, 6.0, "#e0ca98")
}

// The rod goes down into the cell that's being probed, and comes up again.
fn paint_rod(pen: Pen, stage: Stage) {
  push = stage.rod else return
  size = stage.cell_size(push.cell)
  hole = stage.spot(middle(push.cell))
  handle = hole - xy(0.0, size * (0.95 - 0.7 * (stage.progress(push) * pi).sin()))
  oval(pen, hole, size * 0.06, size * 0.03, "#120d08")
  line(pen, [hole, handle], size * 0.03, steel)
  line(pen, [handle - xy(size * 0.09, 0.0), handle + xy(size * 0.09, 0.0)], size * 0.045, steel)
}

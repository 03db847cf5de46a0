// The landscape: sky, hills, moss, sedge, shores and mist. None of it depends on where the road is.
import browser
import ../rules/sites { Site }
import ./brush { Pen, line, oval, scatter, shape, xy }
import ./camera { Camera, Point }
import ./moss
import ./stage { Stage }
import ./weather { Weather }

const strip_height = 3.0

pub fn paint(pen: Pen, stage: Stage, tile: CanvasPattern, site: Site) {
  light = weather.at(site)
  length = F64(site.terms.last_row) / 2.0
  lens = stage.camera
  paint_sky(pen, lens, light)
  paint_hills(pen, lens, 0.5, 0.01, light.hills)
  paint_hills(pen, lens, 0.24, 0.03, "rgb(30 40 40 / 0.3)")
  paint_ground(pen, stage, tile)
  paint_shore(pen, lens, -0.55, lens.height)
  paint_shore(pen, lens, length + 0.55, lens.horizon())
  paint_sedge(pen, stage, length)
  paint_meadow(pen, stage)
  paint_mist(pen, stage, light.mist)
  for rank in reverse 0..3 { paint_trees(pen, lens, length + 1.7 + F64(rank) * 0.8, rank) }
  pen.fill_style = light.tint
  pen.fill_rect(0, 0, lens.width, lens.height)
  paint_sun(pen, lens)
}

fn paint_sky(pen: Pen, lens: Camera, light: Weather) {
  horizon = lens.horizon()
  sky = pen.create_linear_gradient(0, 0, 0, horizon)
  sky.add_color_stop(0, light.zenith)
  sky.add_color_stop(0.55, light.haze)
  sky.add_color_stop(1, light.glow)
  pen.fill_style = sky
  pen.fill_rect(0, 0, lens.width, horizon)
}

fn paint_sun(pen: Pen, lens: Camera) {
  horizon = lens.horizon()
  sun = xy(lens.width * 0.78, horizon * 0.27)
  for ring in 1..=8 {
    radius = horizon * (0.1 + 0.07 * F64(ring))
    oval(pen, sun, radius, radius, "rgb(255 236 196 / 0.04)")
  }

  oval(pen, sun, horizon * 0.13, horizon * 0.13, "#fff6dc")
}

// `height` is a share of the sky, and `parallax` is how much the hills slide as the camera does.
fn paint_hills(pen: Pen, lens: Camera, height: F64, parallax: F64, color: Str) {
  horizon = lens.horizon()
  ridge = List.filled_by(61, i => {
    x = lens.width * F64(i) / 60.0
    along = x / 400.0 + lens.focus.x * parallax + height * 31.0
    rise =
      0.55 + 0.3 * (along * 2.1).sin() + 0.12 * (along * 5.3).sin() + 0.03 * (along * 17.0).sin()
    xy(x, horizon * (1.0 - height * rise))
  })

  shape(pen, ridge + [xy(lens.width, horizon), xy(0.0, horizon)], color)
}

// Each thin strip of the canvas is filled from the tile, at the scale of the ground there.
fn paint_ground(pen: Pen, stage: Stage, tile: CanvasPattern) {
  lens = stage.camera
  pen.fill_style = tile
  var top = lens.horizon()
  while top < lens.height {
    corner = lens.unproject(xy(0.0, top))
    depth = corner.y - lens.unproject(xy(0.0, top + strip_height)).y
    slosh = stage.heave(xy(stage.walker.x, corner.y)) * 0.6
    from = xy(corner.x, slosh - corner.y) * moss.pixels_per_cell
    size = xy(lens.width / lens.scale(corner.y), depth) * moss.pixels_per_cell
    pen.save()
    pen.translate(0, top)
    pen.scale(lens.width / size.x, strip_height / size.y)
    pen.translate(-from.x, -from.y)

    // It runs on under the next strip, so that no seam shows between them.
    pen.fill_rect(from.x, from.y, size.x, size.y * 1.4)
    pen.restore()
    top += strip_height
  }
}

fn paint_sedge(pen: Pen, stage: Stage, length: F64) {
  lens = stage.camera

  // From far off the tufts would be mere specks, and there'd be a great many to draw.
  if lens.unit < 34.0 { return }
  far_left = lens.unproject(xy(0.0, lens.horizon()))
  (west, east) =
    (far_left.x.to_int_clamped() - 1, (2.0 * lens.focus.x - far_left.x).to_int_clamped())
  for y in 0..length.to_int_clamped() {
    for x in west..=east {
      ground = xy(F64(x) + scatter(x, y), F64(y) + scatter(y, x + 9))
      kind = scatter(x + 40, y)
      if kind < 0.45 and stage.is_in_sight(ground) { paint_tuft(pen, stage, ground, kind < 0.12) }
    }
  }
}

// The long grass of the near shore.
fn paint_meadow(pen: Pen, stage: Stage) {
  lens = stage.camera
  half = lens.width / 2.0 / lens.unit + 1.0
  for x in (lens.focus.x - half).to_int_clamped()..=(lens.focus.x + half).to_int_clamped() {
    for rank in 0..6 {
      ground = xy(F64(x) + scatter(x, rank), -0.8 - 0.3 * (F64(rank) + scatter(rank, x)))
      if stage.is_in_sight(ground) { paint_tuft(pen, stage, ground, false) }
    }
  }
}

fn paint_tuft(pen: Pen, stage: Stage, ground: Point, is_cotton: Bool) {
  root = stage.spot(ground)
  size = stage.camera.scale(ground.y) * (0.2 + 0.05 * (ground.x * 40.0).sin())
  sway = (stage.breeze() * 1.3 + ground.x * 0.6 + ground.y).sin() * 0.12 + stage.heave(ground) * 7.0
  tips = [xy(-0.6, -0.6), xy(0.55, -0.65), xy(-0.25, -0.95), xy(0.3, -0.9), xy(0.0, -1.2)].map(
    tip => root + xy(tip.x - sway * tip.y, tip.y) * size
  )
  pen.begin_path()
  for tip in tips {
    pen.move_to(root.toward(tip, 0.2).x, root.y)
    pen.quadratic_curve_to(root.toward(tip, 0.3).x, root.toward(tip, 0.7).y, tip.x, tip.y)
  }

  brush.stroke_path(pen, size * 0.06, "rgb(196 174 104 / 0.6)")
  if is_cotton {
    for tip in tips[2..] { oval(pen, tip, size * 0.14, size * 0.1, "#e9e3d2") }
  }
}

// Fills with dry land from a ragged edge, `y` cells north, to a height on the canvas.
fn paint_shore(pen: Pen, lens: Camera, y: F64, up_to: F64) {
  if not (-0.3 < lens.remoteness(y) < 1.0) { return }
  edge = List.filled_by(121, i => {
    x = lens.focus.x + (F64(i) / 120.0 - 0.5) * lens.width / lens.scale(y)
    lens.project(xy(x, y + 0.08 * (x * 1.3).sin() + 0.04 * (x * 3.7).sin()))
  })

  squash = (1.0 - max(lens.remoteness(y), 0.0)) * lens.scale(y)
  line(pen, edge, squash * 0.3, "rgb(28 22 12 / 0.5)")
  shape(pen, edge + [xy(lens.width, up_to), xy(0.0, up_to)], "rgb(92 116 60 / 0.85)")
  line(pen, edge, squash * 0.1, "#7d8a4c")
}

fn paint_mist(pen: Pen, stage: Stage, color: Str) {
  lens = stage.camera
  (top, height) = (lens.horizon() * 0.75, lens.horizon() * 1.25)
  mist = pen.create_linear_gradient(0, top, 0, top + height)
  for (stop, opacity) in [(0.0, 0.0), (0.2, 0.8), (0.4, 0.3), (1.0, 0.0)] {
    mist.add_color_stop(stop, "rgb({color} / {opacity})")
  }

  pen.fill_style = mist
  pen.fill_rect(0, top, lens.width, height)
  for wisp in 0..9 {
    across = (scatter(wisp, 1) + stage.breeze() * 0.004 * (1.0 + scatter(wisp, 2))).floor_mod(1.0)
    at = xy((across * 1.6 - 0.3) * lens.width, top + height * (0.15 + 0.3 * scatter(wisp, 3)))
    oval(pen, at, lens.width * 0.25, height * 0.035, "rgb({color} / 0.09)")
  }
}

// One rank of the birches on the far shore. Beyond the horizon, they stand on it and dwindle.
fn paint_trees(pen: Pen, lens: Camera, y: F64, rank: Int) {
  remoteness = lens.remoteness(y)
  size = lens.scale(y) / max(remoteness, 1.0) + 8.0
  base = if remoteness < 1.0 { lens.project(xy(0.0, y)).y } else { lens.horizon() }
  half = min(lens.width / 2.0 / size + 1.0, 60.0)
  pen.global_alpha = (1.25 - remoteness * 0.35).clamp(0.3, 1.0)
  for x in (lens.focus.x - half).to_int_clamped()..=(lens.focus.x + half).to_int_clamped() {
    if scatter(x, rank + 5) < 0.3 { continue }
    foot = xy(lens.width / 2.0 + (F64(x) + scatter(x, rank) - lens.focus.x) * size, base)
    paint_birch(
      pen,
      foot,
      size * (0.9 + 0.7 * scatter(rank, x)),
      42.0 + 50.0 * scatter(x, rank + 9),
    )
  }

  pen.global_alpha = 1
}

fn paint_birch(pen: Pen, foot: Point, height: F64, hue: F64) {
  line(pen, [foot, foot - xy(0.0, height * 0.5)], height * 0.04, "#d8d2c0")
  oval(pen, foot - xy(0.0, height * 0.55), height * 0.27, height * 0.27, "hsl({hue} 26% 33%)")
  oval(pen, foot - xy(-0.04, 0.74) * height, height * 0.19, height * 0.26, "hsl({hue} 32% 42%)")
}

// Paints one tile of sphagnum and pools, which is repeated over the whole bog.
import browser
import math { tau }
import random { Rng }
import ./brush { Pen, oval, xy }
import ./camera { Point }

pub const pixels_per_cell = 100.0
const tile_size = 1200.0

// Hue, saturation and lightness, from the wettest hollows to the tops of the hummocks.
const shades = [
  (92.0, 26.0, 20.0), (78.0, 32.0, 25.0), (64.0, 36.0, 28.0), (46.0, 40.0, 30.0),
  (26.0, 40.0, 29.0), (10.0, 36.0, 28.0),
]

pub fn tile() -> HTMLCanvasElement {
  canvas = document.create_element("canvas")
  canvas.width = tile_size
  canvas.height = tile_size
  pen = canvas.get_context("2d") else return canvas
  pen.fill_style = "#3a3a22"
  pen.fill_rect(0, 0, tile_size, tile_size)

  var rng = random.new(7)
  for _ in 0..5000 { paint_sprig(pen, 16.0, edit rng) }
  for _ in 0..7 { paint_pool(pen, edit rng) }
  for _ in 0..14000 { paint_sprig(pen, 3.4, edit rng) }
  canvas
}

// The lie of the land, from -1 to 1. Its waves fit the tile a whole number of times.
fn hummocks(at: Point) -> F64 {
  (x, y) = (at.x * tau / tile_size, at.y * tau / tile_size)
  (
    (2.0 * x + y + 1.4 * (3.0 * y).sin()).sin() + (3.0 * y - 2.0 * x + 1.2 * (4.0 * x).cos()).sin()
      + 0.7 * (7.0 * x + 2.0 * y).sin() * (6.0 * y - x).cos()
  ) / 2.7
}

fn paint_sprig(pen: Pen, size: F64, edit rng: Rng) {
  at = xy(rng.float(), rng.float()) * tile_size
  height = hummocks(at)
  shade = ((height + 1.0) * 3.0 + rng.normal() * 0.45).to_int_clamped(0, shades.size - 1)
  (hue, saturation, lightness) = shades[shade]
  sunlight = (hummocks(at + xy(0.0, 12.0)) - height) * 22.0 + rng.normal() * 12.0 / (size + 1.0)
  radius = size * (0.5 + rng.float())
  dab(pen, at, radius, radius * 0.8, "hsl({hue} {saturation}% {(lightness + sunlight).round()}%)")
}

fn paint_pool(pen: Pen, edit rng: Rng) {
  places = List.filled_by(6, _ => xy(rng.float(), rng.float()) * tile_size)
  hollow = places.min_by(hummocks) else return
  lobes = List.filled_by(6, _ => hollow + xy(rng.normal() * 22.0, rng.normal() * 9.0))
  for lobe in lobes { dab(pen, lobe, 33.0, 21.0, "#2c3520") }
  for lobe in lobes { dab(pen, lobe + xy(0.0, 3.0), 28.0, 15.0, "#41534a") }
  for lobe in lobes[..3] { dab(pen, lobe + xy(0.0, 5.0), 15.0, 1.2, "#6f7f72") }
}

// A dab near an edge is painted again at the opposite edge, so that the tiles join.
fn dab(pen: Pen, at: Point, radius_x: F64, radius_y: F64, color: Str) {
  for x in [at.x - tile_size, at.x, at.x + tile_size] {
    for y in [at.y - tile_size, at.y, at.y + tile_size] {
      if -radius_x < x < tile_size + radius_x and -radius_y < y < tile_size + radius_y {
        oval(pen, xy(x, y), radius_x, radius_y, color)
      }
    }
  }
}

// Small helpers that all of the painting shares.
import browser
import math { tau }
import ./camera { Point }

pub type Pen = CanvasRenderingContext2D

pub fn oval(pen: Pen, at: Point, radius_x: F64, radius_y: F64, color: Str) {
  pen.fill_style = color
  pen.begin_path()
  pen.ellipse(at.x, at.y, radius_x, radius_y, 0, 0, tau)
  pen.fill()
}

// Adds a line through the points to the pen's path.
pub fn trace_line(pen: Pen, points: [Point]) {
  for i, point in points {
    if i == 0 { pen.move_to(point.x, point.y) } else { pen.line_to(point.x, point.y) }
  }
}

pub fn stroke_path(pen: Pen, width: F64, color: Str) {
  pen.stroke_style = color
  pen.line_width = width
  pen.stroke()
}

pub fn line(pen: Pen, points: [Point], width: F64, color: Str) {
  pen.begin_path()
  trace_line(pen, points)
  stroke_path(pen, width, color)
}

pub fn shape(pen: Pen, points: [Point], color: Str) {
  pen.fill_style = color
  pen.begin_path()
  trace_line(pen, points)
  pen.fill()
}

pub fn xy(x: F64, y: F64) -> Point { Point { x, y } }

// A number from 0 to 1 that looks random, but is the same in every frame.
pub fn scatter(a: Int, b: Int) -> F64 {
  ((F64(a) * 127.1 + F64(b) * 311.7).sin() * 43758.5453).floor_mod(1.0)
}

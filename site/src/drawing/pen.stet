// Shapes, colors and sums that all the drawings share. They measure in hundredths of a cell.
import browser
import math { tau }
import ./lettering { Lettering }

pub type Pen = CanvasRenderingContext2D

pub const cell_size = 100.0

// style.css has these too, by the same names.
pub const ink = "#17303a"
pub const paper = "#fffaf0"
pub const gold = "#ffc933"
pub const depth_tint = "#ffe08a"
pub const speed_tint = "#ffc9c2"
pub const grass = "#5b7c43"
pub const water = "#5fb3ae"
pub const sky = "#bfe0e4"

pub const alarm = "#d63a26"

const figures = "'Avenir Next', 'Segoe UI', Helvetica, Arial, sans-serif"

pub data Area { left: F64, top: F64, right: F64, bottom: F64 }

// How a drawing lies on its canvas, in CSS pixels: the canvas's size, where the drawing's origin
// is, and how large one of its units is.
pub data Frame { width: F64, height: F64, x: F64, y: F64, scale: F64, pixel_ratio: F64 }

// The part of the drawing that the canvas shows.
pub fn Frame.area(self) -> Area {
  Area {
    left: -@x / @scale,
    top: -@y / @scale,
    right: (@width - @x) / @scale,
    bottom: (@height - @y) / @scale,
  }
}

// Wipes the canvas, and returns a pen that measures in the frame's units.
pub fn Frame.begin(self, canvas: HTMLCanvasElement) -> Pen? {
  width = (@width * @pixel_ratio).round().to_int_clamped(1, 16384)
  height = (@height * @pixel_ratio).round().to_int_clamped(1, 16384)
  if canvas.width != width { canvas.width = width }
  if canvas.height != height { canvas.height = height }
  pen = try canvas.get_context("2d")
  pen.reset_transform()
  pen.clear_rect(0, 0, width, height)
  pen.scale(@pixel_ratio, @pixel_ratio)
  pen.translate(@x, @y)
  pen.scale(@scale, @scale)
  pen.line_cap = :round
  pen.line_join = :round
  pen.text_align = :center
  pen
}

pub fn oval(pen: Pen, color: Str, x: F64, y: F64, wide: F64, high: F64, turn: F64 = 0.0) {
  pen.fill_style = color
  pen.begin_path()
  pen.ellipse(x, y, wide, high, turn, 0, tau)
  pen.fill()
}

// Begins the path of a rounded box, from its middle.
pub fn trace_box(pen: Pen, x: F64, y: F64, width: F64, height: F64, radius: F64) {
  pen.begin_path()
  pen.round_rect(x - width / 2.0, y - height / 2.0, width, height, [radius])
}

// Begins a path that joins the points.
pub fn trace(pen: Pen, points: [(F64, F64)]) {
  pen.begin_path()
  for (x, y) in points { pen.line_to(x, y) }
}

// Begins a closed path that rounds off each of the corners.
pub fn trace_blob(pen: Pen, corners: [(F64, F64)]) {
  (last_x, last_y) = corners.last() else return
  pen.begin_path()
  pen.move_to((last_x + corners[0].0) / 2.0, (last_y + corners[0].1) / 2.0)
  for at, (x, y) in corners {
    (next_x, next_y) = corners[(at + 1) % corners.size]
    pen.quadratic_curve_to(x, y, (x + next_x) / 2.0, (y + next_y) / 2.0)
  }
}

pub fn fill(pen: Pen, color: Str) {
  pen.fill_style = color
  pen.fill()
}

// Fills the path with colors that fade into each other, from `top` down to `bottom`.
pub fn fill_fading(pen: Pen, top: F64, bottom: F64, colors: [Str]) {
  fade = pen.create_linear_gradient(0, top, 0, bottom)
  for at, color in colors { fade.add_color_stop(F64(at) / F64(colors.size - 1), color) }
  pen.fill_style = fade
  pen.fill()
}

pub fn stroke(pen: Pen, color: Str, width: F64) {
  pen.stroke_style = color
  pen.line_width = width
  pen.stroke()
}

pub fn line(pen: Pen, color: Str, width: F64, points: [(F64, F64)]) {
  trace(pen, points)
  stroke(pen, color, width)
}

// Writes text with the middle of its digits at the point.
pub fn write(pen: Pen, text: Str, color: Str, x: F64, y: F64, size: F64, style: Str = "700") {
  pen.font = "{style} {size}px {figures}"
  pen.fill_style = color
  pen.fill_text(text, x, y + size * 0.35)
  on_canvas = pen.get_transform().transform_point(x: x, y: y)
  Lettering.written(pen.canvas.id, text, on_canvas.x, on_canvas.y)
}

// A number from 0 to 1 that looks random, but is the same in every frame.
pub fn noise(seed: Int, index: Int) -> F64 {
  fraction((F64(seed) * 127.1 + F64(index) * 311.7 + 1.3).sin() * 43758.5453)
}

pub fn fraction(number: F64) -> F64 { number - number.floor() }

pub fn blend(from: F64, to: F64, share: F64) -> F64 { from + (to - from) * share }

// The scenery around the survey, seen from above. It never moves, so it has a canvas of its own.
import browser
import math { tau }
import ./pen { Area, Pen, blend, fill, grass, line, noise, oval, trace, water }

// The surveyed part of the stream runs straight, from the origin to this corner.
pub data Stream { width: F64, length: F64 }

// How far the stream has swung sideways, which it does above and below the survey.
pub fn Stream.swing(self, y: F64) -> F64 {
  beyond = if y < 0.0 { y } else { max(y - @length, 0.0) }
  beyond * beyond.abs() / (220.0 + beyond.abs())
}

// How far a point is from the water. It's negative in the water.
fn Stream.distance(self, x: F64, y: F64) -> F64 {
  (x - @swing(y) - @width / 2.0).abs() - @width / 2.0
}

pub fn draw_banks(pen: Pen, area: Area, stream: Stream) {
  pen.fill_style = grass
  pen.fill_rect(area.left, area.top, area.right - area.left, area.bottom - area.top)
  scatter(area, 46.0, (x, y, seed) => draw_turf(pen, x, y, seed))
  for (margin, color) in [(44.0, "#4a6638"), (36.0, "#bfb08a"), (16.0, "#a4d2c0"), (7.0, water)] {
    trace_shores(pen, area, stream, margin)
    fill(pen, color)
  }

  scatter(area, 13.0, (x, y, seed) => draw_pebble(pen, x, y, seed, stream.distance(x, y)))
  scatter(area, 52.0, (x, y, seed) => if stream.distance(x, y) > 58.0 {
    draw_flowers(pen, x, y, seed)
  })

  scatter(area, 92.0, (x, y, seed) => if stream.distance(x, y) > 92.0 {
    draw_fern(pen, x, y, seed)
  })
}

// Calls `plant` at a random point in each square of a lattice, so that nothing moves when the
// window is resized.
fn scatter(area: Area, spacing: F64, plant: fn(F64, F64, Int)) {
  for down in square(area.top, spacing) - 1..=square(area.bottom, spacing) + 1 {
    for across in square(area.left, spacing) - 1..=square(area.right, spacing) + 1 {
      seed = down * 211 + across * 17
      plant((F64(across) + noise(seed, 0)) * spacing, (F64(down) + noise(seed, 1)) * spacing, seed)
    }
  }
}

fn square(position: F64, spacing: F64) -> Int {
  (position / spacing).floor().to_int_clamped(-300, 300)
}

fn trace_shores(pen: Pen, area: Area, stream: Stream, margin: F64) {
  var left = List<(F64, F64)>(), right = List<(F64, F64)>()
  for step in square(area.top, 6.0)..=square(area.bottom, 6.0) + 1 {
    y = F64(step) * 6.0
    left.push((stream.swing(y) - margin + ripple(y + margin * 2.0), y))
    right.push((stream.swing(y) + stream.width + margin + ripple(y + 400.0 - margin * 2.0), y))
  }

  trace(pen, left + right.reversed())
}

fn ripple(y: F64) -> F64 { 3.5 * (y / 41.0).sin() + 2.0 * (y / 17.0).sin() }

fn draw_turf(pen: Pen, x: F64, y: F64, seed: Int) {
  shade = "hsl({blend(76.0, 118.0, noise(seed, 2))} 34% {blend(27.0, 46.0, noise(seed, 3))}% / 0.3)"
  oval(pen, shade, x, y, 44.0, 30.0, turn: noise(seed, 4) * tau)
  for lean in [-4.0, 0.5, 5.0] {
    line(pen, "#a9c47766", 1.2, [(x + lean / 3.0, y), (x + lean, y - 9.0 + lean.abs() / 2.0)])
  }
}

fn draw_pebble(pen: Pen, x: F64, y: F64, seed: Int, from_water: F64) {
  if from_water > 36.0 { return }
  size = blend(2.5, 7.0, noise(seed, 2))
  turn = noise(seed, 3) * tau
  opacity = if from_water < 12.0 { 0.16 } else { 1.0 }
  stone =
    "hsl({blend(25.0, 60.0, noise(seed, 4))} 14% {blend(48.0, 82.0, noise(seed, 5))}% / {opacity})"
  oval(pen, "rgb(40 45 30 / {opacity * 0.35})", x + 0.8, y + 1.3, size, size * 0.7, turn: turn)
  oval(pen, stone, x, y, size, size * 0.7, turn: turn)
}

fn draw_flowers(pen: Pen, x: F64, y: F64, seed: Int) {
  if noise(seed, 6) > 0.45 { return }
  color = if noise(seed, 7) < 0.6 { "#f6f3e4" } else { "#f2d45c" }
  for petal in 0..5 {
    angle = F64(petal) * tau / 5.0 + F64(seed)
    oval(pen, color, x + 3.0 * angle.cos(), y + 3.0 * angle.sin(), 2.6, 1.7, turn: angle)
  }

  oval(pen, "#d99a26", x, y, 1.4, 1.4)
}

fn draw_fern(pen: Pen, x: F64, y: F64, seed: Int) {
  oval(pen, "#1f3a2230", x + 3.0, y + 4.0, 30.0, 30.0)
  for frond in 0..7 {
    color =
      "hsl({blend(84.0, 132.0, noise(seed, 8))} 40% {blend(22.0, 54.0, noise(seed, frond + 9))}%)"
    size = blend(0.65, 1.05, noise(seed, frond + 20))
    pen.save()
    pen.translate(x, y)
    pen.rotate((F64(frond) + noise(seed, frond + 30) * 0.5) * tau / 7.0)
    pen.scale(size, size)
    draw_frond(pen, color)
    pen.restore()
  }
}

// Draws a frond from the origin along the x axis, and leaves the pen at its tip.
pub fn draw_frond(pen: Pen, color: Str) {
  for leaf in 0..10 {
    length = 7.0 * (0.6 + F64(leaf) * 0.25).sin()
    line(pen, color, 1.2, [(0.0, 0.0), (5.0, 0.0)])
    pen.translate(5.0, 0.0)
    pen.rotate(0.05)
    for side in [-1.0, 1.0] {
      oval(pen, color, length * 0.45, side * length * 0.85, length, 1.9, turn: side * 1.08)
    }
  }
}

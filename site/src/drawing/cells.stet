// One cell of the survey, seen from above. Each of these draws around the origin.
import browser
import math { pi, tau }
import ./pen {
  Pen, blend, depth_tint, fill, fraction, ink, line, noise, oval, paper, speed_tint, stroke,
  trace_blob, trace_box, write,
}
import ../rules/notebook { Entry, Reading }
import ../rules/river { Pair }
import ../rules/survey { Clue }
import ../wording

const graphite = "#44565c"

// With more pencil marks than this, a cell only says how many it has.
const max_marks_shown = 6

// From 0 for the shallowest water to 1 for the deepest.
fn darkness(depth: Int, limit: Int) -> F64 { F64(depth - 1) / F64(max(limit - 1, 1)) }

// A cell is bare chart paper until its depth is known, and then it's painted in.
pub fn draw_water(pen: Pen, depth: Int?, limit: Int) {
  trace_box(pen, 0.0, 0.0, 97.0, 97.0, 7.0)
  known = depth else return fill(pen, "#f1f3e7d9")
  dark = darkness(known, limit)
  fill(
    pen,
    "hsl({blend(172.0, 218.0, dark)} {blend(55.0, 66.0, dark)}% {blend(74.0, 23.0, dark)}%)",
  )
  stroke(pen, "#ffffff66", 1.0)
}

// Faster water has more streaks, which are longer and quicker.
pub fn draw_current(pen: Pen, speed: Int, seed: Int, seconds: F64) {
  length = 5.0 + 3.0 * F64(speed)
  count = 4 + speed
  for streak in 0..count {
    progress = fraction(noise(seed, streak) + seconds * F64(speed) * 0.11)
    x = blend(-43.0, 43.0, (F64(streak) + noise(seed, streak + 20)) / F64(count))
    y = blend(-46.0, 46.0 - length, progress)
    line(pen, "rgb(255 255 255 / {0.3 * (progress * pi).sin()})", 1.7, [(x, y), (x, y + length)])
  }
}

pub fn draw_boulder(pen: Pen, seed: Int, seconds: F64) {
  for fleck in 0..22 {
    angle = F64(fleck) * tau / 22.0
    size = 5.0 + 1.8 * (seconds * 3.0 + noise(seed, fleck) * tau).sin() - 1.5 * angle.sin()
    oval(pen, "#ffffff80", 41.0 * angle.cos(), 41.0 * angle.sin(), size, size)
  }

  for (shift, size, color) in [
    (3.0, 44.0, "#12343c66"), (0.0, 44.0, "#666b68"), (-3.0, 37.0, "#8b8f88"),
    (-7.0, 23.0, "#a0a399"),
  ] {
    trace_blob(pen, List.filled_by(8, corner => {
      angle = (F64(corner) + noise(seed, corner + 40) * 0.6) * tau / 8.0
      reach = size * blend(0.88, 1.14, noise(seed, corner))
      (shift + reach * angle.cos(), shift + reach * angle.sin())
    }))

    fill(pen, color)
  }

  for tuft in 0..30 {
    angle = noise(seed, 50) * tau + noise(seed, tuft + 60) * 2.0
    reach = blend(10.0, 31.0, noise(seed, tuft + 100))
    size = blend(7.0, 2.0, F64(tuft) / 30.0)
    oval(
      pen,
      "hsl(86 40% {32 + tuft * 2 / 3}%)",
      reach * angle.cos(),
      reach * angle.sin(),
      size,
      size,
    )
  }
}

// The product goes above, and "depth × speed" below. What the dipper measured is on scraps of
// paper.
pub fn draw_figures(pen: Pen, clue: Clue, entry: Entry, reading: Reading, limit: Int) {
  is_dark = reading.depth is some(depth) and darkness(depth, limit) > 0.55
  color = if is_dark { "#ffffff" } else { ink }
  pen.save()
  if entry is :pencil(marks) {
    draw_marks(pen, marks, if reading.depth is none { graphite } else { color })

    // The scrap moves up, to make room.
    pen.translate(0.0, if clue is :carries(_) { -12.0 } else { -45.0 })
    pen.scale(0.85, 0.85)
  }

  if entry is not :pencil(_) or clue is :depth(_) | :speed(_) {
    draw_factor(
      pen,
      reading.depth,
      -24.0,
      color,
      if clue is :depth(_) | :whole(_) { depth_tint } else { none },
    )
    write(pen, "×", color, 0.0, 20.0, 16.0, style: "400")
    draw_factor(
      pen,
      reading.speed,
      24.0,
      color,
      if clue is :speed(_) | :whole(_) { speed_tint } else { none },
    )
  }

  if reading.carried is some(carried) {
    if clue is :carries(_) | :whole(_) {
      draw_scrap(pen, carried, paper, 0.0, -19.0, 46.0)
    } else {
      write(pen, "{carried}", color, 0.0, -19.0, 25.0)
    }
  }

  pen.restore()
}

fn draw_factor(pen: Pen, factor: Int?, x: F64, color: Str, scrap: Str?) {
  number = factor else return line(pen, "{color}66", 1.6, [(x - 9.0, 30.0), (x + 9.0, 30.0)])
  tint = scrap else return write(pen, "{number}", color, x, 20.0, 27.0)
  draw_scrap(pen, number, tint, x, 20.0, 28.0)
}

fn draw_scrap(pen: Pen, number: Int, tint: Str, x: F64, y: F64, width: F64) {
  pen.save()
  pen.translate(x, y)
  pen.rotate(blend(-0.08, 0.08, noise(number, 3)))
  for (drop, color) in [(1.8, "#0b202a55"), (0.0, tint)] {
    pen.begin_path()
    for side in [1.0, -1.0] {
      for tooth in 0..=6 {
        tear = 2.6 * noise(number, tooth) - 1.3
        pen.line_to(side * width / 2.0 + tear, side * (F64(tooth) * 5.0 - 15.0) + drop)
      }
    }

    pen.close_path()
    fill(pen, color)
  }

  stroke(pen, "#0b202a40", 0.6)
  write(pen, "{number}", ink, 0.0, 0.0, 23.0)
  pen.restore()
}

fn draw_marks(pen: Pen, marks: [Pair], color: Str) {
  lines: List<Text> = if marks.size > max_marks_shown {
    ["{marks.size} pairs", "{wording.depth_span(marks)} deep"]
  } else {
    marks.chunks(2).map(two => two.map(wording.pair).join("  "))
  }

  for at, text in lines {
    y = 17.0 + 18.5 * (F64(at) - F64(lines.size - 1) / 2.0)
    write(pen, text, color, 0.0, y, 19.0, style: "italic 400")
  }
}

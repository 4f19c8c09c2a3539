// The survey from above: its cells, and a gauge on the bank for each row.
import browser
import math { pi }
import ./banks { Stream }
import ./cells { draw_boulder, draw_current, draw_figures, draw_water }
import ./dipper { Pose, draw_dipper }
import ./pen {
  Area, Pen, alarm, blend, cell_size, fill, fraction, gold, ink, line, noise, oval, paper, stroke,
  trace, trace_box, write,
}
import ../route { Whereabouts }
import ../rules/checking { Balance, Tally, tally, too_steep }
import ../rules/grid { Spot, spots }
import ../rules/notebook { Notebook }
import ../rules/survey { Survey }
import ../wording

const shadow = "#1c241655"

pub fn stream_of(survey: Survey) -> Stream {
  Stream {
    width: F64(survey.clues[0].size) * cell_size,
    length: F64(survey.clues.size) * cell_size,
  }
}

pub fn middle(index: Int) -> F64 { (F64(index) + 0.5) * cell_size }

pub fn draw_plan(pen: Pen, area: Area, notebook: Notebook, selected: Spot?, seconds: F64) {
  survey = notebook.survey
  stream = stream_of(survey)
  draw_open_water(pen, stream, area.top, 0.0, seconds)
  draw_open_water(pen, stream, stream.length, area.bottom, seconds)
  for spot in spots(survey.clues) { draw_cell(pen, notebook, spot, seconds) }
  if selected is some(spot) { draw_selection(pen, spot) }
  for spot in spots(survey.clues) {
    for other in too_steep(notebook, spot) { draw_ledge(pen, spot, other) }
  }

  for row in 0..survey.clues.size {
    draw_post(pen, row)
    draw_gauge(pen, tally(notebook, row), survey.flow, stream.width + 48.0, middle(row))
  }

  for column in 0..survey.clues[0].size {
    write(pen, "{column + 1}", ink, middle(column), stream.length + 12.0, 14.0)
  }

  draw_flow_sign(pen, survey.flow, stream.width / 2.0)
}

// Outlines the row that the dipper is crossing, and shows how far it has got.
pub fn draw_walker(pen: Pen, stream: Stream, bird: Whereabouts, seconds: F64) {
  y = blend(middle(max(bird.row - 1, 0)), middle(bird.row), bird.arrival)
  trace_box(pen, stream.width / 2.0, y, stream.width, cell_size, 8.0)
  stroke(pen, gold, 4.0)
  facing = if bird.heads_right { 1.0 } else { -1.0 }
  x = (bird.across * cell_size).clamp(0.0, stream.width)
  pen.save()
  pen.translate(x, y + 24.0)
  draw_dipper(pen, Pose { x: 0.0, y: 0.0, facing, gait: :walking }, seconds)
  pen.restore()
}

fn draw_selection(pen: Pen, spot: Spot) {
  trace_box(pen, middle(spot.column), middle(spot.row), 94.0, 94.0, 6.0)
  stroke(pen, ink, 6.0)
  stroke(pen, gold, 3.6)
}

fn draw_open_water(pen: Pen, stream: Stream, from: F64, to: F64, seconds: F64) {
  for streak in 0..26 {
    progress = fraction(noise(streak, 0) + seconds * blend(0.3, 0.6, noise(streak, 1)))
    x = stream.width * noise(streak, 2)
    y = blend(from, to - 14.0, progress)
    ends = [(x + stream.swing(y), y), (x + stream.swing(y + 14.0), y + 14.0)]
    line(pen, "rgb(255 255 255 / {0.45 * (progress * pi).sin()})", 1.7, ends)
  }
}

fn draw_cell(pen: Pen, notebook: Notebook, spot: Spot, seconds: F64) {
  clue = notebook.survey.clue(spot)
  seed = spot.row * 10 + spot.column
  pen.save()
  pen.translate(middle(spot.column), middle(spot.row))
  if clue == :boulder {
    draw_boulder(pen, seed, seconds)
  } else {
    reading = notebook.reading(spot)
    draw_water(pen, reading.depth, notebook.survey.limit)
    if reading.speed is some(speed) { draw_current(pen, speed, seed, seconds) }
    draw_figures(pen, clue, notebook.entry(spot), reading, notebook.survey.limit)
  }

  pen.restore()
}

// A red crack, along the side that two cells share.
fn draw_ledge(pen: Pen, a: Spot, b: Spot) {
  pen.save()
  pen.translate((middle(a.column) + middle(b.column)) / 2.0, (middle(a.row) + middle(b.row)) / 2.0)
  if a.row == b.row { pen.rotate(pi / 2.0) }
  trace(pen, List.filled_by(10, at => (F64(at) * 8.0 - 36.0, if at % 2 == 0 { -3.5 } else { 3.5 })))
  stroke(pen, paper, 8.5)
  stroke(pen, alarm, 4.5)
  pen.restore()
}

fn draw_post(pen: Pen, row: Int) {
  oval(pen, shadow, -20.0, middle(row) + 2.0, 14.0, 14.0)
  oval(pen, "#6b4a2f", -21.0, middle(row), 14.0, 14.0)
  oval(pen, "#e6c995", -21.0, middle(row), 11.5, 11.5)
  write(pen, wording.row_letter(row), "#4a3019", -21.0, middle(row), 15.0)
}

table gauge_colors(balance: Balance) -> (Str, Str) {
  :open           => (paper, ink)
  :exact          => ("#1d6b45", paper)
  :short or :over => (alarm, paper)
}

fn draw_gauge(pen: Pen, count: Tally, flow: Int, x: F64, y: F64) {
  (face, color) = gauge_colors(count.balance)
  trace_box(pen, x + 1.0, y + 2.5, 66.0, 66.0, 9.0)
  fill(pen, shadow)
  trace_box(pen, x, y, 64.0, 64.0, 8.0)
  fill(pen, face)
  stroke(pen, paper, 1.5)
  write(pen, "{count.total}", color, x, y - 13.0, 24.0)
  write(pen, wording.verdict(count, flow), color, x, y + 8.0, 13.0, style: "400")
  filled = min(F64(count.total) / F64(flow), 1.0)
  line(pen, "{color}33", 4.0, [(x - 22.0, y + 22.0), (x + 22.0, y + 22.0)])
  if filled > 0.0 {
    line(pen, color, 4.0, [(x - 22.0, y + 22.0), (x - 22.0 + 44.0 * filled, y + 22.0)])
  }
}

fn draw_flow_sign(pen: Pen, flow: Int, x: F64) {
  trace_box(pen, x, -28.0, 212.0, 30.0, 15.0)
  fill(pen, ink)
  trace(pen, [(x - 8.0, -14.0), (x, -6.0), (x + 8.0, -14.0)])
  fill(pen, ink)
  write(pen, "Every row carries {flow}", paper, x, -28.0, 17.0)
}

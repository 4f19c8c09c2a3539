// A cut across the stream at one row, which shows the bed as the notebook has it.
import browser
import math { pi }
import ./banks { draw_frond }
import ./pen {
  Area, Pen, blend, cell_size, fill, fill_fading, fraction, gold, ink, line, noise, oval, paper,
  stroke, trace, trace_blob, trace_box, write,
}
import ./plan { middle }
import ./profile { Profile, Station, bank_top }
import ../rules/grid { Spot }
import ../rules/notebook { Notebook }
import ../wording

// The strip of gravel under the deepest water, where the figures are written.
pub const caption_height = 40.0

// The figures of `lit_column` are picked out in gold.
pub data Section {
  area: Area,
  width: F64,
  step: F64,
  row: Int,
  lit_column: Int,
  profile: Profile,
  seconds: F64,
}

pub fn Section.draw(self, pen: Pen, notebook: Notebook) {
  @draw_water(pen, notebook.survey.limit)
  for column, station in @profile.stations {
    if notebook.reading(Spot { row: @row, column }).speed is some(speed) {
      @draw_drift(pen, column, speed)
      @draw_weeds(pen, column, speed)
    }

    if station.rock > 0.0 { draw_rock(pen, middle(column), station) }
  }

  @draw_ground(pen)
  @draw_buried_stones(pen)
  @draw_bank(pen, -34.0, @area.left)
  @draw_bank(pen, @width + 34.0, @area.right)
  for column, clue in notebook.survey.clues[@row] {
    if clue != :boulder { @draw_reading(pen, notebook, column) }
  }
}

fn Section.draw_reading(self, pen: Pen, notebook: Notebook, column: Int) {
  reading = notebook.reading(Spot { row: @row, column })
  limit = notebook.survey.limit
  if reading.depth is none { @draw_unsounded(pen, middle(column), limit) }
  y = F64(reading.depth else limit) * @step + 25.0
  write(
    pen,
    wording.sum(reading),
    if column == @lit_column { gold } else { paper },
    middle(column),
    y,
    16.0,
  )
}

fn Section.draw_weeds(self, pen: Pen, column: Int, speed: Int) {
  clump = middle(column) + blend(-24.0, 24.0, noise(column, 90))
  for blade in 0..6 {
    x = clump + F64(blade) * 2.5 - 6.0
    foot = @profile.floor_at(x) + 3.0
    height = min(foot * 0.7, 44.0) * blend(0.5, 1.0, noise(column, blade))
    stem = List.filled_by(7, at => {
      rise = F64(at) / 6.0
      sway = 3.5 * (rise * 4.0 - @seconds * F64(speed) * 0.7 + F64(blade)).sin()
      (x + rise * (sway + F64(blade) * 3.0 - 7.5), foot - rise * height)
    })

    line(pen, "hsl(140 45% {28 + blade % 3 * 7}% / 0.85)", 2.2, stem)
  }
}

fn Section.draw_water(self, pen: Pen, limit: Int) {
  surface = List.filled_by(61, at => {
    x = blend(-30.0, @width + 30.0, F64(at) / 60.0)
    (x, (x / 15.0 + @seconds * 2.2).sin() + 0.8 * (x / 37.0 - @seconds * 1.4).sin())
  })

  trace(pen, surface + [(@width + 30.0, @area.bottom), (-30.0, @area.bottom)])
  fill_fading(pen, 0.0, F64(limit) * @step, ["#7fd8cf", "#39a3c2", "#24659f"])
  line(pen, "#ffffffdd", 2.2, surface)
  for beam in 0..2 * @profile.stations.size {
    x = (F64(beam) + noise(beam, 0)) * 50.0
    foot = x - 50.0 + 14.0 * (@seconds * 0.5 + F64(beam)).sin()
    trace(pen, [(x, 2.0), (x + 9.0, 2.0), (foot + 30.0, @area.bottom), (foot, @area.bottom)])
    fill(pen, "#ffffff12")
  }

  for depth in 1..=limit {
    line(pen, "#ffffff30", 1.0, [(0.0, F64(depth) * @step), (@width, F64(depth) * @step)])
  }
}

// The water runs toward the viewer, so its specks swell as they come, and sooner where it's fast.
fn Section.draw_drift(self, pen: Pen, column: Int, speed: Int) {
  for speck in 0..4 + 2 * speed {
    progress = fraction(noise(column, speck) + @seconds * F64(speed) * 0.16)
    x = middle(column) + blend(-1.0, 1.0, noise(column, speck + 30)) * blend(34.0, 48.0, progress)
    y = 5.0 + @profile.stations[column].floor * noise(column, speck + 60) + 7.0 * progress
    size = blend(0.4, 2.6, progress)
    oval(pen, "rgb(255 255 255 / {0.55 * (progress * pi).sin()})", x, y, size, size)
  }
}

fn draw_rock(pen: Pen, x: F64, station: Station) {
  top = station.top()
  foot = station.floor + 60.0
  waist = blend(top, foot, 0.35)
  trace_blob(pen, [
    (x - 36.0, top),
    (x + 32.0, top),
    (x + 50.0, waist),
    (x + 52.0, foot),
    (x - 54.0, foot),
    (x - 48.0, waist),
  ])
  fill(pen, "#6d7472")
  trace_blob(pen, [
    (x - 34.0, top + 2.0),
    (x + 22.0, top + 2.0),
    (x + 26.0, waist),
    (x - 4.0, foot),
    (x - 48.0, waist + 20.0),
  ])
  fill(pen, "#8b918b")
  for tuft in 0..16 {
    aside = blend(-24.0, 18.0, noise(tuft, 0))
    oval(
      pen,
      "hsl(86 40% {32 + tuft}%)",
      x + aside,
      top + 3.0 + aside * aside / 110.0 + 5.0 * noise(tuft, 1),
      7.0,
      3.5,
    )
  }

  if top < -20.0 {
    for fleck in 0..12 {
      oval(pen, "#ffffffaa", x - 42.0 + F64(fleck) * 7.6, 3.0 * noise(fleck, 2), 6.0, 2.6)
    }
  }
}

fn Section.draw_ground(self, pen: Pen) {
  outline = List.filled_by(241, at => {
    x = blend(@area.left, @area.right, F64(at) / 240.0)
    (x, @profile.floor_at(x) + 2.5)
  })

  trace(pen, outline + [(@area.right, @area.bottom), (@area.left, @area.bottom)])
  fill_fading(pen, 0.0, @area.bottom, ["#84694a", "#44362a"])
  line(pen, "#c9b78c", 5.0, outline)
  count = 36 * @profile.stations.size
  for pebble in 0..count {
    x = blend(-24.0, @width + 24.0, (F64(pebble) + noise(pebble, 0)) / F64(count))
    size = blend(2.0, 5.5, noise(pebble, 1))
    y = @profile.floor_at(x) + 3.0 + 8.0 * noise(pebble, 2)
    oval(
      pen,
      "hsl(38 18% {blend(42.0, 76.0, noise(pebble, 3))}%)",
      x,
      y,
      size,
      size * 0.68,
      turn: noise(pebble, 4),
    )
  }
}

fn Section.draw_buried_stones(self, pen: Pen) {
  for stone in 0..110 {
    x = blend(@area.left, @area.right, noise(stone, 5))
    y = @area.bottom * noise(stone, 6)
    if y < max(@profile.floor_at(x - 12.0), @profile.floor_at(x + 12.0)) + 14.0 { continue }
    size = blend(3.0, 11.0, noise(stone, 7))
    color = if stone % 3 == 0 { "#00000018" } else { "#ffe9c018" }
    oval(pen, color, x, y, size, size * 0.6, turn: noise(stone, 8) - 0.5)
  }
}

fn Section.draw_bank(self, pen: Pen, brink: F64, edge: F64) {
  root = brink + (if edge < brink { -72.0 } else { 72.0 })
  for frond in 0..6 {
    pen.save()
    pen.translate(root, bank_top + 4.0)
    pen.rotate(-2.9 + F64(frond) * 0.42 + 0.04 * (@seconds + F64(frond)).sin())
    draw_frond(pen, "hsl(96 42% {44 + frond % 3 * 7}%)")
    pen.restore()
  }

  line(pen, "#5b8a3c", 9.0, [(brink, bank_top + 3.0), (edge, bank_top + 3.0)])
}

// As on the plan, a cell is bare chart paper until its depth is known.
fn Section.draw_unsounded(self, pen: Pen, x: F64, limit: Int) {
  height = F64(limit) * @step + 3.0
  trace_box(pen, x, height / 2.0 + 4.0, cell_size - 2.0, height, 5.0)
  fill(pen, "#dfeadf")
  stroke(pen, paper, 1.5)
  for depth in 1..=limit {
    y = F64(depth) * @step
    line(pen, "{ink}22", 1.0, [(x - 32.0, y), (x + 42.0, y)])
    write(pen, "{depth}", "{ink}aa", x - 40.0, y, 10.0, style: "400")
  }

  write(pen, "?", "{ink}77", x, height / 2.0 + 4.0, 34.0)
}

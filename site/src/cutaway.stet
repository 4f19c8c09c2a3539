// The cross section of the selected row, or of the one that the dipper is crossing.
import browser
import ./crossing
import ./drawing/dipper { Gait, Pose, draw_dipper }
import ./drawing/pen { Frame, cell_size }
import ./drawing/plan { stream_of }
import ./drawing/profile { Profile, bank_top, ease }
import ./drawing/section { Section, caption_height }
import ./frames { next_moment }
import ./game
import ./scenery { scenery }
import ./wording

const bank_width = 100.0
const least_height = 250.0

live width = stream_of(game.book.survey).width
live row = crossing.bird?.row else game.selected.row
live column = crossing.bird?.column() else game.selected.column

pub view Cutaway() {
  live valley = scenery(:valley(@width))

  <figure class="picture" aria-label="Cross section">
    <canvas aria-hidden="true" on.mount={await @valley.keep_painted(element, measure)}></canvas>
    <canvas id="section" aria-hidden="true" on.mount={await paint_section(element)}></canvas>
    <figcaption>{wording.equation(game.book, @row)}</figcaption>
  </figure>
}

// The origin is where the water's surface meets the left bank.
fn measure(canvas: HTMLCanvasElement) -> Frame? {
  outer = canvas.get_bounding_client_rect()
  if outer.width <= 0.0 or outer.height <= 0.0 { return none }
  scale = min(outer.width / (@width + 2.0 * bank_width), outer.height / least_height)
  Frame {
    width: outer.width,
    height: outer.height,
    x: (outer.width - @width * scale) / 2.0,
    y: outer.height * 0.42,
    scale,
    pixel_ratio: window.device_pixel_ratio,
  }
}

fn paint_section(canvas: HTMLCanvasElement) {
  loop {
    seconds = await next_moment(crossing.bird is not none)
    frame = measure(canvas) else continue
    pen = frame.begin(canvas) else return
    area = frame.area()
    step = (area.bottom - caption_height) / F64(game.book.survey.limit)
    profile = shape_of_bed(step)
    section = Section {
      area,
      width: @width,
      step,
      row: @row,
      lit_column: @column,
      profile,
      seconds,
    }

    section.draw(pen, game.book)
    draw_dipper(pen, pose_on(profile), seconds)
  }
}

// While the bird steps downstream, one row's bed turns into the next.
fn shape_of_bed(step: F64) -> Profile {
  here = Profile(game.book, @row, step)
  arrival = crossing.bird?.arrival else 1.0
  if @row == 0 or arrival >= 1.0 { return here }
  Profile(game.book, @row - 1, step).toward(here, ease(arrival, 0.0, 1.0))
}

fn pose_on(bed: Profile) -> Pose {
  bird = crossing.bird else return perch()
  x = bird.across * cell_size
  facing = if bird.heads_right { 1.0 } else { -1.0 }
  slope = facing * (bed.path_at(x + 12.0) - bed.path_at(x - 12.0)) / 24.0
  gait: Gait = if bird.arrival < 1.0 {
    :standing
  } else if slope.abs() > 1.2 {
    :swimming
  } else {
    :walking
  }

  Pose { x, y: bed.path_at(x), facing, tilt: 0.7 * slope.atan(), gait }
}

// The bird waits where its crossing will begin, and afterward sings where it ended.
fn perch() -> Pose {
  gait: Gait = if game.is_done { :singing } else { :standing }
  if game.is_done and game.reach.rows % 2 == 1 {
    return Pose { x: @width + cell_size / 2.0, y: bank_top, facing: -1.0, gait }
  }

  Pose { x: -cell_size / 2.0, y: bank_top, gait }
}

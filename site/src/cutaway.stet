// The cross section of the selected row.
import browser
import ./drawing/dipper { Pose, draw_dipper }
import ./drawing/pen { Frame }
import ./drawing/plan { stream_of }
import ./drawing/profile { Profile, bank_top }
import ./drawing/section { Section, caption_height }
import ./drawing/valley { draw_valley }
import ./frames { next_moment }
import ./game
import ./wording

const bank_width = 100.0
const least_height = 250.0

live width = stream_of(game.book.survey).width
live row = game.selected.row

pub view Cutaway() {
  <figure class="picture" aria-label="Cross section">
    <canvas aria-hidden="true" on.mount={await paint_valley(element)}></canvas>
    <canvas id="section" aria-hidden="true" on.mount={await paint_section(element)}></canvas>
    <figcaption>{wording.equation(game.book, @row)}</figcaption>
  </figure>
}

// The origin is where the water's surface meets the left bank.
fn measure(canvas: HTMLCanvasElement) -> Frame? {
  outer = canvas.get_bounding_client_rect()
  if outer.width <= 0.0 or outer.height <= 0.0 { return none }
  scale = min(outer.width / (@width + 2.0 * bank_width), outer.height / least_height)
  Frame {
    width: outer.width,
    height: outer.height,
    x: (outer.width - @width * scale) / 2.0,
    y: outer.height * 0.42,
    scale,
    pixel_ratio: window.device_pixel_ratio,
  }
}

fn paint_valley(canvas: HTMLCanvasElement) {
  var painted: Frame? = none
  loop {
    _ = await Window.next_frame()
    frame = measure(canvas) else continue
    if painted == frame { continue }
    draw_valley(frame.begin(canvas) else return, frame.area(), @width)
    painted = frame
  }
}

fn paint_section(canvas: HTMLCanvasElement) {
  loop {
    seconds = await next_moment()
    frame = measure(canvas) else continue
    pen = frame.begin(canvas) else return
    area = frame.area()
    step = (area.bottom - caption_height) / F64(game.book.survey.limit)
    profile = Profile(game.book, @row, step)
    section = Section { area, width: @width, step, row: @row, profile, seconds }
    section.draw(pen, game.book)
    draw_dipper(pen, Pose { x: -50.0, y: bank_top }, seconds)
  }
}

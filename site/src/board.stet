// The river from above. Canvases draw it, under a clear button for each cell, which serves the
// pointer, the keyboard and screen readers. CSS places the buttons, and the drawing follows them.
import browser
import ./clicks
import ./crossing
import ./drawing/pen { Frame }
import ./drawing/plan { draw_plan, draw_walker, stream_of }
import ./frames { next_moment }
import ./game
import ./rules/grid { spots }
import ./scenery { scenery }
import ./wording { cell_name, describe_cell, describe_row }

live stream = stream_of(game.book.survey)

pub view Board() {
  live banks = scenery(:banks(@stream))

  <section
    class="board picture"
    aria-label="The river from above"
    style.--rows={game.reach.rows}
    style.--columns={game.reach.columns}
  >
    <canvas aria-hidden="true" on.mount={await @banks.keep_painted(element, measure)}></canvas>
    <canvas id="plan" aria-hidden="true" on.mount={await paint_plan(element)}></canvas>
    <div id="cells">
      for spot in spots(game.book.survey.clues) key cell_name(spot) {
        <button
          id="cell-{cell_name(spot)}"
          class="plain"
          aria-label={describe_cell(game.book, spot)}
          aria-current={spot == game.selected}
          tabindex={if spot == game.selected { 0 } else { -1 }}
          data-clicks={clicks.Kind.choice.name}
          on.click={game.select(spot)}
        ></button>
      }
    </div>
    <ul id="gauges" class="sr-only">
      for row in 0..game.reach.rows { <li>{describe_row(game.book, row)}</li> }
    </ul>
  </section>
}

fn measure(canvas: HTMLCanvasElement) -> Frame? {
  outer = canvas.get_bounding_client_rect()
  cells = document.element("div#cells").get_bounding_client_rect()
  if cells.width <= 0.0 { return none }
  Frame {
    width: outer.width,
    height: outer.height,
    x: cells.x - outer.x,
    y: cells.y - outer.y,
    scale: cells.width / @stream.width,
    pixel_ratio: window.device_pixel_ratio,
  }
}

fn paint_plan(canvas: HTMLCanvasElement) {
  loop {
    seconds = await next_moment(crossing.bird is not none)
    frame = measure(canvas) else continue
    pen = frame.begin(canvas) else return
    selected = if crossing.bird is none { some(game.selected) } else { none }
    draw_plan(pen, frame.area(), game.book, selected, seconds)
    if crossing.bird is some(bird) { draw_walker(pen, @stream, bird, seconds) }
  }
}

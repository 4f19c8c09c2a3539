// The dipper's crossing, which begins when a survey is finished.
import ./frames { prefers_stillness }
import ./game
import ./route { Whereabouts, total_seconds, whereabouts }
import ./rules/grid { Spot }

// How long the bird has been on its way, if it is.
var seconds: F64? = none

pub live bird: Whereabouts? = match @seconds {
  some(elapsed) if game.is_done => whereabouts(game.reach.rows, game.reach.columns, elapsed)
  else => none
}

pub action set_out() {
  restart if running

  place = game.place
  var elapsed = 0.0
  @seconds = elapsed
  var last_frame = await Window.next_frame()
  while game.is_done and elapsed < total_seconds(game.reach.rows, game.reach.columns) {
    @seconds = elapsed
    now = await Window.next_frame()

    // A hidden tab gets no frames, and the bird waits for it to come back.
    elapsed += min(now - last_frame, 250.0) / 1000.0
    last_frame = now
    if game.place != place {
      @seconds = none
      return
    }
  }

  // The picture stays on the row where the bird has come ashore.
  if @bird is some(arrived) { game.select(Spot { ..game.selected, row: arrived.row }) }
  @seconds = none
}

// Someone who has asked for less motion starts the crossing themselves.
task celebrate {
  run while game.is_done
  restart on game.place

  Window.scroll_into_view("section")
  if not prefers_stillness() { set_out() }
}

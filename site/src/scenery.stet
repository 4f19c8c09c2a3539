// Paints what lies behind a picture. That takes too long to do at each move, so it's only done when
// it would look different.
import browser
import ./drawing/banks { Stream, draw_banks }
import ./drawing/pen { Frame }
import ./drawing/valley { draw_valley }

pub type Scene = banks(Stream) | valley(width: F64)

pub helper scenery(scene: Scene) {
  // What the canvas was last painted for, unless a reset of the browser's graphics has wiped it.
  var painted: (Frame, Scene)? = none

  // `measure` gives none while the canvas has no room.
  pub fn keep_painted(canvas: HTMLCanvasElement, measure: fn(HTMLCanvasElement) -> Frame?) {
    canvas.on_contextrestored(_ => @painted = none)
    loop {
      _ = await Window.next_frame()
      frame = measure(canvas) else continue
      if @painted == (frame, scene) { continue }
      pen = frame.begin(canvas) else return
      match scene {
        :banks(stream) => draw_banks(pen, frame.area(), stream)
        :valley(width) => draw_valley(pen, frame.area(), width)
      }

      @painted = (frame, scene)
    }
  }
}

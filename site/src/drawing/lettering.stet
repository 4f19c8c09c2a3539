// A canvas keeps pixels and not words. So all its lettering is announced here, for tests to read.

// The middle of the text is at x and y, in the canvas's own pixels.
pub port Lettering {
  written(canvas_id: Str, text: Str, x: F64, y: F64)
}

// Does nothing with what it's told. A test reads the port's list of calls.
pub data Unheeded {}

pub Unheeded is Lettering {
  fn written(self, _canvas_id: Str, _text: Str, _x: F64, _y: F64) {}
}

// The clock that the water and the bird move by.

pub fn prefers_stillness() -> Bool { Window.matches_media("(prefers-reduced-motion: reduce)") }

// Waits for the next frame, and returns its time in seconds. That stands still for someone who has
// asked for less motion.
pub fn next_moment(is_lively: Bool) -> F64 {
  // A puzzle stays open for a long time, and ripples look fine at about 30 frames a second.
  if not is_lively { await sleep(20ms) }
  now = await Window.next_frame()
  if prefers_stillness() { 0.0 } else { now / 1000.0 }
}

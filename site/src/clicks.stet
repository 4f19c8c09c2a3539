// For buttons that a double click's first half puts under the pointer, or gives a new meaning.
import ./game

// A press by the keyboard counts as a first click.
pub fn is_first_click(event: PointerEvent) -> Bool { event.click_count <= 1 }

// If the first half of a double click brought another tab's work to light, the second wasn't meant
// for that.
pub fn may_write(event: PointerEvent) -> Bool { is_first_click(event) or not game.is_interrupted }

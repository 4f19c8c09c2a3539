// For buttons that a double click's first half puts under the pointer, or gives a new meaning.

// A press by the keyboard counts as a first click.
pub fn is_first_click(event: PointerEvent) -> Bool { event.click_count <= 1 }

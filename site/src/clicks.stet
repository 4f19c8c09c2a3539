// What a double click or tap may press. Stet drops a stray second half for just half a second,
// which a slow phone can spend on the first.
import browser
import ./game

// A press that leaves its own control in place moves none of these.
const steady_buttons = "#cells button, .pairs button:enabled, .tools button:enabled"

data Press {
  control: Element,
  x: F64,
  y: F64,
  // The steady buttons that could have been pressed instead.
  beside: List<Element>,
  // A key may have chosen another cell or pen, so that the same button means something new.
  has_key_since: Bool = false,
}

// The latest press that was let through, and whether the one that's under way wasn't.
var last: Press? = none
var is_dropping = false

// When a press on a disabled button ended, if there's been one since. Those send no mousedown.
var missed_at: F64? = none

// These hear a press before any control does, even one in a dialog or a notice.
pub fn guard_the_page() {
  window.on_mousedown(event => judge(event), capture: true)
  window.on_click(event => if @is_dropping and event.detail > 1 { drop(event) }, capture: true)
  window.on_pointerup(event => note_miss(event), capture: true)
  window.on_keydown(event => note_key(event.key), capture: true)
}

fn judge(event: MouseEvent) {
  control = control_of(event.target?.as<Element>() else return)
  follows_miss = event.detail == 2 and @missed_at is some(time) and time < event.time_stamp
  is_second_half = event.detail > 1 and not follows_miss
  @missed_at = none
  @is_dropping = is_second_half and not (@last is some(first) and first.allows(control))
  if @is_dropping { return drop(event) }
  beside = document.query_selector_all(steady_buttons).list()
  @last = Press { control, x: event.client_x, y: event.client_y, beside }
}

fn note_miss(event: MouseEvent) {
  if event.target?.as<Element>()?.closest(":disabled") is not none { @missed_at = event.time_stamp }
}

fn note_key(name: Str) {
  if name is "Shift" | "Control" | "Alt" | "Meta" { return }
  if edit @last is some(press) { press.has_key_since = true }
}

// Whether what the browser takes for this press's second half counts as a press of its own.
fn Press.allows(self, second: Element) -> Bool {
  if second != @control { return @beside.has(second) and @is_in_place() }
  @has_key_since or not second.matches("button:not(.repeats)")
}

fn Press.is_in_place(self) -> Bool {
  document.element_from_point(@x, @y) is some(found) and control_of(found) == @control
}

fn control_of(element: Element) -> Element { element.closest("button") else element }

fn drop(event: MouseEvent) {
  event.prevent_default()
  event.stop_propagation()
}

// A press by the keyboard counts as a first click.
pub fn is_first_click(event: PointerEvent) -> Bool { event.click_count <= 1 }

// If the first half of a double click brought another tab's work to light, the second wasn't meant
// for that.
pub fn may_write(event: PointerEvent) -> Bool { is_first_click(event) or not game.is_interrupted }

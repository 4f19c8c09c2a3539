// What the second half of a double click or tap may press, anywhere on the page. Stet drops a stray
// one for just half a second, which a slow phone can spend on the first.
//
// A second half is dropped, unless it's a press in its own right. That's one on the same button
// after a key, one that follows a press on a disabled button, or one that this table allows.
import browser
import ./game

// A button gives its kind as in `data-clicks={clicks.Kind.entry.name}`, or else it's ordinary.
// - `is_steady`: it takes a quick press that follows one on something else, if it could already be
//   pressed and that's still in place.
// - `repeats`: it takes both halves of a double click.
pub table Kind | is_steady: Bool | repeats: Bool {
  ordinary     | false           | false
  choice       | true            | false  // A cell or a pen.
  entry        | true            | false  // The table, and Erase.
  inking_in    | false           | false
  history      | true            | true
  hint         | true            | false
}

// Whether a button turns down even a second half that's a press in its own right.
fn Kind.refuses_second_half(self) -> Bool {
  match self {
    :ordinary | :choice | :history => false
    // The first half brought another tab's work to light, and this one wasn't meant for that.
    :entry | :inking_in => game.is_interrupted
    // A hint is counted for good, so a tap that strays from Redo mustn't ask for one.
    :hint => true
  }
}

data Press {
  control: Element,
  x: F64,
  y: F64,
  // The buttons with a kind that could have been pressed instead.
  beside: List<Element>,
  // A key may have chosen another cell or pen, so that the same button means something new.
  has_key_since: Bool = false,
}

// The latest press that was let through, and whether the one that's under way wasn't.
var last: Press? = none
var is_dropping = false

// When a press on a disabled button ended, if there's been one since. Those send no mousedown.
var missed_at: F64? = none

// These hear a press before any control does, even one in a dialog or a notice.
pub fn guard_the_page() {
  window.on_mousedown(event => judge_press(event), capture: true)
  window.on_click(event => judge_click(event), capture: true)
  window.on_pointerup(event => note_miss(event), capture: true)
  window.on_keydown(event => note_key(event.key), capture: true)
}

fn judge_press(event: MouseEvent) {
  control = control_of(event.target?.as<Element>() else return)
  follows_miss = event.detail == 2 and @missed_at is some(time) and time < event.time_stamp
  is_second_half = event.detail > 1 and not follows_miss
  @missed_at = none
  @is_dropping = is_second_half and not (@last is some(first) and first.allows(control))
  if @is_dropping { return drop(event) }
  beside = document.query_selector_all("[data-clicks]:enabled").list()
  @last = Press { control, x: event.client_x, y: event.client_y, beside }
}

fn judge_click(event: MouseEvent) {
  if event.detail < 2 { return }  // A press by the keyboard has a count of 0.
  control = control_of(event.target?.as<Element>() else return)
  if @is_dropping or kind_of(control).refuses_second_half() { drop(event) }
}

fn note_miss(event: MouseEvent) {
  if event.target?.as<Element>()?.closest(":disabled") is not none { @missed_at = event.time_stamp }
}

fn note_key(name: Str) {
  if name is "Shift" | "Control" | "Alt" | "Meta" { return }
  if edit @last is some(press) { press.has_key_since = true }
}

// Whether what the browser takes for this press's second half is a press in its own right.
fn Press.allows(self, second: Element) -> Bool {
  kind = kind_of(second)
  if second != @control {
    return kind.is_steady and @beside.has(second) and @is_in_place()
  }

  @has_key_since or kind.repeats or not second.matches("button")
}

fn Press.is_in_place(self) -> Bool {
  document.element_from_point(@x, @y) is some(found) and control_of(found) == @control
}

fn control_of(element: Element) -> Element { element.closest("button") else element }

fn kind_of(control: Element) -> Kind {
  name = control.get_attribute("data-clicks") else return :ordinary
  Kind.from_name(name) else panic("a button's data-clicks names no kind")
}

fn drop(event: MouseEvent) {
  event.prevent_default()
  event.stop_propagation()
}

// The dialog that lists a reach's surveys, and opens any of them.
import widgets/dialog
import ./game
import ./rules/logbook { Logbook }
import ./rules/place { Number, read_number }
import ./rules/reach { Reach }
import ./wording { describe_line }

pub view LogbookDialog(reach: Reach, logbook: Logbook, on.open: Number, on.close) {
  var typed = ""
  var is_refused = false
  live lines = logbook.lines()

  // On a phone, the focus in the box would bring the keyboard up over the lines.
  var is_touched = Window.matches_media("(pointer: coarse)")

  fn open_typed() {
    if read_number(@typed) is some(number) { on.open(number) } else { @is_refused = true }
  }

  <dialog.Dialog class="logbook" aria-label="Logbook for {reach.title}" on.close={on.close()}>
    <header>
      <h2 tabindex="-1" autofocus={@is_touched}>"{reach.title}’s logbook"</h2>
      <button on.click={on.close()}>"Back"</button>
    </header>
    <form on.submit={open_typed()}>
      <label>
        "Survey number"
        <input
          inputmode="numeric"
          autocomplete="off"
          autofocus={not @is_touched}
          aria-invalid={@is_refused}
          value={edit @typed}
          on.input={@is_refused = false}
        />
      </label>
      <button class="primary">"Open"</button>
    </form>
    if @is_refused {
      <p class="danger" role="alert">"Surveys are numbered from 1 to 1,000,000,000."</p>
    }
    if @lines.is_empty() {
      <p class="muted">
        "Nothing yet. A survey is listed once it has an entry, a hint or a finish."
      </p>
    } else {
      <ul id="lines">
        for line in @lines key line.first {
          <li>
            <button
              class="plain"
              aria-current={reach == game.reach and line.first <= game.number <= line.last}
              on.click={on.open(line.first)}
            >
              {describe_line(line)}
            </button>
          </li>
        }
      </ul>
    }
  </dialog.Dialog>
}

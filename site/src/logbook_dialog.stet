// The dialog that lists a reach's surveys, opens any of them, and removes those in progress.
import widgets/dialog
import ./game
import ./logbooks { logbooks }
import ./rules/place { Number, Place, read_number }
import ./rules/reach { Reach }
import ./rules/record { Record }
import ./saves/readiness
import ./saves/records
import ./wording { describe_line }

pub view LogbookDialog(reach: Reach, shelf: logbooks, on.open: Number, on.close) {
  var typed = ""
  var is_refused = false
  var not_removed: Number? = none
  live logbook = shelf.of(reach)
  live lines = @logbook.lines()

  // On a phone, the focus in the box would bring the keyboard up over the lines.
  var is_touched = Window.matches_media("(pointer: coarse)")

  fn open_typed() {
    if read_number(@typed) is some(number) { on.open(number) } else { @is_refused = true }
  }

  action ask_to_remove(number: Number) {
    skip if running

    if not readiness.is_ready() { return }
    @not_removed = none
    asked_about = records.read_record(Place { reach, number })
    if await is_sure_to_remove(number) { remove(number, asked_about) } else { leave(number) }
  }

  fn remove(number: Number, asked_about: Record) {
    // Back may have brought the page out of the browser's cache with the question still open.
    if readiness.is_ready() and not shelf.remove(Place { reach, number }, asked_about) {
      @not_removed = number
    }

    focus_near(number)
  }

  // After a no, the focus goes back to Remove, unless another tab has taken that away.
  fn leave(number: Number) {
    if @logbook.standing(number) != :in_progress { focus_near(number) }
  }

  // Goes to this survey's line or the next, or else the one before, or else where it began.
  fn focus_near(number: Number) {
    Window.focus(match @lines.first_where(line => line.last >= number) else @lines.last() {
      some(line) => "line-{line.first}"
      none if @is_touched => "logbook-title"
      none => "survey-number"
    })
  }

  <dialog.Dialog class="logbook" aria-label="Logbook for {reach.title}" on.close={on.close()}>
    <header>
      <h2 id="logbook-title" tabindex="-1" autofocus={@is_touched}>"{reach.title}’s logbook"</h2>
      <button on.click={on.close()}>"Back"</button>
    </header>
    <form on.submit={open_typed()}>
      <label>
        "Survey number"
        <input
          id="survey-number"
          inputmode="numeric"
          autocomplete="off"
          autofocus={not @is_touched}
          aria-invalid={@is_refused}
          value={edit @typed}
          on.input={@is_refused = false}
        />
      </label>
      <button class="primary">"Open"</button>
    </form>
    if @is_refused {
      <p class="danger" role="alert">"Surveys are numbered from 1 to 1,000,000,000."</p>
    }
    if @not_removed is some(number) {
      <p class="danger" role="alert">"Another tab changed no. {number}, so it wasn't removed."</p>
    }
    if @lines.is_empty() {
      <p class="muted">
        "Nothing yet. A survey is listed once it has an entry, a hint or a finish."
      </p>
    } else {
      <ul id="lines">
        for line in @lines key line.first {
          <li>
            <button
              id="line-{line.first}"
              class="plain"
              aria-current={reach == game.reach and line.first <= game.number <= line.last}
              on.click={on.open(line.first)}
            >
              {describe_line(line)}
            </button>
            if line.standing == :in_progress {
              <button
                class="small"
                aria-label="Remove no. {line.first}"
                aria-haspopup="dialog"
                on.click={ask_to_remove(line.first)}
              >
                "Remove"
              </button>
            }
          </li>
        }
      </ul>
    }
  </dialog.Dialog>
}

fn is_sure_to_remove(number: Number) -> Bool {
  await dialog.confirm(
    "Remove no. {number} from the logbook?",
    detail: "All that you’ve written in it will be rubbed out for good.",
    accept: "Remove it",
    is_destructive: true,
  )
}

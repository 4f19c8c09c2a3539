// The dialog for choosing a reach.
import browser
import icons { Icon }
import widgets/dialog
import ./address
import ./game
import ./logbook_dialog { LogbookDialog }
import ./logbooks { logbooks }
import ./rules/place { Place }
import ./rules/reach { Reach }
import ./travel

table blurb(reach: Reach) -> Str {
  :spring => "A trickle to learn in."
  :beck   => "Each row gives up one secret at a time."
  :ford   => "Two cells may have to be worked out together."
  :mill   => "Wider water, and more of it lost."
  :pool   => "Deep water, with more ways to factor."
  :gorge  => "Up to three unknowns in a row at once."
}

pub view ReachDialog(on.close) {
  live shelf = logbooks()
  var reading: Reach? = none

  <dialog.Dialog class="reaches" aria-label="Choose a reach" on.close={on.close()}>
    <header>
      <h2>"Down the river"</h2>
      <CopyLink/>
    </header>
    <ol>
      for reach in Reach.all {
        finished = @shelf.of(reach).finished_count()
        <li class.surveyed={finished > 0} style.--width={reach.rows}>
          <button
            id="reach-{reach.name}"
            class="plain"
            aria-current={reach == game.reach}
            autofocus={reach == game.reach}
            on.click={if choose(reach) { on.close() }}
          >
            <strong>{reach.title}</strong>
            <small>"{reach.rows} rows of {reach.columns}, factors to {reach.limit}"</small>
            <span class="blurb">{blurb(reach)}</span>
            if finished > 0 { <span class="badge success">"{finished} finished"</span> }
          </button>
          <button
            id="logbook-{reach.name}"
            class="small"
            aria-label="Logbook for {reach.title}"
            aria-haspopup="dialog"
            on.click={@reading = reach}
          >
            "Logbook"
          </button>
        </li>
      }
    </ol>
    <footer><button on.click={on.close()}>"Close"</button></footer>
  </dialog.Dialog>
  if @reading is some(reach) {
    <LogbookDialog
      reach={reach}
      shelf={@shelf}
      on.close={@reading = none}
      on.open={
        open_from_logbook(Place { reach, number: value })
        on.close()
        Window.focus("reach")  // The button that opened the logbook goes with it.
      }
    />
  }
}

view CopyLink() {
  var outcome = ""

  action copy_link() {
    skip if running

    @outcome = ""
    is_copied =
      await Clipboard.write("{window.origin}{window.location.pathname}{address.of(game.place)}")
    @outcome = if is_copied {
      "Link copied."
    } else {
      "The link couldn't be copied. It's in the address bar."
    }
  }

  <button class="small" on.click={copy_link()}><Icon name={icons.link}/>"Copy link"</button>
  <p id="copied" role="status">{@outcome}</p>
}

// These have names so that app.stet can list them among the ways to travel.
fn choose(reach: Reach) -> Bool { travel.to_reach(reach) }

fn open_from_logbook(place: Place) { travel.open(place) }

// The dialog for choosing a reach.
import widgets/dialog
import ./game
import ./rules/logbook { Logbook }
import ./rules/reach { Reach }
import ./saves

table blurb(reach: Reach) -> Str {
  :spring => "A trickle to learn in."
  :beck   => "Each row gives up one secret at a time."
  :ford   => "Two cells may have to be worked out together."
  :mill   => "Wider water, and more of it lost."
  :pool   => "Deep water, with more ways to factor."
  :gorge  => "Up to three unknowns in a row at once."
}

pub view ReachDialog(on.close) {
  var logbooks = List<Logbook>()

  task read_logbooks {
    restart on saves.news, game.record

    @logbooks = Reach.all.map(reach => saves.read_logbook(reach))
  }

  <dialog.Dialog aria-label="Choose a reach" on.close={on.close()}>
    <h2>"Down the river"</h2>
    <ol>
      for reach in Reach.all {
        finished = @logbooks.get(Int(reach))?.finished_count() else 0
        <li class.surveyed={finished > 0} style.--width={reach.rows}>
          <button
            id="reach-{reach.name}"
            class="plain"
            aria-current={reach == game.reach}
            autofocus={reach == game.reach}
            on.click={
              choose(reach)
              on.close()
            }
          >
            <strong>{reach.title}</strong>
            <small>"{reach.rows} rows of {reach.columns}, factors to {reach.limit}"</small>
            <span class="blurb">{blurb(reach)}</span>
            if finished > 0 { <span class="badge success">"{finished} finished"</span> }
          </button>
        </li>
      }
    </ol>
    <footer><button on.click={on.close()}>"Close"</button></footer>
  </dialog.Dialog>
}

// This has a name so that app.stet can list it among the ways to travel.
fn choose(reach: Reach) { game.travel(reach) }

// What takes the desk's place once a survey is finished.
import icons { Icon }
import ./crossing
import ./game
import ./keyboard { focus_selection }
import ./rules/reach { Reach }
import ./travel
import ./wording { aid, broken_link }

pub view Finale() {
  <section class="finale sheet" aria-label="Finished">
    <h2 tabindex="-1" autofocus>"{game.reach.title} is surveyed"</h2>
    <p>
      "All {game.reach.rows} cross sections carry exactly {game.book.survey.flow}, and the bed is gentle enough for a dipper to walk."
    </p>
    if game.record.standing() is some(:finished(some(hints))) {
      <p id="aid">"Finished {aid(hints)}."</p>
    }
    if game.aside is some(:broken_link) { <p role="status">{broken_link}</p> }
    <div class="row">
      if Reach.all.get(Int(game.reach) + 1) is some(next) {
        <button class="primary" on.click={press(event, :move_on(next))}>
          "On to {next.title}" <Icon name={icons.arrow_right}/>
        </button>
      }
      <button on.click={press(event, :move_on(game.reach))}>"Another survey here"</button>
      <button class="ghost" on.click={press(event, :watch)}>
        <Icon name={icons.play}/>"Watch the crossing"
      </button>
    </div>
  </section>
}

type Choice = move_on(Reach) | watch

// These buttons appear where the table was, so a double click on the last pair can land on one.
// clicks.stet drops that, but a proof can't see its listeners, so every second half stops here too.
fn press(event: PointerEvent, choice: Choice) {
  if event.click_count > 1 { return }
  match choice {
    :move_on(reach) => move_on(event, reach)
    :watch => watch(event)
  }
}

fn move_on(event: PointerEvent, reach: Reach) {
  proved require event.click_count < 2

  if travel.to_reach(reach) { focus_selection() }
}

fn watch(event: PointerEvent) {
  proved require event.click_count < 2

  crossing.set_out()
}

// A times table to pick a pair from, with depths down the side and speeds along the top.
import ./clicks
import ./game
import ./moves
import ./rules/river { Pair }

pub view PairTable() {
  live limit = game.book.survey.limit
  live reading = game.book.reading(game.selected)

  <div class="pair-table" role="group" aria-label="Factor pairs" style.--limit={@limit}>
    <span class="axis speed" aria-hidden="true">"Speed"</span>
    <span class="axis depth" aria-hidden="true">"Depth"</span>
    <div class="pairs">
      <span aria-hidden="true">"×"</span>
      for speed in 1..=@limit {
        <span class="speed" class.known={@reading.speed == speed} aria-hidden="true">{speed}</span>
      }
      for depth in 1..=@limit {
        <button
          class="plain depth"
          class.known={@reading.depth == depth}
          aria-label="Only the depth, {depth}"
          disabled={game.is_pencilling or not game.can_write(:depth(depth))}
          data-clicks={clicks.Kind.entry.name}
          on.click={moves.write(:depth(depth))}
        >
          {depth}
        </button>
        for speed in 1..=@limit { <PairButton pair={Pair { depth, speed }}/> }
      }
    </div>
  </div>
}

view PairButton(pair: Pair) {
  live is_inked = game.book.cell(game.selected) == some(:water(pair))
  live is_pencilled = game.book.entry(game.selected) is :pencil(marks) and marks.has(pair)

  <button
    class="plain pair"
    class.inked={@is_inked}
    class.pencilled={@is_pencilled}
    aria-label="Depth {pair.depth} × speed {pair.speed} = {pair.carried()}"
    aria-pressed={@is_inked or @is_pencilled}
    disabled={not game.can_write(:ink(pair))}
    data-clicks={clicks.Kind.entry.name}
    on.click={moves.choose(pair)}
    on.contextmenu.prevent={moves.pencil(pair)}
  >
    {pair.carried()}
  </button>
}

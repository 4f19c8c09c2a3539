import random { Rng }
import ./checking { is_finished }
import ./reach { Reach }
import ./samples { at, brook_puzzle, brook_survey, pair }
import ./setter { set_puzzle }
import ../explaining { explain }

test "hints alone finish any survey, and never make a mistake" (reach: Reach, number: Int) {
  puzzle = set_puzzle(reach, number)
  var notebook = Notebook(puzzle.survey)
  while find_hint(puzzle, notebook) is some(hint) {
    expect hint is :step(_) and notebook.entry(hint.spot()) != hint.entry()
    notebook.write(hint.spot(), hint.entry())
  }

  expect is_finished(notebook)
}

test "a mistake is pointed out first, whether it's in ink or pencil" {
  var notebook = Notebook(brook_survey())
  notebook.write(
    at(0, 2),
    each(Entry.ink(pair(4, 3)), :depth(2), :pencil([pair(1, 1), pair(4, 3)])),
  )
  expect find_hint(brook_puzzle(), notebook) == some(:mistake(at(0, 2)))
}

// Writes ink, a lone depth or pencil marks in most cells. `slips` is the chance that one is a
// guess.
fn scribble_on(puzzle: Puzzle, slips: F64, edit rng: Rng) -> Notebook {
  var notebook = Notebook(puzzle.survey)
  for spot in unfilled(notebook) {
    allowed = pairs_of(by_factoring(puzzle.survey.clue(spot), puzzle.survey.limit))
    guess = if rng.chance(slips) {
      allowed[rng.below(allowed.size)]
    } else {
      answer_at(puzzle, spot)
    }

    match rng.below(4) {
      0 => notebook.write(spot, :ink(guess))
      1 => notebook.write(spot, :depth(guess.depth))
      2 => for mark in allowed {
        if mark == guess or rng.chance(0.3) { notebook.toggle_pencil(spot, mark) }
      }
      else => {}
    }
  }

  notebook
}

fn answer_at(puzzle: Puzzle, spot: Spot) -> Pair {
  :water(truth) = puzzle.answer[spot.row][spot.column] else panic("that's a boulder")
  truth
}

fn is_true(reason: Reason, puzzle: Puzzle, spot: Spot) -> Bool {
  match reason {
    :neighbor(other, pairs) =>
      neighbors(puzzle.answer, spot).has(other) and pairs.has(answer_at(puzzle, other))
    :row_total(remainder, partners) => partners.size < puzzle.max_unknowns
      and remainder == (partners + [spot]).sum(sharer => answer_at(puzzle, sharer).carried())
  }
}

fn permits(reason: Reason, maybe: Pair, options: Options) -> Bool {
  match reason {
    :neighbor(_, pairs) => pairs.any(theirs => (theirs.depth - maybe.depth).abs() <= 1)
    :row_total(remainder, partners) => can_share(remainder - maybe.carried(), partners, options)
  }
}

fn can_share(amount: Int, partners: [Spot], options: Options) -> Bool {
  first = partners.first() else return amount == 0
  options[first.row][first.column].any(
    cell => can_share(amount - cell.carried(), partners[1..], options)
  )
}

test "from a player's own notes, hints finish the survey by reasons that are true and enough" (
  reach: Reach,
  seed: Int,
  is_careless: Bool,
) {
  puzzle = set_puzzle(reach, seed)
  var rng = random.new(seed)
  var notebook = scribble_on(puzzle, if is_careless { 0.4 } else { 0.0 }, edit rng)
  while find_hint(puzzle, notebook) is some(hint) {
    if hint is :step(step) {
      options = written_options(notebook)
      expect step.reasons.all(reason => is_true(reason, puzzle, step.spot))
      expect step.after
        == step.before.filter(maybe => step.reasons.all(reason => permits(reason, maybe, options)))
    }

    expect notebook.entry(hint.spot()) != hint.entry() and explain(hint, notebook).ends_with(".")
    notebook.write(hint.spot(), hint.entry())
  }

  expect is_finished(notebook)
}

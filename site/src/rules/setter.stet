// Sets a puzzle. It starts from a full survey, and withholds one measurement at a time.
import random { Rng }
import ./carving { carve }
import ./grid { spots }
import ./puzzle { Puzzle }
import ./reach { Reach, promised_unknowns }
import ./river { Cell, Pair }
import ./survey { Clue, Survey }

// Most attempts succeed, so running out of them would mean a bug.
const max_attempts = 1000

const draft_count = 5

// A Puzzle is always recovered within its own `max_unknowns`, so this limits how hard it is.
spec fn suits(puzzle: Puzzle, reach: Reach) -> Bool {
  puzzle.max_unknowns == promised_unknowns(reach)
    and puzzle.survey.limit == reach.limit
    and 4 <= puzzle.survey.limit <= 8
}

// A reach's surveys are numbered, and each number gives everyone the same puzzle. Of a few drafts,
// it's the one that gives away the fewest whole cells.
pub fn set_puzzle(reach: Reach, number: Int) -> Puzzle {
  claim suits(result, reach)

  var rng = random.stream(number, Int(reach))
  var best = draft(reach, edit rng)
  for _ in 1..draft_count {
    other = draft(reach, edit rng)
    if count_giveaways(other) < count_giveaways(best) { best = other }
  }

  best
}

fn count_giveaways(puzzle: Puzzle) -> Int {
  puzzle.survey.clues.sum(row => row.count(clue => clue is :whole(_)))
}

fn draft(reach: Reach, edit rng: Rng) -> Puzzle {
  claim suits(result, reach)

  for _ in 0..max_attempts {
    var puzzle = full_survey(reach, edit rng) else continue
    withhold(edit puzzle, :product, reach.rows * reach.columns, edit rng)
    withhold(edit puzzle, :nothing, reach.lost, edit rng)
    withhold(edit puzzle, :one_factor, reach.halved, edit rng)
    return puzzle
  }

  panic("no riverbed could be carved")
}

fn full_survey(reach: Reach, edit rng: Rng) -> Puzzle? {
  (bed, flow) = try carve(reach, edit rng)
  clues = bed.map(row => row.map(measure))
  Puzzle.of(Survey { flow, limit: reach.limit, clues }, bed, reach.unknowns)
}

fn measure(cell: Cell) -> Clue {
  match cell {
    :boulder => :boulder
    :water(pair) => :whole(pair)
  }
}

type Remnant = product | one_factor | nothing

// Cuts up to `count` clues down to the remnant, wherever the puzzle can spare the rest.
fn withhold(edit puzzle: Puzzle, remnant: Remnant, count: Int, edit rng: Rng) {
  claim puzzle.max_unknowns == old puzzle.max_unknowns
  claim puzzle.survey.limit == old puzzle.survey.limit

  var places = spots(puzzle.answer), withheld = 0
  rng.shuffle(edit places)
  for spot in places {
    if withheld == count { return }
    :water(pair) = puzzle.answer[spot.row][spot.column] else continue
    if puzzle.survey.clue(spot) == :lost { continue }
    clue = tear(pair, remnant, edit rng)
    if puzzle.try_clue(spot, clue) { withheld += 1 }
  }
}

fn tear(pair: Pair, remnant: Remnant, edit rng: Rng) -> Clue {
  match remnant {
    :product => :carries(pair.carried())
    :one_factor => if rng.chance(0.4) { :depth(pair.depth) } else { :speed(pair.speed) }
    :nothing => :lost
  }
}

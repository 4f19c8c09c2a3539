// A survey that's fair to set. The page only ever shows one of these.
import ./deduction { recovers }
import ./grid { Spot, are_neighbors, is_inside }
import ./reasoning { never_strands }
import ./river { Bed }
import ./survey { Clue, Survey, solves }

pub type Puzzle {
  pub readonly survey: Survey,
  pub readonly answer: Bed,
  pub readonly max_unknowns: Int,
}
  // The answer matches the clues, each of its rows carries the flow, and its depths change gently.
  claim solves(@answer, @survey)
  // Factoring, row totals and neighboring depths recover all that's withheld.
  claim recovers(@survey, @answer, @max_unknowns)
  // They do so in whatever order a player takes the steps.
  claim never_strands(@survey, @answer, @max_unknowns)
  // So nobody can find a river that keeps every rule, and be told that it's the wrong one.
  claim every bed: Bed {
    if solves(bed, @survey) { bed == @answer }
  }

pub fn Puzzle.of(take survey: Survey, take answer: Bed, max_unknowns: Int) -> Puzzle? {
  if not survey.is_solved_by(answer) or not recovers(survey, answer, max_unknowns) { return none }
  Puzzle { survey, answer, max_unknowns }
}

// Swaps one clue for another, unless the puzzle would stop being fair. Returns whether it did.
pub fn Puzzle.try_clue(edit self, spot: Spot, clue: Clue) -> Bool {
  var survey = copy @survey
  survey.clues[spot.row][spot.column] = clue
  self = Puzzle.of(survey, copy @answer, @max_unknowns) else return false
  true
}

// The two laws again in bare numbers, so that a slip in one of river.stet's helpers can't hide.
pub proof fn keeps_the_laws(puzzle: Puzzle, a: Spot, b: Spot) {
  claim every row in puzzle.answer {
    row.sum(cell => if cell is :water(pair) { pair.depth * pair.speed } else { 0 })
      == puzzle.survey.flow
  }

  claim if is_inside(puzzle.answer, a) and is_inside(puzzle.answer, b) and are_neighbors(a, b) {
    match (puzzle.answer[a.row][a.column], puzzle.answer[b.row][b.column]) {
      (:water(first), :water(second)) => -1 <= first.depth - second.depth <= 1
      else => true
    }
  }
}

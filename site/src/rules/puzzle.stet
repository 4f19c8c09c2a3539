// A survey that's fair to set. The page only ever shows one of these.
import ./deduction { recovers }
import ./grid { Spot }
import ./river { Bed }
import ./survey { Clue, Survey, solves }

pub type Puzzle {
  pub readonly survey: Survey,
  pub readonly answer: Bed,
  pub readonly max_unknowns: Int,
}
  // The answer matches the clues, each of its rows carries the flow, and its depths change gently.
  claim solves(@answer, @survey)
  // Factoring, row totals and neighboring depths recover all that's withheld.
  claim recovers(@survey, @answer, @max_unknowns)
  // So nobody can find a river that keeps every rule, and be told that it's the wrong one.
  claim every bed: Bed {
    if solves(bed, @survey) { bed == @answer }
  }

pub fn Puzzle.of(take survey: Survey, take answer: Bed, max_unknowns: Int) -> Puzzle? {
  if not survey.is_solved_by(answer) or not recovers(survey, answer, max_unknowns) { return none }
  Puzzle { survey, answer, max_unknowns }
}

// Swaps one clue for another, unless the puzzle would stop being fair. Returns whether it did.
pub fn Puzzle.try_clue(edit self, spot: Spot, clue: Clue) -> Bool {
  var survey = copy @survey
  survey.clues[spot.row][spot.column] = clue
  self = Puzzle.of(survey, copy @answer, @max_unknowns) else return false
  true
}

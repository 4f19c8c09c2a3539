import ./samples { brook_bed, brook_survey, pair }

test "a bed has to match every kind of clue" {
  var survey = brook_survey()
  expect survey.is_solved_by(brook_bed())

  // This cell is 2 deep, with a speed of 3.
  survey.clues[0][1] = each(Clue.boulder, :whole(pair(3, 2)), :depth(3), :speed(2), :carries(5))
  expect not survey.is_solved_by(brook_bed())
}

test "a bed has to have the survey's shape, and stay within its limit" {
  expect not brook_survey().is_solved_by([brook_bed()[0]])
  expect not Survey { ..brook_survey(), limit: 3 }.is_solved_by(brook_bed())
}

import ./samples { at, brook_puzzle, brook_survey }

test "a measurement is withheld if it can be recovered" {
  var puzzle = brook_puzzle()
  expect puzzle.try_clue(at(0, 0), :depth(1))
  expect puzzle.survey.clue(at(0, 0)) == :depth(1)
}

test "a product isn't left alone if either of its factors could be the depth" {
  var puzzle = brook_puzzle()
  expect not puzzle.try_clue(at(0, 0), :carries(2))
  expect puzzle.survey == brook_survey()
}

test "a false clue is refused" {
  var puzzle = brook_puzzle()
  expect not puzzle.try_clue(at(0, 2), :depth(2))
}

import ./samples { at, brook_bed, brook_survey, pair, water }

test "a product factors both ways round, within the limit" {
  expect by_factoring(:carries(12), 6) == [water(2, 6), water(3, 4), water(4, 3), water(6, 2)]
  expect by_factoring(:carries(12), 5) == [water(3, 4), water(4, 3)]
}

test "a neighbor on any side tells which factor is the depth" {
  var options: Options = List.filled(3, List.filled(3, by_factoring(:lost, 6)))
  options[1][1] = by_factoring(:carries(12), 6)
  shallow = each(at(0, 1), at(1, 0), at(1, 2), at(2, 1))
  options[shallow.row][shallow.column] = [water(1, 1)]
  expect by_neighbors(options, at(1, 1)) == [water(2, 6)]
}

test "the brook is recovered one unknown at a time" {
  survey = Survey {
    ..brook_survey(),
    clues: [[:whole(pair(1, 2)), :carries(6), :lost], [:depth(2), :boulder, :whole(pair(4, 3))]],
  }

  expect recovers(survey, brook_bed(), 1)
}

test "two unknowns in a row are only worked out where that's allowed" {
  // The second row says that 2 × speed + depth × 3 is 20, which takes 4 for both.
  expect not recovers(brook_survey(), brook_bed(), 1)
  expect recovers(brook_survey(), brook_bed(), 2)
}

test "knowing every product isn't enough, if the factors could be swapped" {
  survey = Survey { flow: 18, limit: 4, clues: [[:carries(6), :carries(12)]] }
  bed: Bed = [[water(2, 3), water(3, 4)]]
  expect survey.is_solved_by(bed)
  expect not recovers(survey, bed, 9)
}

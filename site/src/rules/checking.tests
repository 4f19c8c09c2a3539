import ./samples { at, brook_survey, pair }

test "a row's tally counts the products that are known" {
  var notebook = Notebook(brook_survey())
  expect tally(notebook, 0) == Tally { total: 8, balance: :open }
  notebook.write(at(0, 2), :ink(pair(3, 3)))
  expect tally(notebook, 0) == Tally { total: 17, balance: :short }
  notebook.write(at(0, 2), :ink(pair(4, 4)))
  expect tally(notebook, 0) == Tally { total: 24, balance: :over }
  notebook.write(at(0, 2), :ink(pair(4, 3)))
  expect tally(notebook, 0) == Tally { total: 20, balance: :exact }
}

test "a row that has reached the flow with a cell still to fill is over" {
  var survey = brook_survey()
  survey.flow = 8
  expect tally(Notebook(survey), 0) == Tally { total: 8, balance: :over }
}

test "the right products don't finish a survey if a pair is the wrong way round" {
  var notebook = Notebook(brook_survey())
  notebook.write(at(0, 1), :ink(pair(3, 2)))
  notebook.write(at(0, 2), :ink(pair(3, 4)))
  notebook.write(at(1, 0), :ink(pair(2, 4)))
  expect unfilled(notebook) == [at(1, 2)]
  notebook.write(at(1, 2), :ink(pair(4, 3)))
  expect not is_finished(notebook)
  expect too_steep(notebook, at(0, 1)) == [at(0, 0)]

  notebook.write(at(0, 1), :ink(pair(2, 3)))
  expect is_finished(notebook)
  expect too_steep(notebook, at(0, 1)).is_empty()
}

import ./rules/checking { is_finished }
import ./rules/deduction { by_factoring }
import ./rules/samples { at, brook_survey, pair }

test "however the brook is filled in, it's finished, or else the advice names a broken law" {
  var notebook = Notebook(brook_survey())
  for spot in unfilled(notebook) {
    choices = by_factoring(notebook.survey.clue(spot), 4)
    if choices[each(0..choices.size)] is :water(inked) { notebook.write(spot, :ink(inked)) }
  }

  for spot in spots(notebook.survey.clues) {
    said = about_cell(notebook, spot)
    complains = ["are neighbors", "short of 20", "more than 20"].any(words => said.contains(words))
    expect complains != is_finished(notebook)
  }
}

test "with one pair in each cell and any in pencil, the advice says why the brook isn't finished" {
  var inked = Notebook(brook_survey())
  places = unfilled(inked)
  for spot in places {
    choices = by_factoring(inked.survey.clue(spot), 4)
    if choices[each(0..choices.size)] is :water(chosen) { inked.write(spot, :ink(chosen)) }
  }

  // Each bit says whether one cell's pair is in pencil.
  for bits in 1..(1 << places.size) {
    var notebook = copy inked
    for index, spot in places {
      if (bits >> index) % 2 == 1 and inked.entry(spot) is :ink(chosen) {
        notebook.write(spot, :pencil([chosen]))
      }
    }

    for spot in spots(notebook.survey.clues) {
      expect about_cell(notebook, spot)
        == (broken_law(notebook, spot)
          else "Every cell has one pair, but only ink finishes a survey.")
    }
  }
}

test "a row is too full once it leaves less than 1 for each empty cell" {
  var notebook = Notebook(Survey { flow: 10, limit: 4, clues: [[:lost, :lost, :lost]] })
  notebook.write(at(0, 0), :ink(pair(2, 4)))
  expect about_cell(notebook, at(0, 0)) == "Depth 2 × speed 4 carries 8. 2 cells to go."
  notebook.write(at(0, 0), :ink(pair(3, 3)))
  expect about_cell(notebook, at(0, 0))
    == "Row A already carries 9 of 10, which leaves too little for the rest."
}

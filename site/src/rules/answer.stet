// What a finished survey opens on.
import ./checking { shows }
import ./grid { spots }
import ./notebook { Notebook }
import ./puzzle { Puzzle }

pub fn answered(puzzle: Puzzle) -> Notebook {
  claim result.survey == puzzle.survey and shows(result, puzzle.answer)

  var notebook = Notebook(puzzle.survey)
  places = spots(puzzle.answer)
  for at, spot in places {
    invariant every done in places[..at] {
      notebook.cell(done) == puzzle.answer[done.row][done.column]
    }

    if puzzle.answer[spot.row][spot.column] is :water(pair) { notebook.write(spot, :ink(pair)) }
  }

  notebook
}

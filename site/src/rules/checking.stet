// Checks a notebook against the river's laws. Nothing here looks at the answer, so nothing here
// gives it away.
import ./grid { Spot, neighbors, spots }
import ./notebook { Notebook }
import ./puzzle { Puzzle }
import ./river { Bed, Cell }

pub type Balance = open | exact | short | over

// `total` adds up the products that are known so far.
pub data Tally { total: Int, balance: Balance }

pub fn tally(notebook: Notebook, row: Int) -> Tally {
  var total = 0, unknown = 0
  for column in 0..notebook.survey.clues[row].size {
    if notebook.reading(Spot { row, column }).carried is some(carried) {
      total += carried
    } else {
      unknown += 1
    }
  }

  // Each unknown cell will carry at least 1.
  flow = notebook.survey.flow
  if total + unknown > flow { return Tally { total, balance: :over } }
  if unknown > 0 { return Tally { total, balance: :open } }
  Tally { total, balance: if total == flow { :exact } else { :short } }
}

// The neighbors whose depths differ from this cell's by more than one.
pub fn too_steep(notebook: Notebook, spot: Spot) -> List<Spot> {
  depth = notebook.reading(spot).depth else return []
  neighbors(notebook.survey.clues, spot)
    .filter(other => notebook.reading(other).depth is some(theirs) and (theirs - depth).abs() > 1)
}

pub fn unfilled(notebook: Notebook) -> List<Spot> {
  spots(notebook.survey.clues).filter(spot => notebook.cell(spot) is none)
}

pub fn is_finished(notebook: Notebook) -> Bool {
  filled_bed(notebook) is some(bed) and notebook.survey.is_solved_by(bed)
}

// The right answer always finishes a survey, and nothing else ever does.
pub proof fn only_the_answer_finishes(puzzle: Puzzle, notebook: Notebook) {
  require notebook.survey == puzzle.survey
  claim if is_finished(notebook) returns finished { finished == shows(notebook, puzzle.answer) }
}

spec fn shows(notebook: Notebook, bed: Bed) -> Bool {
  bed.size == notebook.survey.clues.size
    and every row in 0..bed.size { shows_row(notebook, row, bed[row]) }
}

spec fn shows_row(notebook: Notebook, row: Int, cells: [Cell]) -> Bool {
  cells.size == notebook.survey.clues[row].size
    and every column in 0..cells.size { notebook.cell(Spot { row, column }) == cells[column] }
}

fn filled_bed(notebook: Notebook) -> Bed? {
  claim every bed: Bed { (result == bed) == shows(notebook, bed) }

  var rows: Bed = []
  for row in 0..notebook.survey.clues.size {
    invariant rows.size == row and every done in 0..row { shows_row(notebook, done, rows[done]) }

    rows.push(try filled_row(notebook, row))
  }

  rows
}

fn filled_row(notebook: Notebook, row: Int) -> List<Cell>? {
  require 0 <= row < notebook.survey.clues.size
  claim every shown: List<Cell> { (result == shown) == shows_row(notebook, row, shown) }

  var cells = List<Cell>()
  for column in 0..notebook.survey.clues[row].size {
    cells.push(try notebook.cell(Spot { row, column }))
  }

  cells
}

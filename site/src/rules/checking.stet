// Checks a notebook against the river's laws. Nothing here looks at the answer, so nothing here
// gives it away.
import ./grid { Spot, are_neighbors, is_inside, neighbors, spots }
import ./notebook { Notebook, is_true_of }
import ./puzzle { Puzzle }
import ./river { Bed, Cell, slopes_gently }
import ./survey { matches_clues }

pub type Balance = open | exact | short | over

// `total` adds up the products that are known so far.
pub data Tally { total: Int, balance: Balance }

// These two are about a row's first `width` cells.
spec fn known_total(notebook: Notebook, row: Int, width: Int) -> Int {
  range_list(0, width).sum(column => notebook.reading(Spot { row, column }).carried else 0)
}

spec fn unknown_count(notebook: Notebook, row: Int, width: Int) -> Int {
  range_list(0, width).count(column => notebook.reading(Spot { row, column }).carried is none)
}

spec fn is_red(notebook: Notebook, row: Int) -> Bool {
  width = notebook.survey.clues[row].size
  to_fill = unknown_count(notebook, row, width)
  spare = notebook.survey.flow - known_total(notebook, row, width)
  if to_fill == 0 { spare != 0 } else { spare < to_fill }
}

pub fn tally(notebook: Notebook, row: Int) -> Tally {
  require 0 <= row < notebook.survey.clues.size
  spec width = notebook.survey.clues[row].size
  spec is_full = unknown_count(notebook, row, width) == 0
  claim result.total == known_total(notebook, row, width)
  claim (result.balance == :exact) == (is_full and result.total == notebook.survey.flow)
  claim (result.balance == :short) == (is_full and result.total < notebook.survey.flow)
  claim (result.balance is :short | :over) == is_red(notebook, row)

  var total = 0, unknown = 0
  for column in 0..notebook.survey.clues[row].size {
    invariant total == known_total(notebook, row, column)
    invariant unknown == unknown_count(notebook, row, column)

    if notebook.reading(Spot { row, column }).carried is some(carried) {
      total += carried
    } else {
      unknown += 1
    }
  }

  // Each unknown cell will carry at least 1.
  flow = notebook.survey.flow
  if total + unknown > flow { return Tally { total, balance: :over } }
  if unknown > 0 { return Tally { total, balance: :open } }
  Tally { total, balance: if total == flow { :exact } else { :short } }
}

spec fn is_cracked(notebook: Notebook, a: Spot, b: Spot) -> Bool {
  is_inside(notebook.survey.clues, a)
    and is_inside(notebook.survey.clues, b)
    and are_neighbors(a, b)
    and notebook.reading(a).depth is some(first)
    and notebook.reading(b).depth is some(second)
    and not (-1 <= first - second <= 1)
}

// The neighbors whose depths differ from this cell's by more than one.
pub fn too_steep(notebook: Notebook, spot: Spot) -> List<Spot> {
  claim every other: Spot { result.has(other) == is_cracked(notebook, spot, other) }

  depth = notebook.reading(spot).depth else return []
  neighbors(notebook.survey.clues, spot)
    .filter(other => notebook.reading(other).depth is some(theirs) and (theirs - depth).abs() > 1)
}

pub fn unfilled(notebook: Notebook) -> List<Spot> {
  claim every spot: Spot {
    result.has(spot) == (is_inside(notebook.survey.clues, spot) and notebook.cell(spot) is none)
  }

  spots(notebook.survey.clues).filter(spot => notebook.cell(spot) is none)
}

pub fn is_finished(notebook: Notebook) -> Bool {
  filled_bed(notebook) is some(bed) and notebook.survey.is_solved_by(bed)
}

// The right answer always finishes a survey, and nothing else ever does.
pub proof fn only_the_answer_finishes(puzzle: Puzzle, notebook: Notebook) {
  require notebook.survey == puzzle.survey
  claim if is_finished(notebook) returns finished { finished == shows(notebook, puzzle.answer) }
}

// A mistake is ink, a depth or a set of pencil marks that rules out the cell's answer.
pub spec fn is_mistaken(notebook: Notebook, answer: Bed, spot: Spot) -> Bool {
  is_inside(answer, spot)
    and answer[spot.row][spot.column] is :water(pair)
    and not is_true_of(notebook.entry(spot), pair)
}

// If what's known of a row agrees with some cells, then its tally leaves room for the rest of them.
proof fn tallies_within(notebook: Notebook, row: Size, cells: [Cell], width: Size) {
  require row < notebook.survey.clues.size
    and width <= cells.size == notebook.survey.clues[row].size
  require every column in 0..width {
    match notebook.reading(Spot { row, column }).carried {
      some(known) => known == cells[column].carried()
      none => cells[column].carried() >= 1
    }
  }

  total = cells[..width].sum(cell => cell.carried())
  claim known_total(notebook, row, width) + unknown_count(notebook, row, width) <= total
  claim unknown_count(notebook, row, width) > 0 or known_total(notebook, row, width) == total

  if width > 0 { tallies_within(notebook, row, cells, width - 1) }
}

// However little or much has been written, a gauge is only red if there's a mistake in its row.
pub proof fn a_red_gauge_means_a_mistake(puzzle: Puzzle, notebook: Notebook, row: Size) {
  require notebook.survey == puzzle.survey and row < puzzle.answer.size
  require every spot: Spot {
    spot.row != row or not is_mistaken(notebook, puzzle.answer, spot)
  }

  claim not is_red(notebook, row)

  tallies_within(notebook, row, puzzle.answer[row], puzzle.answer[row].size)
}

pub proof fn a_crack_means_a_mistake(puzzle: Puzzle, notebook: Notebook, a: Spot, b: Spot) {
  require notebook.survey == puzzle.survey and is_cracked(notebook, a, b)
  claim is_mistaken(notebook, puzzle.answer, a) or is_mistaken(notebook, puzzle.answer, b)
}

spec fn is_filled(notebook: Notebook, row: Int) -> Bool {
  every column in 0..notebook.survey.clues[row].size {
    notebook.cell(Spot { row, column }) is not none
  }
}

// So a full notebook that isn't finished always shows why.
pub proof fn a_full_notebook_with_nothing_red_is_finished(puzzle: Puzzle, notebook: Notebook) {
  require notebook.survey == puzzle.survey
  require every row in 0..notebook.survey.clues.size {
    is_filled(notebook, row) and not is_red(notebook, row)
  }

  require every a: Spot {
    every b: Spot { not is_cracked(notebook, a, b) }
  }

  claim if is_finished(notebook) returns finished { finished }

  if filled_bed(notebook) is some(bed) {
    prove matches_clues(bed, notebook.survey)
    prove every row in 0..bed.size {
      bed[row].sum(cell => cell.carried()) == notebook.survey.flow
    } by {
      tallies_within(notebook, row, bed[row], bed[row].size)
    }

    prove slopes_gently(bed)
  }
}

pub spec fn shows(notebook: Notebook, bed: Bed) -> Bool {
  bed.size == notebook.survey.clues.size
    and every row in 0..bed.size { shows_row(notebook, row, bed[row]) }
}

spec fn shows_row(notebook: Notebook, row: Int, cells: [Cell]) -> Bool {
  cells.size == notebook.survey.clues[row].size
    and every column in 0..cells.size { notebook.cell(Spot { row, column }) == cells[column] }
}

fn filled_bed(notebook: Notebook) -> Bed? {
  claim every bed: Bed { (result == bed) == shows(notebook, bed) }
  claim (result is not none)
    == every row in 0..notebook.survey.clues.size { is_filled(notebook, row) }

  var rows: Bed = []
  for row in 0..notebook.survey.clues.size {
    invariant rows.size == row and every done in 0..row { shows_row(notebook, done, rows[done]) }

    rows.push(try filled_row(notebook, row))
  }

  rows
}

fn filled_row(notebook: Notebook, row: Int) -> List<Cell>? {
  require 0 <= row < notebook.survey.clues.size
  claim every shown: List<Cell> { (result == shown) == shows_row(notebook, row, shown) }
  claim (result is not none) == is_filled(notebook, row)

  var cells = List<Cell>()
  for column in 0..notebook.survey.clues[row].size {
    cells.push(try notebook.cell(Spot { row, column }))
  }

  cells
}

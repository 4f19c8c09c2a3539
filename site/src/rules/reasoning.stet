// Just what a player is expected to notice. This is only for proofs, which hold both the setter's
// deductions and the hints to it.
import ./deduction {
  Options, count_unknowns, fits_beside, is_possible, is_unknown, row_is_possible,
}
import ./grid { Spot, are_neighbors, have_same_shape, is_inside }
import ./river { Bed, Cell }
import ./survey { Survey, solves }

// An option is crossed out just when it doesn't survive.
pub spec fn survives(
  cell: Cell,
  options: Options,
  spot: Spot,
  flow: Int,
  max_unknowns: Int,
) -> Bool {
  row = options[spot.row]
  suits_every_neighbor(cell, options, spot)
    and (count_unknowns(row) > max_unknowns
      or can_total(row, spot.column, row.size, flow - cell.carried()))
}

pub spec fn suits_every_neighbor(cell: Cell, options: Options, spot: Spot) -> Bool {
  every other: Spot {
    if is_inside(options, other) and are_neighbors(spot, other) {
      fits_beside(cell, options[other.row][other.column])
    }
  }
}

// Whether a row's first `width` cells could carry the total, leaving out the one in `column`.
pub spec fn can_total(row: [List<Cell>], column: Int, width: Int, total: Int) -> Bool {
  require width <= row.size
  claim if result { total >= 0 }

  if width <= 0 { return total == 0 }
  if width - 1 == column { return can_total(row, column, width - 1, total) }
  any cell in row[width - 1] { can_total(row, column, width - 1, total - cell.carried()) }
}

// A dead end is any set of options that fit the scraps, in which there's nothing to cross out.
pub spec fn is_dead_end(options: Options, survey: Survey, max_unknowns: Int) -> Bool {
  have_same_shape(options, survey.clues) and every row in 0..options.size {
    every column in 0..options[row].size {
      every cell in options[row][column] {
        survey.clues[row][column].allows(cell, survey.limit)
          and survives(cell, options, Spot { row, column }, survey.flow, max_unknowns)
      }
    }
  }
}

// Whatever a player has crossed out so far, they can't be stuck while a wrong option is left.
pub spec fn never_strands(survey: Survey, answer: Bed, max_unknowns: Int) -> Bool {
  every options: Options {
    if is_dead_end(options, survey, max_unknowns) { holds_only(options, answer) }
  }
}

pub spec fn holds_only(options: Options, answer: Bed) -> Bool {
  have_same_shape(options, answer) and every row in 0..options.size {
    every column in 0..options[row].size {
      every cell in options[row][column] { cell == answer[row][column] }
    }
  }
}

spec fn row_is_within(few: [List<Cell>], many: [List<Cell>]) -> Bool {
  few.size == many.size and every at in 0..few.size {
    every cell in few[at] { many[at].has(cell) }
  }
}

pub spec fn is_within(few: Options, many: Options) -> Bool {
  few.size == many.size and every row in 0..few.size { row_is_within(few[row], many[row]) }
}

pub spec fn has_every_dead_end(options: Options, survey: Survey, max_unknowns: Int) -> Bool {
  every end: Options {
    if is_dead_end(end, survey, max_unknowns) { is_within(end, options) }
  }
}

// Knowing less never crosses out more, so the order of the steps doesn't matter.
pub proof fn survives_among_more(
  cell: Cell,
  few: Options,
  many: Options,
  spot: Spot,
  flow: Int,
  max_unknowns: Int,
) {
  about survives(cell, few, spot, flow, max_unknowns), is_within(few, many)

  require is_inside(few, spot) and is_within(few, many)
  require survives(cell, few, spot, flow, max_unknowns)

  claim survives(cell, many, spot, flow, max_unknowns)

  // Each neighbor still has the option that suited the cell, and the row can still make its total.
  prove suits_every_neighbor(cell, many, spot)
  more_are_unknown(few[spot.row], many[spot.row])
  more_can_total(
    few[spot.row],
    many[spot.row],
    spot.column,
    few[spot.row].size,
    flow - cell.carried(),
  )
}

proof fn more_are_unknown(few: [List<Cell>], many: [List<Cell>]) {
  require row_is_within(few, many)
  claim count_unknowns(few) <= count_unknowns(many)

  if few.size > 0 {
    last = few.size - 1
    prove if is_unknown(few[last]) { is_unknown(many[last]) }
    more_are_unknown(few[..last], many[..last])
  }
}

proof fn more_can_total(
  few: [List<Cell>],
  many: [List<Cell>],
  column: Int,
  width: Int,
  total: Int,
) {
  require row_is_within(few, many) and width <= few.size
  claim if can_total(few, column, width, total) { can_total(many, column, width, total) }

  if width > 0 {
    more_can_total(few, many, column, width - 1, total)
    prove every cell in few[width - 1] {
      if can_total(few, column, width - 1, total - cell.carried()) {
        can_total(many, column, width - 1, total - cell.carried())
      }
    } by {
      more_can_total(few, many, column, width - 1, total - cell.carried())
    }
  }
}

pub proof fn a_solution_survives(
  bed: Bed,
  survey: Survey,
  options: Options,
  spot: Spot,
  max_unknowns: Int,
) {
  require solves(bed, survey) and is_possible(bed, options) and is_inside(options, spot)
  claim survives(bed[spot.row][spot.column], options, spot, survey.flow, max_unknowns)

  can_total_its_own(bed[spot.row], options[spot.row], spot.column, bed[spot.row].size)
}

proof fn can_total_its_own(cells: [Cell], row: [List<Cell>], column: Int, width: Size) {
  require row_is_possible(cells, row) and 0 <= column < row.size and width <= row.size

  left_out = if column < width { cells[column].carried() } else { 0 }
  claim can_total(row, column, width, cells[..width].sum(cell => cell.carried()) - left_out)

  if width > 0 { can_total_its_own(cells, row, column, width - 1) }
}

// The three ways to recover a measurement: factoring, neighboring depths and row totals.
//
// Each one only crosses out options, and is proved never to cross out part of a solution. So if
// they leave one option in every cell, then the survey has no other solution.
import ./grid { Spot, have_same_shape, is_inside, neighbors, spots }
import ./reasoning { can_total, has_every_dead_end, never_strands, suits_every_neighbor, survives }
import ./river { Bed, Cell, Measure, Pair, can_adjoin, slopes_gently }
import ./survey { Clue, Survey, solves }

// What each cell could still be.
pub type Options = List<List<List<Cell>>>

pub spec fn row_is_possible(cells: [Cell], options: [List<Cell>]) -> Bool {
  cells.size == options.size and every at in 0..cells.size { options[at].has(cells[at]) }
}

pub spec fn is_possible(bed: Bed, options: Options) -> Bool {
  bed.size == options.size and every row in 0..bed.size { row_is_possible(bed[row], options[row]) }
}

// Factoring. A product's factors come both ways round, since either could be the depth.
pub fn by_factoring(clue: Clue, limit: Measure) -> List<Cell> {
  claim every cell: Cell { result.has(cell) == clue.allows(cell, limit) }
  claim result.all_distinct(cell => cell)

  if clue == :boulder { return [:boulder] }
  var cells = List<Cell>()
  for depth in 1..limit + 1 {
    for speed in 1..limit + 1 {
      invariant every cell: Cell {
        is_tried = cell is :water(pair)
          and (pair.depth < depth or (pair.depth == depth and pair.speed < speed))
        cells.has(cell) == (clue.allows(cell, limit) and is_tried)
      }

      water = Cell.water(Pair { depth, speed })
      if clue.allows(water, limit) { cells.push(water) }
    }
  }

  cells
}

// Neighboring depths. An option stays if each neighbor has some option within one of its depth.
pub fn by_neighbors(options: Options, spot: Spot) -> List<Cell> {
  require is_inside(options, spot)
  claim every bed: Bed {
    if slopes_gently(bed) and is_possible(bed, options) { result.has(bed[spot.row][spot.column]) }
  }

  claim every cell: Cell {
    result.has(cell)
      == (options[spot.row][spot.column].has(cell) and suits_every_neighbor(cell, options, spot))
  }

  around = neighbors(options, spot)
  options[spot.row][spot.column].filter(
    cell => around.all(other => fits_beside(cell, options[other.row][other.column]))
  )
}

pub fn fits_beside(cell: Cell, neighbor: [Cell]) -> Bool {
  neighbor.any(other => can_adjoin(cell, other))
}

// All the totals that a row's cells could carry, leaving out the one in `column`.
pub fn totals_without(row: [List<Cell>], column: Int) -> Set<Int> {
  require 0 <= column < row.size
  claim every cells: List<Cell> {
    if row_is_possible(cells, row) {
      result.has(cells.sum(cell => cell.carried()) - cells[column].carried())
    }
  }

  claim every total: Int { result.has(total) == can_total(row, column, row.size, total) }

  var totals = Set<Int>()
  totals.add(0)
  for at, choices in row {
    invariant every cells: List<Cell> {
      if row_is_possible(cells, row) {
        left_out = if column < at { cells[column].carried() } else { 0 }
        totals.has(cells[..at].sum(cell => cell.carried()) - left_out)
      }
    }

    invariant every total: Int { totals.has(total) == can_total(row, column, at, total) }

    if at != column { totals = add_each(totals, choices) }
  }

  totals
}

fn add_each(totals: Set<Int>, choices: [Cell]) -> Set<Int> {
  claim every total in totals {
    every cell in choices { result.has(total + cell.carried()) }
  }

  claim every sum in result {
    any cell in choices { totals.has(sum - cell.carried()) }
  }

  var sums = Set<Int>()
  for total in totals {
    for cell in choices { sums.add(total + cell.carried()) }
  }

  sums
}

// Row totals. A candidate stays if the rest of its row can make up the flow.
pub fn by_row_total(candidates: [Cell], row: [List<Cell>], column: Int, flow: Int) -> List<Cell> {
  require 0 <= column < row.size
  claim every cells: List<Cell> {
    adds_up = row_is_possible(cells, row) and cells.sum(cell => cell.carried()) == flow
    if adds_up and candidates.has(cells[column]) { result.has(cells[column]) }
  }

  claim every cell: Cell {
    result.has(cell)
      == (candidates.has(cell) and can_total(row, column, row.size, flow - cell.carried()))
  }

  claim result.size == candidates.size or any cell in candidates { not result.has(cell) }

  totals = totals_without(row, column)
  candidates.filter(cell => totals.has(flow - cell.carried()))
}

// How many of a row's products are still unknown. A person can only juggle a few at once.
pub fn count_unknowns(row: [List<Cell>]) -> Int { row.count(choices => is_unknown(choices)) }

pub fn is_unknown(choices: [Cell]) -> Bool {
  choices.any(cell => cell.carried() != choices[0].carried())
}

// What's left of one cell's options. Its row's total is only used once that row is down to
// `max_unknowns` unknown products.
pub fn narrow(survey: Survey, options: Options, spot: Spot, max_unknowns: Int) -> List<Cell> {
  require is_inside(options, spot)
  claim every bed: Bed {
    if solves(bed, survey) and is_possible(bed, options) { result.has(bed[spot.row][spot.column]) }
  }

  claim every cell: Cell {
    result.has(cell)
      == (options[spot.row][spot.column].has(cell)
        and survives(cell, options, spot, survey.flow, max_unknowns))
  }

  candidates = by_neighbors(options, spot)
  row = options[spot.row]
  if count_unknowns(row) > max_unknowns { return candidates }
  by_row_total(candidates, row, spot.column, survey.flow)
}

// Narrows every cell, over and over, until there's nothing more to cross out.
fn deduce(survey: Survey, max_unknowns: Int) -> Options {
  claim every bed: Bed {
    if solves(bed, survey) { is_possible(bed, result) }
  }

  claim has_every_dead_end(result, survey, max_unknowns)

  var options = survey.clues.map(row => row.map(clue => by_factoring(clue, survey.limit)))
  while sweep(survey, edit options, max_unknowns) {
    // However many sweeps there are, every solution is still among the options.
    invariant every bed: Bed {
      if solves(bed, survey) { is_possible(bed, options) }
    }
  }

  options
}

// Narrows each undecided cell once, and returns whether that crossed anything out.
fn sweep(survey: Survey, edit options: Options, max_unknowns: Int) -> Bool {
  claim every bed: Bed {
    if solves(bed, survey) and is_possible(bed, old options) { is_possible(bed, options) }
  }

  claim if has_every_dead_end(old options, survey, max_unknowns) {
    has_every_dead_end(options, survey, max_unknowns)
  }

  var has_narrowed = false
  for spot in spots(options) {
    count = options[spot.row][spot.column].size
    if count <= 1 { continue }
    remaining = narrow(survey, options, spot, max_unknowns)
    if remaining.size < count { has_narrowed = true }
    options[spot.row][spot.column] = remaining
  }

  has_narrowed
}

// Whether the three ways, with no guessing, lead from the survey to just this bed.
pub fn recovers(survey: Survey, answer: Bed, max_unknowns: Int) -> Bool {
  claim if result {
    every bed: Bed {
      if solves(bed, survey) { bed == answer }
    }
  }

  claim if result { never_strands(survey, answer, max_unknowns) }

  options = deduce(survey, max_unknowns)
  options.size == answer.size
    and every row in 0..answer.size { leaves_only(options[row], answer[row]) }
}

fn leaves_only(row: [List<Cell>], answer: [Cell]) -> Bool {
  claim if result {
    every cells: List<Cell> {
      if row_is_possible(cells, row) { cells == answer }
    }
  }

  claim if result {
    row.size == answer.size and every at in 0..row.size { row[at].all(cell => cell == answer[at]) }
  }

  row.size == answer.size and every at in 0..row.size { row[at] == [answer[at]] }
}

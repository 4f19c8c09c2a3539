// Finds the easiest next step from what's in a notebook, along with its reasons.
import ./deduction {
  Options, by_factoring, by_row_total, count_unknowns, fits_beside, is_possible, is_unknown,
}
import ./checking { is_mistaken, shows, unfilled }
import ./grid { Spot, have_same_shape, is_inside, neighbors, spots }
import ./notebook { Entry, Notebook, accepts, is_true_of }
import ./puzzle { Puzzle }
import ./reasoning { a_solution_survives, holds_only, is_dead_end, survives }
import ./river { Cell, Pair }

pub type Reason =
  | neighbor(at: Spot, could_be: List<Pair>)
  // The row's known products leave `remainder`, for this cell and its partners to share.
  | row_total(remainder: Int, partners: List<Spot>)

// The reasons narrow a cell's pairs from `before` to `after`.
pub data Step { spot: Spot, before: List<Pair>, reasons: List<Reason>, after: List<Pair> }

pub type Hint = mistake(Spot) | step(Step)

pub fn Hint.spot(self) -> Spot {
  match self {
    :mistake(spot) => spot
    :step(step) => step.spot
  }
}

// What taking the hint writes in its cell.
pub fn Hint.entry(self) -> Entry {
  :step(step) = self else return :blank
  if step.after is [only] { :ink(only) } else { :pencil(step.after) }
}

// Whether a cell's scrap and the player's entry both leave this open.
spec fn could_be(notebook: Notebook, spot: Spot, cell: Cell) -> Bool {
  notebook.survey.clue(spot).allows(cell, notebook.survey.limit)
    and if cell is :water(pair) { is_true_of(notebook.entry(spot), pair) } else { true }
}

// The step brings back no pair, and it either settles its cell or crosses one out.
spec fn makes_headway(step: Step) -> Bool {
  (every pair in step.after { step.before.has(pair) })
    and (step.after.size == 1 or any pair in step.before { not step.after.has(pair) })
}

// The step starts from what's written in an unfilled cell, gets somewhere, and keeps the answer.
spec fn is_good_step(puzzle: Puzzle, notebook: Notebook, step: Step) -> Bool {
  spot = step.spot
  is_inside(puzzle.answer, spot)
    and notebook.cell(spot) is none
    and (every pair: Pair {
      step.before.has(pair) == could_be(notebook, spot, :water(pair))
    })
    and makes_headway(step)
    and puzzle.answer[spot.row][spot.column] is :water(truth)
    and step.after.has(truth)
}

// The answer is only used to spot a mistake, since any reasoning from one would mislead.
pub fn find_hint(puzzle: Puzzle, notebook: Notebook) -> Hint? {
  require notebook.survey == puzzle.survey

  // There's a hint for as long as any cell lacks its answer.
  claim (result is none) == shows(notebook, puzzle.answer)

  // A mistake is called whenever there is one, and only where there is one.
  claim every spot: Spot {
    if is_mistaken(notebook, puzzle.answer, spot) { result is some(:mistake(_)) }
  }

  claim if result is some(:mistake(spot)) { is_mistaken(notebook, puzzle.answer, spot) }

  // Any hint can be written in, and that never rules out the answer.
  claim if result is some(hint) {
    spot = hint.spot()
    accepts(notebook.survey, spot, hint.entry())
      and puzzle.answer[spot.row][spot.column] is :water(truth)
      and is_true_of(hint.entry(), truth)
  }

  claim if result is some(:step(step)) { is_good_step(puzzle, notebook, step) }

  options = written_options(notebook)
  for spot in spots(options) {
    truth = puzzle.answer[spot.row][spot.column]
    if not options[spot.row][spot.column].has(truth) { return :mistake(spot) }
  }

  prove every row in 0..options.size {
    every column in 0..options[row].size {
      could_be(notebook, Spot { row, column }, puzzle.answer[row][column])
    }
  }

  var steps = List<Step>()
  to_fill = unfilled(notebook)
  for at, spot in to_fill {
    invariant if steps.is_empty() {
      every done in to_fill[..at] { must_wait(puzzle, options, done) }
    }

    invariant every step in steps { is_good_step(puzzle, notebook, step) }

    if reason_about(puzzle, options, spot) is some(step) { steps.push(step) }
  }

  prove if steps.is_empty() { to_fill.is_empty() } by {
    some_cell_need_not_wait(puzzle, options, to_fill)
  }

  :step(try steps.min_by(step => (step.after.size, step.reasons.sum(effort))))
}

fn effort(reason: Reason) -> Int {
  if reason is :row_total(_, partners) { 1 + 3 * partners.size } else { 1 }
}

spec fn has_no_repeats(options: Options) -> Bool {
  every row in 0..options.size {
    every column in 0..options[row].size { options[row][column].all_distinct(cell => cell) }
  }
}

// What each cell could be, going by its scrap and by what the player has written in it.
fn written_options(notebook: Notebook) -> Options {
  claim have_same_shape(result, notebook.survey.clues)
  claim every spot: Spot {
    every cell: Cell {
      if is_inside(result, spot) {
        result[spot.row][spot.column].has(cell) == could_be(notebook, spot, cell)
      }
    }
  }

  claim has_no_repeats(result)

  survey = notebook.survey
  var options = survey.clues.map(row => row.map(clue => by_factoring(clue, survey.limit)))
  for spot, entry in notebook.entries {
    invariant have_same_shape(options, survey.clues) and has_no_repeats(options)
    invariant every other: Spot {
      every cell: Cell {
        if is_inside(options, other) {
          options[other.row][other.column].has(cell)
            == if _rest.has(other) {
              survey.clue(other).allows(cell, survey.limit)
            } else {
              could_be(notebook, other, cell)
            }
        }
      }
    }

    options[spot.row][spot.column].retain(cell => cell is :water(pair) and leaves_open(entry, pair))
  }

  options
}

fn leaves_open(entry: Entry, pair: Pair) -> Bool {
  match entry {
    :blank => true
    :depth(depth) => pair.depth == depth
    :pencil(marks) => marks.has(pair)
    :ink(inked) => pair == inked
  }
}

// The cell has several options, and none can be crossed out yet.
spec fn must_wait(puzzle: Puzzle, options: Options, spot: Spot) -> Bool {
  choices = options[spot.row][spot.column]
  choices.size > 1 and every cell in choices {
    survives(cell, options, spot, puzzle.survey.flow, puzzle.max_unknowns)
  }
}

// If every unfilled cell had to wait, then the player would be at a dead end.
proof fn some_cell_need_not_wait(puzzle: Puzzle, options: Options, to_fill: [Spot]) {
  require is_possible(puzzle.answer, options) and has_no_repeats(options)
  require every spot in to_fill {
    is_inside(options, spot) and must_wait(puzzle, options, spot)
  }

  require every row in 0..options.size {
    every column in 0..options[row].size {
      every cell in options[row][column] {
        puzzle.survey.clues[row][column].allows(cell, puzzle.survey.limit)
          and (to_fill.has(Spot { row, column }) or cell == puzzle.answer[row][column])
      }
    }
  }

  claim to_fill.is_empty()

  prove every spot: Spot {
    if is_inside(options, spot) {
      survives(
        puzzle.answer[spot.row][spot.column],
        options,
        spot,
        puzzle.survey.flow,
        puzzle.max_unknowns,
      )
    }
  } by {
    a_solution_survives(puzzle.answer, puzzle.survey, options, spot, puzzle.max_unknowns)
  }

  prove is_dead_end(options, puzzle.survey, puzzle.max_unknowns)

  // But a dead end has only the answer in each cell, and a cell that waits has several options.
  prove holds_only(options, puzzle.answer)
}

// This is `deduction.narrow` told a reason at a time. It's none if there's nothing new to say.
fn reason_about(puzzle: Puzzle, options: Options, spot: Spot) -> Step? {
  proved require is_inside(options, spot) and is_possible(puzzle.answer, options)
  proved require not options[spot.row][spot.column].has(:boulder)
  claim if result is some(step) {
    step.spot == spot
      and (every pair: Pair {
        step.before.has(pair) == options[spot.row][spot.column].has(:water(pair))
      })
      and makes_headway(step)
      and puzzle.answer[spot.row][spot.column] is :water(truth)
      and step.after.has(truth)
  }

  claim if result is none { must_wait(puzzle, options, spot) }

  row = options[spot.row]
  around = neighbors(options, spot)
  var left = copy row[spot.column], reasons = List<Reason>()
  for at, other in around {
    invariant every cell in left {
      every done in around[..at] { fits_beside(cell, options[done.row][done.column]) }
    }

    invariant left.has(puzzle.answer[spot.row][spot.column])
    invariant every cell in left { row[spot.column].has(cell) }
    invariant if reasons.is_empty() {
      left == row[spot.column]
    } else {
      any cell in row[spot.column] { not left.has(cell) }
    }

    theirs = options[other.row][other.column]
    fitting = left.filter(cell => fits_beside(cell, theirs))
    if fitting.size < left.size { reasons.push(:neighbor(other, pairs_of(theirs))) }
    left = fitting
  }

  if count_unknowns(row) <= puzzle.max_unknowns {
    fitting = by_row_total(left, row, spot.column, puzzle.survey.flow)
    if fitting.size < left.size {
      // The neighbors needn't be mentioned if the row's total does as much without them.
      if by_row_total(row[spot.column], row, spot.column, puzzle.survey.flow) == fitting {
        reasons.clear()
      }

      reasons.push(share_of_flow(row, spot, puzzle.survey.flow))
    }

    left = fitting
  }

  if reasons.is_empty() and left.size > 1 { return none }
  Step { spot, before: pairs_of(row[spot.column]), reasons, after: pairs_of(left) }
}

fn share_of_flow(row: [List<Cell>], spot: Spot, flow: Int) -> Reason {
  var remainder = flow, partners = List<Spot>()
  for column, choices in row {
    if column == spot.column { continue }
    if is_unknown(choices) {
      partners.push(Spot { ..spot, column })
    } else {
      remainder -= choices[0].carried()
    }
  }

  :row_total(remainder, partners)
}

fn pairs_of(cells: [Cell]) -> List<Pair> {
  claim every pair: Pair { result.has(pair) == cells.has(:water(pair)) }
  claim cells.has(:boulder) or result.size == cells.size

  cells.filter_map(cell => if cell is :water(pair) { some(pair) } else { none })
}

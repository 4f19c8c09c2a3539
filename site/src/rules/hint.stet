// Finds the easiest next step from what's in a notebook, along with its reasons.
import ./deduction { Options, by_factoring, by_row_total, count_unknowns, fits_beside, is_unknown }
import ./checking { unfilled }
import ./grid { Spot, neighbors, spots }
import ./notebook { Entry, Notebook }
import ./puzzle { Puzzle }
import ./river { Cell, Pair }

pub type Reason =
  | neighbor(at: Spot, could_be: List<Pair>)
  // The row's known products leave `remainder`, for this cell and its partners to share.
  | row_total(remainder: Int, partners: List<Spot>)

// The reasons narrow a cell's pairs from `before` to `after`.
pub data Step { spot: Spot, before: List<Pair>, reasons: List<Reason>, after: List<Pair> }

pub type Hint = mistake(Spot) | step(Step)

pub fn Hint.spot(self) -> Spot {
  match self {
    :mistake(spot) => spot
    :step(step) => step.spot
  }
}

// What taking the hint writes in its cell.
pub fn Hint.entry(self) -> Entry {
  :step(step) = self else return :blank
  if step.after is [only] { :ink(only) } else { :pencil(step.after) }
}

// The answer is only used to spot a mistake, since any reasoning from one would mislead.
pub fn find_hint(puzzle: Puzzle, notebook: Notebook) -> Hint? {
  options = written_options(notebook)
  for spot in spots(options) {
    truth = puzzle.answer[spot.row][spot.column]
    if not options[spot.row][spot.column].has(truth) { return :mistake(spot) }
  }

  steps = unfilled(notebook).filter_map(spot => reason_about(puzzle, options, spot))
  :step(try steps.min_by(step => (step.after.size, step.reasons.sum(effort))))
}

fn effort(reason: Reason) -> Int {
  if reason is :row_total(_, partners) { 1 + 3 * partners.size } else { 1 }
}

// What each cell could be, going by its scrap and by what the player has written in it.
fn written_options(notebook: Notebook) -> Options {
  survey = notebook.survey
  var options = survey.clues.map(row => row.map(clue => by_factoring(clue, survey.limit)))
  for spot, entry in notebook.entries {
    options[spot.row][spot.column].retain(cell => cell is :water(pair) and leaves_open(entry, pair))
  }

  options
}

fn leaves_open(entry: Entry, pair: Pair) -> Bool {
  match entry {
    :blank => true
    :depth(depth) => pair.depth == depth
    :pencil(marks) => marks.has(pair)
    :ink(inked) => pair == inked
  }
}

// This is `deduction.narrow` told a reason at a time. It's none if there's nothing new to say.
fn reason_about(puzzle: Puzzle, options: Options, spot: Spot) -> Step? {
  row = options[spot.row]
  var left = copy row[spot.column], reasons = List<Reason>()
  for other in neighbors(options, spot) {
    theirs = options[other.row][other.column]
    fitting = left.filter(cell => fits_beside(cell, theirs))
    if fitting.size < left.size { reasons.push(:neighbor(other, pairs_of(theirs))) }
    left = fitting
  }

  if count_unknowns(row) <= puzzle.max_unknowns {
    fitting = by_row_total(left, row, spot.column, puzzle.survey.flow)
    if fitting.size < left.size {
      // The neighbors needn't be mentioned if the row's total does as much without them.
      if by_row_total(row[spot.column], row, spot.column, puzzle.survey.flow) == fitting {
        reasons.clear()
      }

      reasons.push(share_of_flow(row, spot, puzzle.survey.flow))
    }

    left = fitting
  }

  if reasons.is_empty() and left.size > 1 { return none }
  Step { spot, before: pairs_of(row[spot.column]), reasons, after: pairs_of(left) }
}

fn share_of_flow(row: [List<Cell>], spot: Spot, flow: Int) -> Reason {
  var remainder = flow, partners = List<Spot>()
  for column, choices in row {
    if column == spot.column { continue }
    if is_unknown(choices) {
      partners.push(Spot { ..spot, column })
    } else {
      remainder -= choices[0].carried()
    }
  }

  :row_total(remainder, partners)
}

fn pairs_of(cells: [Cell]) -> List<Pair> {
  cells.filter_map(cell => if cell is :water(pair) { some(pair) } else { none })
}

import crc

// A plain search that shares nothing with the deductions. It fills cells in reading order with a
// (depth, speed), or (0, 0) for a boulder, and collects every way to reach the end.
fn search(survey: Survey, edit filled: List<(Int, Int)>, edit found: List<List<(Int, Int)>>) {
  width = survey.clues[0].size
  (row, column) = (filled.size / width, filled.size % width)
  if column == 0 and row > 0 {
    if filled[filled.size - width..].sum(cell => cell.0 * cell.1) != survey.flow { return }
  }

  if row == survey.clues.size {
    found.push(filled)
    return
  }

  left = if column > 0 { filled[filled.size - 1].0 } else { 0 }
  above = if row > 0 { filled[filled.size - width].0 } else { 0 }
  for (depth, speed) in fillings(survey.clues[row][column], survey.limit) {
    if depth > 0 and [left, above].any(other => other > 0 and (other - depth).abs() > 1) {
      continue
    }

    filled.push((depth, speed))
    search(survey, edit filled, edit found)
    _ = filled.pop()
  }
}

fn fillings(clue: Clue, limit: Int) -> List<(Int, Int)> {
  all: List<(Int, Int)> = List.filled_by(limit * limit, n => (n / limit + 1, n % limit + 1))
  match clue {
    :boulder => [(0, 0)]
    :whole(pair) => [(pair.depth, pair.speed)]
    :depth(depth) => all.filter(cell => cell.0 == depth)
    :speed(speed) => all.filter(cell => cell.1 == speed)
    :carries(amount) => all.filter(cell => cell.0 * cell.1 == amount)
    :lost => all
  }
}

fn as_numbers(cell: Cell) -> (Int, Int) {
  if cell is :water(pair) { (pair.depth, pair.speed) } else { (0, 0) }
}

test "a plain search finds the answer, and no other" {
  puzzle = set_puzzle(Reach.all[each(0..6)], each(1..6))
  var filled = List<(Int, Int)>(), found = List<List<(Int, Int)>>()
  search(puzzle.survey, edit filled, edit found)
  expect found == [puzzle.answer.flat_map(row => row.map(as_numbers))]
}

test "any number gives a puzzle of its reach's size, with work to do" (reach: Reach, number: Int) {
  rows = set_puzzle(reach, number).survey.clues
  expect rows.size == reach.rows and rows.all(row => row.size == reach.columns)
  clues = rows.flat_map(row => row)
  expect clues.count(clue => clue == :boulder) == reach.boulders
  expect clues.count(clue => clue is :whole(_)) < clues.size - reach.boulders
}

// A plain version of the reasoning in README.md, which shares nothing with deduction.stet.
type Maybes = List<(Int, Int)>

fn can_be_worked_out(survey: Survey, most_unknowns: Int) -> Bool {
  var grid = survey.clues.map(row => row.map(clue => fillings(clue, survey.limit)))
  loop {
    next = List.filled_by(grid.size, row => List.filled_by(grid[row].size, column => {
      grid[row][column].filter(((depth, speed)) => {
        suits_neighbors(grid, row, column, depth)
          and suits_row(grid[row], column, survey.flow - depth * speed, most_unknowns)
      })
    }))

    if next == grid { return grid.all(row => row.all(maybes => maybes.size == 1)) }
    grid = next
  }
}

fn suits_neighbors(grid: [List<Maybes>], row: Int, column: Int, depth: Int) -> Bool {
  [(-1, 0), (1, 0), (0, -1), (0, 1)].all(((down, right)) => {
    theirs = grid.get(row + down)?.get(column + right) else return true
    depth == 0 or theirs.any(other => other.0 == 0 or (other.0 - depth).abs() <= 1)
  })
}

fn suits_row(row: [Maybes], column: Int, left_over: Int, most_unknowns: Int) -> Bool {
  var products = row.map(maybes => Set.of(maybes.map(cell => cell.0 * cell.1)))
  if products.count(amounts => amounts.size > 1) > most_unknowns { return true }
  _ = products.remove(column)
  can_make(products, left_over)
}

fn can_make(products: [Set<Int>], total: Int) -> Bool {
  first = products.first() else return total == 0
  any amount in first { can_make(products[1..], total - amount) }
}

test "a survey is no harder than its reach's description says" (number: Int) {
  for at, most_unknowns in [1, 1, 2, 2, 2, 3] {
    expect can_be_worked_out(set_puzzle(Reach.all[at], number).survey, most_unknowns)
  }
}

test "the later reaches do need more than one unknown at a time" {
  (reach, too_few) = each((Reach.ford, 1), (:mill, 1), (:pool, 1), (:gorge, 2))
  expect any number in 1..=3 {
    not can_be_worked_out(set_puzzle(reach, number).survey, too_few)
  }
}

test "one more scrap may be lost just when a player could do without it" {
  puzzle = set_puzzle(Reach.all[each(0..6)], 1)
  for spot in spots(puzzle.answer) {
    if puzzle.survey.clue(spot) == :boulder { continue }
    var torn = copy puzzle.survey, tried = copy puzzle
    torn.clues[spot.row][spot.column] = :lost
    expect tried.try_clue(spot, :lost) == can_be_worked_out(torn, puzzle.max_unknowns)
  }
}

fn scrap(clue: Clue) -> Text {
  match clue {
    :boulder => "#"
    :whole(pair) => "{pair.depth}×{pair.speed}"
    :depth(depth) => "{depth}×?"
    :speed(speed) => "?×{speed}"
    :carries(amount) => "{amount}"
    :lost => "?"
  }
}

// The scraps decide the answer, so this tells any two puzzles apart.
fn sketch(reach: Reach, number: Int) -> Text {
  survey = set_puzzle(reach, number).survey
  rows = survey.clues.map(row => row.map(scrap).join(" "))
  "{survey.flow} by factors to {survey.limit}: {rows.join(" / ")}"
}

fn checksum(reach: Reach) -> Text {
  numbers = List.filled_by(20, at => at + 1) + [100, 1000, 100_000]
  crc.crc32(0, numbers.map(number => sketch(reach, number)).join("\n")).hex(8)
}

// A save holds only a reach and a number. If either of these tables fails, then the change would
// put different puzzles under players' saved work, so don't just copy in the new values.
test sketch {
  :spring, 1 => "17 by factors to 4: 12 2 1×3 / # 9 ?×4 / 1 ? 12"
  :beck, 1   => "32 by factors to 5: 4×1 6 ? 6 / 3×5 # ? 2 / 4×1 15 8 1×? / 3×? 4×2 ?×3 #"
}

test checksum {
  :spring => "49184403"
  :beck   => "b70198a2"
  :ford   => "b1db093e"
  :mill   => "106b0937"
  :pool   => "3f5af24e"
  :gorge  => "74bb503c"
}

import crc

// A plain search that shares nothing with the deductions. It fills cells in reading order with a
// (depth, speed), or (0, 0) for a boulder, and collects every way to reach the end.
fn search(survey: Survey, edit filled: List<(Int, Int)>, edit found: List<List<(Int, Int)>>) {
  width = survey.clues[0].size
  (row, column) = (filled.size / width, filled.size % width)
  if column == 0 and row > 0 {
    if filled[filled.size - width..].sum(cell => cell.0 * cell.1) != survey.flow { return }
  }

  if row == survey.clues.size {
    found.push(filled)
    return
  }

  left = if column > 0 { filled[filled.size - 1].0 } else { 0 }
  above = if row > 0 { filled[filled.size - width].0 } else { 0 }
  for (depth, speed) in fillings(survey.clues[row][column], survey.limit) {
    if depth > 0 and [left, above].any(other => other > 0 and (other - depth).abs() > 1) {
      continue
    }

    filled.push((depth, speed))
    search(survey, edit filled, edit found)
    _ = filled.pop()
  }
}

fn fillings(clue: Clue, limit: Int) -> List<(Int, Int)> {
  all: List<(Int, Int)> = List.filled_by(limit * limit, n => (n / limit + 1, n % limit + 1))
  match clue {
    :boulder => [(0, 0)]
    :whole(pair) => [(pair.depth, pair.speed)]
    :depth(depth) => all.filter(cell => cell.0 == depth)
    :speed(speed) => all.filter(cell => cell.1 == speed)
    :carries(amount) => all.filter(cell => cell.0 * cell.1 == amount)
    :lost => all
  }
}

fn as_numbers(cell: Cell) -> (Int, Int) {
  if cell is :water(pair) { (pair.depth, pair.speed) } else { (0, 0) }
}

test "a plain search finds the answer, and no other" {
  set_time_limit(120s)
  puzzle = set_puzzle(Reach.all[each(0..6)], each(1..6))
  var filled = List<(Int, Int)>(), found = List<List<(Int, Int)>>()
  search(puzzle.survey, edit filled, edit found)
  expect found == [puzzle.answer.flat_map(row => row.map(as_numbers))]
}

test "any number gives a puzzle of its reach's size, with work to do" (reach: Reach, number: Int) {
  set_time_limit(120s)
  rows = set_puzzle(reach, number).survey.clues
  expect rows.size == reach.rows and rows.all(row => row.size == reach.columns)
  clues = rows.flat_map(row => row)
  expect clues.count(clue => clue == :boulder) == reach.boulders
  expect clues.count(clue => clue is :whole(_)) < clues.size - reach.boulders
}

fn scrap(clue: Clue) -> Text {
  match clue {
    :boulder => "#"
    :whole(pair) => "{pair.depth}×{pair.speed}"
    :depth(depth) => "{depth}×?"
    :speed(speed) => "?×{speed}"
    :carries(amount) => "{amount}"
    :lost => "?"
  }
}

// The scraps decide the answer, so this tells any two puzzles apart.
fn sketch(reach: Reach, number: Int) -> Text {
  survey = set_puzzle(reach, number).survey
  rows = survey.clues.map(row => row.map(scrap).join(" "))
  "{survey.flow} by factors to {survey.limit}: {rows.join(" / ")}"
}

fn checksum(reach: Reach) -> Text {
  numbers = List.filled_by(20, at => at + 1) + [100, 1000, 100_000]
  crc.crc32(0, numbers.map(number => sketch(reach, number)).join("\n")).hex(8)
}

// A save holds only a reach and a number. If either of these tables fails, then the change would
// put different puzzles under players' saved work, so don't just copy in the new values.
test sketch {
  :spring, 1 => "17 by factors to 4: 12 2 1×3 / # 9 ?×4 / 1 ? 12"
  :beck, 1   => "32 by factors to 5: 4×1 6 ? 6 / 3×5 # ? 2 / 4×1 15 8 1×? / 3×? 4×2 ?×3 #"
}

test checksum {
  :spring => "49184403"
  :beck   => "b70198a2"
  :ford   => "b1db093e"
  :mill   => "106b0937"
  :pool   => "3f5af24e"
  :gorge  => "74bb503c"
}

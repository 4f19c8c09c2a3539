// How the page names cells, pairs and totals. The canvas and the screen reader's labels share
// these.
import ./rules/checking { Tally, tally, too_steep }
import ./rules/grid { Spot }
import ./rules/logbook { Line }
import ./rules/notebook { Notebook, Reading }
import ./rules/river { Pair }

pub const broken_link = "That link names no survey."

// As in "unaided" or "with 2 hints".
pub fn aid(hints: Int) -> Text {
  if hints == 0 { "unaided" } else { "with {hints.with_noun("hint", "hints")}" }
}

// As in "No. 7: in progress" or "Nos. 1 to 4: finished".
pub fn describe_line(line: Line) -> Text {
  numbers = if line.first == line.last {
    "No. {line.first}"
  } else {
    "Nos. {line.first} to {line.last}"
  }

  match line.standing {
    :in_progress => "{numbers}: in progress"
    :finished(some(hints)) => "{numbers}: finished {aid(hints)}"
    :finished(none) => "{numbers}: finished"
  }
}

pub fn row_letter(row: Int) -> Text { "{Char(u8('A' + row))}" }

pub fn cell_name(spot: Spot) -> Text { "{row_letter(spot.row)}{spot.column + 1}" }

pub fn pair(factors: Pair) -> Text { "{factors.depth}×{factors.speed}" }

// As in "2–4", or just "3".
pub fn depth_span(pairs: [Pair]) -> Text {
  depths = pairs.map(factors => factors.depth).sorted()
  (least, most) = (depths[0], depths[depths.size - 1])
  if least == most { "{least}" } else { "{least}–{most}" }
}

// As in "1, 2 or 3".
pub fn series(items: [Text], last_word: Str) -> Text {
  if items.size < 2 { return items.join("") }
  "{items[..items.size - 1].join(", ")} {last_word} {items[items.size - 1]}"
}

// What a gauge says under its total.
pub fn verdict(count: Tally, flow: Int) -> Text {
  match count.balance {
    :open => "of {flow}"
    :exact => "exactly"
    :short => "too little"
    :over => "too much"
  }
}

pub fn describe_row(notebook: Notebook, row: Int) -> Text {
  count = tally(notebook, row)
  pause = if count.balance is :short | :over { "," } else { "" }
  "Row {row_letter(row)} carries {count.total}{pause} {verdict(count, notebook.survey.flow)}"
}

pub fn describe_cell(notebook: Notebook, spot: Spot) -> Text {
  if notebook.survey.clue(spot) == :boulder { return "{cell_name(spot)}: boulder" }
  reading = notebook.reading(spot)
  var facts = List<Text>()
  if reading.depth is some(depth) { facts.push("depth {depth}") }
  if reading.speed is some(speed) { facts.push("speed {speed}") }
  if reading.carried is some(carried) { facts.push("carries {carried}") }
  if notebook.entry(spot) is :pencil(marks) { facts.push("maybe {series(marks.map(pair), "or")}") }
  for other in too_steep(notebook, spot) { facts.push("too steep beside {cell_name(other)}") }
  if facts.is_empty() { facts.push("blank") }
  "{cell_name(spot)}: {facts.join(", ")}"
}

// As in "3×? = ?".
pub fn sum(reading: Reading) -> Text {
  "{figure(reading.depth)}×{figure(reading.speed)} = {figure(reading.carried)}"
}

fn figure(number: Int?) -> Text { number.map(known => "{known}") else "?" }

// As in "Row B: 9 + ? = 17". A row that can't add up gets "≠".
pub fn equation(notebook: Notebook, row: Int) -> Text {
  var terms = List<Text>()
  for column, clue in notebook.survey.clues[row] {
    if clue != :boulder {
      terms.push(figure(notebook.reading(Spot { row, column }).carried))
    }
  }

  sign = if tally(notebook, row).balance is :short | :over { "≠" } else { "=" }
  "Row {row_letter(row)}: {terms.join(" + ")} {sign} {notebook.survey.flow}"
}

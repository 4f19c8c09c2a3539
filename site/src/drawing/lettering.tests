import test_tabs { BrowserTab, css, open_tab, wait }
import ../playing { go_to, pick, press_keys, select }

with test_tabs, Lettering = Unheeded {}

data Word { text: Text, x: F64, y: F64 }

// What the next frames write on a canvas, in reading order.
fn words_on(canvas_id: Str) -> List<Word> {
  seen = Lettering.written.calls.size
  wait(50ms)
  var words = List<Word>()
  for call in Lettering.written.calls[seen..] {
    word = Word { text: call.args.text, x: call.args.x.round(), y: call.args.y.round() }
    if call.args.canvas_id == canvas_id and not words.has(word) { words.push(word) }
  }

  words.sorted_by(word => (word.y, word.x))
}

// A slash stands for a new line.
fn as_text(words: [Word]) -> Text {
  var text = ""
  for at, word in words {
    if at > 0 {
      text.add(if word.y == words[at - 1].y { " " } else { " / " })
    }

    text.add(word.text)
  }

  text
}

// The lettering in each square of the plan, with a margin of one square all round.
fn read_plan(tab: BrowserTab, rows: Int, columns: Int) -> List<Text> {
  words = words_on("plan")
  canvas = tab.bounding_box(css("#plan"))
  first = tab.bounding_box(css("#cell-A1"))
  List.filled_by(rows + 2, row => {
    squares = List.filled_by(columns + 2, column => {
      left = first.x - canvas.x + F64(column - 1) * first.width
      top = first.y - canvas.y + F64(row - 1) * first.height
      as_text(
        words.filter(
          word => left <= word.x < left + first.width and top <= word.y < top + first.height
        )
      )
    })

    Text(squares.join(" | ").trim())
  })
}

// The lettering under each cell of a row of the Spring. With its banks, it's five cells wide.
fn read_section(tab: BrowserTab) -> List<Text> {
  words = words_on("section")
  width = tab.bounding_box(css("#section")).width / 5.0
  [1.0, 2.0, 3.0].map(column => as_text(words.filter(word => (word.x / width).floor() == column)))
}

test "the plan shows the flow, every kind of scrap and each row's total, in their places" {
  tab = open_tab("/")
  go_to(tab, "beck")
  expect read_plan(tab, 4, 4)[1..] == [
    "A | 4 / 4 × 1 | 6 / × | × | 6 / × | 16 / of 32",
    "B | 15 / 3 × 5 |  | × | 2 / × | 17 / of 32",
    "C | 4 / 4 × 1 | 15 / × | 8 / × | 1 × | 27 / of 32",
    "D | 3 × | 8 / 4 × 2 | × 3 |  | 8 / of 32",
    "| 1 | 2 | 3 | 4 |",
  ]
  expect words_on("plan")[0].text == "Every row carries 32"
}

// Leaves the Spring with every kind of entry, and a row that's exact, one short and one over.
fn scribble(tab: BrowserTab) {
  select(tab, "A1")
  press_keys(tab, "4 3 right 2 down right 1 down left 2 3 right p 3 4 4 3 p")
}

test "the plan shows the player's ink, depths and pencil marks, and what they add up to" {
  tab = open_tab("/")
  scribble(tab)
  expect read_plan(tab, 3, 3) == [
    "|  | Every row carries 17 |  |",
    "A | 12 / 4 × 3 | 2 / 2 × | 3 / 1 × 3 | 17 / exactly",
    "B |  | 9 / × | 4 / 1 × 4 | 13 / too little",
    "C | 1 / × | 6 / 2 × 3 | 12 / 3×4  4×3 | 19 / too much",
    "| 1 | 2 | 3 |",
  ]
}

test "up to six pencil marks are listed under their scrap, and more are summed up" {
  tab = open_tab("/")
  select(tab, "B3")
  press_keys(tab, "p 2 3 down left 2 1 2 2 2 3 2 4 3 1 3 2")
  expect read_plan(tab, 3, 3)[2..4] == [
    "B |  | 9 / × | × 4 / 2×4  3×4 | 9 / of 17",
    "C | 1 / × | 2×1  2×2 / 2×3  2×4 / 3×1  3×2 | 12 / × | 13 / of 17",
  ]
  press_keys(tab, "4 1")
  expect read_plan(tab, 3, 3)[3] == "C | 1 / × | 7 pairs / 2–4 deep | 12 / × | 13 / of 17"
}

test "the cross section has each cell's figures, and a scale where the depth isn't known" {
  tab = open_tab("/")
  expect read_section(tab) == ["", "1 / 2 / ? / 3 / 4 / ?×? = 9", "1 / 2 / ? / 3 / 4 / ?×4 = ?"]
  scribble(tab)
  select(tab, "A1")
  expect read_section(tab) == ["4×3 = 12", "2×? = 2", "1×3 = 3"]
}

// Whether a line across the middle of the word meets both light and dark.
fn stands_out(tab: BrowserTab, word: Word) -> Bool {
  colors = List.filled_by(21, at => tab.color_at(css("#plan"), word.x + F64(at - 10), word.y))

  // Where this canvas is clear, the pale stream shows through.
  shades = colors.map(color => if color.a < 128 { 180 } else { color.g }).sorted()
  shades[shades.size - 1] - shades[0] > 60
}

test "each number on the plan shows in its pixels, on deep water as on shallow" {
  tab = open_tab("/")
  pick(tab, "A1", 4, 3)
  pick(tab, "B3", 1, 4)
  figures = words_on("plan").filter(word => word.text.to_int() is not none)
  expect figures.size == 19
  expect figures.filter(word => not stands_out(tab, word)) == []
}

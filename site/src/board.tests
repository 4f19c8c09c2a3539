import test_tabs { BrowserTab, TestColor, css, open_tab, wait }
import ./playing { cell, gauges, pick }

with test_tabs

test "the first survey shows its scraps, and each row's total so far" {
  tab = open_tab("/")
  expect cell(tab, "A1") == "carries 12"
  expect cell(tab, "A3") == "depth 1, speed 3, carries 3"
  expect cell(tab, "B1") == "boulder"
  expect cell(tab, "B3") == "speed 4"
  expect cell(tab, "C2") == "blank"
  expect gauges(tab)
    == ["Row A carries 17 exactly", "Row B carries 9 of 17", "Row C carries 13 of 17"]
}

// Reads the plan of the Spring at some points, which are in hundredths of a cell from A1's corner.
fn colors(tab: BrowserTab, points: [(Int, Int)]) -> List<TestColor> {
  wait(50ms)
  canvas = tab.bounding_box(css("#plan"))
  cells = tab.bounding_box(css("#cells"))
  unit = cells.width / 300.0
  points.map(
    ((x, y)) => tab.color_at(
      css("#plan"),
      cells.x - canvas.x + F64(x) * unit,
      cells.y - canvas.y + F64(y) * unit,
    )
  )
}

const red = TestColor { r: 214, g: 58, b: 38, a: 255 }
const green = TestColor { r: 29, g: 107, b: 69, a: 255 }
const cream = TestColor { r: 255, g: 250, b: 240, a: 255 }

test "deeper water is painted darker, whatever its speed" {
  tab = open_tab("/")
  pick(tab, "A1", 4, 3)
  pick(tab, "A2", 2, 1)
  shades = colors(tab, [(50, 91), (150, 91), (250, 91)]).map(color => color.g)
  expect shades[0] < shades[1] < shades[2]
}

test "each gauge has its own row's color, and a crack lies between the cells that clash" {
  tab = open_tab("/")
  pick(tab, "B2", 3, 3)
  pick(tab, "C2", 1, 1)
  expect colors(tab, [(321, 35), (321, 135), (321, 235)]) == [green, cream, red]
  sides = colors(tab, [(150, 100), (200, 150), (150, 200)])
  expect sides.map(color => color == red) == [false, false, true]
}

test "a row that falls short is red too, and a crack can lie along the stream" {
  tab = open_tab("/")
  pick(tab, "B2", 3, 3)
  pick(tab, "B3", 1, 4)
  expect colors(tab, [(321, 35), (321, 135), (321, 235)]) == [green, red, cream]
  sides = colors(tab, [(200, 126), (200, 174), (176, 150), (250, 100)])
  expect sides.map(color => color == red) == [true, true, false, false]
}

test "a gauge's bar is filled by its row's share of the flow" {
  tab = open_tab("/")

  // Each bar runs from 326 to 370. Row B has 9 of 17, and row C has 13.
  along_bars = colors(tab, [(346, 172), (355, 172), (356, 272), (365, 272)])
  expect along_bars.map(color => color.g < 100) == [true, false, true, false]
}

test "a depth's scrap is yellow and a speed's is pink, as in the table" {
  tab = open_tab("/")
  yellow = TestColor { r: 255, g: 224, b: 138, a: 255 }
  pink = TestColor { r: 255, g: 201, b: 194, a: 255 }
  expect colors(tab, [(226, 58), (274, 58), (250, 19)]) == [yellow, pink, cream]
}

// Which points of a small lattice are inked, around one of C2's two factors.
fn digit_shape(tab: BrowserTab, x: Int) -> List<Bool> {
  lattice = List.filled_by(30, at => (x - 6 + at % 5 * 3, 262 + at / 5 * 3))
  colors(tab, lattice).map(color => color.g < 52)
}

test "the depth is written on the left, and the speed on the right" {
  tab = open_tab("/")
  var lefts = List<List<Bool>>(), rights = List<List<Bool>>()
  for (depth, speed) in [(2, 1), (2, 4), (1, 4)] {
    pick(tab, "C2", depth, speed)
    lefts.push(digit_shape(tab, 126))
    rights.push(digit_shape(tab, 174))
  }

  expect lefts[0] == lefts[1] and lefts[1] != lefts[2]
  expect rights[0] != rights[1]
}

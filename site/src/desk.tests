import test_tabs { BrowserTab, css, open_tab, wait }
import ./playing {
  cell, gauges, lost_scrap, nearly_pencil, pair_button, pick, press_keys, said, select,
}

with test_tabs

test "picking a pair fills the cell and moves its row's gauge" {
  tab = open_tab("/")
  pick(tab, "B3", 1, 4)
  expect cell(tab, "B3") == "depth 1, speed 4, carries 4"
  expect gauges(tab)[1] == "Row B carries 13, too little"
  expect said(tab) == "Row B carries 13, which is 4 short of 17."
  pick(tab, "B3", 2, 4)
  expect gauges(tab)[1] == "Row B carries 17 exactly"
  expect said(tab) == "Depth 2 × speed 4 carries 8. 6 cells to go."
  pick(tab, "C2", 2, 3)
  expect gauges(tab)[2] == "Row C carries 19, too much"
  expect said(tab) == "Row C carries 19, which is 2 more than 17."
}

test "the notebook says what each kind of scrap leaves to work out" {
  tab = open_tab("/")
  for (name, words) in [
    ("B1", "A boulder carries nothing, so the rest of its row takes the whole flow."),
    ("A3", "The dipper measured all of this: depth 1 × speed 3 carries 3."),
    (
      "A1",
      "This cell carries 12. Which depth × speed makes 12? Its depth has to be within 1 of each neighbor’s.",
    ),
    ("B3", "This cell’s speed is 4. Which depth suits its neighbors, and makes its row add up?"),
    ("C2", lost_scrap),
  ] {
    select(tab, name)
    expect said(tab) == words
  }

  tab.visit("/?reach=spring&survey=2")
  select(tab, "A1")
  expect said(tab) == "This cell is 2 deep. Which speed makes its row add up?"
}

test "the table only offers pairs that fit the scrap" {
  tab = open_tab("/")
  select(tab, "A1")
  expect tab.texts(css(".pair:enabled")) == ["12", "12"]
  select(tab, "B3")
  expect tab.texts(css(".pair:enabled")) == ["4", "8", "12", "16"]
  select(tab, "C2")
  expect tab.count(css(".pair:enabled")) == 16
  for fixed in ["A3", "B1"] {
    select(tab, fixed)
    expect tab.count(css(".pairs button:enabled")) == 0
  }
}

test "a step that's too steep is marked on both sides, until it's erased" {
  tab = open_tab("/")
  pick(tab, "A2", 2, 1)
  pick(tab, "A1", 4, 3)
  expect cell(tab, "A1") == "depth 4, speed 3, carries 12, too steep beside A2"
  expect cell(tab, "A2") == "depth 2, speed 1, carries 2, too steep beside A1"
  expect said(tab) == "A1 and A2 are neighbors, so their depths can differ by at most 1."
  tab.click("Erase")
  expect cell(tab, "A1") == "carries 12"
  expect cell(tab, "A2") == "depth 2, speed 1, carries 2"
}

test "pencil marks are toggled, and never count toward a row" {
  tab = open_tab("/")
  select(tab, "C2")
  tab.right_click(pair_button(4, 1))
  tab.click("Pencil")
  tab.click(pair_button(2, 2))
  expect cell(tab, "C2") == "maybe 2×2 or 4×1"
  tab.click(pair_button(4, 1))
  expect cell(tab, "C2") == "maybe 2×2"
  expect gauges(tab)[2] == "Row C carries 13 of 17"
  tab.click("Ink")
  tab.click(pair_button(2, 2))
  expect gauges(tab)[2] == "Row C carries 17 exactly"
}

test "a right click turns ink into a maybe, and a move after Undo leaves nothing to redo" {
  tab = open_tab("/")
  pick(tab, "C2", 2, 2)
  tab.right_click(pair_button(1, 4))
  expect cell(tab, "C2") == "maybe 1×4 or 2×2" and gauges(tab)[2] == "Row C carries 13 of 17"
  tab.click("Undo")
  expect cell(tab, "C2") == "depth 2, speed 2, carries 4"
  expect gauges(tab)[2] == "Row C carries 17 exactly" and tab.is_enabled("Redo")
  tab.click("Only the depth, 3")
  expect cell(tab, "C2") == "depth 3" and tab.is_disabled("Redo")
}

test "Undo and Redo go a step at a time, and a double click is one step" {
  tab = open_tab("/")
  select(tab, "A1")
  tab.click("Only the depth, 3")
  tab.double_click(pair_button(3, 4))
  tab.click("Undo")
  expect cell(tab, "A1") == "depth 3, carries 12"
  tab.click("Undo")
  expect cell(tab, "A1") == "carries 12" and tab.is_disabled("Undo")
  tab.click("Redo")
  tab.click("Redo")
  expect cell(tab, "A1") == "depth 3, speed 4, carries 12" and tab.is_disabled("Redo")
}

test "in Pencil, a double click on a pair pencils it in or out, as one move" {
  tab = open_tab("/")
  tab.set_frame_rate(1)
  select(tab, "A1")
  tab.click("Pencil")
  tab.double_click(pair_button(3, 4))
  expect cell(tab, "A1") == "carries 12, maybe 3×4"
  wait(1s)
  tab.double_click(pair_button(3, 4))
  expect cell(tab, "A1") == "carries 12"
  tab.click("Undo")
  expect cell(tab, "A1") == "carries 12, maybe 3×4"
}

test "a double click on Undo or Redo takes two steps" {
  tab = open_tab("/")
  for speed in 1..=4 { pick(tab, "C2", 1, speed) }
  tab.double_click("Undo")
  expect cell(tab, "C2") == "depth 1, speed 2, carries 2"
  tab.double_click("Redo")
  expect cell(tab, "C2") == "depth 1, speed 4, carries 4"
}

test "the table has depths down its side, speeds along its top, and their products between" {
  tab = open_tab("/")
  expect tab.texts(css(".pairs > *")).chunks(5).map(row => row.join(" "))
    == ["× 1 2 3 4", "1 1 2 3 4", "2 2 4 6 8", "3 3 6 9 12", "4 4 8 12 16"]
  button = tab.bounding_box(pair_button(2, 3))
  expect button.y == tab.bounding_box("Only the depth, 2").y
  expect button.x == tab.bounding_box(css(".pairs .speed", text: "3")).x
}

test "a double click on a tool does what one click does, unless it's Undo or Redo" {
  set_time_limit(120s)
  keys = each("3", "h", "4 h")  // The last tool is then Hint, Write it in or Rub it out.
  (once, twice) = (open_tab("/"), open_tab("/", browser: "other"))
  begin_with(once, keys)
  for tool in once.texts(css(".tools button:enabled")) {
    if tool is "Undo" | "Redo" { continue }
    begin_with(once, keys)
    once.click(tool)
    begin_with(twice, keys)
    twice.double_click(tool)
    expect (tool, twice.screen()) == (tool, once.screen())
  }
}

test "a double click anywhere in the table makes the one move that a click makes" {
  set_time_limit(120s)
  tab = open_tab("/")
  tab.set_frame_rate(1)
  select(tab, "C2")
  press_keys(tab, each("p 2 2 3 1", "p 2 2 3 1 p"))  // Either pen, over two pencil marks.
  before = cell(tab, "C2")
  for place in 6..=25 {
    button = css(".pairs button:enabled:nth-child({place})")
    if tab.count(button) == 0 { continue }
    tab.click(button)
    once = cell(tab, "C2")
    tab.press("ctrl+z")
    tab.double_click(button)
    expect (place, cell(tab, "C2")) == (place, once) and once != before
    tab.press("ctrl+z")
    expect (place, cell(tab, "C2")) == (place, before)
  }
}

fn begin_with(tab: BrowserTab, keys: Str) {
  tab.reload()
  for name in ["B2", "A1"] {
    select(tab, name)
    tab.press("backspace")
  }

  press_keys(tab, keys)
}

const only_ink = "Every cell has one pair, but only ink finishes a survey."

test "the answer in pencil doesn't finish the survey, but one press inks it in" {
  tab = open_tab("/")
  nearly_pencil(tab)
  press_keys(tab, "3 4")
  expect not tab.is_visible("The Spring is surveyed")
  expect gauges(tab)[1] == "Row B carries 9 of 17"
  expect said(tab) == only_ink
  tab.click("Ink them in")
  expect tab.is_visible("The Spring is surveyed")
}

fn is_ink_offered(tab: BrowserTab) -> Bool {
  is_offered = tab.is_visible("Ink them in")
  expect (said(tab) == only_ink) == is_offered
  is_offered
}

fn own_cells(tab: BrowserTab) -> List<Text> {
  ["A1", "A2", "B2", "B3", "C1", "C2", "C3"].map(name => cell(tab, name))
}

test "wrong marks get the same offer, and one Undo takes back their inking" {
  tab = open_tab("/")
  nearly_pencil(tab)
  press_keys(tab, "4 3 p")
  pick(tab, "A1", 3, 4)
  expect is_ink_offered(tab)
  tab.click("Ink them in")
  expect own_cells(tab) == [
    "depth 3, speed 4, carries 12",
    "depth 2, speed 1, carries 2",
    "depth 3, speed 3, carries 9",
    "depth 2, speed 4, carries 8, too steep beside C3",
    "depth 1, speed 1, carries 1",
    "depth 2, speed 2, carries 4, too steep beside C3",
    "depth 4, speed 3, carries 12, too steep beside B3, too steep beside C2",
  ]
  expect not tab.is_visible("The Spring is surveyed") and not is_ink_offered(tab)
  tab.click("Undo")
  expect own_cells(tab) == [
    "depth 3, speed 4, carries 12",
    "carries 2, maybe 2×1",
    "carries 9, maybe 3×3",
    "speed 4, maybe 2×4",
    "carries 1, maybe 1×1",
    "maybe 2×2",
    "carries 12, maybe 4×3",
  ]
  expect is_ink_offered(tab)
}

test "ink isn't offered while a cell is blank, or has two marks or a lone depth" {
  tab = open_tab("/")
  nearly_pencil(tab)
  expect not is_ink_offered(tab)
  press_keys(tab, "3 4 4 3")
  expect not is_ink_offered(tab)
  press_keys(tab, "4 3")
  expect is_ink_offered(tab)
  press_keys(tab, "left p 2")
  expect cell(tab, "C2") == "depth 2" and not is_ink_offered(tab)
}

test "a hint, a refusal, half a mark or a complaint is said first, and the button stays" {
  tab = open_tab("/")
  nearly_pencil(tab)
  press_keys(tab, "3 4")
  for (keys, words) in [
    ("h", "Your notes allow"),
    ("down down right right 9", "In this reach"),
    ("3", "Pencilling in depth 3"),
    ("left p 1 1", "Row C carries 14"),
  ] {
    press_keys(tab, keys)
    expect said(tab).starts_with(words) and tab.is_visible("Ink them in")
  }
}

test "the offer doesn't move the table, and can be taken by the keyboard" {
  tab = open_tab("/")
  (width, height) = each((1280, 800), (390, 800))
  tab.resize(width, height)
  nearly_pencil(tab)
  before = tab.bounding_box(css(".pairs"))
  press_keys(tab, "4 3 tab")
  expect tab.is_focused("Ink them in") and tab.bounding_box(css(".pairs")) == before
  tab.press("enter")
  expect cell(tab, "A2") == "depth 2, speed 1, carries 2" and tab.is_focused(css("#cell-C3"))
}

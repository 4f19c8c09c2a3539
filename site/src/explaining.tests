import test_tabs { css, open_tab }
import ./playing { cell, pick, said, select }
import ./rules/hint { find_hint }
import ./rules/notebook { Entry }
import ./rules/samples { at, brook_puzzle, brook_survey, pair }

test "the brook's hints give its reasoning, easiest first" {
  var notebook = Notebook(brook_survey()), told = List<Text>()
  while find_hint(brook_puzzle(), notebook) is some(hint) {
    told.push("{cell_name(hint.spot())}: {explain(hint, notebook)}")
    notebook.write(hint.spot(), hint.entry())
  }

  expect told == [
    "A2: With factors up to 4, 6 can only be 2×3 or 3×2. Next to it, A1 is 1 deep. So it’s 2×3.",
    "A3: This scrap was lost. Next to it, A2 is 2 deep. The rest of the row leaves 12 for this cell. So it’s 3×4.",
    "B1: This cell is 2 deep. This cell has to share 20 with B3. So it’s 2×4.",
    "B3: This cell’s speed is 3. The rest of the row leaves 12 for this cell. So it’s 4×3.",
  ]
}

fn hint_after(entry: Entry) -> Text {
  var notebook = Notebook(brook_survey())
  notebook.write(at(0, 1), entry)
  find_hint(brook_puzzle(), notebook).map(hint => explain(hint, notebook)) else "There's no hint."
}

test "a hint starts from the player's own notes" {
  expect hint_after(:depth(2)) == "Your notes allow 2×3."
  expect hint_after(:pencil([pair(2, 3), pair(3, 2)]))
    == "Your notes allow 2×3 or 3×2. Next to it, A1 is 1 deep. So it’s 2×3."
  expect hint_after(:pencil([pair(3, 2)]))
    == "The dipper has been down to look, and the right pair isn’t among these pencil marks."
}

test "a product that only pencil marks give is named, since the gauge doesn't count it" {
  var notebook = Notebook(brook_survey())
  notebook.write(at(1, 2), :pencil([pair(4, 3)]))
  step = Step { spot: at(1, 0), before: [], reasons: [:row_total(8, [])], after: [pair(2, 4)] }
  expect about_row(step, notebook)
    == "B3 will carry 12. The rest of the row leaves 8 for this cell."
}

test "a neighbor's depths are only given as a range if none is missing" {
  expect depths_of([pair(2, 6), pair(3, 4), pair(4, 3)]) == "2–4"
  expect depths_of([pair(1, 6), pair(2, 3), pair(6, 1)]) == "1, 2 or 6"
}

test "a hint selects its cell, and only writes when it's asked to" with test_tabs {
  tab = open_tab("/")
  select(tab, "A1")
  tab.click("Hint")
  expect tab.texts(css(".advice h2")) == ["B2"]
  expect said(tab) == "With factors up to 4, 9 can only be 3×3."
  expect cell(tab, "B2") == "carries 9"
  tab.click("Write it in")
  expect cell(tab, "B2") == "depth 3, speed 3, carries 9"
  tab.click("Hint")
  select(tab, "C2")
  expect not tab.is_visible("Write it in")
}

test "a hint points out a mistake, and can rub it out" with test_tabs {
  tab = open_tab("/")
  pick(tab, "C3", 4, 3)
  select(tab, "A1")
  tab.press("h")
  expect tab.is_focused(css("#cell-C3"))
  expect said(tab).ends_with("what’s written here isn’t right.")
  tab.click("Rub it out")
  expect cell(tab, "C3") == "carries 12"
}

test "a double click on Hint points out a mistake, and leaves it there to be seen" with test_tabs {
  tab = open_tab("/")
  pick(tab, "C3", 4, 3)
  tab.double_click("Hint")
  expect cell(tab, "C3") == "depth 4, speed 3, carries 12"
  expect said(tab).ends_with("what’s written here isn’t right.")
}

import test_tabs { BrowserTab, css, open_blank_tab, open_tab }
import ./playing {
  cell, dropped, finish, first_work, gauges, go_to, miss_the_work_of, pick, press_keys, said,
  select, title,
}
import ./rules/grid { spots }
import ./rules/notebook { Notebook }
import ./rules/setter { set_puzzle }
import ./wording { cell_name, describe_cell }

with test_tabs

test "work is kept through a reload, and through a trip to another reach" {
  set_time_limit(120s)
  tab = open_tab("/")
  pick(tab, "A1", 3, 4)
  go_to(tab, "ford")
  expect tab.is_disabled("Undo")
  tab.reload()
  expect tab.is_visible("Mossy Ford, no. 1")
  expect tab.count(css("#cells button")) == 20 and gauges(tab).size == 5
  go_to(tab, "spring")
  expect cell(tab, "A1") == "depth 3, speed 4, carries 12"
}

test "a hint doesn't follow the player to another reach" {
  set_time_limit(120s)
  tab = open_tab("/")
  tab.click("Hint")
  expect tab.is_visible("Write it in")
  go_to(tab, "beck")
  expect tab.is_visible("Hint")
}

test "the pen, the selection and Undo start afresh in each survey, even by Back" {
  tab = open_tab("/")
  tab.click("Pencil")
  pick(tab, "A1", 3, 4)
  expect pen(tab) == ["Pencil"]
  go_to(tab, "beck")
  expect pen(tab) == ["Ink"]
  tab.back()
  expect pen(tab) == ["Ink"] and tab.texts(css(".advice h2")) == ["B2"]
  expect cell(tab, "A1") == "carries 12, maybe 3×4" and tab.is_disabled("Undo")
}

fn pen(tab: BrowserTab) -> List<Text> { tab.texts(css(".tools [aria-pressed=true]")) }

test "one stray press on Start over loses nothing" {
  set_time_limit(120s)
  tab = open_tab("/")
  pick(tab, "A1", 3, 4)
  tab.click("Start over")
  if each(false, true) { tab.click("Cancel") }
  tab.reload()
  expect cell(tab, "A1") == "depth 3, speed 4, carries 12"
}

test "starting over can be undone" {
  set_time_limit(120s)
  tab = open_tab("/")
  pick(tab, "A1", 3, 4)
  tab.click("Start over")
  tab.click("Rub it all out")
  expect cell(tab, "A1") == "carries 12"
  go_to(tab, "spring")
  tab.click("Undo")
  expect cell(tab, "A1") == "depth 3, speed 4, carries 12"
}

test "a yes to starting over doesn't wipe what another tab has written meanwhile" {
  set_time_limit(120s)
  (asking, other) = (open_tab("/"), open_tab("/"))
  pick(asking, "A1", 3, 4)
  asking.click("Start over")
  pick(other, "A2", 2, 1)
  asking.click("Rub it all out")
  expect cell(asking, "A2") == "depth 2, speed 1, carries 2"
  expect said(asking) == dropped
}

test "a yes to starting over doesn't wipe a survey that another tab has gone to meanwhile" {
  set_time_limit(120s)
  (asking, other) = (open_tab("/"), open_tab("/"))
  pick(asking, "A1", 3, 4)
  asking.click("Start over")
  go_to(other, "beck")
  pick(other, "A2", 3, 2)
  asking.click("Rub it all out")
  expect cell(asking, "A1") == "carries 12" and said(asking) != dropped
  other.reload()
  expect cell(other, "A2") == "depth 3, speed 2, carries 6"
}

test "two tabs share one notebook, and neither can undo the other's work" {
  set_time_limit(120s)
  first = open_tab("/")
  second = open_tab("/")
  pick(first, "A1", 3, 4)
  pick(second, "A2", 2, 1)
  expect cell(second, "A1") == "depth 3, speed 4, carries 12"
  expect cell(first, "A2") == "depth 2, speed 1, carries 2"
  expect first.is_disabled("Undo")

  go_to(first, "gorge")
  select(first, "G6")
  go_to(second, "beck")
  expect title(first) == "The Gorge, no. 1" and first.texts(css(".advice h2")) == ["G6"]
}

test "a tab that's behind doesn't wipe the cells that another has filled" {
  set_time_limit(120s)
  (behind, ahead) = (open_tab("/"), open_tab("/", browser: "ahead"))
  select(behind, "A2")
  pick(ahead, "A1", 3, 4)
  miss_the_work_of(ahead, behind)
  behind.press("2")
  expect cell(behind, "A2") == "carries 2" and behind.is_disabled("Undo")

  // That key only brought it up to date.
  select(behind, "A2")
  behind.press("2")
  behind.reload()
  expect cell(behind, "A1") == "depth 3, speed 4, carries 12"
  expect cell(behind, "A2") == "depth 2, carries 2"
}

test "the rest of a pair whose first digit was dropped doesn't spoil another tab's entry" {
  set_time_limit(120s)
  (behind, ahead) = (open_tab("/"), open_tab("/", browser: "ahead"))
  select(behind, "C2")
  pick(ahead, "C2", 2, 2)
  miss_the_work_of(ahead, behind)
  press_keys(behind, "1 4")
  expect cell(behind, "C2") == "depth 2, speed 2, carries 4"
  expect behind.stored(:unsent, first_work) == ahead.stored(:unsent, first_work)
  expect said(behind) == dropped
  select(behind, "C2")
  press_keys(behind, "1 4")
  expect cell(behind, "C2") == "depth 1, speed 4, carries 4"
}

test "a tab that's behind can't reopen a survey that another has finished" {
  set_time_limit(120s)
  (behind, ahead) = (open_tab("/"), open_tab("/", browser: "ahead"))
  select(behind, "A2")
  finish(ahead)
  if each(false, true) { ahead.click("Another survey here") }
  miss_the_work_of(ahead, behind)
  behind.press("2")
  expect ahead.stored(:unsent, first_work) is not none
  expect behind.stored(:unsent, first_work) == ahead.stored(:unsent, first_work)
}

// A test can't kill the browser, so this takes away what that can: the last minute of plain saves.
test "work outlasts a crash" {
  set_time_limit(120s)
  tab = open_tab("/")
  pick(tab, "A1", 3, 4)
  for name in tab.stored_keys(:local) { tab.store(:local, name, none, is_heard: false) }
  tab.reload()
  expect cell(tab, "A1") == "depth 3, speed 4, carries 12"
}

test "a damaged save gives a fresh start" {
  set_time_limit(120s)
  tab = open_tab("/")
  pick(tab, "A1", 3, 4)
  tab.store(:unsent, first_work, "soggy")
  tab.store(:unsent, "journal", "soggy")
  tab.store(:local, "bookmarks", "soggy")
  tab.reload()
  expect cell(tab, "A1") == "carries 12"
}

test "the game goes on when nothing can be saved" {
  set_time_limit(120s)
  tab = open_tab("/")
  tab.set_storage_full(true)
  pick(tab, "A1", 3, 4)
  pick(tab, "A2", 2, 1)
  expect cell(tab, "A1") == "depth 3, speed 4, carries 12"
  expect cell(tab, "A2") == "depth 2, speed 1, carries 2"
  expect tab.is_visible("Your changes couldn't be saved on this device.")
  go_to(tab, "beck")
  go_to(tab, "spring")
  expect cell(tab, "A1") == "depth 3, speed 4, carries 12"

  tab.set_storage_full(false)
  pick(tab, "B2", 3, 3)
  tab.reload()
  expect cell(tab, "A1") == "depth 3, speed 4, carries 12"
}

// The puzzles are pinned in setter.tests, which doesn't run the page's JavaScript.
test "the browser sets the puzzles that are pinned" {
  set_time_limit(120s)
  tab = open_tab("/")
  for reach in Reach.all {
    go_to(tab, reach.name)
    pinned = Notebook(set_puzzle(reach, 1).survey)
    for spot in spots(pinned.survey.clues) {
      expect tab.name_of(css("#cell-{cell_name(spot)}")) == describe_cell(pinned, spot)
    }
  }
}

const first_edition_save =
  `{"reach":"gorge","reaches":[["spring",{"number":3,"entries":[],"is_finished":false}],`
    + `["gorge",{"number":1,"is_finished":false,"entries":[`
    + `[{"row":1,"column":4},{"ink":{"depth":5,"speed":5}}],[{"row":2,"column":2},{"depth":6}],`
    + `[{"row":4,"column":5},{"pencil":[{"depth":6,"speed":7},{"depth":7,"speed":6}]}]]}]]}`

test "a save from the first edition opens with all its work" {
  set_time_limit(120s)
  tab = open_blank_tab()
  tab.store(:local, "journal", first_edition_save)
  tab.visit("/")
  expect cell(tab, "B5") == "depth 5, speed 5, carries 25"
  expect cell(tab, "C3") == "depth 6"
  expect cell(tab, "E6") == "carries 42, maybe 6×7 or 7×6"
  tab.click("The Gorge, no. 1")
  expect tab.texts(css(".badge")) == ["2 finished"]
}

test "new work is added to a first-edition save, and what's erased from one stays erased" {
  set_time_limit(120s)
  tab = open_blank_tab()
  tab.store(:local, "journal", first_edition_save)
  tab.visit("/")
  pick(tab, "C3", 6, 4)
  select(tab, "B5")
  tab.click("Erase")
  tab.reload()
  expect cell(tab, "B5") == "carries 25"
  expect cell(tab, "C3") == "depth 6, speed 4, carries 24"
  expect cell(tab, "E6") == "carries 42, maybe 6×7 or 7×6"
  go_to(tab, "spring")
  expect tab.is_visible("The Spring, no. 3")
}

test "a hint is dropped when a first-edition tab that's still open changes the survey" {
  set_time_limit(120s)
  tab = open_tab("/")
  tab.click("Hint")
  written = `[{"row":0,"column":1},{"depth":2}]`
  tab.store(:local, "journal", `{"reaches":[["spring",{"entries":[` + written + "]}]]}")
  expect cell(tab, "A2") == "depth 2, carries 2" and tab.is_visible("Hint")
}

test "each reach says how large and how hard it is" {
  tab = open_tab("/")
  tab.click(css("#reach"))
  expect tab.texts(css("dialog li")) == [
    "The Spring 3 rows of 3, factors to 4 A trickle to learn in. Logbook",
    "Alder Beck 4 rows of 4, factors to 5 Each row gives up one secret at a time. Logbook",
    "Mossy Ford 5 rows of 4, factors to 6 Two cells may have to be worked out together. Logbook",
    "Mill Race 5 rows of 5, factors to 6 Wider water, and more of it lost. Logbook",
    "Otter Pool 6 rows of 5, factors to 8 Deep water, with more ways to factor. Logbook",
    "The Gorge 7 rows of 6, factors to 8 Up to three unknowns in a row at once. Logbook",
  ]
}

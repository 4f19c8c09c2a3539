// Saves from the editions before the logbook. Those that are written out pin what those editions
// wrote, so leave them as they are.
import test_tabs { TabStorageArea, css, open_blank_tab, open_tab }
import ./playing {
  aid, badges, cell, dropped, finish, go_to, ink, logbook_lines, open_line, open_number, pick, said,
  select, title,
}
import ./saving { OlderSurvey, load_save, older_save }

with test_tabs

// The Spring is at no. 3. The Gorge's no. 1 is on show, with ink, a lone depth and pencil marks.
const first_edition_save =
  `{"reach":"gorge","reaches":[["spring",{"number":3,"entries":[],"is_finished":false}],`
    + `["gorge",{"number":1,"is_finished":false,"entries":[`
    + `[{"row":1,"column":4},{"ink":{"depth":5,"speed":5}}],[{"row":2,"column":2},{"depth":6}],`
    + `[{"row":4,"column":5},{"pencil":[{"depth":6,"speed":7},{"depth":7,"speed":6}]}]]}]]}`

test "a save from the first edition opens with all its work" {
  tab = open_blank_tab()
  tab.store(:local, "journal", first_edition_save)
  tab.visit("/")
  expect cell(tab, "B5") == "depth 5, speed 5, carries 25"
  expect cell(tab, "C3") == "depth 6"
  expect cell(tab, "E6") == "carries 42, maybe 6×7 or 7×6"
  tab.click("The Gorge, no. 1")
  expect tab.texts(css(".badge")) == ["2 finished"]
}

test "new work is added to a first-edition save, and what's erased from one stays erased" {
  tab = open_blank_tab()
  tab.store(:local, "journal", first_edition_save)
  tab.visit("/")
  pick(tab, "C3", 6, 4)
  select(tab, "B5")
  tab.click("Erase")
  tab.reload()
  expect cell(tab, "B5") == "carries 25"
  expect cell(tab, "C3") == "depth 6, speed 4, carries 24"
  expect cell(tab, "E6") == "carries 42, maybe 6×7 or 7×6"
  go_to(tab, "spring")
  expect tab.is_visible("The Spring, no. 3")
}

test "a hint is dropped when a first-edition tab that's still open changes the survey" {
  tab = open_tab("/")
  tab.click("Hint")
  save = `{"reaches":[["spring",{"entries":[[{"row":0,"column":1},{"depth":2}]]}]]}`
  tab.store(:local, "journal", save)
  expect cell(tab, "A2") == "depth 2, carries 2" and tab.is_visible("Hint")
}

// The Spring's no. 5 is on show, with 2×2 in A2.
const fifth_begun = `{"reach":"spring","reaches":[["spring",{"number":5,"entries":[[{"row":0,"column":1},{"ink":{"depth":2,"speed":2}}]],"is_finished":false}]]}`

const rest_of_fifth = "A3 3×4, B1 1×1, B2 2×3, B3 3×3, C1 2×4, C3 2×1"

test "an older save opens with its work and its count, and its surveys read just finished" {
  set_time_limit(120s)
  tab = open_tab("/")
  tab.set_frame_rate(1)
  load_save(tab, fifth_begun)
  expect title(tab) == "The Spring, no. 5" and cell(tab, "A2") == "depth 2, speed 2, carries 4"
  expect badges(tab) == ["4 finished"]
  expect logbook_lines(tab) == ["Nos. 1 to 4: finished", "No. 5: in progress"]

  open_number(tab, 3)
  expect tab.is_visible("The Spring is surveyed") and aid(tab) == ""
  expect cell(tab, "A1") == "depth 3, speed 4, carries 12"
  tab.click("Another survey here")
  ink(tab, rest_of_fifth)
  expect tab.is_visible("The Spring is surveyed") and aid(tab) == ""
  expect logbook_lines(tab) == ["Nos. 1 to 5: finished"]
  open_line(tab, "Nos. 1 to 5: finished")
  expect title(tab) == "The Spring, no. 1"
  expect tab.stored(:unsent, "journal") == fifth_begun
}

test "a survey that an older save had written in has no count, even after a hint or starting over" {
  set_time_limit(120s)
  tab = open_tab("/")
  tab.set_frame_rate(1)
  load_save(tab, fifth_begun)
  tab.click("Start over")
  tab.click("Rub it all out")
  tab.reload()
  expect logbook_lines(tab) == ["Nos. 1 to 4: finished"]
  if each(false, true) { tab.click("Hint") }
  ink(tab, "A2 2×2, {rest_of_fifth}")
  expect aid(tab) == "" and logbook_lines(tab) == ["Nos. 1 to 5: finished"]
}

test "a survey that an older save left blank starts with no hints" {
  tab = open_tab("/")
  tab.set_frame_rate(1)
  load_save(tab, older_save([OlderSurvey { reach: "spring", number: "1000000000" }]))
  expect logbook_lines(tab) == ["Nos. 1 to 999999999: finished"]
  ink(tab, "A2 2×3, A3 1×2, B1 3×3, B2 3×1, B3 2×1, C3 3×2")
  expect logbook_lines(tab) == ["Nos. 1 to 999999999: finished", "No. 1000000000: finished unaided"]
}

test "an older save that was left on its finale opens there, and moves on" {
  tab = open_tab("/")
  load_save(tab, older_save([OlderSurvey { reach: "spring", is_finished: true }]))
  expect tab.is_visible("The Spring is surveyed") and logbook_lines(tab) == ["No. 1: finished"]
  go_to(tab, "spring")
  expect title(tab) == "The Spring, no. 2"
}

test "an older edition's tab that's still open can't change a finished record" {
  tab = open_tab("/")
  finish(tab)
  tab.store(:unsent, "journal", `{"reach":"spring","reaches":[["spring",{"number":3}]]}`)
  expect logbook_lines(tab) == ["No. 1: finished unaided", "No. 2: finished"]
  expect badges(tab) == ["2 finished"]
}

test "a tab that has missed an older edition's work drops its move, and hides none of it" {
  tab = open_tab("/?reach=spring&survey=5")
  tab.store(each(TabStorageArea.local, :unsent), "journal", fifth_begun, is_heard: false)
  ink(tab, "A3 3×4")
  expect said(tab) == dropped and cell(tab, "A2") == "depth 2, speed 2, carries 4"
}

const beck_begun = OlderSurvey { reach: "beck", ink: "A2 3×2" }

test "a reach whose number is out of range was never played, and the others keep their work" {
  set_time_limit(120s)
  tab = open_tab("/")
  number =
    each("-9223372036854775808", "0", "1000000001", "9223372036854775807", "9223372036854775808")
  for is_finished in [false, true] {
    spring = OlderSurvey { reach: "spring", number, ink: "A1 3×4", is_finished }
    load_save(tab, older_save([spring, beck_begun]))
    expect badges(tab) == []
    expect tab.is_visible("The Spring, no. 1") and cell(tab, "A1") == "carries 12"
    pick(tab, "A2", 2, 1)
    tab.reload()
    expect cell(tab, "A2") == "depth 2, speed 1, carries 2"
    go_to(tab, "beck")
    expect cell(tab, "A2") == "depth 3, speed 2, carries 6"
  }
}

test "the last number can be played, and the count stays after it" {
  tab = open_tab("/")
  spring = OlderSurvey { reach: "spring", number: "999999999", ink: "A1 3×4", is_finished: true }
  load_save(tab, older_save([spring, beck_begun]))
  go_to(tab, "beck")
  go_to(tab, "spring")
  expect tab.is_visible("The Spring, no. 1000000000") and badges(tab) == ["999999999 finished"]
  while not tab.is_visible("The Spring is surveyed") { tab.press("h") }
  expect badges(tab) == ["1000000000 finished"]
  tab.click("Another survey here")
  expect tab.is_visible("The Spring, no. 1") and badges(tab) == ["1000000000 finished"]
  expect tab.is_visible("The Spring is surveyed")
}

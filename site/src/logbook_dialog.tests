import test_tabs { css, open_tab, wait }
import ./playing {
  aid, badges, cell, finish, gauges, ink, logbook_lines, open_line, open_logbook, open_number, pick,
  press_keys, select, shown_lines, title,
}

with test_tabs

const refusal = "Surveys are numbered from 1 to 1,000,000,000."

test "any survey opens by its number, and each keeps its own work" {
  set_time_limit(120s)
  tab = open_tab("/")
  pick(tab, "A1", 3, 4)
  open_number(tab, 7)
  expect tab.is_disabled("Start over") and tab.address() == "/?reach=spring&survey=7"
  expect tab.has_text(css("figcaption"), "= 14")
  pick(tab, "A2", 3, 4)
  open_number(tab, 6)
  tab.reload()
  expect title(tab) == "The Spring, no. 6" and tab.has_text(css("figcaption"), "= 9")
  expect logbook_lines(tab) == ["No. 1: in progress", "No. 7: in progress"]
  expect logbook_lines(tab, reach: "beck") == []

  for (line, own) in [("No. 1: in progress", "A1"), ("No. 7: in progress", "A2")] {
    open_line(tab, line)
    expect cell(tab, own) == "depth 3, speed 4, carries 12"
    select(tab, own)
    tab.click("Erase")
    expect tab.is_disabled("Start over")  // So there was nothing else.
  }

  expect logbook_lines(tab) == []
}

test "a number may have spaces round it, and a comma between its thousands" {
  tab = open_tab("/")
  open_logbook(tab)
  tab.type("Survey number", " 1,000 ")
  tab.click("Open")
  expect title(tab) == "The Spring, no. 1000" and tab.address() == "/?reach=spring&survey=1000"
}

test "anything but a number in range is refused, and changes nothing" {
  tab = open_tab("/")
  open_logbook(tab)
  for typed in ["0", "-3", "1000000001", "2.5", "seven", ""] {
    tab.type("Survey number", typed)
    expect not tab.is_visible(refusal)
    tab.click("Open")
    expect tab.is_visible(refusal) and title(tab) == "The Spring, no. 1"
    expect tab.address() == "/?reach=spring&survey=1" and tab.stored_keys(:unsent) == []
  }
}

test "finished surveys are listed with their hints, passed over, and opened on their answer" {
  set_time_limit(120s)
  tab = open_tab("/")
  tab.set_frame_rate(1)
  open_number(tab, 2)
  ink(tab, "A1 2×3, A2 1×1, A3 2×4, B2 2×3, B3 3×3, C2 2×3")
  open_number(tab, 1)
  tab.click("Hint")
  expect logbook_lines(tab) == ["No. 1: in progress", "No. 2: finished unaided"]
  select(tab, "C2")
  tab.click("Hint")
  tab.click("Write it in")
  tab.click("Start over")
  tab.click("Rub it all out")
  tab.reload()
  finish(tab)
  expect aid(tab) == "Finished with 2 hints."
  tab.click("Another survey here")
  expect title(tab) == "The Spring, no. 3" and badges(tab) == ["2 finished"]
  expect logbook_lines(tab) == ["No. 1: finished with 2 hints", "No. 2: finished unaided"]

  open_line(tab, "No. 2: finished unaided")
  saved = tab.stored(:unsent, "survey/spring/2/work")
  select(tab, "A1")
  press_keys(tab, "3 2 backspace h ctrl+z")
  expect aid(tab) == "Finished unaided." and cell(tab, "A1") == "depth 2, speed 3, carries 6"
  expect gauges(tab).all(gauge => gauge.ends_with("exactly"))
  expect tab.stored(:unsent, "survey/spring/2/work") == saved
}

test "moving on from the last number goes round, past what's finished" {
  set_time_limit(120s)
  tab = open_tab("/")
  tab.set_frame_rate(1)
  finish(tab)
  open_number(tab, 1_000_000_000)
  ink(tab, "A2 2×3, A3 1×2, B1 3×3, B2 3×1, B3 2×1, C3 3×2")
  tab.click("Another survey here")
  expect title(tab) == "The Spring, no. 2" and badges(tab) == ["2 finished"]
}

test "the logbook works by keyboard, and hands the keys back to the survey" {
  tab = open_tab("/")
  tab.press_in(css("#reach"), "enter")
  press_keys(tab, "tab enter escape")
  expect tab.is_focused(css("#logbook-spring"))
  press_keys(tab, "enter 7 enter")
  expect title(tab) == "The Spring, no. 7" and tab.is_focused(css("#reach"))
  expect tab.count(css("dialog")) == 0 and tab.is_disabled("Start over")
  press_keys(tab, "h h")
  tab.back()

  tab.press_in(css("#reach"), "enter")
  press_keys(tab, "tab enter tab tab")
  expect tab.is_focused("No. 7: in progress")
  tab.press("enter")
  expect title(tab) == "The Spring, no. 7" and tab.is_enabled("Start over")
}

test "an open logbook keeps up with another tab" {
  (reading, other) = (open_tab("/"), open_tab("/?reach=spring&survey=7"))
  open_logbook(reading)
  pick(other, "A2", 3, 4)
  wait(100ms)
  expect shown_lines(reading) == ["No. 7: in progress"]
}

// Removing a survey from the logbook.
import test_tabs { BrowserTab, css, open_tab, role, wait }
import ./playing {
  aid, badges, cell, close_logbook, dropped, finish, go_to, ink, logbook_lines, open_logbook,
  open_number, press_keys, said, select, shown_lines, title,
}
import ./saving { first_work, load_save, miss_the_work_of }

with test_tabs

const seventh = "/?reach=spring&survey=7"
const seventh_answer = "A2 3×4, A3 2×1, B1 4×1, B2 3×2, B3 2×2, C1 4×1, C2 3×2, C3 2×2"

fn remove_line(tab: BrowserTab, number: Int) {
  tab.click("Remove no. {number}")
  tab.click("Remove it")
}

fn remove_survey(tab: BrowserTab, number: Int) {
  open_logbook(tab)
  remove_line(tab, number)
  close_logbook(tab)
}

test "removed surveys open blank and stay unlisted, and no other is changed" {
  set_time_limit(120s)
  tab = open_tab("/")
  ink(tab, "A1 3×4")
  open_number(tab, 3)
  blank_third = [cell(tab, "B2"), cell(tab, "C1")]
  tab.click("Pencil")
  ink(tab, "B2 2×2")
  tab.click("Ink")
  select(tab, "C1")
  tab.click("Only the depth, 3")
  expect cell(tab, "B2").ends_with("maybe 2×2") and cell(tab, "C1").starts_with("depth 3")
  open_number(tab, 7)
  ink(tab, "A2 3×4")
  tab.visit("/?reach=beck&survey=7")
  ink(tab, "A3 2×2")

  open_logbook(tab)
  remove_line(tab, 3)
  remove_line(tab, 7)
  expect shown_lines(tab) == ["No. 1: in progress"]
  tab.reload()
  expect title(tab) == "Alder Beck, no. 7" and cell(tab, "A3") == "depth 2, speed 2, carries 4"
  expect logbook_lines(tab) == ["No. 1: in progress"]

  go_to(tab, "spring")
  expect title(tab) == "The Spring, no. 7" and tab.is_disabled("Start over")
  expect tab.has_text(css("figcaption"), "= 14")
  open_number(tab, 3)
  expect [cell(tab, "B2"), cell(tab, "C1")] == blank_third and tab.is_disabled("Start over")
  expect tab.has_text(css("figcaption"), "= 14") and logbook_lines(tab) == ["No. 1: in progress"]
  open_number(tab, 1)
  expect cell(tab, "A1") == "depth 3, speed 4, carries 12"
}

test "Cancel and Escape change nothing" {
  tab = open_tab("/")
  ink(tab, "A1 3×4")
  open_logbook(tab)
  for is_by_key in [false, true] {
    tab.click("Remove no. 1")
    expect tab.is_visible("Remove no. 1 from the logbook?")
    if is_by_key { tab.press("escape") } else { tab.click("Cancel") }
    expect shown_lines(tab) == ["No. 1: in progress"] and tab.is_focused("Remove no. 1")
  }

  close_logbook(tab)
  expect cell(tab, "A1") == "depth 3, speed 4, carries 12"
  tab.click("Undo")
  expect cell(tab, "A1") == "carries 12"
}

test "the survey on show stays on show, blank and past undoing, until its next entry" {
  tab = open_tab("/")
  ink(tab, "A1 3×4")
  open_logbook(tab)
  remove_line(tab, 1)
  expect tab.has_text(css(".logbook"), "Nothing yet.") and tab.is_focused("Survey number")
  close_logbook(tab)
  expect tab.address() == "/?reach=spring&survey=1" and cell(tab, "A1") == "carries 12"
  expect tab.is_disabled("Undo") and tab.is_disabled("Redo")
  ink(tab, "A2 2×1")
  expect logbook_lines(tab) == ["No. 1: in progress"]
  tab.reload()
  expect cell(tab, "A1") == "carries 12" and cell(tab, "A2") == "depth 2, speed 1, carries 2"
}

test "by keyboard, the focus goes to the next line, or else the one before" {
  set_time_limit(120s)
  tab = open_tab("/?reach=spring&survey=2")
  tab.set_frame_rate(1)
  ink(tab, "A1 2×3, A2 1×1, A3 2×4, B2 2×3, B3 3×3, C2 2×3")
  for (number, pair) in [(1, "A1 3×4"), (3, "A1 3×4"), (7, "A2 3×4")] {
    open_number(tab, number)
    ink(tab, pair)
  }

  tab.press_in(css("#reach"), "enter")
  press_keys(tab, "tab enter tab tab tab tab tab tab")
  expect tab.texts(css("#lines li")) == [
    "No. 1: in progress Remove",
    "No. 2: finished unaided",
    "No. 3: in progress Remove",
    "No. 7: in progress Remove",
  ]
  expect tab.is_focused("Remove no. 3")
  press_keys(tab, "enter tab enter")
  expect tab.is_focused("No. 7: in progress")
  press_keys(tab, "tab enter tab enter")
  expect tab.is_focused("No. 2: finished unaided")
  expect shown_lines(tab) == ["No. 1: in progress", "No. 2: finished unaided"]
  close_logbook(tab)
  expect badges(tab) == ["1 finished"]
}

test "a removed survey can be begun again, and finished with a hint" {
  tab = open_tab(seventh)
  tab.set_frame_rate(1)
  ink(tab, "A2 3×4")
  remove_survey(tab, 7)
  ink(tab, "A2 4×3")
  tab.click("Hint")
  expect said(tab).contains("isn’t right")
  tab.click("Rub it out")
  expect logbook_lines(tab) == ["No. 7: in progress"]
  ink(tab, seventh_answer)
  expect aid(tab) == "Finished with 1 hint."
}

test "hints outlast a removal, and only a new one brings the line back" {
  set_time_limit(120s)
  tab = open_tab(seventh)
  tab.set_frame_rate(1)
  tab.click("Hint")
  remove_survey(tab, 7)
  expect tab.is_visible("Hint")  // It's no longer on offer to be written in.
  tab.reload()
  expect logbook_lines(tab) == []
  tab.click("Hint")
  expect logbook_lines(tab) == ["No. 7: in progress"]
  remove_survey(tab, 7)
  ink(tab, seventh_answer)
  expect aid(tab) == "Finished with 2 hints."
}

test "another tab on the removed survey stays there, and Undo goes on in a different one" {
  set_time_limit(120s)
  (first, second) = (open_tab(seventh), open_tab(seventh))
  ink(second, "A2 3×4")
  open_number(first, 1)
  ink(first, "A1 3×4")
  open_logbook(second)
  remove_survey(first, 7)
  wait(100ms)
  expect shown_lines(second) == ["No. 1: in progress"]
  close_logbook(second)
  expect second.address() == seventh and cell(second, "A2") == "carries 12"
  expect second.is_disabled("Undo") and title(first) == "The Spring, no. 1"
  first.click("Undo")
  expect cell(first, "A1") == "carries 12"
}

test "work that was already rubbed out can't be brought back, in any tab" {
  set_time_limit(120s)
  tab = open_tab("/")
  remover = each("same", "told", "untold")
  tab.click("Hint")
  ink(tab, "A1 3×4")
  tab.click("Erase")
  ink(tab, "A2 2×1")
  tab.click("Undo")
  expect tab.is_enabled("Undo") and tab.is_enabled("Redo") and tab.is_disabled("Start over")
  match remover {
    "same" => remove_survey(tab, 1)
    "told" => remove_survey(open_tab("/"), 1)
    else => {
      other = open_tab("/", browser: "other")
      miss_the_work_of(tab, other)
      remove_survey(other, 1)
      miss_the_work_of(other, tab)
      tab.click("Undo")
      expect said(tab) == dropped
    }
  }

  expect tab.is_disabled("Undo") and tab.is_disabled("Redo") and tab.is_disabled("Start over")
  expect logbook_lines(tab) == []
}

test "a yes is dropped if another tab has written in the survey or finished it meanwhile" {
  set_time_limit(120s)
  (is_told, finishes) = (each(false, true), each(false, true))
  tab = open_tab("/")
  other = open_tab("/", browser: if is_told { "tab" } else { "other" })
  other.set_frame_rate(1)
  ink(tab, "A1 3×4")
  open_logbook(tab)
  tab.click("Remove no. 1")
  if finishes { finish(other) } else { ink(other, "A2 2×1") }
  miss_the_work_of(other, tab)
  theirs = other.stored(:unsent, first_work)
  wait(100ms)
  tab.click("Remove it")
  line = if finishes { "No. 1: finished unaided" } else { "No. 1: in progress" }
  expect tab.stored(:unsent, first_work) == theirs and shown_lines(tab) == [line]
  expect tab.texts(role(:alert)) == ["Another tab changed no. 1, so it wasn't removed."]
  expect tab.is_focused(line)
  if not finishes {
    remove_line(tab, 1)
    expect shown_lines(tab) == [] and tab.count(role(:alert)) == 0
  }
}

test "another tab's hint doesn't drop a yes, and still counts" {
  set_time_limit(120s)
  (tab, other) = (open_tab("/"), open_tab("/"))
  ink(tab, "A1 3×4")
  open_logbook(tab)
  tab.click("Remove no. 1")
  other.click("Hint")
  tab.click("Remove it")
  expect shown_lines(tab) == []
  finish(other)
  expect aid(other) == "Finished with 1 hint."
}

test "if two tabs ask about one survey, the second answer finds it gone, and the focus moves on" {
  set_time_limit(120s)
  (tab, other) = (open_tab("/"), open_tab(seventh))
  ink(tab, "A1 3×4")
  ink(other, "A2 3×4")
  open_logbook(tab)
  tab.click("Remove no. 1")
  remove_survey(other, 1)
  wait(100ms)
  tab.click(each("Remove it", "Cancel"))
  expect shown_lines(tab) == ["No. 7: in progress"] and tab.count(role(:alert)) == 0
  expect tab.is_focused("No. 7: in progress")
}

test "going Back withdraws the question about removing" {
  tab = open_tab("/")
  open_number(tab, 7)
  ink(tab, "A2 3×4")
  open_logbook(tab)
  tab.click("Remove no. 7")
  expect tab.is_visible("Remove it")
  tab.back()
  expect not tab.is_visible("Remove it") and shown_lines(tab) == ["No. 7: in progress"]
}

test "an older save's survey stays removed, is never called unaided, and costs no finish" {
  tab = open_tab("/")
  tab.set_frame_rate(1)
  save = `{"reaches":[["spring",{"number":7,"entries":[[{"row":0,"column":1},{"depth":3}]]}]]}`
  load_save(tab, save)
  remove_survey(tab, 7)
  tab.visit("/")
  expect tab.address() == seventh and tab.is_disabled("Start over")
  expect logbook_lines(tab) == ["Nos. 1 to 6: finished"]
  ink(tab, seventh_answer)
  expect logbook_lines(tab) == ["Nos. 1 to 7: finished"] and tab.stored(:unsent, "journal") == save
}

test "a survey can be removed when nothing can be saved" {
  tab = open_tab("/")
  ink(tab, "A1 3×4")
  tab.set_storage_full(true)
  remove_survey(tab, 1)
  expect cell(tab, "A1") == "carries 12" and logbook_lines(tab) == []
  expect tab.is_visible("Your changes couldn't be saved on this device.")
}

// With one line, Remove it comes up where Remove was. With more, a line lies under Remove it.
test "a double click on Remove only asks, and one on Remove it removes one line and keeps the focus" {
  tab = open_tab(seventh)
  count = each(1, 4)
  for number in 1..=count { tab.store(:unsent, "survey/spring/{number}/hints", "1") }
  open_logbook(tab)
  tab.double_click("Remove no. 1")
  expect tab.is_visible("Remove no. 1 from the logbook?") and tab.count(css("#lines li")) == count
  wait(1s)
  tab.double_click("Remove it")
  expect not tab.is_visible("Remove it") and shown_lines(tab).size == count - 1
  expect tab.is_focused(if count == 1 { "Survey number" } else { "No. 2: in progress" })
  expect tab.address() == seventh
}

// Keeping work between visits, and what follows a crash, full storage or a damaged save.
import test_tabs { css, open_tab }
import ./playing { badges, cell, first_answer, gauges, go_to, logbook_lines, pick }
import ./saving { OlderSurvey, first_work, load_save, older_save, work_with }

with test_tabs

test "work is kept through a reload, and through a trip to another reach" {
  tab = open_tab("/")
  pick(tab, "A1", 3, 4)
  go_to(tab, "ford")
  expect tab.is_disabled("Undo")
  tab.reload()
  expect tab.is_visible("Mossy Ford, no. 1")
  expect tab.count(css("#cells button")) == 20 and gauges(tab).size == 5
  go_to(tab, "spring")
  expect cell(tab, "A1") == "depth 3, speed 4, carries 12"
}

// A test can't kill the browser, so this takes away what that can: the last minute of plain saves.
test "work outlasts a crash" {
  tab = open_tab("/")
  pick(tab, "A1", 3, 4)
  for name in tab.stored_keys(:local) { tab.store(:local, name, none, is_heard: false) }
  tab.reload()
  expect cell(tab, "A1") == "depth 3, speed 4, carries 12"
}

test "the game goes on when nothing can be saved" {
  tab = open_tab("/")
  tab.set_storage_full(true)
  pick(tab, "A1", 3, 4)
  pick(tab, "A2", 2, 1)
  expect cell(tab, "A1") == "depth 3, speed 4, carries 12"
  expect cell(tab, "A2") == "depth 2, speed 1, carries 2"
  expect tab.is_visible("Your changes couldn't be saved on this device.")
  go_to(tab, "beck")
  go_to(tab, "spring")
  expect cell(tab, "A1") == "depth 3, speed 4, carries 12"

  tab.set_storage_full(false)
  pick(tab, "B2", 3, 3)
  tab.reload()
  expect cell(tab, "A1") == "depth 3, speed 4, carries 12"
}

test "a damaged save gives a fresh start" {
  tab = open_tab("/")
  pick(tab, "A1", 3, 4)
  tab.store(:unsent, first_work, "soggy")
  tab.store(:unsent, "journal", "soggy")
  tab.store(:local, "bookmarks", "soggy")
  tab.reload()
  expect cell(tab, "A1") == "carries 12"
}

test "a damaged record costs only its own survey" {
  set_time_limit(120s)
  tab = open_tab("/?reach=spring&survey=7")
  pick(tab, "A2", 3, 4)
  for damaged in ["", `{"entries":[[{"row":0,`, "null", `{"is_finished":true}`] {
    tab.store(:unsent, first_work, damaged)
    tab.store(:unsent, "survey/spring/0/work", damaged)
    tab.visit("/?reach=spring&survey=1")
    expect logbook_lines(tab) == ["No. 7: in progress"] and cell(tab, "A1") == "carries 12"
  }

  pick(tab, "A1", 3, 4)
  expect logbook_lines(tab) == ["No. 1: in progress", "No. 7: in progress"]
}

// The first survey has its whole answer, but isn't marked as finished.
const unmarked = OlderSurvey { reach: "spring", ink: first_answer, is_finished: false }

test "a finished survey that's saved as unfinished counts, and can be left for the next" {
  tab = open_tab("/")
  if each(false, true) {
    load_save(tab, older_save([unmarked]))
  } else {
    tab.store(:unsent, first_work, work_with(first_answer))
  }

  expect tab.is_visible("The Spring is surveyed")
  tab.click("Another survey here")
  expect tab.is_visible("The Spring, no. 2") and tab.is_disabled("Start over")
  expect badges(tab) == ["1 finished"]
}

test "however an unmarked survey comes on show and is left, it counts once" {
  set_time_limit(120s)
  tab = open_tab("/")
  tab.set_frame_rate(1)
  save = older_save([unmarked])
  arrival = each("reload", "other tab", "travel")
  for way_out in ["On to Alder Beck", "Another survey here", "spring", "ford"] {
    load_save(tab, match arrival {
      "reload" => copy save
      "travel" => older_save([unmarked], on_show: "beck")
      else => "\{}"
    })

    if arrival == "other tab" { tab.store(:unsent, "journal", save) }
    if arrival == "travel" { go_to(tab, "spring") }
    expect tab.is_visible("The Spring is surveyed") and badges(tab) == ["1 finished"]
    if way_out is "spring" | "ford" { go_to(tab, way_out) } else { tab.click(way_out) }
    tab.reload()
    go_to(tab, "spring")
    expect (way_out, tab.texts(css("#reach"))) == (way_out, ["The Spring, no. 2"])
    expect badges(tab) == ["1 finished"]
  }
}

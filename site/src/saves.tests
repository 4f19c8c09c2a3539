// Saves that no play could have written.
import test_tabs { css, open_tab }
import ./playing { badges, cell, first_work, go_to, load_save, logbook_lines, pick }

with test_tabs

// The first survey's answer, saved as unfinished.
const unmarked = `{"entries":[[{"row":0,"column":0},{"ink":{"depth":3,"speed":4}}],`
  + `[{"row":0,"column":1},{"ink":{"depth":2,"speed":1}}],`
  + `[{"row":1,"column":1},{"ink":{"depth":3,"speed":3}}],`
  + `[{"row":1,"column":2},{"ink":{"depth":2,"speed":4}}],`
  + `[{"row":2,"column":0},{"ink":{"depth":1,"speed":1}}],`
  + `[{"row":2,"column":1},{"ink":{"depth":2,"speed":2}}],`
  + `[{"row":2,"column":2},{"ink":{"depth":3,"speed":4}}]],"is_finished":false}`

const unmarked_journal = `{"reach":"spring","reaches":[["spring",` + unmarked + "]]}"

test "a finished survey that's saved as unfinished counts, and can be left for the next" {
  set_time_limit(120s)
  tab = open_tab("/")
  if each(false, true) {
    load_save(tab, unmarked_journal)
  } else {
    record = unmarked.replace(`"is_finished"`, `"hints":0,"is_uncounted":false,"is_finished"`)
    tab.store(:unsent, first_work, record)
  }

  expect tab.is_visible("The Spring is surveyed")
  tab.click("Another survey here")
  expect tab.is_visible("The Spring, no. 2") and tab.is_disabled("Start over")
  expect badges(tab) == ["1 finished"]
}

test "however an unmarked survey comes on show and is left, it counts once" {
  set_time_limit(120s)
  tab = open_tab("/")
  tab.set_frame_rate(1)
  save = unmarked_journal
  arrival = each("reload", "other tab", "travel")
  for way_out in ["On to Alder Beck", "Another survey here", "spring", "ford"] {
    load_save(tab, match arrival {
      "reload" => copy save
      "travel" => save.replace(`"reach":"spring"`, `"reach":"beck"`)
      else => "\{}"
    })

    if arrival == "other tab" { tab.store(:unsent, "journal", save) }
    if arrival == "travel" { go_to(tab, "spring") }
    expect tab.is_visible("The Spring is surveyed") and badges(tab) == ["1 finished"]
    if way_out is "spring" | "ford" { go_to(tab, way_out) } else { tab.click(way_out) }
    tab.reload()
    go_to(tab, "spring")
    expect (way_out, tab.texts(css("#reach"))) == (way_out, ["The Spring, no. 2"])
    expect badges(tab) == ["1 finished"]
  }
}

fn save_with_spring(number: Str, is_finished: Bool) -> Text {
  `{"reach":"spring","reaches":[["spring",{"number":`
    + number
    + `,"is_finished":`
    + "{is_finished}"
    + `,"entries":[[{"row":0,"column":0},{"ink":{"depth":3,"speed":4}}]]}],`
    + `["beck",{"number":1,"entries":[[{"row":0,"column":1},{"ink":{"depth":3,"speed":2}}]]}]]}`
}

test "a reach whose number is out of range was never played, and the others keep their work" {
  set_time_limit(120s)
  tab = open_tab("/")
  number =
    each("-9223372036854775808", "0", "1000000001", "9223372036854775807", "9223372036854775808")
  for is_finished in [false, true] {
    load_save(tab, save_with_spring(number, is_finished))
    expect badges(tab) == []
    expect tab.is_visible("The Spring, no. 1") and cell(tab, "A1") == "carries 12"
    pick(tab, "A2", 2, 1)
    tab.reload()
    expect cell(tab, "A2") == "depth 2, speed 1, carries 2"
    go_to(tab, "beck")
    expect cell(tab, "A2") == "depth 3, speed 2, carries 6"
  }
}

test "the last number can be played, and the count stays after it" {
  set_time_limit(120s)
  tab = open_tab("/")
  load_save(tab, save_with_spring("999999999", true))
  go_to(tab, "beck")
  go_to(tab, "spring")
  expect tab.is_visible("The Spring, no. 1000000000") and badges(tab) == ["999999999 finished"]
  while not tab.is_visible("The Spring is surveyed") { tab.press("h") }
  expect badges(tab) == ["1000000000 finished"]
  tab.click("Another survey here")
  expect tab.is_visible("The Spring, no. 1") and badges(tab) == ["1000000000 finished"]
  expect tab.is_visible("The Spring is surveyed")
}

test "a damaged record costs only its own survey" {
  set_time_limit(120s)
  tab = open_tab("/?reach=spring&survey=7")
  pick(tab, "A2", 3, 4)
  for damaged in ["", `{"entries":[[{"row":0,`, "null", `{"is_finished":true}`] {
    tab.store(:unsent, first_work, damaged)
    tab.store(:unsent, "survey/spring/0/work", damaged)
    tab.visit("/?reach=spring&survey=1")
    expect logbook_lines(tab) == ["No. 7: in progress"] and cell(tab, "A1") == "carries 12"
  }

  pick(tab, "A1", 3, 4)
  expect logbook_lines(tab) == ["No. 1: in progress", "No. 7: in progress"]
}

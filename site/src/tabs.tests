// What happens after a tab finds that it has missed another's work.
import test_tabs { BrowserTab, css, open_tab }
import ./playing { cell, dropped, go_to, load_save, pair_button, press_keys, said, select }

with test_tabs

type Act = keys(Text) | click(Text) | right_click(Text)

fn perform(tab: BrowserTab, acts: [Act]) {
  for act in acts {
    match act {
      :keys(names) => press_keys(tab, names)
      :click(target) => tab.click(target)
      :right_click(target) => tab.right_click(target)
    }
  }
}

// The other tab has inked 2×2 in C2.
const their_save = `{"reach":"spring","reaches":[["spring",{"number":1,"entries":[`
  + `[{"row":2,"column":1},{"ink":{"depth":2,"speed":2}}]],"is_finished":false}]]}`

// Leaves C2 selected, in a notebook where every kind of move can be made.
fn prepare(tab: BrowserTab) {
  select(tab, "A1")
  press_keys(tab, "p 3 4 right 2 1 down 3 3 right 2 down 3 4 left left 1 1 right p 3 3 4 ctrl+z")
}

fn fall_behind(tab: BrowserTab) {
  prepare(tab)
  tab.store(:unsent, "journal", their_save, is_heard: false)
}

test "whichever move is dropped, the notebook says so, and digits then write nothing" {
  set_time_limit(120s)
  tab = open_tab("/")
  tab.set_frame_rate(1)
  fall_behind(tab)
  perform(
    tab,
    each(
      [Act.keys("1")],
      [Act.keys("p 1 4")],
      [Act.keys("backspace")],
      [Act.keys("ctrl+z")],
      [Act.keys("h h")],
      [Act.click("Redo")],
      [Act.click(pair_button(1, 4))],
      [Act.click("Only the depth, 1")],
      [Act.right_click(pair_button(1, 4))],
      [Act.click("Ink them in")],
      [Act.click("Start over"), :click("Rub it all out")],
    ),
  )
  expect said(tab) == dropped
  press_keys(tab, "4 1 9")
  expect said(tab) == dropped and tab.stored(:unsent, "journal") == their_save
}

test "the second half of a double click doesn't make the move that the first half couldn't" {
  set_time_limit(120s)
  tab = open_tab("/")
  tab.set_frame_rate(1)
  target = each(pair_button(1, 4), "Only the depth, 1", "Erase", "Ink them in")
  prepare(tab)

  // The other tab only changes C2's ink, so the same button is still there for the second half.
  mine = tab.stored(:unsent, "journal") else panic("nothing was saved")
  theirs = mine.replace(`{"ink":{"depth":3,"speed":3}}`, `{"ink":{"depth":2,"speed":2}}`)
  tab.store(:unsent, "journal", theirs, is_heard: false)
  tab.double_click(target)
  expect cell(tab, "C2") == "depth 2, speed 2, carries 4"
  expect said(tab) == dropped and tab.stored(:unsent, "journal") == theirs
}

test "the message stays when news of the other tab arrives, however late" {
  set_time_limit(120s)
  tab = open_tab("/")
  fall_behind(tab)
  tab.press("1")
  tab.store(:unsent, "journal", their_save.replace(`"speed":2`, `"speed":3`))
  tab.press("4")
  expect said(tab) == dropped and cell(tab, "C2") == "depth 2, speed 3, carries 6"
}

test "choosing a cell, or using the table or a tool, ends the message and lets digits write" {
  set_time_limit(120s)
  tab = open_tab("/")
  tab.set_frame_rate(1)
  for index, act in [
    Act.click(css("#cell-C2")),
    :keys("down"),
    :keys("left"),
    :keys("p"),
    :keys("h"),
    :keys("backspace"),
    :click("Ink"),
    :click("Erase"),
    :click("Hint"),
    :click(pair_button(2, 2)),
    :click("Only the depth, 2"),
    :right_click(pair_button(2, 3)),
  ] {
    load_save(tab, "\{}")
    select(tab, "C2")
    tab.store(:unsent, "journal", their_save, is_heard: false)
    tab.press("1")
    expect said(tab) == dropped
    perform(tab, [act])
    expect (index, said(tab) == dropped) == (index, false)
    before = tab.stored(:unsent, "journal")
    press_keys(tab, "1 1 3 3")
    expect (index, tab.stored(:unsent, "journal") == before) == (index, false)
  }
}

test "the rest of a pair isn't written in a reach that another tab had gone to" {
  set_time_limit(120s)
  tab = open_tab("/")
  in_beck = `["beck",{"entries":[[{"row":0,"column":1},{"ink":{"depth":3,"speed":2}}]]}]`
  select(tab, "A2")
  tab.store(:unsent, "journal", `{"reach":"beck","reaches":[` + in_beck + "]}", is_heard: false)
  press_keys(tab, "2 2")
  expect cell(tab, "A2") == "depth 3, speed 2, carries 6" and tab.is_disabled("Undo")
  expect said(tab) == "Another tab has moved to this reach. Choose a cell to go on."
  go_to(tab, "spring")
  expect cell(tab, "A2") == "depth 2, carries 2" and said(tab).starts_with("This cell carries")
}

// Two tabs at once, and what happens after one finds that it has missed the other's work.
import test_tabs { BrowserTab, css, open_tab }
import ./playing {
  cell, dropped, finish, go_to, pair_button, pick, press_keys, said, select, title,
}
import ./saving { first_work, load_save, miss_the_work_of, work_with }

with test_tabs

test "two tabs share one notebook, and neither can undo the other's work" {
  set_time_limit(120s)
  first = open_tab("/")
  second = open_tab("/")
  pick(first, "A1", 3, 4)
  pick(second, "A2", 2, 1)
  expect cell(second, "A1") == "depth 3, speed 4, carries 12"
  expect cell(first, "A2") == "depth 2, speed 1, carries 2"
  expect first.is_disabled("Undo")

  go_to(first, "gorge")
  select(first, "G6")
  go_to(second, "beck")
  expect title(first) == "The Gorge, no. 1" and first.texts(css(".advice h2")) == ["G6"]
}

test "each tab stays on its own survey, and neither's move disturbs the other" {
  first = open_tab("/")
  is_told = each(false, true)
  second = open_tab("/?reach=spring&survey=7", browser: if is_told { "tab" } else { "other" })
  expect title(first) == "The Spring, no. 1"
  first.reload()
  expect title(first) == "The Spring, no. 1"

  pick(first, "A1", 3, 4)
  miss_the_work_of(first, second)
  pick(second, "A2", 3, 4)
  seventh = "survey/spring/7/work"
  first.store(:unsent, seventh, second.stored(:unsent, seventh))
  for tab in [first, second] {
    expect said(tab).starts_with("Depth 3 × speed 4") and tab.is_enabled("Undo")
    expect tab.stored(:unsent, first_work) is not none and tab.stored(:unsent, seventh) is not none
  }

  first.click("Undo")
  expect cell(first, "A1") == "carries 12"
  first.visit("/?reach=spring&survey=7")
  expect cell(first, "A2") == "depth 3, speed 4, carries 12"
}

test "a pair is written in this tab's survey, though another tab has gone to another reach" {
  (tab, other) = (open_tab("/"), open_tab("/", browser: "other"))
  select(tab, "A2")
  go_to(other, "beck")
  pick(other, "A2", 3, 2)
  miss_the_work_of(other, tab)
  tab.store(:local, "bookmarks", other.stored(:local, "bookmarks"), is_heard: false)
  press_keys(tab, "2 1")
  expect title(tab) == "The Spring, no. 1" and cell(tab, "A2") == "depth 2, speed 1, carries 2"
  expect tab.is_enabled("Undo") and said(tab).starts_with("Depth 2 × speed 1")
  go_to(tab, "beck")
  expect cell(tab, "A2") == "depth 3, speed 2, carries 6"
}

test "a tab that's behind doesn't wipe the cells that another has filled" {
  (behind, ahead) = (open_tab("/"), open_tab("/", browser: "ahead"))
  select(behind, "A2")
  pick(ahead, "A1", 3, 4)
  miss_the_work_of(ahead, behind)
  behind.press("2")
  expect cell(behind, "A2") == "carries 2" and behind.is_disabled("Undo")

  // That key only brought it up to date.
  select(behind, "A2")
  behind.press("2")
  behind.reload()
  expect cell(behind, "A1") == "depth 3, speed 4, carries 12"
  expect cell(behind, "A2") == "depth 2, carries 2"
}

test "the rest of a pair whose first digit was dropped doesn't spoil another tab's entry" {
  (behind, ahead) = (open_tab("/"), open_tab("/", browser: "ahead"))
  select(behind, "C2")
  pick(ahead, "C2", 2, 2)
  miss_the_work_of(ahead, behind)
  press_keys(behind, "1 4")
  expect cell(behind, "C2") == "depth 2, speed 2, carries 4"
  expect behind.stored(:unsent, first_work) == ahead.stored(:unsent, first_work)
  expect said(behind) == dropped
  select(behind, "C2")
  press_keys(behind, "1 4")
  expect cell(behind, "C2") == "depth 1, speed 4, carries 4"
}

test "a tab that's behind can't reopen a survey that another has finished" {
  set_time_limit(120s)
  (behind, ahead) = (open_tab("/"), open_tab("/", browser: "ahead"))
  select(behind, "A2")
  finish(ahead)
  if each(false, true) { ahead.click("Another survey here") }
  miss_the_work_of(ahead, behind)
  behind.press("2")
  expect ahead.stored(:unsent, first_work) is not none
  expect behind.stored(:unsent, first_work) == ahead.stored(:unsent, first_work)
}

type Act = keys(Text) | click(Text) | right_click(Text)

fn perform(tab: BrowserTab, acts: [Act]) {
  for act in acts {
    match act {
      :keys(names) => press_keys(tab, names)
      :click(target) => tab.click(target)
      :right_click(target) => tab.right_click(target)
    }
  }
}

// Leaves C2 selected, in a notebook where every kind of move can be made.
fn prepare(tab: BrowserTab) {
  select(tab, "A1")
  press_keys(tab, "p 3 4 right 2 1 down 3 3 right 2 down 3 4 left left 1 1 right p 3 3 4 ctrl+z")
}

// All that the other tab has written.
const their_work = work_with("C2 2×2")

fn fall_behind(tab: BrowserTab) {
  prepare(tab)
  tab.store(:unsent, first_work, their_work, is_heard: false)
}

test "whichever move is dropped, the notebook says so, and digits then write nothing" {
  set_time_limit(120s)
  tab = open_tab("/")
  tab.set_frame_rate(1)
  fall_behind(tab)
  perform(
    tab,
    each(
      [Act.keys("1")],
      [Act.keys("p 1 4")],
      [Act.keys("backspace")],
      [Act.keys("ctrl+z")],
      [Act.keys("h h")],
      [Act.click("Redo")],
      [Act.click(pair_button(1, 4))],
      [Act.click("Only the depth, 1")],
      [Act.right_click(pair_button(1, 4))],
      [Act.click("Ink them in")],
      [Act.click("Start over"), :click("Rub it all out")],
    ),
  )
  expect said(tab) == dropped
  press_keys(tab, "4 1 9")
  expect said(tab) == dropped and tab.stored(:unsent, first_work) == their_work
}

test "the second half of a double click doesn't make the move that the first half couldn't" {
  set_time_limit(120s)
  tab = open_tab("/")
  tab.set_frame_rate(1)
  target = each(pair_button(1, 4), "Only the depth, 1", "Erase", "Ink them in")
  prepare(tab)

  // The other tab only changes C2's ink, so the same button is still there for the second half.
  mine = tab.stored(:unsent, first_work) else panic("nothing was saved")
  theirs = mine.replace(`{"ink":{"depth":3,"speed":3}}`, `{"ink":{"depth":2,"speed":2}}`)
  tab.store(:unsent, first_work, theirs, is_heard: false)
  tab.double_click(target)
  expect cell(tab, "C2") == "depth 2, speed 2, carries 4"
  expect said(tab) == dropped and tab.stored(:unsent, first_work) == theirs
}

test "the message stays when news of the other tab arrives, however late" {
  tab = open_tab("/")
  fall_behind(tab)
  tab.press("1")
  tab.store(:unsent, first_work, work_with("C2 2×3"))
  tab.press("4")
  expect said(tab) == dropped and cell(tab, "C2") == "depth 2, speed 3, carries 6"
}

test "choosing a cell, or using the table or a tool, ends the message and lets digits write" {
  set_time_limit(120s)
  tab = open_tab("/")
  tab.set_frame_rate(1)
  for index, act in [
    Act.click(css("#cell-C2")),
    :keys("down"),
    :keys("left"),
    :keys("p"),
    :keys("h"),
    :keys("backspace"),
    :click("Ink"),
    :click("Erase"),
    :click("Hint"),
    :click(pair_button(2, 2)),
    :click("Only the depth, 2"),
    :right_click(pair_button(2, 3)),
  ] {
    load_save(tab, "\{}")
    select(tab, "C2")
    tab.store(:unsent, first_work, their_work, is_heard: false)
    tab.press("1")
    expect said(tab) == dropped
    perform(tab, [act])
    expect (index, said(tab) == dropped) == (index, false)
    before = tab.stored(:unsent, first_work)
    press_keys(tab, "1 1 3 3")
    expect (index, tab.stored(:unsent, first_work) == before) == (index, false)
  }
}

import test_tabs { BoundingBox, BrowserTab, css, open_blank_tab, open_tab, wait }
import ./playing { cell, finish, nearly_finish, pair_button, pick, press_keys, said, select, title }

with test_tabs

fn caption(tab: BrowserTab) -> Text { tab.texts(css("figcaption")).join("") }

test "only the right pair, the right way round, finishes the survey" {
  tab = open_tab("/")
  nearly_finish(tab)
  pick(tab, "C3", 4, 3)
  expect not tab.is_visible("The Spring is surveyed")
  select(tab, "A1")
  expect said(tab).starts_with("Nearly there. B3 and C3 are neighbors")
  pick(tab, "C3", 3, 4)
  expect tab.is_visible("The Spring is surveyed")
  expect tab.has_text(css(".sheet"), "All 3 cross sections carry exactly 17,")
}

test "a finished survey can't be spoiled by a stray key, and is still there after a reload" {
  tab = open_tab("/")
  finish(tab)
  press_keys(tab, "4 backspace ctrl+z h")
  tab.reload()
  expect cell(tab, "C3") == "depth 3, speed 4, carries 12"
  expect tab.is_visible("The Spring is surveyed")
}

test "the dipper crosses each row in turn, and again when it's asked" {
  tab = open_tab("/")
  tab.set_frame_rate(4)
  finish(tab)
  select(tab, "A1")
  for row in ["Row A: 12 + 2 + 3 = 17", "Row B: 9 + 8 = 17", "Row C: 1 + 4 + 12 = 17"] {
    expect caption(tab) == row
    wait(6s)
  }

  expect caption(tab).starts_with("Row C")
  select(tab, "B2")
  expect caption(tab).starts_with("Row B")
  tab.click("Watch the crossing")
  expect caption(tab).starts_with("Row A")
}

test "moving on in the middle of the crossing ends it, and the survey counts once" {
  tab = open_tab("/")
  finish(tab)
  tab.click("On to Alder Beck")
  select(tab, "D1")
  expect tab.is_visible("Alder Beck, no. 1") and caption(tab).starts_with("Row D")
  tab.click(css("#reach"))
  expect tab.texts(css(".badge")) == ["1 finished"]
  tab.click(css("#reach-spring"))
  tab.click("The Spring, no. 2")
  expect tab.texts(css(".badge")) == ["1 finished"]
}

test "another survey in the same reach is a new one, with a clean notebook" {
  tab = open_tab("/")
  finish(tab)
  tab.click("Another survey here")
  expect tab.is_visible("The Spring, no. 2") and cell(tab, "A1") == "depth 2"
  expect tab.is_disabled("Undo") and tab.is_disabled("Start over")
}

test "the last reach's finale counts its hints, and has no reach to go on to" {
  set_time_limit(120s)
  tab = open_tab("/?reach=gorge&survey=12")
  tab.set_frame_rate(1)
  while not tab.is_visible("The Gorge is surveyed") { tab.press("h") }
  expect tab.has_text(css(".sheet"), "All 7 cross sections carry exactly 99,")
  expect playing.aid(tab) == "Finished with 35 hints."
  expect tab.texts(css(".sheet button")) == ["Another survey here", "Watch the crossing"]
  tab.click("Another survey here")
  expect title(tab) == "The Gorge, no. 13"
}

test "with reduced motion, the dipper waits to be asked" {
  tab = open_tab("/")
  tab.set_reduced_motion(true)
  finish(tab)
  expect caption(tab).starts_with("Row C")
  tab.click("Watch the crossing")
  expect caption(tab).starts_with("Row A")
}

// The Spring's fourth survey can end on 4×1. That's in the table's bottom row, where the finale's
// buttons appear, and the window's size decides which of them it is.
fn finish_by_double_click(width: Int, height: Int, landing: Str) -> BrowserTab {
  tab = open_blank_tab()
  tab.resize(width, height)
  tab.set_reduced_motion(true)
  tab.visit("/?reach=spring&survey=4")
  select(tab, "A1")
  press_keys(tab, "3 3 right 2 2 down 3 4 right 2 2 down 3 1 left 3 3 left")
  pair = tab.bounding_box(pair_button(4, 1))
  tab.double_click(pair_button(4, 1))
  (x, y) = (pair.x + pair.width / 2.0, pair.y + pair.height / 2.0)
  expect tab.bounding_box(landing).overlaps(BoundingBox { x, y, width: 1.0, height: 1.0 })
  expect tab.is_focused(css(".sheet h2"))
  tab
}

test "a double click on the last pair doesn't leave the finished survey" {
  tab = finish_by_double_click(1000, 600, "Another survey here")
  expect tab.is_visible("The Spring, no. 4")
  tab.press_in("Another survey here", "enter")
  expect tab.is_visible("The Spring, no. 5")
}

test "a double click on the last pair doesn't start a crossing that wasn't asked for" {
  tab = finish_by_double_click(1280, 800, "Watch the crossing")
  expect caption(tab).starts_with("Row C")
}

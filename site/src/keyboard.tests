import test_tabs { BrowserTab, css, open_tab }
import ./playing { cell, lost_scrap, press_keys, said, select }

with test_tabs

test "digits fill in whatever is missing, depth first" {
  tab = open_tab("/")
  select(tab, "A1")
  tab.press("3")
  expect cell(tab, "A1") == "depth 3, carries 12"
  press_keys(tab, "4 down right right 2")
  expect cell(tab, "A1") == "depth 3, speed 4, carries 12"
  expect cell(tab, "B3") == "depth 2, speed 4, carries 8"
  tab.press("backspace")
  expect cell(tab, "B3") == "speed 4"
  tab.press("ctrl+z")
  expect cell(tab, "B3") == "depth 2, speed 4, carries 8"
}

test "a digit that doesn't fit is refused, with the reason" {
  tab = open_tab("/")
  select(tab, "A1")
  tab.press("6")
  expect said(tab) == "In this reach, depths and speeds only go up to 4."
  tab.press("2")
  expect said(tab) == "At depth 2, no speed from 1 to 4 carries 12."
  press_keys(tab, "3 3")
  expect said(tab) == "3×3 is 9, but this cell carries 12."
  expect cell(tab, "A1") == "depth 3, carries 12"
}

test "a digit with Ctrl or Alt does nothing, and nor does 0, and Delete erases" {
  tab = open_tab("/")
  select(tab, "C2")
  for name in ["ctrl+3", "alt+3", "0"] {
    tab.press(name)
    expect cell(tab, "C2") == "blank" and tab.is_disabled("Undo") and said(tab) == lost_scrap
  }

  tab.press("3")
  expect cell(tab, "C2") == "depth 3"
  tab.press("delete")
  expect cell(tab, "C2") == "blank"
}

test "the arrows stop at the banks, and a boulder or a whole scrap can't be typed over" {
  tab = open_tab("/")
  select(tab, "A1")
  press_keys(tab, "up left down 2 2 up right right right 2 2")
  expect tab.is_focused(css("#cell-A3"))
  expect cell(tab, "B1") == "boulder" and cell(tab, "A3") == "depth 1, speed 3, carries 3"
  expect tab.is_disabled("Undo")
}

test "a pencil mark takes two digits, and half of one doesn't follow the selection" {
  tab = open_tab("/")
  select(tab, "A1")
  press_keys(tab, "p 4 3 3 4 3")
  expect said(tab) == "Pencilling in depth 3. Now type its speed."
  press_keys(tab, "right 2 1")
  expect cell(tab, "A1") == "carries 12, maybe 3×4 or 4×3"
  expect cell(tab, "A2") == "carries 2, maybe 2×1"
}

test "holding H down shows one hint, and doesn't solve the survey" {
  tab = open_tab("/")
  tab.key_down("h")
  for _ in 0..20 { tab.key_repeat("h") }
  tab.key_up("h")
  expect cell(tab, "B2") == "carries 9"
  expect said(tab) == "With factors up to 4, 9 can only be 3×3."
}

test "a key that's held down counts once, unless it's an arrow, Undo or Redo" {
  set_time_limit(120s)
  tab = open_tab("/")
  single = (commands + unlisted).filter(command => command.id is not :move(_, _) | :undo | :redo)
  for name in single.map(command => "{command.keys}") + ["2"] {
    tab.reload()
    select(tab, "C2")
    press_keys(tab, "p 1 4 3")
    tab.key_down(name)
    pressed_once = tab.screen()
    tab.key_repeat(name)
    tab.key_up(name)
    expect (name, tab.screen()) == (name, pressed_once)
  }
}

test "an arrow goes on for as long as it's held, and so do Undo and Redo" {
  tab = open_tab("/")
  select(tab, "C1")
  hold_for_two(tab, "right")
  press_keys(tab, "3 4")
  tab.key_down("ctrl")
  hold_for_two(tab, "z")
  expect cell(tab, "C3") == "carries 12"
  tab.key_down("shift")
  hold_for_two(tab, "z")
  expect cell(tab, "C3") == "depth 3, speed 4, carries 12"
}

fn hold_for_two(tab: BrowserTab, name: Str) {
  tab.key_down(name)
  tab.key_repeat(name)
  tab.key_up(name)
}

test "Backspace takes back half a pencil mark, and leaves the cell's other marks" {
  tab = open_tab("/")
  select(tab, "C2")
  press_keys(tab, "p 2 2 1 4 3 backspace")
  expect cell(tab, "C2") == "maybe 1×4 or 2×2"
  tab.press("backspace")
  expect cell(tab, "C2") == "blank"
}

test "no key that drops half a pencil mark changes what's written, unless it's Undo or Redo" {
  set_time_limit(120s)
  tab = open_tab("/")
  select(tab, "C2")
  press_keys(tab, each("2", "2 2", "p 2 2 1 4"))
  written = cell(tab, "C2")
  for command in (commands + unlisted).filter(it => it.id is not :undo | :redo) {
    tab.click("Pencil")
    select(tab, "C2")
    tab.press("3")
    expect said(tab).starts_with("Pencilling")
    tab.press(command.keys)
    expect (command.keys, cell(tab, "C2")) == (command.keys, written)
    expect not said(tab).starts_with("Pencilling")
  }
}

test "keys that are pressed over the rules don't reach the survey" {
  tab = open_tab("/")
  tab.click("How to play")
  expect tab.is_visible("Finish the dipper’s survey")
  press_keys(tab, "3 3")
  tab.click("Wade in")
  expect cell(tab, "B2") == "carries 9"
  press_keys(tab, "3 3")
  expect cell(tab, "B2") == "depth 3, speed 3, carries 9"
}

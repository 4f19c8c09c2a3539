// Counting hints.
import test_tabs { open_tab }
import ./playing { aid, cell, finish, go_to, nearly_finish, pick, press_keys, select }
import ./saving { miss_the_work_of }

with test_tabs

const first_hints = "survey/spring/1/hints"

test "a hint counts each time it's shown, and nothing lowers the count" {
  set_time_limit(120s)
  tab = open_tab("/")
  tab.click("Hint")
  select(tab, "C2")
  press_keys(tab, "h h ctrl+z ctrl+shift+z")
  tab.click("Start over")
  tab.click("Rub it all out")
  tab.reload()
  finish(tab)
  expect aid(tab) == "Finished with 2 hints."
  tab.press("h")
  tab.reload()
  expect aid(tab) == "Finished with 2 hints."
}

test "one survey's hints aren't counted against another" {
  tab = open_tab(each("/?reach=spring&survey=11", "/?reach=beck&survey=1"))
  tab.click("Hint")
  tab.visit("/?reach=spring&survey=1")
  finish(tab)
  expect aid(tab) == "Finished unaided."
}

test "another tab's hint counts, and drops no move, whether or not this tab is told" {
  set_time_limit(120s)
  first = open_tab("/")
  second = open_tab("/", browser: each("tab", "other"))
  second.click("Hint")
  miss_the_work_of(second, first)
  finish(first)
  expect aid(first) == "Finished with 1 hint."
}

test "another tab's hint ends neither Undo's history nor half a pencil mark" {
  (first, second) = (open_tab("/"), open_tab("/"))
  pick(first, "A1", 3, 4)
  select(first, "C2")
  press_keys(first, "p 1")
  second.click("Hint")
  expect first.is_enabled("Undo")
  first.press("4")
  expect cell(first, "C2") == "maybe 1×4"
}

test "a hint in a tab that's behind adds to the count, and spoils no work" {
  (behind, ahead) = (open_tab("/"), open_tab("/", browser: "ahead"))
  ahead.click("Hint")
  nearly_finish(ahead)
  miss_the_work_of(ahead, behind)
  behind.click("Hint")
  expect behind.is_visible("Write it in")
  miss_the_work_of(behind, ahead)
  pick(ahead, "C3", 3, 4)
  expect aid(ahead) == "Finished with 2 hints."
}

test "a tab that has missed the finish gets the finale, and no hint is counted" {
  set_time_limit(120s)
  (behind, ahead) = (open_tab("/"), open_tab("/", browser: "ahead"))
  finish(ahead)
  miss_the_work_of(ahead, behind)
  behind.click("Hint")
  expect aid(behind) == "Finished unaided." and behind.stored(:unsent, first_hints) is none

  // Even a count that arrives late can't change a finished record.
  behind.store(:unsent, first_hints, "1")
  behind.reload()
  expect aid(behind) == "Finished unaided."
}

test "a hint still counts if its survey's work or its count is damaged, or can't be saved" {
  set_time_limit(120s)
  tab = open_tab("/")
  damaged = each("work", "hints", "")
  tab.set_storage_full(damaged == "")
  tab.click("Hint")
  if damaged != "" { tab.store(:unsent, "survey/spring/1/{damaged}", "soggy") }
  go_to(tab, "beck")
  go_to(tab, "spring")
  finish(tab)
  expect aid(tab) == "Finished with 1 hint."
}

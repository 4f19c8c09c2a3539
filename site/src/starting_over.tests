// Start over, and the question that it asks first.
import test_tabs { open_tab }
import ./playing { cell, dropped, go_to, pick, said }

with test_tabs

test "one stray press on Start over loses nothing" {
  tab = open_tab("/")
  pick(tab, "A1", 3, 4)
  tab.click("Start over")
  if each(false, true) { tab.click("Cancel") }
  tab.reload()
  expect cell(tab, "A1") == "depth 3, speed 4, carries 12"
}

test "starting over can be undone" {
  tab = open_tab("/")
  pick(tab, "A1", 3, 4)
  tab.click("Start over")
  tab.click("Rub it all out")
  expect cell(tab, "A1") == "carries 12"
  go_to(tab, "spring")
  tab.click("Undo")
  expect cell(tab, "A1") == "depth 3, speed 4, carries 12"
}

test "a yes to starting over doesn't wipe what another tab has written meanwhile" {
  (asking, other) = (open_tab("/"), open_tab("/"))
  pick(asking, "A1", 3, 4)
  asking.click("Start over")
  pick(other, "A2", 2, 1)
  asking.click("Rub it all out")
  expect cell(asking, "A2") == "depth 2, speed 1, carries 2"
  expect said(asking) == dropped
}

test "a yes to starting over doesn't wipe a survey that another tab has gone to meanwhile" {
  set_time_limit(120s)
  (asking, other) = (open_tab("/"), open_tab("/"))
  pick(asking, "A1", 3, 4)
  asking.click("Start over")
  go_to(other, "beck")
  pick(other, "A2", 3, 2)
  asking.click("Rub it all out")
  expect cell(asking, "A1") == "carries 12" and said(asking) != dropped
  other.reload()
  expect cell(other, "A2") == "depth 3, speed 2, carries 6"
}

test "going Back withdraws the question about starting over" {
  tab = open_tab("/")
  pick(tab, "A1", 3, 4)
  go_to(tab, "beck")
  pick(tab, "A2", 3, 2)
  tab.click("Start over")
  expect tab.is_visible("Rub it all out")
  tab.back()
  expect not tab.is_visible("Rub it all out")
  expect cell(tab, "A1") == "depth 3, speed 4, carries 12"
  tab.forward()
  expect cell(tab, "A2") == "depth 3, speed 2, carries 6"
}

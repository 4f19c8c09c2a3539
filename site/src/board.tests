import test_tabs { open_tab }
import ./playing { cell, gauges }

with test_tabs

test "the first survey shows its scraps, and each row's total so far" {
  tab = open_tab("/")
  expect cell(tab, "A1") == "carries 12"
  expect cell(tab, "A3") == "depth 1, speed 3, carries 3"
  expect cell(tab, "B1") == "boulder"
  expect cell(tab, "B3") == "speed 4"
  expect cell(tab, "C2") == "blank"
  expect gauges(tab)
    == ["Row A carries 17 exactly", "Row B carries 9 of 17", "Row C carries 13 of 17"]
}

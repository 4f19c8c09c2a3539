import test_tabs { BrowserTab, css, open_tab, wait }
import ./playing { pick, select }

with test_tabs

test "the caption adds up the selected row" {
  tab = open_tab("/")
  select(tab, "A1")
  expect tab.texts(css("figcaption")) == ["Row A: 12 + 2 + 3 = 17"]
  select(tab, "B3")
  expect tab.texts(css("figcaption")) == ["Row B: 9 + ? = 17"]
  pick(tab, "B3", 3, 4)
  expect tab.texts(css("figcaption")) == ["Row B: 9 + 12 ≠ 17"]
}

// Sounds the picture of a row of the Spring, by counting how many of its four levels are blue or
// weedy under each cell. The picture is five cells wide, with its banks.
fn drawn_depths(tab: BrowserTab) -> List<Int> {
  wait(50ms)
  box = tab.bounding_box(css("#section"))
  surface = box.height * 0.42
  step = (box.height - surface - box.width * 0.08) / 4.0
  [0.3, 0.5, 0.7].map(across => [0.6, 1.6, 2.6, 3.6].count(level => {
    color = tab.color_at(css("#section"), box.width * across, surface + level * step)
    color.g > color.r + 20
  }))
}

test "the bed is drawn at the depths in the notebook, right or wrong" {
  tab = open_tab("/")
  select(tab, "A1")
  expect drawn_depths(tab) == [0, 0, 1]
  pick(tab, "A1", 4, 3)
  pick(tab, "A2", 2, 1)
  expect drawn_depths(tab) == [4, 2, 1]
  pick(tab, "B2", 3, 3)
  pick(tab, "B3", 2, 4)
  expect drawn_depths(tab) == [0, 3, 2]
}

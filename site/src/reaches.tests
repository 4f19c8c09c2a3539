// The list of reaches, and going from one to another.
import test_tabs { BrowserTab, css, open_tab }
import ./playing { cell, go_to, pick }

with test_tabs

test "each reach says how large and how hard it is" {
  tab = open_tab("/")
  tab.click(css("#reach"))
  expect tab.texts(css("dialog li")) == [
    "The Spring 3 rows of 3, factors to 4 A trickle to learn in. Logbook",
    "Alder Beck 4 rows of 4, factors to 5 Each row gives up one secret at a time. Logbook",
    "Mossy Ford 5 rows of 4, factors to 6 Two cells may have to be worked out together. Logbook",
    "Mill Race 5 rows of 5, factors to 6 Wider water, and more of it lost. Logbook",
    "Otter Pool 6 rows of 5, factors to 8 Deep water, with more ways to factor. Logbook",
    "The Gorge 7 rows of 6, factors to 8 Up to three unknowns in a row at once. Logbook",
  ]
}

test "a hint doesn't follow the player to another reach" {
  tab = open_tab("/")
  tab.click("Hint")
  expect tab.is_visible("Write it in")
  go_to(tab, "beck")
  expect tab.is_visible("Hint")
}

test "the pen, the selection and Undo start afresh in each survey, even by Back" {
  tab = open_tab("/")
  tab.click("Pencil")
  pick(tab, "A1", 3, 4)
  expect pen(tab) == ["Pencil"]
  go_to(tab, "beck")
  expect pen(tab) == ["Ink"]
  tab.back()
  expect pen(tab) == ["Ink"] and tab.texts(css(".advice h2")) == ["B2"]
  expect cell(tab, "A1") == "carries 12, maybe 3×4" and tab.is_disabled("Undo")
}

fn pen(tab: BrowserTab) -> List<Text> { tab.texts(css(".tools [aria-pressed=true]")) }

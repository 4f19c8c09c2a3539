// Steps and questions that the page tests share.
//
// Most of them play the first survey of the Spring, whose flow is 17. Here are its scraps, and then
// its answer.
//
//     carries 12   carries 2   1×3            3×4       2×1   1×3
//     boulder      carries 9   speed 4        boulder   3×3   2×4
//     carries 1    blank       carries 12     1×1       2×2   3×4
//
// Stet stops a run of a test after 30 s of work, and the browser's layout and painting count. So a
// test that has been seen to take 10 s begins with `set_time_limit(120s)`, to leave room for a busy
// machine. That line can't go in a helper. `stet test -v` lists the slow tests.
import test_tabs { BrowserTab, css }

pub const first_answer = "A1 3×4, A2 2×1, B2 3×3, B3 2×4, C1 1×1, C2 2×2, C3 3×4"

pub const dropped =
  "Another tab changed this survey, so that move wasn't made. Choose a cell to go on."

pub const lost_scrap = "This scrap was lost. Work out what the cell carries from its row, and its depth from its neighbors."

pub fn cell(tab: BrowserTab, name: Str) -> Text {
  label = tab.attribute(css("#cell-{name}"), "aria-label") else panic("the cell has no label")
  label.strip_prefix("{name}: ") else panic("the cell's label has another name")
}

pub fn gauges(tab: BrowserTab) -> List<Text> { tab.texts(css("#gauges li")) }

pub fn said(tab: BrowserTab) -> Text { tab.texts(css("#advice")).join("") }

pub fn select(tab: BrowserTab, name: Str) { tab.click(css("#cell-{name}")) }

pub fn pair_button(depth: Int, speed: Int) -> Text {
  "Depth {depth} × speed {speed} = {depth * speed}"
}

pub fn pick(tab: BrowserTab, name: Str, depth: Int, speed: Int) {
  select(tab, name)
  tab.click(pair_button(depth, speed))
}

pub fn press_keys(tab: BrowserTab, keys: Str) {
  for name in keys.split(' ') { tab.press(name) }
}

pub fn go_to(tab: BrowserTab, reach: Str) {
  tab.click(css("#reach"))
  tab.click(css("#reach-{reach}"))
}

pub fn title(tab: BrowserTab) -> Text { tab.texts(css("#reach")).join("") }

pub fn badges(tab: BrowserTab) -> List<Text> {
  tab.click(css("#reach"))
  expect tab.count(css("dialog li")) == 6
  shown = tab.texts(css(".badge"))
  tab.click("Close")
  shown
}

// Fills in the first survey, all but C3.
pub fn nearly_finish(tab: BrowserTab) {
  select(tab, "A1")
  press_keys(tab, "3 4 right 2 1 down 3 3 right 2 down left 2 2 left 1 1")
}

// Pencils the first survey's answer in, all but C3. That's left selected, with the pencil in hand.
pub fn nearly_pencil(tab: BrowserTab) {
  tab.click("Pencil")
  nearly_finish(tab)
  select(tab, "C3")
}

pub fn finish(tab: BrowserTab) {
  nearly_finish(tab)
  pick(tab, "C3", 3, 4)
}

// What the finale says of hints, if anything.
pub fn aid(tab: BrowserTab) -> Text { tab.texts(css("#aid")).join("") }

pub data InkedCell { name: Text, depth: Int, speed: Int }

// Reads pairs that are written as in "A1 3×4, A2 2×1".
pub fn inked_cells(pairs: Str) -> List<InkedCell> {
  if pairs.is_empty() { return [] }
  items = pairs.split_text(", ").list()
  items.map(it => InkedCell { name: it[..2], depth: it[3] - '0', speed: it[it.size - 1] - '0' })
}

pub fn ink(tab: BrowserTab, pairs: Str) {
  for inked in inked_cells(pairs) { pick(tab, inked.name, inked.depth, inked.speed) }
}

pub fn open_logbook(tab: BrowserTab, reach: Str = "spring") {
  tab.click(css("#reach"))
  tab.click(css("#logbook-{reach}"))
}

pub fn open_number(tab: BrowserTab, number: Int) {
  open_logbook(tab)
  tab.type("Survey number", "{number}")
  tab.click("Open")
}

pub fn open_line(tab: BrowserTab, line: Str) {
  open_logbook(tab)
  tab.click(line)
}

// The lines of the logbook that's open.
pub fn shown_lines(tab: BrowserTab) -> List<Text> { tab.texts(css("#lines .plain")) }

pub fn close_logbook(tab: BrowserTab) {
  tab.click("Back")
  tab.click("Close")
}

pub fn logbook_lines(tab: BrowserTab, reach: Str = "spring") -> List<Text> {
  open_logbook(tab, reach: reach)
  lines = shown_lines(tab)
  close_logbook(tab)
  lines
}

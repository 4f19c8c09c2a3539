// The page on a phone, upright and sideways, and in a window that's zoomed in.
import test_tabs { BoundingBox, BrowserTab, css, open_blank_tab, open_tab, wait }
import ./playing {
  cell, first_answer, go_to, ink, nearly_pencil, open_logbook, pair_button, press_keys, said, title,
}
import ./rules/reach { Reach }

with test_tabs

test "on a phone, the largest survey and its table are in view together" {
  tab = open_tab("/")
  tab.resize(390, 800)
  go_to(tab, "gorge")
  expect not tab.overflows_horizontally(css("html"))
  expect tab.bounding_box(css("#cell-A1")).width >= 44.0
  expect tab.bounding_box(css("#plan")) == tab.bounding_box(css(".board"))
  pairs = tab.bounding_box(css(".pairs"))
  expect tab.bounding_box(css("#cells")).y >= 0.0 and pairs.y + pairs.height <= 800.0
}

data Phone { tab: BrowserTab, width: Int, height: Int }

fn sideways_phone(reach: Str, number: Int = 1) -> Phone {
  (width, height) = each((667, 375), (844, 390))
  tab = open_blank_tab()
  tab.add_touch_screen()
  tab.resize(width, height)
  tab.visit("/?reach={reach}&survey={number}")
  Phone { tab, width, height }
}

fn Phone.window(self) -> BoundingBox {
  BoundingBox { x: 0.0, y: 0.0, width: F64(@width), height: F64(@height) }
}

fn lies_in(inner: BoundingBox, outer: BoundingBox) -> Bool {
  outer.x <= inner.x
    and outer.y <= inner.y
    and inner.x + inner.width <= outer.x + outer.width
    and inner.y + inner.height <= outer.y + outer.height
}

// The gauges are painted on the plan, within 0.85 of a cell to the right of the rows.
fn gauges_box(tab: BrowserTab) -> BoundingBox {
  cells = tab.bounding_box(css("#cells"))
  BoundingBox {
    ..cells,
    x: cells.x + cells.width,
    width: 0.85 * tab.bounding_box(css("#cell-A1")).width,
  }
}

test "on a sideways phone, a move in the largest survey takes no scrolling" {
  phone = sideways_phone("gorge")
  tab = phone.tab
  for target in [
    css("#cell-A1"), css("#cell-G6"), css("#advice"), pair_button(8, 8), "Undo", "Hint",
  ] {
    expect (target, lies_in(tab.bounding_box(target), phone.window())) == (target, true)
  }

  expect lies_in(gauges_box(tab), phone.window())
  first = tab.bounding_box(css("#cell-A1"))
  expect min(first.width, first.height) >= 40.0
  tab.tap(css("#cell-B5"))
  tab.tap(pair_button(5, 5))
  expect cell(tab, "B5") == "depth 5, speed 5, carries 25"
  expect tab.bounding_box(css("#cell-A1")) == first
}

// Each of these is wholly in the window, at least `size` each way, and clear of the others.
fn Phone.expect_in_view(self, parts: [(Str, F64)]) {
  var earlier = List<BoundingBox>()
  for (selector, size) in parts {
    boxes = @tab.bounding_boxes(css(selector))
    expect not boxes.is_empty()
    for box in boxes {
      expect (selector, lies_in(box, @window())) == (selector, true)
      expect (selector, min(box.width, box.height) >= size) == (selector, true)
      expect (selector, earlier.filter(other => other.overlaps(box))) == (selector, [])
    }

    earlier.extend(boxes)
  }

  expect not @tab.overflows_horizontally(css("html"))
}

fn Phone.expect_playable(self) {
  @expect_in_view([
    ("#cells button", 40.0),
    (".pairs button", 20.0),
    (".tools button", 20.0),
    ("main > header > button", 20.0),
    (".advice > *", 10.0),
  ])
  plan = @tab.bounding_box(css("#plan"))
  expect lies_in(gauges_box(@tab), plan) and lies_in(plan, @window())

  // Words that had to scroll would fill their box.
  expect @tab.bounding_box(css("#advice")).height + 12.0 <= @tab.bounding_box(css(".advice")).height
}

test "on a sideways phone, every reach has all that a move needs in view, and large enough" {
  set_time_limit(120s)
  phone = sideways_phone("spring")
  for reach in Reach.all {
    go_to(phone.tab, reach.name)
    phone.expect_playable()
  }
}

// The longest hint in The Gorge's first 400 surveys has only four more letters than this one.
test "on a sideways phone, a long hint is in view beside the largest table" {
  set_time_limit(120s)
  phone = sideways_phone("gorge", number: 40)
  phone.tab.set_frame_rate(1)
  for _ in 0..=50 { phone.tab.press("h") }
  expect said(phone.tab).char_count() == 163
  phone.expect_playable()
}

test "on a sideways phone, the offer of ink fits, and then the crossing is in view" {
  phone = sideways_phone("spring")
  tab = phone.tab
  nearly_pencil(tab)
  before = tab.bounding_box(css(".pairs"))
  press_keys(tab, "3 4")
  phone.expect_playable()
  expect tab.bounding_box(css(".pairs")) == before
  tab.tap("Ink them in")
  wait(100ms)
  phone.expect_in_view([("#section", 150.0), ("#plan", 150.0), (".sheet button", 20.0)])
}

test "zoomed in, the cells are large enough, and the page doesn't scroll sideways" {
  tab = open_tab(each("/?reach=spring&survey=1", "/?reach=gorge&survey=12"))
  for (width, height) in [(320, 180), (427, 240), (512, 288)] {
    tab.resize(width, height)
    sides = tab.bounding_boxes(css("#cells button")).map(box => min(box.width, box.height))
    expect (width, sides.filter(side => side < 40.0)) == (width, [])
    expect not tab.overflows_horizontally(css("html"))
  }
}

test "at 400%, a survey can be finished with the pointer, and left for the next" {
  tab = open_tab("/")
  tab.resize(320, 180, pixel_ratio: 4.0)
  ink(tab, first_answer)
  tab.click("On to Alder Beck")
  expect title(tab) == "Alder Beck, no. 1"
}

test "on a phone either way up, the logbook's box stays in view, and its last line can be reached" {
  set_time_limit(120s)
  (width, height) = each((390, 800), (667, 375))
  tab = open_blank_tab()
  tab.add_touch_screen()
  tab.resize(width, height)
  tab.visit("/?reach=gorge&survey=1000000000")
  phone = Phone { tab, width, height }
  phone.expect_in_view([("main > header > button", 20.0), (".pairs button", 20.0)])
  for number in 1..=30 {
    tab.store(:unsent, "survey/gorge/{number}/hints", "1", is_heard: false)
  }

  tab.tap(css("#reach"))
  expect not tab.overflows_horizontally(css("dialog"))
  tab.tap(css("#logbook-gorge"))
  expect not tab.is_focused("Survey number")
  tab.tap("Open")
  tab.scroll_by(css("#lines"), 0.0, 5000.0)
  wait(1s)
  phone.expect_in_view([
    (".logbook header button", 30.0),
    (".logbook input", 30.0),
    (".logbook form button", 30.0),
    (".logbook [role=alert]", 10.0),
    ("#lines li:last-child button", 40.0),
  ])
  tab.tap("No. 30: in progress")
  expect title(tab) == "The Gorge, no. 30"
}

test "on a phone either way up, each line and its Remove fit, and each does its own job" {
  set_time_limit(120s)
  (width, height) = each((375, 667), (667, 375))
  tab = open_blank_tab()
  tab.add_touch_screen()
  tab.resize(width, height)
  phone = Phone { tab, width, height }
  tab.visit("/?reach=spring&survey=1000000000")
  ink(tab, "A2 2×3")
  tab.visit("/?reach=spring&survey=1")
  ink(tab, "A1 3×4")
  open_logbook(tab)
  wait(1s)
  phone.expect_in_view([("#lines button", 40.0)])
  expect tab.count(css("#lines button")) == 4
  expect not tab.overflows_horizontally(css(".logbook, #lines, #lines button"))

  tab.tap("Remove no. 1000000000")
  wait(1s)
  expect tab.is_visible("Remove no. 1000000000 from the logbook?")
  expect tab.address() == "/?reach=spring&survey=1"
  phone.expect_in_view([("[role=alertdialog] button", 40.0)])
  tab.tap("Cancel")
  wait(1s)
  tab.tap("No. 1000000000: in progress")
  expect title(tab) == "The Spring, no. 1000000000"

  // The focus mustn't go to the box, which would bring the keyboard up.
  open_logbook(tab)
  for target in ["Remove no. 1", "Remove it", "Remove no. 1000000000", "Remove it"] {
    wait(1s)
    tab.tap(target)
  }

  expect tab.has_text(css(".logbook"), "Nothing yet.") and tab.is_focused(css(".logbook h2"))
}

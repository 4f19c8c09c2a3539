import test_tabs { css, open_tab }
import ./playing { cell, go_to, press_keys }

with test_tabs

test "keys that are pressed over the rules don't reach the survey" {
  tab = open_tab("/")
  tab.click("How to play")
  expect tab.is_visible("Finish the dipper’s survey")
  press_keys(tab, "3 3")
  tab.click("Wade in")
  expect cell(tab, "B2") == "carries 9"
  press_keys(tab, "3 3")
  expect cell(tab, "B2") == "depth 3, speed 3, carries 9"
}

test "on a phone, the largest survey and its table are in view together" {
  tab = open_tab("/")
  tab.resize(390, 800)
  go_to(tab, "gorge")
  expect not tab.overflows_horizontally(css("html"))
  expect tab.bounding_box(css("#cell-A1")).width >= 44.0
  expect tab.bounding_box(css("#plan")) == tab.bounding_box(css(".board"))
  pairs = tab.bounding_box(css(".pairs"))
  expect tab.bounding_box(css("#cells")).y >= 0.0 and pairs.y + pairs.height <= 800.0
}

test "random clicks, keys and reloads break nothing" {
  set_time_limit(120s)
  tab = open_tab("/")
  tab.set_frame_rate(1)
  tab.run_random_steps(60)
}

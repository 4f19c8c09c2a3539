// The address, and the browser's Back and Forward.
import test_tabs { css, open_blank_tab, open_tab, wait }
import ./playing { cell, finish, gauges, go_to, pick, said, select, title }
import ./saving { OlderSurvey, older_save }

with test_tabs

const twelfth = "/?reach=gorge&survey=12"
const no_survey = "That link names no survey."

test "a link opens its survey, and Back and Forward go between those that were opened" {
  tab = open_tab(twelfth)
  expect title(tab) == "The Gorge, no. 12" and tab.is_disabled("Start over")
  expect gauges(tab)[0].ends_with("of 99")
  pick(tab, "A1", 6, 3)
  go_to(tab, "beck")
  expect tab.address() == "/?reach=beck&survey=1"
  go_to(tab, "beck")
  go_to(tab, "spring")
  tab.back()
  expect title(tab) == "Alder Beck, no. 1"
  tab.back()
  expect tab.address() == twelfth and cell(tab, "A1") == "depth 6, speed 3, carries 18"
  tab.forward()
  expect title(tab) == "Alder Beck, no. 1"
}

test "a link may have its parts in any order, others beside them, and zeros before its number" {
  tab = open_tab("/?survey=007&reach=spring&from=friend")
  expect title(tab) == "The Spring, no. 7" and tab.address() == "/?reach=spring&survey=7"
  expect not tab.is_visible(no_survey)
}

test "an address that names no survey opens the last, and says so unless it's bare" {
  set_time_limit(120s)
  tab = open_tab(twelfth)
  go_to(tab, "beck")
  tab.back()
  for query in ["?reach=gorge&survey=0", "?reach=sea&survey=1", "?reach=gorge", "?survey=3"] {
    tab.visit("/{query}")
    expect title(tab) == "The Gorge, no. 12" and tab.address() == twelfth
    expect said(tab) == no_survey
  }

  select(tab, "A1")
  expect said(tab) != no_survey
  for bare in ["/", "/?from=friend"] {
    other = open_tab(bare)
    expect other.address() == twelfth and not other.is_visible(no_survey)
  }
}

test "a broken link is reported over a finale too" {
  tab = open_tab("/")
  finish(tab)
  expect not tab.is_visible(no_survey)
  tab.visit("/?reach=sea&survey=1")
  expect tab.is_visible("The Spring is surveyed") and tab.is_visible(no_survey)
}

test "a reach is returned to at the survey that any tab last opened there" {
  (tab, other) = (open_tab("/"), open_tab(twelfth, browser: "other"))
  tab.store(:local, "bookmarks", other.stored(:local, "bookmarks"), is_heard: false)
  go_to(tab, "gorge")
  expect tab.address() == twelfth
}

test "a crossing doesn't carry on from one finished survey into another" {
  tab = open_blank_tab()
  is_still = each(false, true)
  tab.set_reduced_motion(is_still)
  tab.store(:local, "journal", older_save([OlderSurvey { reach: "spring", number: "5" }]))
  tab.visit("/?reach=spring&survey=1")
  tab.set_frame_rate(4)
  tab.click("Another survey here")
  while not tab.is_visible("The Spring is surveyed") { tab.press("h") }
  tab.click("Watch the crossing")
  wait(13s)
  expect tab.has_text(css("figcaption"), "Row C")
  tab.back()
  wait(1s)
  expect title(tab) == "The Spring, no. 1"
  expect tab.has_text(css("figcaption"), if is_still { "Row B" } else { "Row A" })
}

test "Copy link gives the address, which carries no work, and says so" {
  tab = open_tab(twelfth)
  pick(tab, "A1", 6, 3)
  tab.click(css("#reach"))
  tab.click("Copy link")
  expect tab.texts(css("#copied")) == ["Link copied."]
  link = tab.copied() else panic("nothing was copied")
  expect link.starts_with("http") and link.ends_with(twelfth) and link.split('/').list().size == 4
  friend = open_tab(twelfth, browser: "friend")
  expect title(friend) == "The Gorge, no. 12" and friend.is_disabled("Start over")
}

#!/usr/bin/env python3
"""A press that comes just as the page opens costs nothing that was saved.

A page test can't press until the page has settled, so this drives the built site in Chromium.
"""
import contextlib
import time
from functools import partial

from chromium import Tab, element, elements, run_checks
from playing import (
    FIRST_ANSWER, begin_visit, cell, fill_storage, ink, ink_all, inked, pair, refuse, shows,
    visit, wait_for_text, wait_until_ready,
)

FIRST = "?reach=spring&survey=1"
FIVE = {name: FIRST_ANSWER[name] for name in ["A1", "A2", "B3", "C1", "C2"]}
ALL_STORAGE = ["indexedDB", "localStorage", "sessionStorage"]


def press_early(tab, press):
    tab.slow_down(4)
    begin_visit(tab, FIRST)
    press()
    tab.slow_down(1)
    wait_until_ready(tab)
    assert not shows(tab, "Another tab")


def expect_five_entries(tab):
    visit(tab, FIRST)
    assert {name: cell(tab, name) for name in FIVE} == {name: inked(*FIVE[name]) for name in FIVE}


def work_outlasts_an_early_press_though_storage_is_full(tab):
    visit(tab, FIRST)
    place = tab.middle(pair(3, 3))
    fill_storage(tab)
    ink_all(tab, FIVE)
    time.sleep(1)
    press_early(tab, lambda: tab.click_at(*place))
    expect_five_entries(tab)
    assert cell(tab, "B2") in [inked(3, 3), "carries 9"]
    press_early(tab, lambda: tab.press("3"))
    expect_five_entries(tab)


def work_outlasts_an_early_press_after_a_crash(tab):
    visit(tab, FIRST)
    place = tab.middle(pair(3, 3))
    ink_all(tab, FIVE)
    time.sleep(1)
    tab.browser.crash_and_restart()
    tab = Tab(tab.browser)
    press_early(tab, lambda: tab.click_at(*place))
    expect_five_entries(tab)


def a_finish_outlasts_an_early_press(tab):
    visit(tab, FIRST)
    place = tab.middle(pair(3, 3))
    fill_storage(tab)
    ink_all(tab, FIRST_ANSWER)
    press_early(tab, lambda: tab.click_at(*place))
    assert shows(tab, "Finished unaided.")
    visit(tab, FIRST)
    wait_for_text(tab, "Finished unaided.")
    tab.click("#reach")
    wait_for_text(tab, "1 finished")


def an_early_hint_lowers_no_count(tab):
    visit(tab, FIRST)
    place = tab.middle("button.hint")
    fill_storage(tab)
    for _ in range(4):
        tab.click("#cell-A3")
        tab.click("button.hint")
    press_early(tab, lambda: tab.click_at(*place))
    hints = 5 if shows(tab, "Write it in") else 4
    ink_all(tab, FIRST_ANSWER)
    assert shows(tab, f"Finished with {hints} hints.")


@contextlib.contextmanager
def slow_disk(tab):
    """Another tab keeps IndexedDB busy, so that no press can come too late to be early."""
    other = Tab(tab.browser)
    other.call("Page.navigate", url=f"{tab.browser.address}/icon.svg")
    other.wait_for("location.pathname == '/icon.svg'")
    other.evaluate("""(async () => {
        for (const { name } of await indexedDB.databases()) {
            const opening = indexedDB.open(name)
            await new Promise(resolve => opening.onsuccess = resolve)
            const names = opening.result.objectStoreNames
            const store = opening.result.transaction(names, 'readwrite').objectStore(names[0])
            const keep_busy = () => { if (!self.is_over) store.count().onsuccess = keep_busy }
            keep_busy()
        }
    })()""")
    tab.call("Page.bringToFront")
    yield
    other.evaluate("self.is_over = true")


def press_everything(tab):
    """Presses each key and each button, and says yes to each question."""
    def press_each(selector, button="left"):
        for index in range(tab.evaluate(f"{elements(selector)}.length")):
            if tab.evaluate(f"!!{element(selector, index)}"):
                tab.click_at(*tab.middle(selector, index), button=button)

    for key in "3 3 h h Backspace p 1 1 p Delete".split():
        tab.press(key)
    tab.click("#cell-C2")
    press_each(".pairs button:enabled", button="right")
    press_each(".desk button")
    for selector in [
        "[aria-label='Start over']", "[role=alertdialog] .danger",
        "#reach", "#logbook-spring", "#lines .small", "[role=alertdialog] .danger",
    ]:
        press_each(selector)
        assert not shows(tab, "Another tab")


def expect_as_it_was_left(tab):
    wait_until_ready(tab)
    assert cell(tab, "A2") == inked(2, 1) and not shows(tab, "Another tab")
    assert tab.evaluate(f"!{element('[role=alertdialog]')}")
    expect_five_entries(tab)
    ink_all(tab, FIRST_ANSWER)
    assert shows(tab, "Finished with 1 hint.")


def whatever_is_pressed_early_the_survey_is_as_it_was_left(tab, mishap):
    """Storage has an old state of the survey, and the rest is still on the disk."""
    visit(tab, FIRST)
    ink(tab, "A1", 3, 4)
    time.sleep(0.3)
    old_texts = tab.evaluate("({ ...localStorage })")
    if mishap == "full":
        fill_storage(tab)
    tab.click("button.hint")
    ink_all(tab, FIVE)
    time.sleep(0.3)
    if mishap == "crash":
        tab.evaluate(f"localStorage.clear(); Object.assign(localStorage, {old_texts})")

    with slow_disk(tab):
        begin_visit(tab, FIRST)
        assert cell(tab, "A2") == "carries 2", "the disk wasn't held up"
        press_everything(tab)
    expect_as_it_was_left(tab)


def early_on_a_survey_opens_by_its_number_but_not_by_its_reach(tab):
    visit(tab, "?reach=spring&survey=7")
    fill_storage(tab)
    ink(tab, "A2", 3, 4)
    time.sleep(1)
    with slow_disk(tab):
        begin_visit(tab, FIRST)
        tab.click("#reach")
        tab.click("#reach-beck")
        assert shows(tab, "The Spring, no. 1") and shows(tab, "Down the river")
        tab.click("#logbook-spring")
        tab.wait_for("document.activeElement.id == 'survey-number'")
        tab.call("Input.insertText", text="7")
        tab.click(".logbook form button")
        wait_for_text(tab, "The Spring, no. 7")
        assert cell(tab, "A2") == "carries 12", "the disk wasn't held up"
    wait_until_ready(tab)
    assert cell(tab, "A2") == inked(3, 4) and not shows(tab, "Another tab")


def a_page_from_the_back_cache_saves_nothing_over_later_work(tab):
    visit(tab, FIRST)
    fill_storage(tab)
    tab.evaluate("self.is_first_page = true")
    visit(tab, "?reach=beck&survey=1")
    visit(tab, FIRST)
    tab.click("button.hint")
    ink_all(tab, FIVE)
    time.sleep(1)
    with slow_disk(tab):
        tab.evaluate("history.go(-2)")
        tab.wait_for("self.is_first_page && document.visibilityState == 'visible'")
        press_everything(tab)
    expect_as_it_was_left(tab)


def the_game_goes_on_if_the_browser_refuses(tab, kinds):
    refuse(tab, kinds)
    visit(tab, FIRST)
    tab.press("h")
    for name, (depth, speed) in FIRST_ANSWER.items():
        tab.click(f"#cell-{name}")
        tab.evaluate(f"{element(pair(depth, speed))}.click()")  # The notice may cover it.
    assert shows(tab, "Finished with 1 hint.")


if __name__ == "__main__":
    run_checks(
        work_outlasts_an_early_press_though_storage_is_full,
        work_outlasts_an_early_press_after_a_crash,
        a_finish_outlasts_an_early_press,
        an_early_hint_lowers_no_count,
        partial(whatever_is_pressed_early_the_survey_is_as_it_was_left, mishap="full"),
        partial(whatever_is_pressed_early_the_survey_is_as_it_was_left, mishap="crash"),
        early_on_a_survey_opens_by_its_number_but_not_by_its_reach,
        a_page_from_the_back_cache_saves_nothing_over_later_work,
        partial(the_game_goes_on_if_the_browser_refuses, kinds=["indexedDB"]),
        partial(the_game_goes_on_if_the_browser_refuses, kinds=ALL_STORAGE),
    )

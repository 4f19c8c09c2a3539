#!/usr/bin/env python3
"""A press that comes just as the page opens costs nothing that was saved.

A page test can't press until the page has settled, so this drives the built site in Chromium.
"""
import time

from chromium import new_browser, open_tab
from playing import (
    FIRST_ANSWER, begin_visit, cell, fill_storage, ink, ink_all, inked, pair, shows, visit,
    wait_for_text,
)

FIRST = "?reach=spring&survey=1"
FIVE = {name: FIRST_ANSWER[name] for name in ["A1", "A2", "B3", "C1", "C2"]}


def press_early(tab, press):
    tab.slow_down(4)
    begin_visit(tab, FIRST)
    press()
    tab.slow_down(1)
    time.sleep(1)
    assert not shows(tab, "Another tab")


def expect_five_entries(tab):
    visit(tab, FIRST)
    time.sleep(1)
    assert {name: cell(tab, name) for name in FIVE} == {name: inked(*FIVE[name]) for name in FIVE}


def work_outlasts_an_early_press_though_storage_is_full():
    with open_tab() as tab:
        visit(tab, FIRST)
        place = tab.middle(pair(3, 3))
        fill_storage(tab)
        ink_all(tab, FIVE)
        time.sleep(1)
        press_early(tab, lambda: tab.click_at(*place))
        expect_five_entries(tab)
        assert cell(tab, "B2") in [inked(3, 3), "carries 9"]
        press_early(tab, lambda: tab.press("3"))
        expect_five_entries(tab)


def work_outlasts_an_early_press_after_a_crash():
    with new_browser() as start:
        with start() as tab:
            visit(tab, FIRST)
            place = tab.middle(pair(3, 3))
            ink_all(tab, FIVE)
            time.sleep(1)
            tab.kill_browser()
        with start() as tab:
            press_early(tab, lambda: tab.click_at(*place))
            expect_five_entries(tab)


def a_finish_outlasts_an_early_press():
    with open_tab() as tab:
        visit(tab, FIRST)
        place = tab.middle(pair(3, 3))
        fill_storage(tab)
        ink_all(tab, FIRST_ANSWER)
        press_early(tab, lambda: tab.click_at(*place))
        assert shows(tab, "Finished unaided.")
        visit(tab, FIRST)
        wait_for_text(tab, "Finished unaided.")
        tab.click("#reach")
        wait_for_text(tab, "1 finished")


def an_early_hint_lowers_no_count():
    with open_tab() as tab:
        visit(tab, FIRST)
        place = tab.middle("button.hint")
        fill_storage(tab)
        for _ in range(4):
            tab.click("#cell-A3")
            tab.click("button.hint")
        press_early(tab, lambda: tab.click_at(*place))
        hints = 5 if shows(tab, "Write it in") else 4
        ink_all(tab, FIRST_ANSWER)
        assert shows(tab, f"Finished with {hints} hints.")


def main():
    work_outlasts_an_early_press_though_storage_is_full()
    work_outlasts_an_early_press_after_a_crash()
    a_finish_outlasts_an_early_press()
    an_early_hint_lowers_no_count()


if __name__ == "__main__":
    main()

#!/usr/bin/env python3
"""Double taps on a slow phone, where the second half comes too late for Stet to drop it."""
import time

from chromium import element, open_tab
from playing import cell, ink, inked, shows, visit, wait_for_text


def tap(tab, *points):
    """Taps with the processor slowed, and waits until the page has heard every tap."""
    tab.evaluate("self.lifts = 0; self.onpointerup = () => lifts++")
    tab.slow_down(4)
    tab.tap_at(*points)
    tab.wait_for(f"lifts == {len(points)}")
    tab.slow_down(1)
    time.sleep(1)


def is_disabled(tab, label):
    return tab.evaluate(f"""[...document.querySelectorAll('button')]
        .find(it => it.innerText.trim() == '{label}').disabled""")


def a_double_tap_on_a_reach_opens_it_as_it_was_left():
    with open_tab() as tab:
        tab.be_phone(390, 844)
        visit(tab, "?reach=gorge&survey=2")
        ink(tab, "G5", 3, 3)
        visit(tab, "?reach=pool&survey=1")
        tab.click("#reach")
        time.sleep(1)
        tap(tab, (64, 658), (64, 658))
        assert shows(tab, "The Gorge, no. 2")
        assert cell(tab, "G5") == inked(3, 3) and is_disabled(tab, "Undo")
        tap(tab, tab.middle("[aria-label='Only the depth, 3']"))
        assert cell(tab, "G5") == "depth 3, carries 9"


def a_double_tap_on_the_way_on_writes_nothing():
    with open_tab() as tab:
        tab.be_phone(844, 390)
        visit(tab, "?reach=gorge&survey=10")
        visit(tab, "?reach=pool&survey=1")
        while not shows(tab, "Otter Pool is surveyed"):
            tab.press("h")
        time.sleep(1)
        tap(tab, (443, 366), (443, 366))
        assert shows(tab, "The Gorge, no. 10")
        assert tab.evaluate(element("[aria-label='Start over']") + ".disabled")
        tab.click("#reach")
        tab.click("#logbook-gorge")
        wait_for_text(tab, "Nothing yet.")


def main():
    a_double_tap_on_a_reach_opens_it_as_it_was_left()
    a_double_tap_on_the_way_on_writes_nothing()


if __name__ == "__main__":
    main()

#!/usr/bin/env python3
"""In a window of any shape, from 320 px wide, all that a player needs can be reached.

This drives the built site, where a scroll bar takes its share of the width.
"""
import json

from chromium import element, elements, run_checks
from playing import FIRST_ANSWER, ink_all, refuse, shows, visit, wait_for_text

# These lie on each side of the sizes where the layout changes.
NARROW = [(width, height) for width in [320, 427, 559] for height in [60, 180, 300, 500, 700]]
WIDE = [(width, height) for width in [560, 641, 1001] for height in [60, 180, 501]]

# Scrolls to each match as a player could, and gives those that are then cut off or covered.
OUT_OF_REACH = """selector => Array.from(document.querySelectorAll(selector)).filter(part => {
    part.scrollIntoView({ block: 'center', behavior: 'instant' })
    for (let outer = part.parentElement; outer; outer = outer.parentElement) {
        if (outer.scrollLeft) return true
        if (outer.scrollTop && getComputedStyle(outer).overflowY == 'hidden') return true
    }
    const box = part.getBoundingClientRect()
    const seen = document.elementFromPoint(box.x + box.width / 2, box.y + box.height / 2)
    return !part.contains(seen) || Math.min(box.width, box.height) < 12
        || box.left < 0 || box.right > document.documentElement.clientWidth
}).map(part => part.ariaLabel ?? part.innerText)"""

SMALLEST_CELL = f"""Math.min(...{elements('#cells button')}
    .map(cell => cell.getBoundingClientRect()).flatMap(box => [box.width, box.height]))"""


def expect_in_reach(tab, selector):
    tab.wait_for(f"!!{element(selector)} && !document.getAnimations().length")
    for size in NARROW + WIDE:
        tab.resize(*size)
        missed = tab.evaluate(f"({OUT_OF_REACH})({json.dumps(selector)})")
        assert missed == [], f"at {size}, these are out of reach: {missed}"
        if size in NARROW:
            assert tab.evaluate(SMALLEST_CELL) >= 40, f"at {size}, a cell is too small"
            overflow = "document.documentElement.scrollWidth - document.documentElement.clientWidth"
            assert tab.evaluate(overflow) == 0, f"at {size}, the page scrolls sideways"
    tab.resize(1280, 800)


def every_reach_can_be_played_and_finished(tab):
    for reach, number in dict(spring=1000000000, beck=1, ford=999, mill=1, pool=999, gorge=12).items():
        visit(tab, f"?reach={reach}&survey={number}")
        tab.press("h")
        expect_in_reach(tab, "main button, #advice")
        while not shows(tab, " is surveyed"):
            tab.evaluate(f"{element('button.hint')}.click()")
        expect_in_reach(tab, "main button, .sheet h2, .sheet p")


def every_dialog_can_be_answered(tab):
    for number in [4, 3, 2, 1]:
        visit(tab, f"?reach=spring&survey={number}")
        tab.press("h")
    tab.press("p")
    ink_all(tab, FIRST_ANSWER)
    expect_in_reach(tab, ".advice > *")
    question = "[role=alertdialog] button"
    for opener, controls in [
        ("[aria-label='How to play']", "dialog button"),
        ("dialog button", "main > header button"),
        ("[aria-label='Start over']", question),
        (f"{question}:not(.danger)", "main > header button"),
        ("#reach", "dialog button"),
        ("#logbook-spring", ".logbook :is(button, input)"),
        (".logbook form button", ".logbook :is(button, input, [role=alert])"),
        ("#lines .small", question),
    ]:
        tab.evaluate(f"{element(opener)}.click()")
        expect_in_reach(tab, controls)


def the_notice_can_be_dismissed(tab):
    refuse(tab, ["indexedDB", "localStorage"])
    visit(tab, "")
    tab.press("h")
    wait_for_text(tab, "couldn't be saved")
    expect_in_reach(tab, "button:not(main button)")


if __name__ == "__main__":
    run_checks(
        every_reach_can_be_played_and_finished,
        every_dialog_can_be_answered,
        the_notice_can_be_dismissed,
    )

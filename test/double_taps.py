#!/usr/bin/env python3
"""Double clicks and taps whose second half comes too late for Stet to drop it, as on a slow phone.

A page test can't make one of those, so this drives the built site in Chromium.
"""
import time
from functools import partial

from chromium import element, elements, run_checks
from playing import FIRST_ANSWER, cell, ink, ink_all, inked, pair, refuse, shows, visit, wait_for_text

INK, PENCIL, ERASE, UNDO, REDO, HINT = (f".tools > :nth-child({place})" for place in range(1, 7))


def tap(tab, *points):
    """Taps with the processor slowed, and waits until the page has heard every tap."""
    tab.evaluate("self.lifts = 0; self.onpointerup = () => lifts++")
    tab.slow_down(4)
    tab.tap_at(*points)
    tab.wait_for(f"lifts == {len(points)}")
    tab.slow_down(1)
    time.sleep(1)


def is_disabled(tab, label):
    return tab.evaluate(f"""[...document.querySelectorAll('button')]
        .find(it => it.innerText.trim() == '{label}').disabled""")


def a_double_tap_on_a_reach_opens_it_as_it_was_left(tab):
    tab.be_phone(390, 844)
    visit(tab, "?reach=gorge&survey=2")
    ink(tab, "G5", 3, 3)
    visit(tab, "?reach=pool&survey=1")
    tab.click("#reach")
    time.sleep(1)
    tap(tab, (64, 658), (64, 658))
    assert shows(tab, "The Gorge, no. 2")
    assert cell(tab, "G5") == inked(3, 3) and is_disabled(tab, "Undo")
    tap(tab, tab.middle("[aria-label='Only the depth, 3']"))
    assert cell(tab, "G5") == "depth 3, carries 9"


def a_double_tap_on_the_way_on_writes_nothing(tab):
    tab.be_phone(844, 390)
    visit(tab, "?reach=gorge&survey=10")
    visit(tab, "?reach=pool&survey=1")
    while not shows(tab, "Otter Pool is surveyed"):
        tab.press("h")
    time.sleep(1)
    tap(tab, (443, 366), (443, 366))
    assert shows(tab, "The Gorge, no. 10")
    assert tab.evaluate(element("[aria-label='Start over']") + ".disabled")
    tab.click("#reach")
    tab.click("#logbook-gorge")
    wait_for_text(tab, "Nothing yet.")


def tap_where_they_meet(tab, left, right):
    """Taps two neighbors so near each other that the browser takes it for a double tap."""
    one, other = (tab.box(selector) for selector in [left, right])
    y = one["y"] + one["height"] / 2
    tab.evaluate("addEventListener('mousedown', it => self.count = it.detail, true)")
    tap(tab, (one["right"] - 5, y), (other["left"] + 5, y))
    assert tab.evaluate("count") == 2


def quick_taps_on_neighbors_count_as_two(tab):
    tab.be_phone(390, 844)
    visit(tab, "")
    tap_where_they_meet(tab, "#cell-C1", "#cell-C2")
    tap_where_they_meet(tab, INK, PENCIL)
    tap_where_they_meet(tab, pair(2, 2), pair(2, 3))
    assert cell(tab, "C2") == "maybe 2×2 or 2×3"


def a_quick_tap_counts_after_one_on_a_pair_that_is_ruled_out(tab):
    tab.be_phone(390, 844)
    visit(tab, "")
    tab.click("#cell-A2")
    tap_where_they_meet(tab, "[aria-label^='Depth 1 × speed 1 ']:disabled", pair(1, 2))
    assert cell(tab, "A2") == inked(1, 2)


def a_quick_tap_on_a_neighbor_writes_nothing_after_a_dropped_move(tab):
    tab.be_phone(390, 844)
    visit(tab, "")
    ink(tab, "C2", 1, 4)
    # A page isn't told of its own writes, so this stands for another tab's that it has missed.
    tab.evaluate("""{
        const key = Object.keys(localStorage).find(key => key.endsWith('/work'))
        localStorage[key] = localStorage[key].replace('"depth":1,"speed":4', '"depth":4,"speed":1')
    }""")
    assert cell(tab, "C2") == inked(1, 4)
    tap_where_they_meet(tab, pair(2, 2), pair(2, 3))
    assert cell(tab, "C2") == inked(4, 1) and shows(tab, "Another tab changed this survey")
    tap(tab, tab.middle(pair(2, 3)))
    assert cell(tab, "C2") == inked(2, 3)


def a_quick_tap_that_strays_from_redo_asks_for_no_hint(tab):
    tab.be_phone(390, 844)
    visit(tab, "")
    ink_all(tab, dict(A1=(3, 4), A2=(2, 1)))
    for _ in range(2):
        tab.click(UNDO)
    tap_where_they_meet(tab, REDO, HINT)
    assert [cell(tab, "A1"), cell(tab, "A2")] == [inked(3, 4), "carries 2"]
    assert tab.evaluate(f"{element(HINT)}.innerText.trim()") == "Hint"
    ink_all(tab, FIRST_ANSWER)
    assert shows(tab, "Finished unaided.")


def in_pencil_a_double_tap_is_one_press_unless_a_key_comes_between(tab):
    tab.be_phone(390, 844)
    visit(tab, "")
    tab.press("p")
    tab.click("#cell-A1")
    place = tab.middle(pair(3, 4))
    tap(tab, place, place)
    assert cell(tab, "A1") == "carries 12, maybe 3×4"
    tab.click("#cell-C2")
    tab.click_at(*place)
    tab.press("Shift")  # One that's held down repeats, but does nothing.
    tab.click_at(*place, count=2)
    tab.press("ArrowRight")
    tab.click_at(*place, count=2)
    assert [cell(tab, "C2"), cell(tab, "C3")] == ["maybe 3×4", "carries 12, maybe 3×4"]


# Each control that can be pressed now, with its box and its middle. A backdrop counts as one.
CONTROLS = """(() => {
    const found = []
    for (const control of document.querySelectorAll('button:enabled, input, dialog')) {
        const box = control.getBoundingClientRect()
        const [x, y] = control.open ? [1, 1] : [box.x + box.width / 2, box.y + box.height / 2]
        if (control.contains(document.elementFromPoint(x, y))) found.push({ control, box, x, y })
    }
    return found
})()"""

NEW_PLACES = CONTROLS + """.filter(now => !before.some(({ control, box }) => control == now.control
    && (control.open || box.left < now.x && now.x < box.right && box.top < now.y && now.y < box.bottom)
)).map(({ x, y }) => [x, y])"""

STATE = """[
    location.href,
    document.body.innerText,
    document.activeElement.cloneNode().outerHTML,
    [...document.querySelectorAll('#cells button')].map(it => it.ariaLabel + it.ariaCurrent),
]"""


def press_and_try_what_it_brings(tab, selector, index=0, place=None):
    """Makes a first half, and then a second on each control that it has put or uncovered."""
    tab.evaluate(f"void (self.before = {CONTROLS})")
    tab.click_at(*(place or tab.middle(selector, index)))
    tab.wait_for("new Promise(requestAnimationFrame).then(() => !document.getAnimations().length)")
    state, places = tab.evaluate(STATE), tab.evaluate(NEW_PLACES)
    assert places, f"{selector} brought nothing"
    tab.press("Shift")  # After a key Stet lets a second half through, as it does a late one.
    for x, y in places:
        tab.click_at(x, y, count=2)
        assert tab.evaluate(STATE) == state, f"after {selector}, a second half at {x}, {y} counted"


def no_second_half_presses_what_its_first_brought(tab, width, height):
    tab.be_phone(width, height)
    for number in [3, 2, 1]:
        visit(tab, f"?reach=spring&survey={number}")
        tab.click("button.hint")
    ink(tab, "A1", 3, 4)
    question = "[role=alertdialog] button"
    yes, no = f"{question}.danger", f"{question}:not(.danger)"
    for selector in [
        "[aria-label='How to play']", "dialog .primary",
        "[aria-label='Start over']", no, "[aria-label='Start over']", yes,
        "#reach", ".reaches footer button", "#reach", "#reach-beck",
        "#reach", "#logbook-spring", ".logbook header button", "#logbook-spring",
        "[aria-label='Remove no. 2']", no, "[aria-label='Remove no. 2']", yes, "#line-1", "#reach",
    ]:
        tab.evaluate(f"{element(selector)}.scrollIntoView({{ block: 'nearest' }})")
        press_and_try_what_it_brings(tab, selector)
    press_and_try_what_it_brings(tab, "the backdrop", place=(1, 1))

    tab.press("p")
    ink_all(tab, {name: factors for name, factors in FIRST_ANSWER.items() if name != "C3"})
    tab.click("#cell-C3")
    for selector in [pair(3, 4), ".advice button", "[aria-label=Finished] .primary"]:
        press_and_try_what_it_brings(tab, selector)

    visit(tab, "?reach=spring&survey=4")
    for key in "ArrowUp ArrowUp ArrowLeft ArrowLeft 3 3 ArrowRight 2 2 ArrowDown 3 4".split():
        tab.press(key)
    ink_all(tab, dict(B3=(2, 2), C3=(3, 1), C2=(3, 3)))
    tab.click("#cell-C1")
    press_and_try_what_it_brings(tab, pair(4, 1))
    assert shows(tab, "The Spring is surveyed")


def no_second_half_presses_what_a_notice_covered(tab):
    tab.be_phone(375, 667)
    refuse(tab, ["indexedDB", "localStorage"])
    visit(tab, "")
    ink(tab, "C2", 1, 1)
    wait_for_text(tab, "couldn't be saved")
    press_and_try_what_it_brings(tab, "button:not(main button)")


# Each of the finale's buttons, and what a single click on it brings up.
FINALE = {
    "On to Alder Beck": "Alder Beck, no. 1",
    "Another survey here": "The Spring, no. 2",
    "Watch the crossing": "Row A: 12 + 2 + 3 = 17",
}


def only_a_first_click_works_a_button_of_the_finale(tab, label):
    buttons, index = "[aria-label=Finished] button", list(FINALE).index(label)
    visit(tab, "")
    ink_all(tab, FIRST_ANSWER)
    wait_for_text(tab, "The Spring is surveyed")
    assert tab.evaluate(f"{elements(buttons)}.map(it => it.innerText.trim())") == list(FINALE)
    time.sleep(0.6)
    finale = tab.evaluate("document.body.innerText")
    assert "The Spring, no. 1" in finale and FINALE[label] not in finale

    tab.click(buttons, index, count=2)
    time.sleep(0.6)
    assert tab.evaluate("document.body.innerText") == finale, f"{label} ran"

    # After a key Stet lets such a click through, so only the page's own guard is left.
    tab.press("Shift")
    tab.evaluate("addEventListener('click', it => self.heard = it, true)")
    tab.click(buttons, index, count=2)
    time.sleep(0.6)
    assert tab.evaluate("document.body.innerText") == finale, f"{label} ran, after a key"
    is_aimed = f"heard.detail == 2 && {element(buttons, index)}.contains(heard.target)"
    assert tab.evaluate(is_aimed), "the click never got past Stet, or missed the button"

    tab.click(buttons, index)
    wait_for_text(tab, FINALE[label])


if __name__ == "__main__":
    run_checks(
        a_double_tap_on_a_reach_opens_it_as_it_was_left,
        a_double_tap_on_the_way_on_writes_nothing,
        quick_taps_on_neighbors_count_as_two,
        a_quick_tap_counts_after_one_on_a_pair_that_is_ruled_out,
        a_quick_tap_on_a_neighbor_writes_nothing_after_a_dropped_move,
        a_quick_tap_that_strays_from_redo_asks_for_no_hint,
        in_pencil_a_double_tap_is_one_press_unless_a_key_comes_between,
        partial(no_second_half_presses_what_its_first_brought, width=390, height=844),
        partial(no_second_half_presses_what_its_first_brought, width=844, height=390),
        no_second_half_presses_what_a_notice_covered,
        *(partial(only_a_first_click_works_a_button_of_the_finale, label=label) for label in FINALE),
    )

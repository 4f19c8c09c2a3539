#!/usr/bin/env python3
"""The second half of a slow double click works none of the finale's buttons.

Stet drops most second clicks by itself, and a page test can't make one that gets past it.
So this drives the built site in Chromium.
"""
import json
import time

from chromium import element, open_tab
from playing import visit

FINALE_BUTTONS = "[aria-label=Finished] button"
ANSWER = dict(A1=(3, 4), A2=(2, 1), B2=(3, 3), B3=(2, 4), C1=(1, 1), C2=(2, 2), C3=(3, 4))


def finish_first_survey(tab):
    visit(tab, "")
    for name, (depth, speed) in ANSWER.items():
        tab.click(f"#cell-{name}")
        tab.click(f"[aria-label^='Depth {depth} × speed {speed} ']:enabled")
    tab.wait_for(f"!!{element(FINALE_BUTTONS)}")


def main():
    # Each button, and what a single click on it brings up.
    outcomes = {
        "On to Alder Beck": "Alder Beck, no. 1",
        "Another survey here": "The Spring, no. 2",
        "Watch the crossing": "Row A: 12 + 2 + 3 = 17",
    }
    for index, (label, outcome) in enumerate(outcomes.items()):
        with open_tab() as tab:
            finish_first_survey(tab)
            buttons = f"[...document.querySelectorAll('{FINALE_BUTTONS}')]"
            assert tab.evaluate(f"{buttons}.map(it => it.innerText.trim())") == list(outcomes)
            time.sleep(0.6)
            finale = tab.evaluate("document.body.innerText")
            assert "The Spring, no. 1" in finale and outcome not in finale

            tab.click(FINALE_BUTTONS, index, count=2)
            time.sleep(0.6)
            assert tab.evaluate("document.body.innerText") == finale, f"{label} ran"

            # After a key Stet lets such a click through, so only the page's own guard is left.
            for kind in ["keyDown", "keyUp"]:
                tab.call("Input.dispatchKeyEvent", type=kind, key="Shift")
            tab.evaluate("addEventListener('click', it => self.heard = it, true)")
            tab.click(FINALE_BUTTONS, index, count=2)
            time.sleep(0.6)
            assert tab.evaluate("document.body.innerText") == finale, f"{label} ran, after a key"
            is_aimed = f"heard.detail == 2 && {element(FINALE_BUTTONS, index)}.contains(heard.target)"
            assert tab.evaluate(is_aimed), "the click never got past Stet, or missed the button"

            tab.click(FINALE_BUTTONS, index)
            tab.wait_for(f"document.body.innerText.includes({json.dumps(outcome)})")


if __name__ == "__main__":
    main()

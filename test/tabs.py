#!/usr/bin/env python3
"""Two tabs that save at the same moment, which a page test's tabs never do."""
from chromium import Tab, element, run_checks
from playing import FIRST_ANSWER, ink, visit, wait_for_text


def hints_and_moves_at_the_same_time_all_count(tab):
    visit(tab, "")
    other = Tab(tab.browser)
    visit(other, "")
    tab.call("Page.bringToFront")

    # Messages keep coming in a tab that's in the background, where timers are slowed.
    other.evaluate(f"""self.shown = 0
        self.channel = new MessageChannel()
        channel.port1.onmessage = ({{ data: is_hint }}) => {{
            if (self.is_over) return
            if (is_hint) {{ {element('button.hint')}.click(); shown++ }}
            else {element('#cell-A3')}.click()
            channel.port2.postMessage(!is_hint)
        }}
        channel.port2.postMessage(true)""")
    *all_but_one, last = FIRST_ANSWER.items()
    for name, pair in all_but_one:
        ink(tab, name, *pair)
    shown = other.evaluate("self.is_over = true; shown")
    assert shown > 1
    tab.wait_for(f"Object.values(localStorage).includes('{shown}')")
    ink(tab, last[0], *last[1])
    wait_for_text(tab, f"Finished with {shown:,} hints.")


if __name__ == "__main__":
    run_checks(
        hints_and_moves_at_the_same_time_all_count,
    )

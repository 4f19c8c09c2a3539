#!/usr/bin/env python3
"""The largest logbooks open, lose a line and hear other tabs quickly, on the built site."""
import json
import time

from chromium import element, run_checks
from playing import visit, wait_for_text


def stored_prefix(tab):
    """What Stet puts before the keys of the area :unsent."""
    tab.click("button.hint")
    key = tab.wait_for("Object.keys(localStorage).find(key => key.endsWith('/hints'))")
    tab.evaluate(f"localStorage.removeItem({json.dumps(key)})")
    return key[: key.index("survey/")]


def seconds_to_show(tab, button, count_of, count):
    """The time from a press until what it opens has been painted."""
    code = f"""(async () => {{
        const start = performance.now()
        {element(button)}.click()
        do await new Promise(requestAnimationFrame)
        while (document.querySelectorAll({json.dumps(count_of)}).length != {count}
            && performance.now() - start < 10000)
        await new Promise(requestAnimationFrame)
        return (performance.now() - start) / 1000
    }})()"""
    return tab.call("Runtime.evaluate", expression=code, awaitPromise=True)["result"]["value"]


def expect_quick_logbook(tab, reach, lines):
    """The best of three tries counts, since other tests may have the machine for a moment."""
    times = []
    for _ in range(3):
        visit(tab, "")
        to_list = seconds_to_show(tab, "#reach", ".badge", 1)
        times.append(to_list + seconds_to_show(tab, f"#logbook-{reach}", "#lines li", lines))
    print(f"{lines} lines: {min(times):.2f} s, with the list of reaches")
    assert min(times) < 1


def a_thousand_lines_open_within_a_second(tab):
    visit(tab, "")
    prefix = stored_prefix(tab)
    pair = {"ink": {"depth": 3, "speed": 4}}
    entries = [[dict(row=row, column=column), pair] for row in range(7) for column in range(5)]
    full = dict(entries=entries, hints=3, is_uncounted=False, is_finished=False)
    finished = {**full, "entries": [], "is_finished": True}
    tab.evaluate(f"""for (let line = 1; line <= 1000; line++) {{
        const key = {json.dumps(prefix)} + `survey/gorge/${{line * 1e6}}/`
        const record = line == 1 ? {json.dumps(finished)} : {json.dumps(full)}
        localStorage[key + 'work'] = JSON.stringify(record)
        localStorage[key + 'hints'] = '3'
    }}""")
    expect_quick_logbook(tab, "gorge", 1000)
    wait_for_text(tab, "No. 1000000000: in progress")
    expect_quick_removal(tab)
    expect_no_freeze_at_a_burst_of_news(tab)


def expect_quick_removal(tab):
    times = []
    for line in [500, 501, 502]:
        tab.evaluate(element(f"[aria-label='Remove no. {line}000000']") + ".click()")
        wait_for_text(tab, f"Remove no. {line}000000 from the logbook?")
        left = 999 - len(times)
        times.append(seconds_to_show(tab, "[role=alertdialog] .danger", "#lines li", left))
        assert tab.evaluate("document.activeElement.innerText") == f"No. {line + 1}000000: in progress"
    print(f"removing one of them: {min(times):.2f} s")
    assert min(times) < 1


def expect_no_freeze_at_a_burst_of_news(tab):
    """A frame's writes are heard as another tab's are."""
    started = time.monotonic()
    tab.evaluate("""{
        const other = document.body.appendChild(document.createElement('iframe')).contentWindow
        for (const key of Object.keys(localStorage).filter(key => key.endsWith('/hints')))
            other.localStorage[key.replace('/hints', '1/hints')] = '1'
    }""")
    wait_for_text(tab, "No. 990000001: in progress")
    assert time.monotonic() - started < 20


def the_largest_older_save_opens_within_a_second(tab):
    visit(tab, "")
    journal = json.dumps({"reaches": [["spring", {"number": 1_000_000_000}]]})
    tab.evaluate(f"localStorage[{json.dumps(stored_prefix(tab) + 'journal')}] = '{journal}'")
    expect_quick_logbook(tab, "spring", 1)
    wait_for_text(tab, "Nos. 1 to 999999999: finished")


if __name__ == "__main__":
    run_checks(
        a_thousand_lines_open_within_a_second,
        the_largest_older_save_opens_within_a_second,
    )

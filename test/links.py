#!/usr/bin/env python3
"""Going Back to a page that was loaded separately, and a link that the browser won't copy."""
from chromium import run_checks
from playing import visit, wait_for_text


def going_back_counts_as_opening(tab):
    visit(tab, "?reach=gorge&survey=12")
    visit(tab, "?reach=beck&survey=3")
    tab.evaluate("history.back()")
    wait_for_text(tab, "The Gorge, no. 12")
    tab.wait_for("""Object.values(localStorage).some(text => text.includes('"reach":"gorge"'))""")
    visit(tab, "")
    assert tab.evaluate("location.search") == "?reach=gorge&survey=12"


def a_refused_copy_is_reported(tab):
    visit(tab, "")
    tab.evaluate("navigator.clipboard.writeText = () => Promise.reject(new Error('refused'))")
    tab.evaluate("document.execCommand = () => false")
    tab.click("#reach")
    tab.click(".reaches header button")
    wait_for_text(tab, "The link couldn't be copied.")


if __name__ == "__main__":
    run_checks(
        going_back_counts_as_opening,
        a_refused_copy_is_reported,
    )

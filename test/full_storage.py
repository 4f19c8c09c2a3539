#!/usr/bin/env python3
"""With storage full, all that's saved goes to the overflow, and none of it is lost."""
from chromium import run_checks
from playing import FIRST_ANSWER, cell, fill_storage, ink, ink_all, inked, visit, wait_for_text


def full_storage_loses_no_hint_and_no_work(tab):
    visit(tab, "")
    fill_storage(tab)
    tab.click("button.hint")
    ink(tab, "A1", 3, 4)
    assert not tab.evaluate("Object.keys(localStorage).some(key => key.includes('survey/'))")
    visit(tab, "")
    assert cell(tab, "A1") == inked(3, 4)
    ink_all(tab, FIRST_ANSWER)
    wait_for_text(tab, "Finished with 1 hint.")
    visit(tab, "")
    wait_for_text(tab, "Finished with 1 hint.")


def a_removal_lasts_though_storage_is_full(tab):
    visit(tab, "")
    tab.click("button.hint")
    fill_storage(tab)
    ink(tab, "A1", 3, 4)
    for button in ["#reach", "#logbook-spring", "#lines .small", "[role=alertdialog] .danger"]:
        tab.click(button)
    wait_for_text(tab, "Nothing yet.")
    visit(tab, "")
    for button in ["#reach", "#logbook-spring"]:
        tab.click(button)
    wait_for_text(tab, "Nothing yet.")
    assert cell(tab, "A1") == "carries 12"


if __name__ == "__main__":
    run_checks(
        full_storage_loses_no_hint_and_no_work,
        a_removal_lasts_though_storage_is_full,
    )

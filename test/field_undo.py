#!/usr/bin/env python3
"""Checks Ctrl+Z in the lists' field, with real keys and the browser's own undo."""
import random, sys

sys.dont_write_bytecode = True
from browser import CTRL, SHIFT, Page, open_site

LISTS = "Member: Zed\nZ1: Hat; accepts Y1\nMember: Yan\nY1: Cap; accepts Z1"
ROWS = """Member,Address,Code,Garment,Accepts,Address 2
Ada,1 Old Road,A1,Coat,B1,9 New Street
Ben,2 Birch Lane,B1,Boots,A1,"""


def use_lists(page):
    page.click(".welcome button")
    page.paste("#lists", LISTS)
    page.click("button", "Find loops")
    page.find(".loop")
    page.click("[role=tab]")


def turn_rows(page):
    page.paste("#lists", ROWS)
    page.click("button", "Turn the rows into lists")


def discard(page):
    page.paste("#lists", ROWS)
    page.click("button", "Discard edits")
    page.click("button", "Discard")


def check_undo_after_a_paste():
    for rewrite in [turn_rows, discard]:
        with open_site() as page:
            use_lists(page)
            rewrite(page)
            had = [LISTS, ROWS, page.value("#lists")]
            page.focus("#lists")
            page.press("z", CTRL)
            assert page.value("#lists") in had, page.value("#lists")


def check_undo_of_typing():
    with open_site() as page:
        use_lists(page)
        turn_rows(page)
        before = page.value("#lists")
        page.focus("#lists")
        page.press("End", CTRL)
        for key in "abc":
            page.press(key)
        page.paste("#lists", LISTS)
        for modifiers, expected in [(0, before + "abc"), (SHIFT, LISTS), (0, before + "abc")]:
            page.press("z", CTRL | modifiers)
            assert page.value("#lists") == expected, page.value("#lists")
        for _ in "abc":
            page.press("z", CTRL)
        assert page.value("#lists") == before, page.value("#lists")


def try_the_example(page):
    page.paste("#lists", " ")
    page.click("button", "Try the example")


def start_a_new_swap(page):
    page.paste("#lists", LISTS + "\nMember: Xi")
    page.click("button", "New swap")
    page.click("button", "Clear and start")


def undo_the_new_swap(page):
    start_a_new_swap(page)
    page.click("button", "Undo")


def edit_in_another_tab(page):
    page.focus("#lists")
    other = Page(page.browser, page.run("location.href"))
    other.click("[role=tab]")
    other.paste("#lists", "Member: Wu")
    page.call("Page.bringToFront")
    page.wait_for(f"{page.find('#lists')}.value == 'Member: Wu'")
    page.settle()
    assert page.run("document.activeElement.id") == "lists"


def check_every_rewrite():
    """Whatever is typed before and after, undoing and redoing only give texts that the field had."""
    rng = random.Random(1)
    for rewrite in [
        turn_rows, discard, try_the_example, start_a_new_swap, undo_the_new_swap, edit_in_another_tab
    ]:
        with open_site() as page:
            use_lists(page)
            had = {LISTS, ROWS}

            def type_some():
                page.focus("#lists")
                for key in rng.choices(["x", "Enter", "Tab", "Backspace", "End"], k=4):
                    page.press(key)
                    had.add(page.value("#lists"))

            page.paste("#lists", "Member: Vi")
            had.add(page.value("#lists"))
            type_some()
            rewrite(page)
            had.add(page.value("#lists"))
            page.focus("#lists")
            for _ in range(2):
                for modifiers in [0] * 6 + rng.choices([0, SHIFT, SHIFT], k=8):
                    page.press("z", CTRL | modifiers)
                    assert page.value("#lists") in had, (rewrite.__name__, page.value("#lists"))
                type_some()


if __name__ == "__main__":
    check_undo_of_typing()
    check_undo_after_a_paste()
    check_every_rewrite()

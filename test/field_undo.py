#!/usr/bin/env python3
"""Checks Ctrl+Z in the lists' field, with real keys and the browser's own undo."""
import random, sys, time

sys.dont_write_bytecode = True
from large_swap import Page, open_site

LISTS = "Member: Zed\nZ1: Hat; accepts Y1\nMember: Yan\nY1: Cap; accepts Z1"
ROWS = """Member,Address,Code,Garment,Accepts,Address 2
Ada,1 Old Road,A1,Coat,B1,9 New Street
Ben,2 Birch Lane,B1,Boots,A1,"""

CTRL, SHIFT = 2, 8


def settle(page):
    frames = "new Promise(done => requestAnimationFrame(() => requestAnimationFrame(done)))"
    page.call("Runtime.evaluate", expression=frames, awaitPromise=True)


def press(page, key, modifiers=0):
    code = {"Enter": 13, "Tab": 9, "Backspace": 8, "End": 35}.get(key) or ord(key.upper())
    text = "" if modifiers else {"Enter": "\r"}.get(key, key if len(key) == 1 else "")
    event = {"key": key, "modifiers": modifiers, "windowsVirtualKeyCode": code}
    page.call("Input.dispatchKeyEvent", type="keyDown", text=text, **event)
    page.call("Input.dispatchKeyEvent", type="keyUp", **event)
    settle(page)


def text_of(page):
    return page.run(f"{page.find('#lists')}.value")


def focus(page):
    page.run(f"{page.find('#lists')}.focus()")


def paste_over(page, text):
    script = f"navigator.clipboard.writeText({text!r})"
    page.call("Runtime.evaluate", expression=script, awaitPromise=True)
    focus(page)
    press(page, "a", CTRL)
    press(page, "v", CTRL)
    assert text_of(page) == text


def choose(page, label):
    buttons = "[...document.querySelectorAll('button')]"
    page.run(f"{buttons}.find(it => (it.ariaLabel ?? it.textContent) == {label!r}).click()")
    settle(page)


def use_lists(page):
    clipboard = ["clipboardReadWrite", "clipboardSanitizedWrite"]
    page.call("Browser.grantPermissions", permissions=clipboard)
    page.call("Emulation.setFocusEmulationEnabled", enabled=True)
    page.click(".welcome button")
    paste_over(page, LISTS)
    choose(page, "Find loops")
    page.find(".loop")
    page.click("[role=tab]")


def turn_rows(page):
    paste_over(page, ROWS)
    choose(page, "Turn the rows into lists")


def discard(page):
    paste_over(page, ROWS)
    choose(page, "Discard edits")
    choose(page, "Discard")


def check_undo_after_a_paste():
    for rewrite in [turn_rows, discard]:
        with open_site() as page:
            use_lists(page)
            rewrite(page)
            had = [LISTS, ROWS, text_of(page)]
            focus(page)
            press(page, "z", CTRL)
            assert text_of(page) in had, text_of(page)


def check_undo_of_typing():
    with open_site() as page:
        use_lists(page)
        turn_rows(page)
        before = text_of(page)
        focus(page)
        press(page, "End", CTRL)
        for key in "abc":
            press(page, key)
        paste_over(page, LISTS)
        for modifiers, expected in [(0, before + "abc"), (SHIFT, LISTS), (0, before + "abc")]:
            press(page, "z", CTRL | modifiers)
            assert text_of(page) == expected, text_of(page)
        for _ in "abc":
            press(page, "z", CTRL)
        assert text_of(page) == before, text_of(page)


def try_the_example(page):
    paste_over(page, " ")
    choose(page, "Try the example")


def start_a_new_swap(page):
    paste_over(page, LISTS + "\nMember: Xi")
    choose(page, "New swap")
    choose(page, "Clear and start")


def undo_the_new_swap(page):
    start_a_new_swap(page)
    choose(page, "Undo")


def edit_in_another_tab(page):
    focus(page)
    other = Page(page.browser, page.run("location.href"))
    other.click("[role=tab]")
    other.fill("#lists", "Member: Wu")
    page.call("Page.bringToFront")
    deadline = time.time() + 90
    while text_of(page) != "Member: Wu":
        assert time.time() < deadline, "the other tab's edit never arrived"
    settle(page)
    assert page.run("document.activeElement.id") == "lists"


def check_every_rewrite():
    """Whatever is typed before and after, undoing and redoing only give texts that the field had."""
    rng = random.Random(1)
    for rewrite in [
        turn_rows, discard, try_the_example, start_a_new_swap, undo_the_new_swap, edit_in_another_tab
    ]:
        with open_site() as page:
            use_lists(page)
            had = {LISTS, ROWS}

            def type_some():
                focus(page)
                for key in rng.choices(["x", "Enter", "Tab", "Backspace", "End"], k=4):
                    press(page, key)
                    had.add(text_of(page))

            paste_over(page, "Member: Vi")
            had.add(text_of(page))
            type_some()
            rewrite(page)
            had.add(text_of(page))
            focus(page)
            for _ in range(2):
                for modifiers in [0] * 6 + rng.choices([0, SHIFT, SHIFT], k=8):
                    press(page, "z", CTRL | modifiers)
                    assert text_of(page) in had, (rewrite.__name__, text_of(page))
                type_some()


if __name__ == "__main__":
    check_undo_of_typing()
    check_undo_after_a_paste()
    check_every_rewrite()

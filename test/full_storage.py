#!/usr/bin/env python3
"""Checks that saved lists aren't lost when the browser's storage is nearly full. This takes the
built site, since a page test's storage is either full or has no limit."""
import sys

sys.dont_write_bytecode = True
from browser import open_site

LISTS = f"""# {"Notes. " * 300}
Member: Pia
P1: Coat; accepts Q1
Member: Quinn
Q1: Boots; accepts P1"""


def leave_room(page, room):
    page.run(f"""{{
      let filler = "";
      for (let size = 1 << 22; size >= 1; size >>= 1) {{
        try {{
          localStorage.setItem("filler", filler + "x".repeat(size));
          filler += "x".repeat(size);
        }} catch {{}}
      }}
      localStorage.setItem("filler", filler.slice({room}));
    }}""")


def lists_after_reload(page):
    page.call("Page.enable")
    page.call("Page.reload")
    while page.receive().get("method") != "Page.frameNavigated":
        pass
    page.click("[role=tab]")
    return page.value("#lists")


def do_nothing(page):
    pass


def say_no(page):
    page.click("[aria-label='More for Loop 1']")
    page.click("[role=menuitem]:last-of-type")
    page.find(".cards .empty")


def begin_an_edit(page):
    page.click("[role=tab]")
    page.paste("#lists", LISTS + "\n")
    page.find("aside .ghost")


def retype(page):
    begin_an_edit(page)
    page.paste("#lists", LISTS)
    page.find("aside:not(:has(.ghost)) .primary")


def discard_an_edit(page):
    begin_an_edit(page)
    page.click("aside .ghost")
    page.click("dialog[open] .danger")
    page.find("aside:not(:has(.ghost)) .primary")


def main():
    # The swap has the whole of the lists in it, so only the last of these is room enough.
    for room in [0, 1000, 10_000]:
        for next_step in [do_nothing, say_no, retype, discard_an_edit]:
            with open_site() as page:
                page.click(".welcome button")
                page.paste("#lists", LISTS)
                page.find(".primary:enabled")
                leave_room(page, room)
                page.click(".primary")
                page.find(".loop")
                shown = page.run("document.body.innerText")
                assert ("couldn't be saved" in shown) == (room < len(LISTS))
                next_step(page)

                # A no makes the lists longer, so it can't be saved where there's no room at all.
                has_no = next_step is say_no and room > 0
                expected = LISTS.replace("accepts P1", "accepts nothing") if has_no else LISTS
                assert lists_after_reload(page) == expected, (room, next_step.__name__)


if __name__ == "__main__":
    main()

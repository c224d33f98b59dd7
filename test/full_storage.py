#!/usr/bin/env python3
"""Checks that saved lists aren't lost when the browser's storage is nearly full. This takes the
built site, since a page test's storage is either full or has no limit."""
import sys

sys.dont_write_bytecode = True
from large_swap import open_site

LISTS = f"""# {"Notes. " * 300}
Member: Pia
P1: Coat; accepts Q1
Member: Quinn
Q1: Boots; accepts P1"""


def leave_room(page, room):
    page.run(f"""{{
      let filler = "";
      for (let size = 1 << 22; size >= 1; size >>= 1) {{
        try {{
          localStorage.setItem("filler", filler + "x".repeat(size));
          filler += "x".repeat(size);
        }} catch {{}}
      }}
      localStorage.setItem("filler", filler.slice({room}));
    }}""")


def lists_after_reload(page):
    page.run("document.body.className = 'stale'")
    page.call("Page.reload")
    page.click("body:not(.stale) [role=tab]")
    return page.run(f"{page.find('#lists')}.value")


def main():
    with open_site() as page:
        page.click(".welcome button")
        page.fill("#lists", LISTS)
        page.find(".primary:enabled")
        leave_room(page, 0)
        page.click(".primary")
        page.find(".loop")
        assert "couldn't be saved" in page.run("document.body.innerText")
        assert lists_after_reload(page) == LISTS, "the lists are lost"


if __name__ == "__main__":
    main()

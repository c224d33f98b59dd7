#!/usr/bin/env python3
"""Takes a swap of 1,000 garments through the built site in Chromium, with its real worker, and
checks the slips against the lists that were pasted, before and after they're pasted again. Then it
asks every loop, and checks Waiting for and To tell, and takes up some hints. Last, it
renumbers a swap of that size again and again."""
import collections, contextlib, random, re, sys, time

sys.dont_write_bytecode = True
from browser import open_site

GARMENTS, MEMBERS, WISHES, LOCKS, NOES, ASKED_NOES, HINTS = 1000, 400, 10, 10, 15, 3, 5


@contextlib.contextmanager
def timed(step):
    start = time.time()
    yield
    print(f"{step}: {time.time() - start:.1f} s")


def write_lists(owners, wishes):
    lines = []
    for member in sorted(set(owners.values())):
        lines += [f"Member: {member}", "Address: 1 Long Road"]
        codes = [code for code, owner in owners.items() if owner == member]
        lines += [f"{code}: Blue coat; accepts {', '.join(wishes[code])}" for code in codes]
    return "\n".join(lines)


def check_slips(page, owners, wishes):
    senders, recipients = page.texts(".from strong"), page.texts(".to strong")
    trades = [re.findall(r"G\d+", footer) for footer in page.texts(".slip footer")]
    goes_to = {sent: recipient for (sent, _), recipient in zip(trades, recipients)}
    assert len(goes_to) == len(trades) >= 2 * LOCKS
    assert collections.Counter(senders) == collections.Counter(recipients)
    for sender, (sent, received) in zip(senders, trades):
        assert owners[sent] == sender == goes_to[received] and received in wishes[sent]


def say_no(page):
    """Has a proposed loop's first member say no, and returns what they'd have given and got."""
    # A search may replace the loop at any moment, so each try finds its card afresh.
    for _ in range(100):
        texts = page.run("""{
          const card = document.querySelector(".loop:not(.locked)");
          const texts = [...card.querySelectorAll("h3, .code")].map(it => it.textContent);
          const item = card.querySelectorAll("[role=menuitem]")[1];
          (item ?? card.querySelector("[aria-label^='More for']")).click();
          item && texts
        }""")
        if texts:
            break
        time.sleep(0.1)
    name, *codes = texts
    page.find(f".cards:not(:has([aria-label='{name}']))")
    return codes[0], codes[-1]


def noticed(page):
    return {tuple(re.findall(r"[GH]\d+", text)[::-1]) for text in page.texts(".refusals p")}


def paste_again(page, lists, noes, locked_members):
    page.click("[role=tab]")
    with timed("Pasting with every code changed"):
        page.paste("#lists", lists.replace("G", "H"))
        page.find(".refusals [aria-label*='for H']")
    # Every garment is a blue coat, so a no follows all of those that its two members have.
    assert noticed(page) >= {(a.replace("G", "H"), b.replace("G", "H")) for a, b in noes}
    with timed("Pasting with every address changed"):
        page.paste("#lists", lists.replace("Long Road", "New Road"))
        page.find(".refusals [aria-label*='for G']")
    assert noticed(page) == noes
    with timed("Asking"):
        page.click(".primary")
        question = page.texts("dialog[open] p")[0]
    assert sorted(re.findall(r"(Member \d+): from", question)) == sorted(locked_members)
    with timed("Using the lists"):
        page.click("dialog[open] .danger")
        page.find(".loop")


def ask_everyone(page, lists, owners):
    page.click("[role=tab]:nth-of-type(2)")
    page.find(".loop")
    page.find("button.primary:not([aria-busy=true])")
    with timed("Marking all as asked"):
        page.click(".toolbar select + button")
        page.find(".cards:not(:has(.loop:not(.asked, .locked)))")
    with timed("Recording one loop's yeses"):
        name = page.texts(".asked h3")[0]
        for _ in page.texts(f'[aria-label="{name}"] .code'):
            page.click(f"[aria-label='{name}'] [aria-pressed=false]")
        page.find(f"[aria-label='{name}'].locked")
    held = set(page.texts(".loop h3"))
    with timed(f"Recording {ASKED_NOES} noes in asked loops"):
        for _ in range(ASKED_NOES):
            say_no(page)
        page.find("button.primary:not([aria-busy=true])")
    assert len(held - set(page.texts(".loop h3"))) == ASKED_NOES

    waiting_for = sorted({owners[code] for code in page.texts(".asked .code")})
    with timed(f"Showing {len(waiting_for)} who owe an answer"):
        page.click("[role=tab]:nth-of-type(3)")
        shown = page.texts("#waiting-for td:first-child")
    assert shown == waiting_for[:len(shown)]
    assert page.texts("[role=tab] .badge") == [str(len(waiting_for)), str(ASKED_NOES)]

    page.click("[role=tab]")
    page.paste("#lists", lists.replace("Blue", "Red"))
    page.find(".refusals")
    with timed("Asking about every loop"):
        page.click("button.primary")
        question = page.texts("dialog[open] p")[0]
    assert len(set(re.findall(r"Loop \d+", question))) == len(held) - ASKED_NOES
    with timed(f"Dissolving them, and showing {len(held)} to tell"):
        page.click("dialog[open] .danger")
        page.find(".cards")
        page.click("[role=tab]:nth-of-type(4)")
        assert sorted(page.texts("#to-tell h3")) == sorted(held)
    with timed("Marking one as told"):
        page.click("[aria-label^='Mark as told']")
        page.find(f"#to-tell:not(:has(article:nth-of-type({len(held)})))")


def take_up_hints(page, owners, wishes):
    # With pairs only, most members have no trade, and nearly all of their garments have a hint.
    page.click("[role=tab]:nth-of-type(2)")
    select = page.find(".toolbar select")
    page.run(f"{select}.value = '2'; {select}.dispatchEvent(new Event('change', {{bubbles: true}}))")
    page.find(".cards:has(.loop):not(:has(li:nth-of-type(3)))")
    page.find("button.primary:not([aria-busy=true])")
    with timed("Showing every hint"):
        page.click("#no-trade > button")
        page.find("#no-trade:not(:has(> button))")
    assert len(page.texts(".hint")) == len(page.texts(".hint + button")) > 500

    before, taken = page.texts(".loop .code"), []
    with timed(f"Taking up {HINTS} hints"):
        for _ in range(HINTS):
            label = page.run(f"{page.find('.hint + button')}.ariaLabel")
            hinted, code = re.findall(r"G\d+", label)
            assert code in wishes[hinted] and hinted not in wishes[code]
            page.click(".hint + button")
            page.find(f".asked [aria-label='Withdraw {code}']")
            taken += [code, hinted]
    assert page.texts(".loop .code") == before + taken
    assert page.texts(".asked [aria-pressed=true]") == [owners[code] for code in taken[::2]]
    page.click("[role=tab]")
    lists = page.value("#lists")
    for code, hinted in zip(taken[::2], taken[1::2]):
        assert re.search(f"^{code}: .*, {hinted}$", lists, re.MULTILINE)


def renumber_rows():
    """Each garment's code is its row's number, and three members join before each paste."""
    rng = random.Random(2)
    rows = [(f"Member {number // 2}", f"Coat {number}") for number in range(GARMENTS)]

    def use_rows():
        lines = []
        for place, (owner, title) in enumerate(rows):
            if place % 2 == 0:
                lines.append(f"Member: {owner}")
            lines.append(f"{place}: {title}; accepts {place ^ 2}")
        page.click("[role=tab]")
        page.paste("#lists", "\n".join(lines))
        page.find("aside:has(.ghost) .primary:enabled")
        shown = page.run("document.querySelector('aside .panel').innerText")
        page.click("aside .primary")
        page.find(".loop")
        page.find("button.primary:not([aria-busy=true])")
        return shown

    with open_site() as page:
        page.click(".welcome button")
        use_rows()
        withdrawn = [rows[place] for place in range(0, GARMENTS, 40)]
        for row in withdrawn:
            page.click(f"[aria-label='Withdraw {rows.index(row)}']")
        for paste in range(4):
            for name in [f"Newcomer {paste}-{number}" for number in range(3)]:
                place = 2 * rng.randrange(len(rows) // 2)
                rows[place:place] = [(name, "Hat"), (name, "Scarf")]
            with timed("Renumbering the rows"):
                shown = use_rows()
            codes = ", ".join(str(rows.index(row)) for row in withdrawn)
            assert f"Still withdrawn: {codes}." in shown, shown


def main():
    rng = random.Random(1)
    owners = {f"G{number}": f"Member {rng.randrange(MEMBERS)}" for number in range(GARMENTS)}
    wishes = {code: rng.sample(list(owners), WISHES) for code in owners}
    with open_site() as page:
        page.click(".welcome button")
        with timed("Pasting"):
            page.paste("#lists", write_lists(owners, wishes))
            page.find(".primary:enabled")
        with timed("Searching"):
            page.click(".primary")
            loops = len(page.texts(".loop h3"))
        assert loops > 200, loops
        with timed(f"Locking {LOCKS} loops"):
            for number in rng.sample(range(1, loops + 1), LOCKS):
                page.click(f"#loop-{number} .lock")
                page.find(f"#loop-{number}.locked")
        page.click("[role=tab]:last-of-type")
        check_slips(page, owners, wishes)

        locked_members = set(page.texts(".from strong"))
        page.click("[role=tab]:nth-of-type(2)")
        page.find(".loop")
        with timed(f"Recording {NOES} noes"):
            noes = {say_no(page) for _ in range(NOES)}
        paste_again(page, write_lists(owners, wishes), noes, locked_members)
        page.click("[role=tab]:last-of-type")
        check_slips(page, owners, wishes)
        assert set(page.texts(".address")) == {"1 New Road"}
        ask_everyone(page, write_lists(owners, wishes), owners)
        take_up_hints(page, owners, wishes)


if __name__ == "__main__":
    main()
    renumber_rows()

# Clothing Swap Circles

A web page for the organizer of a clothing swap. It finds short loops of trades, in which Ada's coat goes to Ben, Ben's boots to Carmen and Carmen's dress to Ada, and prints the mailing slips. There's no server, so names and addresses stay in the browser. It's written in Stet, whose pages are experimental, and it has been tried only in Chromium.

## Using it

A first visit shows a made-up swap to try.

1. **Lists.** Paste what members offer, and choose *Find loops*. A spreadsheet with the columns Member, Address, Code, Garment and Accepts works too.

       Member: Ada Okafor
       Address: 14 Alder Row, Portland
       A1: Camel wool coat, M; accepts B1, C2

2. **Loops.** Copy a loop's message from its menu, and lock the loop once its members confirm. If one says no, record that there, and the wish comes off their list. The scissors withdraw a garment, and *Search again* looks for new loops around the locked ones. Beside the loops are the members with no trade, and what might get them one.
3. **Garments.** See where each garment stands, withdraw it, or put it back.
4. **Slips.** Print a slip for each garment in a locked loop.

Work is saved as you go. Undo reaches back 100 changes, until the page is reloaded or another tab changes the swap.

## The rules

These are **proved**, in site/src/swap.stet and parcels.stet, for any lists and whatever the search suggests:

- A member gives up a garment only in return for one that they accepted for it.
- Every garment is in at most one loop, and in at most one parcel.
- Everyone sends exactly as many parcels as they receive.
- A withdrawal dissolves its whole loop and leaves every other loop as it was. A withdrawn garment is in no loop or parcel.
- Taking in a search's results leaves every locked loop alone.
- There's a parcel to mail for every garment in a locked loop, and for no other.

These are **only tested**: reading the pasted text; that the search finds loops, and good ones; which edits to the lists dissolve a loop; the reasons given for an unmatched garment; saving and Undo; and all that the page draws and its buttons do, including the slips that are drawn from the parcels.

## Choices that the brief left open

- **What the search favors.** First, as many members as possible get a trade, counting those in locked loops. Then it prefers more loops, then shorter ones, and then the trades that it has already proposed. "No trade yet" means in this swap, since earlier months aren't kept.
- **The search may miss the best answer.** It matches an exhaustive search on the 200 small swaps in its tests, but can fall a little short on large ones, where searching again may help. A thousand garments took from 2 to 8 seconds, by the longest loop allowed.
- **A loop has two to six members,** each once. The limit starts at four.
- **Editing the lists** keeps a loop unless one of its garments has gone, has a new owner or description, or no longer accepts what it was getting. The page asks before that dissolves a locked loop. A withdrawn garment stays withdrawn for as long as its code is listed.
- **A line that could be misread** has to be mended before the lists are used. A wish for an unlisted garment is left out, with a warning.
- **Pictures** are guessed from English words in a description. Anything else gets a tag.

## Working on it

    stet run --watch                  # serves the page
    stet prove --thorough             # proves the rules
    stet test --thorough --scripts    # needs Node 22.15 or later, Chromium and Python 3
    stet release                      # writes the site to site/dist

In site/src, a loop is called a circle, since `loop` is a keyword.

| Files | Their job |
|-|-|
| lists, swap, parcels | The rules |
| lines, reading, spreadsheet | Reading what's pasted |
| market, plan, search | Finding loops |
| summary, standing, wardrobe | Working out what to show |
| desk, draft, screens | The page's state |
| app and the rest | The views |

The page uses Stet's look, data table, code field, undo, dialog, toasts, tabs, menus, tooltips, shortcuts and combobox. It leaves out uploads, since lists are pasted; panes, since each screen scrolls as one page; and zoomable, since the hoop is an overview, and choosing a member picks out their threads.

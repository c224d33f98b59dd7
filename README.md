# Clothing Swap Circles

This is a web page for the organizer of a clothing swap. It finds short loops of trades, in which Ada's coat goes to Ben, Ben's boots to Carmen and Carmen's dress to Ada, and it prints the mailing slips. There's no server, so names and addresses stay in your browser.

## Opening the page

With Stet and Node 22.15 or later installed, run `stet run --watch` in this folder, and open http://127.0.0.1:8080. To host the page, run `stet release`, and serve site/dist. Stet's pages are experimental, and this one has been tried only in Chromium.

## Running a swap

1. A first visit shows a made-up swap. Choose *Paste your own lists*, and paste what each member would give and what they'd accept for it:

   ```
   Member: Ada
   Address: 14 Alder Row, Portland
   A1: Camel coat; accepts C1
   Member: Ben
   Address: 802 Harbor Lane, Duluth
   B1: Brown boots; accepts A1
   Member: Carmen
   Address: 5 Cedar Way, Tucson
   C1: Green dress; accepts B1
   ```

2. Choose *Find loops*. These lists give one loop of all three members, which is **Proposed**.
3. Copy the loop's message from its menu, and send it to them. The loop is now **Asked**, and Waiting for shows who owes an answer, with one reminder to copy for each.
4. Click each member's name on the card when they say yes. After the last yes, the loop is **Locked**.
5. Go to Slips, and print one for each of the three garments.

If plans change, record a no in the loop's menu, withdraw a garment with the scissors, or paste the lists again, and use *Search again* to look for new loops. To tell lists the loops that are off. Garments shows where each garment stands, and lets you withdraw it or put it back.

## The rules

**In this section, each rule with a bullet is proved,** for any lists and whatever the search suggests. The paragraphs are only tested, unless they say otherwise. The proofs have [two gaps](#what-the-proofs-leave-out).

### Trades

- A member gives up a garment only in return for one that they accepted for it.
- Every garment is in at most one loop, and in at most one parcel.
- Everyone sends exactly as many parcels as they receive.
- There's a parcel to mail for every garment in a locked loop, and for no other.
- No loop or parcel has a withdrawn garment, or a trade whose no still stands.

### Searching

- A search may use any garment that isn't withdrawn or in an asked or locked loop. It leaves those loops alone, with their yeses.
- Each loop that it finds is proposed, unless it breaks a rule or shares a garment with another.
- Within a swap, a loop's number is never given to another loop.

A loop has two to six members, each once, and the limit starts at four. Above all, the search tries to get as many members as it can a trade, counting those in asked and locked loops. Then it prefers more loops, then shorter ones, and then the trades that it has already proposed. It knows nothing of earlier months, since those aren't kept.

A search follows each no and each change to the lists. None follows a withdrawal or calling a loop off, but the page says when one might help. A search may replace any proposed loop. The page says which have gone, but they don't go on To tell, so mark a loop as asked when you write to its members.

### Yeses and locks

- A loop locks when the last of its members says yes to that very loop, and otherwise only by hand.
- A yes is added only by recording it or by taking up a hint, and to that loop alone. A loop that a search finds has none.
- Marking as asked, taking back a yes, locking and unlocking change nothing else.

Copying a loop's message marks it as asked only if the browser did copy it, and the loop isn't locked. You can also mark it yourself. *Mark all as asked* takes every proposed loop, even while one member's are picked out.

Clicking a name again takes its yes back. The page asks before you lock an asked loop that lacks a yes. A locked loop shows its yeses if it was asked, but they can't be changed until it's unlocked. Unlocking returns it to Asked, or to Proposed if it was never asked.

### Withdrawing and calling off

- A withdrawal dissolves its whole loop, and leaves every other loop as it was. Putting the garment back changes nothing else.
- *Call it off* dissolves just that loop, only if it's asked, and removes no wish.
- An asked or locked loop that's dissolved goes on the end of To tell, with the reason, and its members and garments as they were. Nothing else goes on it, and a loop stays there until it's marked as told.

A loop that's called off may be proposed again under a new number, unless you record a no or withdraw a garment. The message under To tell doesn't say why a loop is off, and no message has an address.

### Hints

- A garment has a hint just when another member would give something for it that its owner has neither accepted nor refused, and neither garment is withdrawn or in a loop.
- Every hint can be taken up. One that no longer holds changes nothing.
- Taking up a hint adds one wish, last among its garment's, and one asked pair under the next number, with only that member's yes. Every other wish and loop stays as it was, and so do the noes, the withdrawals and To tell.

Members who have no trade are listed under "No trade yet", with their hints. If one would take what's hinted, choose the button beside it, such as *Ada would take it*. That asks no question and starts no search, and one Undo takes it all back. It leaves unused edits to the lists as they are, and later lists keep the wish only if they have it.

### Noes

- A no removes just that wish from the lists in use, and dissolves just the loop with that trade. It can't be recorded while that loop is locked.
- A no stands until it's taken back, or new lists lack one of its garments.
- Taking a no back lets that wish count in the pasted lists. It adds no wish and changes no loop, and every other trade that's refused in those lists stays refused.

A refused wish also comes out of the lists' text, and out of any unused edits. If you paste or type it again, a notice says that it's left out, and offers *Take the no back*. That's saved at once, even if the edits are then discarded.

A no that has spread to alike garments is taken back a trade at a time. If more edits muddle their codes again, the notices return. If the edits are discarded, the no stands, unless it was taken back for every trade that it could have meant.

### New lists

- A withdrawal or a no goes with its garment, by owner and description, and leaves the old code behind. It stays with the code only if its garment has gone from the lists and that code's garment is new to them, as when a description is corrected.
- A member's garments that are described alike are told apart by their codes. But if new lists both take a code from them and give them a new one, a withdrawal or a no about one applies to them all.
- New lists never pass a withdrawal or a no to a garment that was already listed, unless it has the same owner and description.
- New lists keep a loop, with its yeses, unless one of its garments has gone, has a new code, owner or description, or no longer accepts what it was getting, or a withdrawal or a no has spread to the loop. They add no loop.
- Apart from that, new lists withdraw nothing, and have every wish that was read from them.

### Questions before a loss

These two rules are **checked on every change**. A locked loop is dissolved, or an address on its slips is changed or removed, only after you agree. New lists or a new swap dissolve an asked loop only after you agree. Your answer covers only the loops and addresses that you were asked about, so if another tab locks, asks or answers a loop that would go while the question is open, nothing is changed.

It's proved that the check lets nothing else through, and that no button can skip the question, though that proof rests on Stet's experimental model of a page. The compiler checks that nothing else saves the swap, apart from Undo and Redo.

Any difference in an address counts, even a comma in place of a line break, which the question shows as "/". That question names the loops whose slips need printing again, and comes after any about dissolving loops. Adding a missing address asks no question. Nor does unlocking, which ends this protection.

### Reading the lists

A line that could be misread has to be mended before the lists are used. That includes two lines run together, two garments on one line, an address between a member's garments, and "accepts" after anything but a punctuation mark or a garment's name, as in "Coat; never accepts B1". A wish for an unlisted garment is left out, with a warning.

You can also paste a spreadsheet with the columns Member, Address, Code, Garment and Accepts. They may be called Name or Owner, ID, Item or Description, and Wants, but the usual name wins. Columns such as Address 2, City, State, Zip and Country join the address, and any other that holds something is left out, with a warning. You have to mend two columns for one thing, two of the address's with the same name, a row with too many cells, rows joined by stray quotes, and a row with no member, or with no address where two members have that name.

### Saving and Undo

Work is saved as you go. A saved swap is **checked as it's loaded**, and isn't opened if a loop has an unaccepted or refused trade, another loop's garment or a withdrawn one.

Undo reaches back 100 changes, until the page is reloaded or another tab changes the swap. A search is a change of its own, so it's undone before the no or the lists that it followed, and before a hint that was taken up while it ran. Undo doesn't cover unused edits, so it can't bring them back after *Discard edits* or *New swap*.

In the lists' field, Ctrl+Z and Ctrl+Shift+Z give only a text that it once had. They go back no further than the last time that the page rewrote the text, as after *Turn the rows into lists*, *Discard edits* or an edit in another tab.

### Drawings

Members whose first names look the same get an initial, or more of their names if that isn't enough, or at last a number. A member has the same label in every drawing. A garment's picture is guessed from English words in its description, and is otherwise a tag.

## What the proofs leave out

The proofs begin with the lists in use, as they were read, and end with the parcels that the slips are drawn from. So it's only tested that the lists are read rightly, that their text goes on saying the same as the wishes in use, and that the search finds good loops. So is all that the page shows, including the questions' words, Waiting for and the reasons for an unmatched garment, and which change each button makes.

Undo, Redo, *New swap* and a reload each put a whole swap in place. The rules for trades still hold after them, but what they do to loops, numbers, yeses, noes, withdrawals and To tell is only tested.

The tests read back drawn lists and spreadsheets, and compare Waiting for, To tell and the slips with tallies of their own after drawn steps. They also use two tabs at once, and storage that's nearly full.

## Limits

- **The lists can't always say which of two alike garments is which,** so describe them differently. If a withdrawal or a no spreads to the other, put that back, or take its no back. If they only lose codes, only gain them or exchange them, the page may pick the wrong one.
- **A withdrawal or a no is forgotten,** with no warning, once the lists in use lack a garment that it's about, even if that's added again later. A garment whose code and description both change counts as gone.
- **A new garment that takes the code of one that has gone gets its withdrawal or no,** even if it's another member's, or the lists are pasted over the example or last month's. The Lists screen says "Still withdrawn", or has a notice.
- **A no comes out of unused edits by its codes.** If those edits are renumbered, it can take out someone else's wish with no notice, so use them before you record a no.
- **Undo and Redo ask no questions.** They can take away an asked or locked loop without putting it on To tell, or put an old address back on a locked loop's slips. Undoing a hint leaves its wish in any edits that were begun since.
- **An unlocked loop forgets that it had slips.** Nothing says to print them again if an address changes. If it was never asked, a search or a no can end it without its going on To tell.
- **The example's asked and locked loops go on To tell** if real lists are pasted over them. *Paste your own lists* avoids that.
- **The search may miss the best answer.** It matches an exhaustive search on the 200 small swaps in its tests, but can fall short on large ones, where searching again may help. Of 900 members who could all have traded, it left out 32. Working around asked loops can leave out a few more. A thousand garments took from 2 to 10 seconds, by the longest loop allowed.
- **Some mistakes in the lists look like good input:**
  - A missing "Member:" line gives someone's garments to the member above, unless an address gives it away.
  - All that's before the last mark is the description, so "Coat; never; accepts B1" accepts B1.
  - "accepts B1...B3" accepts B1 and B3, and not B2.
  - In a spreadsheet's row that leaves off its last cells, an unquoted comma shifts the rest along. Stray quotes round just a line break join two very short rows.
  - A State column always joins the address, even if it gives a garment's condition.
- **There's no backup.** A swap that can't be read is set aside in the browser's storage, where the page can't get it back. If storage is full, the page warns, and a reload loses what was done since. A browser's crash can lose unused edits, or bring back older ones.
- **In a window under 960 pixels wide, notices pass over the foot of the page.** They keep to one row, and every list scrolls clear of it.

## Working on it

    stet prove --thorough             # proves the rules
    stet test --thorough --scripts    # also needs Chromium and Python 3

The code calls a loop a circle, since `loop` is a keyword, and one that's asked or locked is *held*. A button that changes the swap calls a command in commands.stet. Tests are named for their file or their subject, and the scripts in test/ drive the built site through test/browser.py.

| Files in site/src | Their job |
|-|-|
| lists, circle, swap and its parts in swap/, dissolved, recoding, noes, parcels | They hold the proved rules. |
| saved, consent | They check each change, and ask the questions that it needs. |
| lines, reading, spreadsheet | They read what's pasted. |
| market, plan, search | They find loops. |
| summary, standing, waiting_for, labels, wardrobe, geometry | They work out what to show. Finding a hint, in standing, is proved too. |
| desk, edits, screens, example | They hold the page's state, and the swap that it starts with. |
| commands, searching | They do what the buttons ask for. |
| app, the files that end in `_screen`, card, ring, hoop, no_trade, pictures, clicks, copying | They are the views, and their helpers. |

The page uses Stet's look, data table, code field, undo, dialog, toasts, tabs, menus, tooltips, shortcuts and combobox. To tell isn't a data table, since its order is fixed and each entry has a list of its own. The page leaves out uploads, since lists are pasted; panes, since each screen scrolls as one page; and zoomable, since the hoop is an overview, and choosing a member picks out their threads.

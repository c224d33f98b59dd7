# Clothing Swap Circles

A web page for the organizer of a clothing swap. It finds short loops of trades, in which Ada's coat goes to Ben, Ben's boots to Carmen and Carmen's dress to Ada, and prints the mailing slips. There's no server, so names and addresses stay in the browser. It's written in Stet, whose pages are experimental, and it has been tried only in Chromium.

## Using it

A first visit shows a made-up swap to try.

1. **Lists.** Paste what members offer, and choose *Find loops*. A spreadsheet with the columns Member, Address, Code, Garment and Accepts works too.

       Member: Ada Okafor
       Address: 14 Alder Row, Portland
       A1: Camel wool coat, M; accepts B1, C2

   You can paste the lists again at any time. If they hold a wish that its member has refused, the page says so and leaves it out, unless you choose *Take the no back* beside that notice, which frees just that trade. If they change or remove an address in a loop that stays locked, it asks first, and names the loops whose slips need printing again.

2. **Loops.** A loop is Proposed, Asked or Locked. Copying its message from its menu marks it as asked, or you can mark one or all yourself. Click a member's name on the card when they say yes, and again to take that back. The last yes locks the loop. You can also lock it by hand, and the page asks first if it's asked and lacks a yes. Unlocking returns it to Asked, with its yeses, or to Proposed if it was never asked.

   If a member says no, record that in the menu, and the wish comes off their list for the rest of the swap. *Call it off* dissolves an asked loop and removes no wish. The scissors withdraw a garment, and *Search again* looks for new loops around the asked and locked ones.

   Beside the loops are the members with no trade, and hints at what might get them one. If a member would take what's hinted, choose the button beside it, such as *Ada would take it*. That adds the wish to the end of her garment's line, and makes the pair an asked loop with her yes. It asks no question and starts no search, and one Undo takes it all back. Edits to the lists that aren't in use yet are left as they are, and later lists keep the wish only if they have it.
3. **Waiting for.** See who owes an answer in an asked loop, and copy one reminder for each of them.
4. **To tell.** Each asked or locked loop that has been dissolved is here, oldest first, until you mark it as told. Its message says that it's off, and not why.
5. **Garments.** See where each garment stands, withdraw it, or put it back.
6. **Slips.** Print a slip for each garment in a locked loop.

Work is saved as you go. Undo reaches back 100 changes, until the page is reloaded or another tab changes the swap. The search that follows a no or new lists is a change of its own, so it's undone first, even before a hint that was taken up while it ran. Undo doesn't cover edits to the lists that aren't in use yet, so it can't bring those back after *Discard edits* or *New swap*.

## The rules

The five groups of rules below are **proved**, in site/src/lists.stet, recoding.stet, noes.stet, swap.stet, dissolved.stet, standing.stet and parcels.stet, for any lists and whatever the search suggests. They share two gaps:

- The proofs begin with the lists in use, as they were read, and end with the parcels that the slips are drawn from. They say nothing of the lists' text, or of edits that aren't in use yet.
- Undo, Redo, *New swap* and a reload each put a whole swap in place. The rules for trades still hold after them, but what they do to loops, numbers, yeses, noes, withdrawals and To tell is only tested. Undo and Redo can take away an asked or locked loop with no question, and without putting it on To tell.

**Trades**

- A member gives up a garment only in return for one that they accepted for it.
- Every garment is in at most one loop, and in at most one parcel.
- Everyone sends exactly as many parcels as they receive.
- There's a parcel to mail for every garment in a locked loop, and for no other.
- No loop or parcel has a withdrawn garment, or a trade whose no still stands.

**Loops**

- A search may use any garment that isn't withdrawn or in an asked or locked loop. It leaves those loops alone, with their yeses. Each loop that it finds is proposed, unless it breaks a rule or shares a garment with another.
- A loop locks when the last of its members says yes to that very loop, and otherwise only by hand.
- A yes is added only by recording it or by taking up a hint, and to that loop alone. A loop that a search finds has none.
- A withdrawal dissolves its whole loop, and leaves every other loop as it was.
- Calling off dissolves just that loop, only if it's asked, and removes no wish.
- Marking as asked, taking back a yes, locking, unlocking and putting a garment back change nothing else.
- Within a swap, a loop's number is never given to another loop.
- An asked or locked loop that's dissolved goes on the end of To tell, with the reason, and its members and garments as they were. Nothing else goes on it, and a loop stays there until it's marked as told.

**Hints**

- A garment has a hint when another member would give something for it that its owner has neither accepted nor refused, and neither garment is withdrawn or in a loop. Otherwise it has none. Showing the hints for the members with no trade is only tested.
- Every hint can be taken up. One that no longer holds changes nothing.
- Taking up a hint adds one wish, last among its garment's, and one asked pair under the next number, with only that member's yes. Every other wish and loop stays as it was, and so do the noes, the withdrawals and To tell.

**Noes**

- A no removes just that wish from the lists in use, and dissolves just the loop with that trade. It can't be recorded while that loop is locked. The search that follows may replace other proposed loops.
- A no stands until it's taken back, or new lists lack one of its garments.
- Taking a no back lets that wish count in the pasted lists. It adds no wish and changes no loop, and every other trade that's refused in those lists stays refused. What it frees if they're then edited or discarded is only tested.

**New lists**

- A withdrawal or a no goes with its garment, by owner and description, and leaves the old code behind. It stays with the code only if its garment has gone from the lists and that code's garment is new to them, as when a description is corrected.
- A member's garments that are described alike are told apart by their codes. But if new lists both take a code from them and give them a new one, a withdrawal or a no about one applies to them all.
- New lists never pass a withdrawal or a no to a garment that was already listed, unless it has the same owner and description.
- New lists keep a loop unless one of its garments has gone, has a new code, owner or description, or no longer accepts what it was getting, or a withdrawal or a no has spread to the loop. They add no loop, though a search follows them.
- Apart from that, new lists withdraw nothing, and have every wish that was read from them.

These are **checked on every change**, in desk.stet:

- A locked loop is dissolved, or an address on its slips is changed or removed, only after the organizer agrees. Adding a missing address asks no question. Nor does unlocking, which ends this protection.
- New lists or a new swap dissolve an asked loop only after she agrees.

Her answer covers only the loops and addresses that she was asked about. So if another tab locks, asks or answers a loop that would go while the question is open, the change is refused. It's proved that the check lets nothing else through, and that no button can skip the question, though that proof rests on Stet's experimental model of a page. The compiler checks that nothing else saves the swap, apart from Undo and Redo. That the questions name the right loops, members and addresses is only tested.

A saved swap is **checked as it's loaded**, and refused if a loop has an unaccepted or refused trade, another loop's garment or a withdrawn one.

These are **only tested**:

- Reading the pasted text. Drawn lists and spreadsheets have to read back as they were written, and drawn lines that are run together or qualify "accepts" have to be refused.
- That after a no, a hint that's taken up, or new lists that hold a refused wish, the lists' text says the same as the wishes that are in use. Also that unused edits are left alone by a hint, and lose the wish at a no.
- That the search finds loops, and good ones, within the longest allowed, and counts the members of asked loops as having a trade.
- Who is under Waiting for. That and To tell are compared with a hand-kept tally after drawn steps.
- The question before an asked loop is locked by hand, and that the messages have no addresses and don't say why a loop is off.
- The reasons given for an unmatched garment.
- That Ctrl+Z and Ctrl+Shift+Z in the lists' field give only a text that it once had.
- Saving, also when storage is nearly full.
- All that the page draws, and which change each button makes. The slips are compared with drawn lists after locks, noes and withdrawals in two tabs.

## Limits

- **The lists can't always say which of two alike garments is which.** If they both lose a code and gain one, as when their rows move, a withdrawal or a no about one applies to them all, and can dissolve a loop of the other. Put the other back, or take its no back. If they only lose codes, only gain them or exchange them, the page goes by the codes, and may pick the wrong one. To avoid both, describe them differently.
- **A withdrawal or a no is forgotten,** with no warning, once lists are in use that lack a garment that it's about, even if that garment is added again later. A garment whose code and description both change counts as gone.
- **A new garment that takes the code of one that has gone looks like a correction,** so it gets that one's withdrawal or no, even if it's another member's, or the lists are pasted over the example or last month's. The Lists screen says "Still withdrawn", or has a notice.
- **A no comes out of unused edits by its codes.** If those edits are renumbered, it can take out someone else's wish with no notice, so use them before you record a no.
- **Undo asks no questions.** It can take away an asked or locked loop, or put an old address back on a locked loop's slips. Undoing a hint leaves its wish in any edits that were begun since.
- **Ctrl+Z in the lists' field goes back no further than the last time that the page rewrote the text,** as after *Turn the rows into lists*, *Discard edits* or an edit in another tab.
- **A search may replace any loop that's only proposed,** and one runs after each no and each change to the lists. The page says which have gone, but they don't go on To tell, so mark a loop as asked when you write to its members. Searches work around asked loops, which can leave a few more members with no trade.
- **A loop that's called off may be proposed again,** under a new number, since no wish has gone. To keep it away, record a no or withdraw a garment.
- **A loop that was locked without being asked goes back to Proposed when it's unlocked.** A search or a no can then end it without its going on To tell. And once any loop is unlocked, nothing says to print its slips again if an address changes.
- **The example's loops go on To tell** if they're asked or locked when real lists are pasted over them. *Paste your own lists* avoids that.
- **In a window under 960 pixels wide, notices pass over the foot of the page,** as there's no room beside the lists. They keep to one row, and every list scrolls clear of it.
- **The search may miss the best answer.** It matches an exhaustive search on the 200 small swaps in its tests, but can fall short on large ones, where searching again may help. In a swap where all of 900 members could have traded, it left out 32. A thousand garments took from 2 to 10 seconds, by the longest loop allowed.
- **Some mistakes in the lists look like good input,** so they aren't noticed:
  - A missing "Member:" line gives someone's garments to the member above, unless an address gives it away.
  - All that's before the last mark is the description, so "Coat; never; accepts B1" accepts B1.
  - In a spreadsheet's row that leaves off its last cells, an unquoted comma shifts the rest along. Stray quotes round just a line break join two very short rows.
  - A State column always joins the address, even if it gives a garment's condition.
  - "accepts B1...B3" accepts B1 and B3, and not B2.
- **A swap is kept only in the browser.** There's no backup to download. One that can't be read is set aside in storage, where the page can't get it back. If storage is full, the page warns, and a reload loses what was done since. A browser's crash can lose unused edits, or bring back older ones.

## Choices that the brief left open

- **What the search favors.** First, as many members as possible get a trade, counting those in asked and locked loops. Then it prefers more loops, then shorter ones, and then the trades that it has already proposed. "No trade yet" means in this swap, since earlier months aren't kept.
- **Copying marks a loop as asked** only if the browser did copy the message, and the loop isn't locked. *Mark all as asked* takes every proposed loop, even while one member's are picked out.
- **A locked loop's yeses** are shown if it was asked, but can't be changed until it's unlocked.
- **Every hint can be taken up,** so there's none for a withdrawn garment, or for a trade that its member has refused. The next offer is hinted instead, if there is one. If she changes her mind about a no, type the wish and take the no back.
- **Calling a loop off starts no search,** and nor does a withdrawal. The page says when one might help.
- **On the rings and the hoop,** members whose first names look the same get an initial, or more of their names if that isn't enough, or at last a number. That goes by the whole swap, so a member looks the same on every card.
- **A loop has two to six members,** each once. The limit starts at four.
- **Editing the lists** asks before it dissolves an asked or a locked loop, and a loop that's kept keeps its yeses.
- **A refused wish comes out of the lists' text** when they're used. To take the no back later, paste or type the wish again, and its notice returns. Taking it back is saved at once, even if the edits are then discarded.
- **A no that has spread to alike garments** is taken back a trade at a time. If more edits muddle those garments' codes again, the notices return. If the edits are discarded, the no stands, unless it was taken back for every trade that it could have meant.
- **Any difference in an address counts as a change,** even a comma in place of a line break, which the question shows as "/". If new lists would also dissolve a locked loop, that's asked first.
- **A line that could be misread** has to be mended before the lists are used. That includes two lines run together, two garments on one line, an address between a member's garments, and "accepts" after anything but a punctuation mark or a garment's name, as in "Coat; never accepts B1". A wish for an unlisted garment is left out, with a warning.
- **A spreadsheet's columns** may also be called Name or Owner, ID, Item or Description, and Wants, but the usual name wins, so Code beats ID. Columns such as Address 2, City, State, Zip and Country join the address. Any other column that holds something is left out, with a warning. Two columns for one thing, two of the address's with the same name, a row with too many cells, or rows joined by stray quotes have to be mended. So does a row with no member, or with no address where two members have that name.
- **Pictures** are guessed from English words in a description. Anything else gets a tag.

## Working on it

    stet run --watch                  # serves the page
    stet prove --thorough             # proves the rules
    stet test --thorough --scripts    # needs Node 22.15 or later, Chromium and Python 3
    stet release                      # writes the site to site/dist

In site/src, a loop is called a circle, since `loop` is a keyword. One that's asked or locked is *held*.

| Files | Their job |
|-|-|
| lists, recoding, noes, swap, dissolved, parcels, consent | The rules |
| lines, reading, spreadsheet | Reading what's pasted |
| market, plan, search | Finding loops |
| summary, standing, awaited, labels, wardrobe | Working out what to show |
| desk, draft, screens | The page's state |
| app and the rest | The views |

The page uses Stet's look, data table, code field, undo, dialog, toasts, tabs, menus, tooltips, shortcuts and combobox. To tell isn't a data table, since its order is fixed and each entry has a list of its own. The page leaves out uploads, since lists are pasted; panes, since each screen scrolls as one page; and zoomable, since the hoop is an overview, and choosing a member picks out their threads.

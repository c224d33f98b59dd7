# Clothing Swap Circles

A web page for the organizer of a clothing swap. It finds short loops of trades, in which Ada's coat goes to Ben, Ben's boots to Carmen and Carmen's dress to Ada, and prints the mailing slips. There's no server, so names and addresses stay in the browser. It's written in Stet, whose pages are experimental, and it has been tried only in Chromium.

## Using it

A first visit shows a made-up swap to try.

1. **Lists.** Paste what members offer, and choose *Find loops*. A spreadsheet with the columns Member, Address, Code, Garment and Accepts works too.

       Member: Ada Okafor
       Address: 14 Alder Row, Portland
       A1: Camel wool coat, M; accepts B1, C2

   You can paste the lists again at any time. If they hold a wish that its member has refused, the page says so and leaves it out, unless you choose *Take the no back* beside that notice. If they change or remove an address in a loop that stays locked, it asks first, and names the loops whose slips need printing again.

2. **Loops.** A loop is Proposed, Asked or Locked. Copying its message from its menu marks it as asked, or you can mark one or all yourself. Click a member's name on the card when they say yes, and again to take that back. The last yes locks the loop. You can also lock it by hand, and the page asks first if it's asked and lacks a yes. Unlocking returns it to Asked, with its yeses, or to Proposed if it was never asked.

   If a member says no, record that in the menu, and the wish comes off their list for the rest of the swap. *Call it off* dissolves an asked loop and removes no wish. The scissors withdraw a garment, and *Search again* looks for new loops around the asked and locked ones.

   Beside the loops are the members with no trade, and hints at what might get them one. If a member would take what's hinted, choose the button beside it, such as *Ada would take it*. That adds the wish to the end of her garment's line, and makes the pair an asked loop with her yes. It asks no question and starts no search, and one Undo takes it all back. Edits to the lists that aren't in use yet are left as they are, and later lists keep the wish only if they have it.
3. **Waiting for.** See who owes an answer in an asked loop, and copy one reminder for each of them.
4. **To tell.** Each asked or locked loop that has been dissolved is here, oldest first, until you mark it as told. Its message says that it's off, and not why.
5. **Garments.** See where each garment stands, withdraw it, or put it back.
6. **Slips.** Print a slip for each garment in a locked loop.

Work is saved as you go. Undo reaches back 100 changes, until the page is reloaded or another tab changes the swap. The search that follows a no or new lists is a change of its own, so it's undone first. Undo doesn't cover edits to the lists that aren't in use yet, so it can't bring those back after *Discard edits* or *New swap*.

## The rules

These are **proved**, in site/src/lists.stet, noes.stet, swap.stet, dissolved.stet, standing.stet and parcels.stet, for any lists and whatever the search suggests. The proofs begin with the lists as they were read, and end with the parcels that the slips are drawn from.

- A member gives up a garment only in return for one that they accepted for it.
- Every garment is in at most one loop, and in at most one parcel.
- Everyone sends exactly as many parcels as they receive.
- A withdrawal dissolves its whole loop and leaves every other loop as it was. A withdrawn garment is in no loop or parcel.
- A search is offered just the garments that aren't withdrawn or in an asked or locked loop. Taking in its results leaves every asked or locked loop alone, with its yeses, and takes each loop that keeps these rules and shares no garment with one of those or another result.
- Unless it's locked by hand, a loop locks only when each of its members has said yes to that very loop. Recording the last yes does lock it. A yes is added only by recording it or by taking up a hint, and to that loop alone, so a loop that a search finds has none.
- Taking up a hint adds that one wish, last among its garment's, and one asked pair under the next number, with only that member's yes. Every other wish and loop stays as it was, and so do the noes, the withdrawals and To tell. That one Undo takes it all back, and Redo brings it back, is only tested.
- A hint is found for a garment just if another member's garment accepts it, neither is withdrawn or in a loop, and its owner hasn't already accepted or refused that trade. Such a hint can always be taken up, and trying any other changes nothing. Showing them for the members with no trade is only tested.
- Each asked or locked loop that a no, a withdrawal, new lists or calling off dissolves goes on the end of To tell, with that reason, and its members and garments as they were. Nothing else goes on it, and only marking a loop as told takes that loop off. What Undo, Redo and *New swap* do to it is only tested.
- Calling off dissolves just that loop, only if it's asked, and removes no wish.
- A no removes that one wish and no other, and leaves every locked loop alone. It dissolves only the loop with that trade, though the search that follows may replace other proposed loops.
- While a no stands, no loop or parcel has that trade. Of the changes to a swap, only taking it back or new lists that lack one of its garments can end it. That it outlasts a reload, and what Undo, Redo and *New swap* do to it, are only tested.
- In new lists, a no stays with its codes, and also follows a garment that has only changed its code. The wishes that it's about are left out, and no others.
- Taking a no back lets that wish count in the pasted lists. It adds no wish and changes no loop, and a refused trade of other garments stays refused.
- Marking as asked, taking back a yes, locking, unlocking, proposing and putting back change nothing else.
- New lists dissolve just the loops that they change, as described below, and add none. A search follows them too.
- In new lists, a withdrawn code stays withdrawn, and so does a withdrawn garment that has only changed its code. Nothing else is withdrawn.
- Within a swap, a loop's number isn't given to another loop. That Undo and Redo keep to this is only tested.
- There's a parcel to mail for every garment in a locked loop, and for no other.

**A locked loop is dissolved, or an address on its slips changed or removed, only after a yes.** That's **checked on every change**, in desk.stet, against the loops and addresses that the organizer was asked about. So a loop that another tab locks while the question is open stays as it is, and the change is refused. It's proved that this check lets no other locked loop go and no other such address change, and, in app.stet, that no button can name either to it without a yes to that question. Adding an address that was missing needs no yes. The compiler checks that nothing else saves the swap, apart from Undo and Redo, which don't ask. That the questions' words name the right loops, members and addresses is only tested, and claims about a page rest on Stet's experimental model of one.

**New lists or a new swap dissolve an asked loop only after the organizer agrees.** That's **checked on every change** in the same way, so it's refused if another tab asks such a loop, or changes its yeses, while the question is open.

A saved swap is **checked as it's loaded**, and refused if a loop has an unaccepted or refused trade, another loop's garment or a withdrawn one.

These are **only tested**:

- Reading the pasted text. Drawn lists and spreadsheets have to read back as they were written, and drawn lines that are run together or qualify "accepts" have to be refused.
- That after a no, a hint that's taken up, or new lists that hold a refused wish, the lists' text says the same as the wishes that are in use. Also that unused edits lose the wish at a no, and are left alone by a hint.
- That the search finds loops, and good ones, within the longest allowed, and counts the members of asked loops as having a trade.
- Who is under Waiting for. That and To tell are compared with a hand-kept tally after drawn steps.
- The question before an asked loop is locked by hand, and that the messages have no addresses and don't say why a loop is off.
- The reasons given for an unmatched garment.
- Saving, also when storage is nearly full, and Undo.
- All that the page draws, and which change each button makes. The slips are compared with drawn lists after locks, noes and withdrawals in two tabs.

## Limits

- **A no is forgotten** once lists are in use that lack either of its garments, even if that garment is added again later. A garment whose code and description both change counts as gone.
- **A withdrawn code stays withdrawn** when it comes to mean another garment, even in lists that are pasted over the example or last month's. The Lists screen says "Still withdrawn". A no stays with its codes in the same way, so its notice may name a trade that nobody refused. Taking that back leaves the no in force for the garments that were refused.
- **A search may replace any loop that's only proposed,** and one runs after each no and each change to the lists. The page says which have gone, but they don't go on To tell, so mark a loop as asked when you write to its members. Searches work around asked loops, which can leave a few more members with no trade.
- **A loop that's called off may be proposed again,** under a new number, since no wish has gone. To keep it away, record a no or withdraw a garment.
- **A loop that was locked without being asked goes back to Proposed when it's unlocked.** A search can then replace it without its going on To tell.
- **In a window under 960 pixels wide, notices pass over the foot of the page,** as there's no room beside the lists. They keep to one row, and every list scrolls clear of it.
- **The search may miss the best answer.** It matches an exhaustive search on the 200 small swaps in its tests, but can fall short on large ones, where searching again may help. In a swap where all of 900 members could have traded, it left out 32. A thousand garments took from 2 to 10 seconds, by the longest loop allowed.
- **Some mistakes in the lists look like good input,** so they aren't noticed:
  - A missing "Member:" line gives someone's garments to the member above, unless an address gives it away.
  - All that's before the last mark is the description, so "Coat; never; accepts B1" accepts B1.
  - In a spreadsheet's row that leaves off its last cells, an unquoted comma shifts the rest along. Stray quotes round just a line break join two very short rows.
- **A swap is kept only in the browser.** There's no backup to download. One that can't be read is set aside in storage, where the page can't get it back.

## Choices that the brief left open

- **What the search favors.** First, as many members as possible get a trade, counting those in asked and locked loops. Then it prefers more loops, then shorter ones, and then the trades that it has already proposed. "No trade yet" means in this swap, since earlier months aren't kept.
- **Copying marks a loop as asked** only if the browser did copy the message, and the loop isn't locked. *Mark all as asked* takes every proposed loop, even while one member's are picked out.
- **A locked loop's yeses** are shown if it was asked, but can't be changed until it's unlocked.
- **Every hint can be taken up,** so there's none for a withdrawn garment, or for a trade that its member has refused. The next offer is hinted instead, if there is one. If she changes her mind about a no, type the wish and take the no back.
- **Calling a loop off starts no search,** and nor does a withdrawal. The page says when one might help.
- **On the rings and the hoop,** members whose first names look the same get an initial, or more of their names if that isn't enough, or at last a number. That goes by the whole swap, so a member looks the same on every card.
- **A loop has two to six members,** each once. The limit starts at four.
- **Editing the lists** keeps a loop unless one of its garments has gone, has a new owner or description, or no longer accepts what it was getting. The page asks before that dissolves an asked or a locked loop, and a loop that's kept keeps its yeses. A garment stays withdrawn if it keeps its code, or its owner and description. One that's taken off the lists and added again later is on offer.
- **A refused wish comes out of the lists' text** when they're used. To take the no back later, paste or type the wish again, and its notice returns. Taking it back is saved at once, even if the edits are then discarded.
- **Any difference in an address counts as a change,** even a comma in place of a line break, which the question shows as "/". If new lists would also dissolve a locked loop, that's asked first.
- **A line that could be misread** has to be mended before the lists are used. That includes two lines run together, two garments on one line, an address between a member's garments, and "accepts" after anything but a punctuation mark or a garment's name, as in "Coat; never accepts B1". A wish for an unlisted garment is left out, with a warning.
- **A spreadsheet's columns** may also be called Name or Owner, ID, Item or Description, and Wants, but the usual name wins, so Code beats ID. Columns such as Address 2, City, State, Zip and Country join the address. Any other column that holds something is left out, with a warning. Two columns for one thing, a row with too many cells, or rows joined by stray quotes have to be mended. So does a row with no member, or with no address where two members have that name.
- **Pictures** are guessed from English words in a description. Anything else gets a tag.

## Working on it

    stet run --watch                  # serves the page
    stet prove --thorough             # proves the rules
    stet test --thorough --scripts    # needs Node 22.15 or later, Chromium and Python 3
    stet release                      # writes the site to site/dist

In site/src, a loop is called a circle, since `loop` is a keyword. One that's asked or locked is *held*.

| Files | Their job |
|-|-|
| lists, noes, swap, dissolved, parcels, consent | The rules |
| lines, reading, spreadsheet | Reading what's pasted |
| market, plan, search | Finding loops |
| summary, standing, awaited, labels, wardrobe | Working out what to show |
| desk, draft, screens | The page's state |
| app and the rest | The views |

The page uses Stet's look, data table, code field, undo, dialog, toasts, tabs, menus, tooltips, shortcuts and combobox. To tell isn't a data table, since its order is fixed and each entry has a list of its own. The page leaves out uploads, since lists are pasted; panes, since each screen scrolls as one page; and zoomable, since the hoop is an overview, and choosing a member picks out their threads.

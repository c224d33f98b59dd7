# Reviews

## 2027-01-08, of d9c80b8

One bug was found. It loses a wish, and mails nothing wrong.

### What was tried

All of it was on the released site in Chromium.

- 408 drawn steps in 15 swaps, against a separate tally of wishes, stages, yeses, To tell, the count under Waiting for, and slips. Each of the 90 hints was also undone and redone. All agreed.
- Hints on oddly typed lines, with numbers for codes, during a search, and with unused edits.
- Real double clicks on hints, menus, questions, *Mark as told* and *Take the no back*. A held Enter, and the keys for Undo.
- Two tabs, full storage, a saved swap that breaks a rule, odd spreadsheets, the slips' print layout and a phone's width.
- 3,000 garments, and 1,000 with 200 wishes each. Pasting and searching took 12 and 13 seconds.

Other browsers, a real printer and swaps saved by earlier versions weren't tried.

### Bug: a no silently deletes another member's wish from unused edits

1. In a new swap, use these lists. Loop 1 is 1 with 2.

       Member: Ada
       1: Coat; accepts 2
       Member: Ben
       2: Boots; accepts 1

2. Paste these, in which two members have joined and the rows are renumbered. Don't choose *Find loops* yet.

       Member: Abe
       1: Hat; accepts 2
       Member: Abi
       2: Scarf; accepts 1
       Member: Ada
       3: Coat; accepts 4
       Member: Ben
       4: Boots; accepts 3

3. In Loop 1's menu, choose *Ada said no*. Then go to Lists, and choose *Find loops*.

**The right answer.** Abe refused nothing, so his line still accepts 2. If the no stays with the old codes, the page says so and offers *Take the no back*, as README.md promises for a refused wish in pasted lists. That's what happens when the no comes before the paste: Abe's wish gets a notice, and taking it back pairs Abe with Abi.

**What it did.** It rewrote Abe's line as "1: Hat; accepts nothing". The only notices were "Ada no longer accepts 2 for 1" and "Ada refused 4 for 3", so nothing names Abe or offers his wish back. No loop was found, and Abe and Abi had no trade. Undoing the no doesn't restore the line either, though it does say to add the wish by hand.

### For the owner to decide

Each was seen, and may be as you want it. The most harmful are first.

1. **Should a withdrawal or a no be forgotten without a word?** Withdraw "G0: Coat", then use lists that call it "G5: Coat, M". It's proposed again, and so is a refused trade. Using part of the lists by mistake, and then the whole, does the same. Nothing warns of either.
2. **Should these lines be read without a warning?** "A1: Coat; never; accepts B1" trades A1 for B1. With Ben's "Member:" and address lines missing, his boots are Ada's, and she's sent what he wanted. Under the header `Member,Code,Garment,Accepts,Address`, the row `Ada,A1,Coat,B1,B2` gives Ada the address "B2".
3. **Should an unlocked loop remember that it had slips?** Unlock a loop and change a member's address, and nothing says to print again. A no in a locked loop needs an unlock first, so if the loop was locked without being asked, the no dissolves it and To tell stays empty.
4. **Should Undo ask before it takes away an asked or locked loop?** Take up a hint, record the other yes, and Undo twice. The pair has gone, and isn't on To tell, though both members agreed to it.
5. **Should undoing a hint warn that the edits still have its wish?** Take up the ticket's hint, edit an address under Lists, and Undo. The edits still say "accepts C1, B1", and using them proposes the pair again. Undoing a no does warn about the edits.
6. **Should a withdrawal or a no spread to other garments when codes change?** Ada has two garments called "T-shirt", and withdraws one. If new lists give both new codes, both are withdrawn, and a no spreads in the same way. A withdrawn code also withdraws whoever's garment gets it next. The Lists screen does name them.
7. **Is it all right that a hint takes two Undos if a search was running?** With 1,000 garments, take up a hint within a few seconds of a no. The first Undo takes back the search and leaves the hint's loop, where the ticket asks for one Undo. With 240 garments the search was over too soon for that.
8. **Should there be a backup?** A saved swap that can't be read is replaced on screen by the example, with a notice and no way back. With storage full, the page warns, and a reload loses what was done since.

## 2027-01-08, second review, of 35d373f

Four bugs were found. The first two can put a withdrawn garment or a refused trade on a slip. Both need a member with two garments that are described alike, and lists that change their codes. The bug and the questions above weren't tried again, and the code hasn't changed since.

### What was tried

All of it was on the released site in Chromium, and looks where the first review didn't.

- Garments described alike, and the same swap renumbered nine times.
- Swaps saved by a61e5c6, f8bd3e3 and 9fa9a82. Each opened with its lock, withdrawal and unused edits, and with its no if that version kept noes. A tab left open on the old version spoiled nothing.
- A killed browser, a frozen tab, the Back button, going offline, copying over plain HTTP, and typing with two tabs on Lists.
- Real typing, pasting and Ctrl+Z in the lists' field, Ctrl+Z under an open question, and the limit of 100 Undos.
- 80 drawn swaps of 12 to 24 garments, half with a loop asked where there was one. Every search matched an exhaustive one, and all 795 reasons for an unmatched garment were right.
- Six swaps of 120 or 240 members, built so that all could trade. Five were solved at once. One left out 12, and searching again found them.
- Three members with 100 garments each, five with 200, and 400 with three. No search took 9 seconds, and a keystroke took under 0.1.
- Names such as `__proto__`, `12`, markup, Arabic and emoji, through to the slips and a reload. 19 more spreadsheets, and picking loops to print from 40.

Other browsers and a real printer still weren't tried.

### Bug 1: a withdrawn garment or a refused trade comes back when a row is added above two alike

1. In a new swap, use these lists. Loop 1 is 2 with 3.

       Member: Ada
       1: T-shirt; accepts nothing
       2: T-shirt; accepts 3
       Member: Ben
       3: Boots; accepts 2

2. Withdraw 2, the T-shirt that Ben wants.
3. Abe joins, and every row moves down one. Paste these, and choose *Find loops*.

       Member: Abe
       1: Hat; accepts nothing
       Member: Ada
       2: T-shirt; accepts nothing
       3: T-shirt; accepts 4
       Member: Ben
       4: Boots; accepts 3

**The right answer.** The withdrawn T-shirt, now 3, stays withdrawn, and there's no loop. It has only changed its code, and README.md says that "if a member has two garments described alike and both change codes, it applies to both". If the page can't tell which is which, it should at least say so.

**What it did.** It said "Still withdrawn: 2", which is the other T-shirt, and proposed 3 with 4 as Loop 2. Locking that gave Ada a slip to mail the T-shirt that she had withdrawn. With *Ada said no* in step 2, the refused trade was proposed again and reached the slips, with no notice at all. The claim on `replace_lists` leaves this case out, though README.md calls the rule proved.

### Bug 2: taking back a no for one garment silently takes it back for another

1. In a new swap, use these lists. Loop 1 is A1 with B1. Choose *Ada said no*.

       Member: Ada
       A1: T-shirt; accepts B1
       A2: T-shirt; accepts B1
       Member: Ben
       B1: Boots; accepts A1

2. Paste the same lists with A7 for A1 and A8 for A2 throughout. As README.md says, there are two notices, that Ada refused B1 for A7 and for A8.
3. She never refused it for A8, so choose *Take the no back* beside that one. Then choose *Find loops*.

**The right answer.** A8 accepts B1 again, the notice for A7 stays, and there's no loop. README.md says of a notice that names a trade nobody refused, "Taking that back leaves the no in force for the garments that were refused", and calls it proved that "a refused trade of other garments stays refused".

**What it did.** Both notices went, with no message. A7 with B1, the very trade that Ada refused, was proposed as Loop 2, and locking it gave its slips. The claim on `take_back_no` permits this, since it counts garments that are described alike as the same one.

### Bug 3: two Address columns are run together on the slips

Paste this, choose *Turn the rows into lists* and *Find loops*, and lock Loop 1.

    Member,Address,Code,Garment,Accepts,Address
    Ada,1 Old Road,A1,Coat,B1,9 New Street
    Ben,2 Birch Lane,B1,Boots,A1,

**The right answer.** The spreadsheet is refused, as it is with two Accepts columns. README.md says that "two columns for one thing" have to be mended.

**What it did.** There was no warning, and Ben's slip sent his boots to Ada at "1 Old Road, 9 New Street".

### Bug 4: Ctrl+Z in the lists' field adds the earlier lists to the end of the new ones

1. Use any lists, such as Zed's "Z1: Hat; accepts Y1" and Yan's "Y1: Cap; accepts Z1".
2. Under Lists, select all, paste a spreadsheet of Ada and Ben over them, and choose *Turn the rows into lists*.
3. Click in the field, and press Ctrl+Z.

**The right answer.** The field goes back to a text that it once had, or stays as it is.

**What it did.** It kept Ada's and Ben's lists and added Zed's and Yan's after them, as "4 members, 4 garments", with no warning and *Find loops* ready. Ctrl+Z after pasting and *Discard edits* doubles the lists in the same way. Where the two texts share members, the repeated lines are marked and have to be mended.

### For the owner to decide

Each was seen, and may be as you want it. They're numbered on from the first review's.

9. **Should withdrawals and noes multiply each time the rows are renumbered?** You agreed that a withdrawn code stays withdrawn. But the garment that inherits it then carries the withdrawal to its own next code, and so on. With 240 garments numbered by row, and three members joining before each paste, 5 withdrawals became 30 after three pastes and 72 after eight. 15 noes gave 58 notices by the ninth. The Lists screen names them, but doesn't say which are real.
10. **Should Undo ask before it changes an address on a locked loop's slips?** Lock a loop, correct Ben's address, and Undo twice. The slips have his old address again, and the notice says only "Undid changing the lists".
11. **Should unused edits outlast a crash, as the swap does?** The browser was killed a second after an edit, and the edit was lost. When it was killed three seconds after *Find loops*, the swap was whole, but older edits came back over the lists, with the advice to choose *Find loops*.
12. **Should these be read without a warning?** A spreadsheet's State column that gives a garment's condition makes the address "1 Alder Row, Worn". "accepts B1...B3" is taken as a list of codes, with no word about B2.
13. **Should the example's loops go on To tell?** Mark them as asked while trying the page, and then paste real lists over the example. To tell starts with six loops of made-up members. *Paste your own lists* avoids that.

# Reviews

## 2027-01-08, of d9c80b8

One bug was found. It loses a wish, and mails nothing wrong.

### What was tried

All of it was on the released site in Chromium.

- 408 drawn steps in 15 swaps, against a separate tally of wishes, stages, yeses, To tell, the count under Waiting for, and slips. Each of the 90 hints was also undone and redone. All agreed.
- Hints on oddly typed lines, with numbers for codes, during a search, and with unused edits.
- Real double clicks on hints, menus, questions, *Mark as told* and *Take the no back*. A held Enter, and the keys for Undo.
- Two tabs, full storage, a saved swap that breaks a rule, odd spreadsheets, the slips' print layout and a phone's width.
- 3,000 garments, and 1,000 with 200 wishes each. Pasting and searching took 12 and 13 seconds.

Other browsers, a real printer and swaps saved by earlier versions weren't tried.

### Bug: a no silently deletes another member's wish from unused edits

1. In a new swap, use these lists. Loop 1 is 1 with 2.

       Member: Ada
       1: Coat; accepts 2
       Member: Ben
       2: Boots; accepts 1

2. Paste these, in which two members have joined and the rows are renumbered. Don't choose *Find loops* yet.

       Member: Abe
       1: Hat; accepts 2
       Member: Abi
       2: Scarf; accepts 1
       Member: Ada
       3: Coat; accepts 4
       Member: Ben
       4: Boots; accepts 3

3. In Loop 1's menu, choose *Ada said no*. Then go to Lists, and choose *Find loops*.

**The right answer.** Abe refused nothing, so his line still accepts 2. If the no stays with the old codes, the page says so and offers *Take the no back*, as README.md promises for a refused wish in pasted lists. That's what happens when the no comes before the paste: Abe's wish gets a notice, and taking it back pairs Abe with Abi.

**What it did.** It rewrote Abe's line as "1: Hat; accepts nothing". The only notices were "Ada no longer accepts 2 for 1" and "Ada refused 4 for 3", so nothing names Abe or offers his wish back. No loop was found, and Abe and Abi had no trade. Undoing the no doesn't restore the line either, though it does say to add the wish by hand.

### For the owner to decide

Each was seen, and may be as you want it. The most harmful are first.

1. **Should a withdrawal or a no be forgotten without a word?** Withdraw "G0: Coat", then use lists that call it "G5: Coat, M". It's proposed again, and so is a refused trade. Using part of the lists by mistake, and then the whole, does the same. Nothing warns of either.
2. **Should these lines be read without a warning?** "A1: Coat; never; accepts B1" trades A1 for B1. With Ben's "Member:" and address lines missing, his boots are Ada's, and she's sent what he wanted. Under the header `Member,Code,Garment,Accepts,Address`, the row `Ada,A1,Coat,B1,B2` gives Ada the address "B2".
3. **Should an unlocked loop remember that it had slips?** Unlock a loop and change a member's address, and nothing says to print again. A no in a locked loop needs an unlock first, so if the loop was locked without being asked, the no dissolves it and To tell stays empty.
4. **Should Undo ask before it takes away an asked or locked loop?** Take up a hint, record the other yes, and Undo twice. The pair has gone, and isn't on To tell, though both members agreed to it.
5. **Should undoing a hint warn that the edits still have its wish?** Take up the ticket's hint, edit an address under Lists, and Undo. The edits still say "accepts C1, B1", and using them proposes the pair again. Undoing a no does warn about the edits.
6. **Should a withdrawal or a no spread to other garments when codes change?** Ada has two garments called "T-shirt", and withdraws one. If new lists give both new codes, both are withdrawn, and a no spreads in the same way. A withdrawn code also withdraws whoever's garment gets it next. The Lists screen does name them.
7. **Is it all right that a hint takes two Undos if a search was running?** With 1,000 garments, take up a hint within a few seconds of a no. The first Undo takes back the search and leaves the hint's loop, where the ticket asks for one Undo. With 240 garments the search was over too soon for that.
8. **Should there be a backup?** A saved swap that can't be read is replaced on screen by the example, with a notice and no way back. With storage full, the page warns, and a reload loses what was done since.

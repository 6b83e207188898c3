# Reviews

Bugs 1, 3, 5 and 6 have since been fixed, and 2, 4, 7, 8 and 9 are still open. The owner has settled
all the questions, and README.md has the rules as they stand.

## 9 January 2027, at e5e35cc

I tried the built page in Chromium:

- 153 random steps in 17 orders, of recording, revising, rounding and changing the overage. The
  sums, mixes, overage, carton numbers and earlier shipments' lists always held.
- Some 20 odd pastes, odd names and dates, the largest quantities, and 60 colors by 30 sizes, where
  an edit with 12 assortments took 8 s.
- Printing to PDF, the CSV, two tabs, a killed browser, full storage and an older build.
- Double clicks, and Undo and Redo across orders.

Rows of pairs below are for the sizes 36, 37 and 38, unless they say otherwise. A single-size carton
holds 12. PO-2 is the ticket's: Black 34, 53, 30, with A as 3-6-3 and an overage of 25%.

### Bugs, worst first

**1. With storage full, only the first failed save is reported, and later shipments are lost.**

- Input: fill the browser's 5 MB. I used 99 copies of an order of 30 colors and 22 sizes, each with
  three shipments. Record shipments until the page says "Your changes couldn't be saved on this
  device", which here was at Shipment 7. Dismiss that. Record Shipments 8 and 9, enter some finished
  pairs, and reload.
- Right: each of those is refused, or the page says that it isn't saved. README.md promises that
  "the page says when it can't save", and SPEC.md that carton numbers never repeat.
- Seen: Shipments 8 and 9 were listed as usual, ready to print, with no warning anywhere. Nor was
  there one for the finished pairs, even 40 s later. After the reload they were all gone, with
  Shipment 7, and the ready list gave out the numbers 7 to 9 again.

**2. After a shipment, a color can keep its old plan though a size and a mix have changed.**

- Input: Black is 60, 120, 12, with A as 6-6-0, B as 3-6-3 and no overage, and 60, 120, 0 are
  finished. Record one carton of A alone. Under Sizes, drop 38, which removes B. Add B again as 3-6.
- Right: the shipped carton and 18 of B, so 174 pairs are in assorted cartons. README.md says that a
  color is planned afresh when its ordered pairs or its mixes change, with as many assorted pairs as
  possible. A new order of what's left, 54 and 114, does get 18 of B.
- Seen: the old counts of 8 A, 4 B and 4 single-size cartons, so 132 assorted pairs, on the plan and
  the packing list. Nothing said that a better answer may exist, and a reload changed nothing.

**3. A double click on a row's × removes the next row too.**

- Input: in the example, double-click "Remove the color White".
- Right: only White goes, since the planner never chose Navy.
- Seen: White and Navy both went, with Navy's 950 ordered and 889 finished pairs, and there was no
  notice. It takes two Undos to get them back, and a reload ends that. A double click on the × of
  assortment A also removed B.

**4. Redo can change an order out of sight.**

- Input: record a shipment in PO-2. Open the example from the menu, and press Undo, which opens PO-2
  without its shipment. Press Redo.
- Right: PO-2 stays open and shows its shipment again, just as Undo showed what it changed.
- Seen: the page jumped to the example, which has no shipments, so Redo seemed to have failed. The
  shipment had been recorded again in PO-2.

### For the owner to decide

Each of these follows a rule or a limit in README.md, but could hurt a planner.

- **Should a shipped rounded-up carton cost assorted cartons after a revision?** Tick PO-2, finish
  36, 53, 36, and record only the two single-size cartons. Change size 37 from 53 to 52. The plan
  falls from 8 A to 6, and size 36 from 2 over to 4 short, though its pairs are made. If the box was
  never ticked, the same steps keep 8 A. The ticket says that rounding never changes the assorted
  cartons.
- **Should a size be rounded up when an extra carton has already taken its remainder?** Give PO-2 an
  overage of 50%, finish 36, 53, 36, record all ten cartons, and then tick the box. Order says that
  rounding adds 2 pairs. But the line is told to make 12 more of size 36, which would end 14 over.
- **Should rounded-up cartons take pairs from assorted ones?** Black is 120, 250, 370, 250, 130 in
  the sizes 36 to 40, all finished, with A as 1-2-3-2-1 and an overage of 3%. All 120 cartons of A
  can ship. Tick the box, and one is held so that three single-size cartons can go. Once that list
  is recorded, the last A waits for 6 pairs beyond the order, even with the box unticked.
- **Should an older build be kept from saving?** One edit in the build from before shipments erased
  the example's 271 shipped cartons. Today's build then listed 1 to 271 as ready, with no warning.
- **Should the page say when the overage stops rounding?** That's README.md's open question. A new
  order has 0%, so ticking the box there adds nothing.

I also saw two limits that README.md already gives, and have nothing to add to them. A pasted "Code"
column or "Total cartons" row counts as pairs, and a size rounded up past 999,999 stays held.

## 9 January 2027, a second look, at 2dd672f

The code hasn't changed, so the four bugs above still stand. The same sizes and carton apply below.
I looked where that review didn't, and apart from the bugs and questions that follow, it all held:

- In Chromium: the keyboard (fast typing, an input method, Ctrl+Z, leaving the tab), some 50 more
  pastes, Back after a change of language, three time zones, and Vietnamese on a phone's screen.
- Printing in dark mode and with 22 sizes, a list of 1,800 lines, 210 edits with 4.6 MB of orders,
  and saved orders that were cut short, of which the page keeps a copy.
- On the rules alone: 1,350 orders that were built as an exact sum of assortments. The plan missed
  that sum in 39, by at most 12 pairs, and always knew that its search had stopped early.
- Also on the rules: 43,000 random steps of recording, taking back and revising, with no panic. A
  next run always freed just the cartons that it promised.

### Bugs, worst first

**5. Ctrl+Z after a paste keeps the paste, and takes back an earlier entry in another cell.**

- Input: in the example, under Production, type 240 for Black 39 and press Enter. Click Navy 41, and
  paste the two cells 180 and 150 from a spreadsheet. Press Ctrl+Z, and click Packing list.
- Right: the paste is undone, or nothing is. README.md leaves Ctrl+Z to the field that has the
  focus, and the planner's last act had nothing to do with Black 39.
- Seen: Navy kept 180 and 150. The focus jumped to Black 39, which went back to 172 and was saved,
  so 68 finished pairs were lost. There was no notice, and Redo was disabled. Ctrl+Z after "Paste
  finished pairs" did the same.

**6. Looking at another tab part way through a cell loses what was typed so far.**

- Input: in the example, click Black 39 and type 12. Switch to another tab, as if to check the
  buyer's sheet, and come back. Type 5, and press Enter.
- Right: 125. "Order number" does carry on like that, from PO-12 to PO-1234.
- Seen: 5 pairs were saved, with no notice. In a color's name, "Dark " and then "Blue" gave "Blue".

**7. A pasted order with commas only between its numbers loses its first size.**

- Input: paste these three lines, as they might come in a message, into "Paste order":

      Size 36, 37, 38
      Black 60, 120, 60
      White 50, 100, 50

- Right: 440 pairs in three sizes, or a refusal. Without the word "Size" it's refused, since 36
  "looks like a size".
- Seen: it was accepted as 330 pairs in the sizes 37 and 38, with colors called "Black 60" and
  "White 50". The preview showed that, but gave no warning. Semicolons do the same.

**8. A cut in the overage that takes away no pair still plans a shipped color afresh.**

- Input: Black is 43, 38, 53, with A as 3-6-3, an overage of 15% and rounding ticked, and 56, 48, 65
  are finished. Record all that's ready except the 6 planned cartons of A. Cut the overage to 14%.
- Right: nothing changes, since both allow 49, 43, 60. README.md only plans afresh for a change of
  overage that alters what's left to plan.
- Seen: the plan fell from 6 assorted cartons to 5, and the remainder rose from 3 to 13. On the
  buyer's list, carton 12 became "Assortment A, extra".

**9. A spreadsheet's block is refused if it has both a wrapped cell and an inch mark.**

- Input: paste a grid in which one color is "Black" and "White" on two lines of one cell, and
  another is `Wheat 6"`. With tabs as `\t`, that's
  `Color\t36\t37\r\n"Black\nWhite"\t60\t50\r\nWheat 6"\t10\t20\r\n`.
- Right: 140 pairs in two colors, which is what it reads with either of those cells alone.
- Seen: `The line “"Black” doesn't have one number for each size.` But that line has them all.

### For the owner to decide

Each of these follows a rule or a limit in README.md, or could be meant, but could hurt a planner.

- **Should shipped extra cartons count once the buyer raises the order to cover them?** Black is 24,
  48, 24, with A as 3-6-3 and an overage of 25%. Finish and ship 30, 60, 30, and then revise the
  order to just that. The line is told to make 24 more pairs, which would all be over.
- **Should deleting an order that has shipments ask first?** It takes one click. The notice says
  that Undo brings it back, but the language link ends Undo, and the shipments are then gone.
- **Should a blank cell in pasted finished pairs erase a count?** With 24, 30, 24 finished, pasting
  a row that only has 48 under size 37 leaves 0, 48, 0. The preview has no warning of the 48 pairs
  that go, though it does warn when a revision drops finished pairs.
- **Should the page say when single-size cartons would ship more?** Black 24, 36, 24, with A as
  3-6-3, is planned as 6 A and leaves 12 pairs unshipped, where 7 single-size cartons take them all.
- **Should renaming an assortment disown its shipped cartons?** Ship 5 of 8 cartons of A, and rename
  it A1. "Cartons that can't be filled yet" goes from 8 planned and 5 shipped to 3 and none.
- **Should "too few pairs to complete any carton" be said when it isn't so?** Black is 6, 12, 12, 6
  in the sizes 36 to 39, with 6-6-0-0, 0-6-6-0 and 0-0-6-6, and 5, 6, 6, 5 are finished. The page
  says it of a run of 6, but one more pair each of 36 and 39 lets a second carton ship.
- **Should there be a limit on assortments?** With 8 colors and 14 sizes, changing only the buyer's
  name froze the page for 5 s with 30 of them, 14 s with 40, and 35 s with 50.

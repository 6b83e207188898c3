# Reviews

## 9 January 2027, at e5e35cc

I tried the built page in Chromium:

- 153 random steps in 17 orders, of recording, revising, rounding and changing the overage. The
  sums, mixes, overage, carton numbers and earlier shipments' lists always held.
- Some 20 odd pastes, odd names and dates, the largest quantities, and 60 colors by 30 sizes, where
  an edit with 12 assortments took 8 s.
- Printing to PDF, the CSV, two tabs, a killed browser, full storage and an older build.
- Double clicks, and Undo and Redo across orders.

Rows of pairs below are for the sizes 36, 37 and 38, unless they say otherwise. A single-size carton
holds 12. PO-2 is the ticket's: Black 34, 53, 30, with A as 3-6-3 and an overage of 25%.

### Bugs, worst first

**1. With storage full, only the first failed save is reported, and later shipments are lost.**

- Input: fill the browser's 5 MB. I used 99 copies of an order of 30 colors and 22 sizes, each with
  three shipments. Record shipments until the page says "Your changes couldn't be saved on this
  device", which here was at Shipment 7. Dismiss that. Record Shipments 8 and 9, enter some finished
  pairs, and reload.
- Right: each of those is refused, or the page says that it isn't saved. README.md promises that
  "the page says when it can't save", and SPEC.md that carton numbers never repeat.
- Seen: Shipments 8 and 9 were listed as usual, ready to print, with no warning anywhere. Nor was
  there one for the finished pairs, even 40 s later. After the reload they were all gone, with
  Shipment 7, and the ready list gave out the numbers 7 to 9 again.

**2. After a shipment, a color can keep its old plan though a size and a mix have changed.**

- Input: Black is 60, 120, 12, with A as 6-6-0, B as 3-6-3 and no overage, and 60, 120, 0 are
  finished. Record one carton of A alone. Under Sizes, drop 38, which removes B. Add B again as 3-6.
- Right: the shipped carton and 18 of B, so 174 pairs are in assorted cartons. README.md says that a
  color is planned afresh when its ordered pairs or its mixes change, with as many assorted pairs as
  possible. A new order of what's left, 54 and 114, does get 18 of B.
- Seen: the old counts of 8 A, 4 B and 4 single-size cartons, so 132 assorted pairs, on the plan and
  the packing list. Nothing said that a better answer may exist, and a reload changed nothing.

**3. A double click on a row's × removes the next row too.**

- Input: in the example, double-click "Remove the color White".
- Right: only White goes, since the planner never chose Navy.
- Seen: White and Navy both went, with Navy's 950 ordered and 889 finished pairs, and there was no
  notice. It takes two Undos to get them back, and a reload ends that. A double click on the × of
  assortment A also removed B.

**4. Redo can change an order out of sight.**

- Input: record a shipment in PO-2. Open the example from the menu, and press Undo, which opens PO-2
  without its shipment. Press Redo.
- Right: PO-2 stays open and shows its shipment again, just as Undo showed what it changed.
- Seen: the page jumped to the example, which has no shipments, so Redo seemed to have failed. The
  shipment had been recorded again in PO-2.

### For the owner to decide

Each of these follows a rule or a limit in README.md, but could hurt a planner.

- **Should a shipped rounded-up carton cost assorted cartons after a revision?** Tick PO-2, finish
  36, 53, 36, and record only the two single-size cartons. Change size 37 from 53 to 52. The plan
  falls from 8 A to 6, and size 36 from 2 over to 4 short, though its pairs are made. If the box was
  never ticked, the same steps keep 8 A. The ticket says that rounding never changes the assorted
  cartons.
- **Should a size be rounded up when an extra carton has already taken its remainder?** Give PO-2 an
  overage of 50%, finish 36, 53, 36, record all ten cartons, and then tick the box. Order says that
  rounding adds 2 pairs. But the line is told to make 12 more of size 36, which would end 14 over.
- **Should rounded-up cartons take pairs from assorted ones?** Black is 120, 250, 370, 250, 130 in
  the sizes 36 to 40, all finished, with A as 1-2-3-2-1 and an overage of 3%. All 120 cartons of A
  can ship. Tick the box, and one is held so that three single-size cartons can go. Once that list
  is recorded, the last A waits for 6 pairs beyond the order, even with the box unticked.
- **Should an older build be kept from saving?** One edit in the build from before shipments erased
  the example's 271 shipped cartons. Today's build then listed 1 to 271 as ready, with no warning.
- **Should the page say when the overage stops rounding?** That's README.md's open question. A new
  order has 0%, so ticking the box there adds nothing.

I also saw two limits that README.md already gives, and have nothing to add to them. A pasted "Code"
column or "Total cartons" row counts as pairs, and a size rounded up past 999,999 stays held.

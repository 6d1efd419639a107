# Reviews

## 2027-01-08, a second review, of 76d6846

The code is the same as in the review below, so its bug and its questions still stand.

### Two bugs

**1. A double tap on a roof in All roofs pins hail on it, which can order a whole roof.**

- **Input:** on a touch screen of 1180 × 750, in a new browser, open All roofs. Tap twice on
  "(example)" in the roof's address, at about (316, 316), with 60 to 250 ms between the taps.
- **Right:** the roof opens unchanged, with 11 hits on North, as it does for a mouse's double click.
  She marked no bruise, and README.md says that quick taps are told from a double click.
- **What it did:** North had 12 hits, with no notice, and still did after a reload. Undo takes the pin
  back, if she sees it in time.
- **What it can cost:** start "1420 West Elm Street", a Gable, 40.5 × 27.5 at 12/12, repaired from 1
  hit and replaced from 2, with the term at 50. Give each slope 1 hit, and center North's square 8 ft
  from the left end and 7 ft from the eave. The order is 16 shingles. After a double tap on its
  address, at (230, 316), it was the whole roof: 1,576 sq ft and 53 bundles.
- It takes a second tap that lands where the selected slope is then drawn. Outside the square it
  leaves an uncounted pin, and on another slope it selects that one. Stray pins were seen at
  1024 × 768 and 1280 × 800 too, and at 844 × 390 after a double tap on Cancel in the terms' form.

**2. A roof that comes back in another browser's backup is added again, though it's here unchanged.**

- **Input:** start "9 Elm St" in browser A, and open A's backup in B. In B, give it a square and two
  hits, and open A's backup again, which adds A's version as "9 Elm St (from backup)". Now open B's
  backup in A.
- **Right:** only B's changed version is added. README.md says "A backup's roof isn't added if it's
  here unchanged, with or without marks", and A has its own version, without the mark.
- **What it did:** it said "2 roofs added". A then had three roofs for the house, two of them called
  "9 Elm St (from backup)", and one of those was a copy of its own "9 Elm St". Opening A's backup in B
  then copied B's own too, as "9 Elm St (from backup) (from backup)". Nothing was lost.

### For the owner to decide

1. **Should dragging a pin add a hit?** In the example's close-up, press the mouse on a hail pin, move
   it about a foot, and let go. The pin stays, a second one is added, and North has 12 hits, not 11.
2. **Should the page say when the browser won't give it the saved roofs?** With two roofs saved, and
   opening the browser's database made to fail, it says "0 roofs" and "Your work is saved as you go",
   and offers the example. It warns only once a save fails. The two roofs were unharmed.
3. **Should the keys work straight after a pitch is entered?** Enter leaves the cursor in the field.
   W then makes it "7w", and the next pin is hail, with a notice only about the pitch. Ctrl+Z there
   undoes just the typing, so the field can say 6 while the roof is still at 24/12.
4. **Should a reload keep a tab's own roof?** Open "9 Elm St" in one tab, and then "11 Elm St" in
   another. Reloading the first shows "11 Elm St".

### What else was tried

All of this review was on the built page in Chromium, with a mouse, keys and emulated touch. Nothing
was wrong in these.

- 2,080 random edits on 16 houses of all four drawings: pitches, measurements, drags, pins on the
  chalk line, and the eraser. No square left its slope, and no pitch or measurement changed a count.
  Undoing everything, redoing it all, and reloading each gave back the exact roof.
- Double taps that select a slope, place a square or erase, long presses, and double clicks on Delete
  and on Cancel.
- A half-typed pitch that's left by a click or a tap on another slope, screen or button.
- Years of two and five digits, 30 February, time zones from −11 to +14, and four other languages.
- Huge thresholds, other scripts' digits, and addresses with quotes, markup, control characters or
  3,000 letters.
- Searching 71 roofs, and printing from dark mode.

## 2027-01-08, of b7be7b7

### A bug

**After choosing the front, F turns the house, and the tools' keys choose nothing.**

- **Input:** on the example, with North selected, open "Front faces south" and choose east. Without
  clicking anything else, press F for foot damage, and click a free spot in the close-up.
- **Right:** README.md says that H, W and F choose a kind of pin. So the front stays east, and the
  slope, now called West, has 11 hail, 2 wear and 2 foot.
- **What it did:** the front went back to south, which renamed all six slopes, and the pin was hail:
  12, 2 and 1. There was no notice, and both were still so after a reload.
- W there leaves the front alone, but the tool stays Hail too. On a Gable, 40.5 × 27.5 at 12/12,
  replaced from 2 hits, with 1 on each slope and the term at 50, the pin that was meant as wear
  ordered a whole roof.

This was seen with real key events in Chromium.

### For the owner to decide

README.md allows each of these, but each could hurt a user.

1. **Should a slope with no pitch hold back a whole roof that's certain?** Take a Cross gable,
   60 × 30, with a wing of 8, 4 and 4, the term at 50, and North and South at 6/12 and Replace. Of
   each wing slope, the page says "too small for a test square. Click another slope", so she may well
   give it no pitch. At least 94% is lost whatever that pitch is, yet the order is slope by slope.
   Inspect and the report say that the share isn't known, but All roofs gives no hint, and the CSV
   says "no".
2. **Should slopes that are too small to sample count against the share?** Give that wing 6/12, and
   the share is 97%. It can't go higher, so a term of 98 to 100 can never be met on that house.
3. **Should pins follow a pitch that's corrected while the square is off?** On a Gable, 40 × 30 at
   4/12, pin two hits 4.5 ft up and down the slope from the square's center. Remove the square, enter
   9, and place it again. Replace with 2 hits becomes No action with none, and there's no notice.
4. **Should Clear pins ask first?** If another tab then saves any roof, Undo is gone, and the
   example's 15 pins on North are lost for good.
5. **Should two versions from one backup be told apart?** A backup has "9 Elm St" with the term at 60,
   and "9 Elm St (from backup)" at 50. Open it where there's only "9 Elm St", at 70. The list then has
   two roofs called "9 Elm St (from backup)", and just one is a whole roof.
6. **Should the browser's own records be read strictly?** With one letter of `whole_roof_from` changed
   in a record, a whole roof is listed as one slope to replace. With one of `center` changed, its
   slopes are Unassessed. Neither is reported as damage.

### What else was tried

Nothing was wrong in these. They were run on the built page in Chromium, with a mouse, keys and
emulated touch.

- 200 generated houses of all four drawings, with mixed pitches, unassessed slopes, and terms at the
  share and one above it. Each report's share and whole order matched a model written apart from the
  code, and so did the CSV's "Whole roof" for 1,000.
- Those 1,000 roofs at once. Opening their backup, exporting, loading and pinning each took under a
  second.
- Odd terms, thresholds and pitches, and claim numbers that look like formulas, numbers or dates.
- Backups that were opened twice, cut short, doubled, empty, given a byte-order mark, or edited to a
  bad term or a square off the roof.
- Two tabs on one roof, with one of them frozen or brought back by Back; a reload straight after a
  pin; and full storage.
- Double clicks on Place test square, Remove square and Save; Ctrl+Z under a dialog; a square dropped
  outside the drawing; and a repeated notice.
- A whole roof's report on a phone, and printed to PDF.

# Reviews

## 2027-01-08, of b7be7b7

### A bug

**After choosing the front, F turns the house, and the tools' keys choose nothing.**

- **Input:** on the example, with North selected, open "Front faces south" and choose east. Without
  clicking anything else, press F for foot damage, and click a free spot in the close-up.
- **Right:** README.md says that H, W and F choose a kind of pin. So the front stays east, and the
  slope, now called West, has 11 hail, 2 wear and 2 foot.
- **What it did:** the front went back to south, which renamed all six slopes, and the pin was hail:
  12, 2 and 1. There was no notice, and both were still so after a reload.
- W there leaves the front alone, but the tool stays Hail too. On a Gable, 40.5 × 27.5 at 12/12,
  replaced from 2 hits, with 1 on each slope and the term at 50, the pin that was meant as wear
  ordered a whole roof.

This was seen with real key events in Chromium.

### For the owner to decide

README.md allows each of these, but each could hurt a user.

1. **Should a slope with no pitch hold back a whole roof that's certain?** Take a Cross gable,
   60 × 30, with a wing of 8, 4 and 4, the term at 50, and North and South at 6/12 and Replace. Of
   each wing slope, the page says "too small for a test square. Click another slope", so she may well
   give it no pitch. At least 94% is lost whatever that pitch is, yet the order is slope by slope.
   Inspect and the report say that the share isn't known, but All roofs gives no hint, and the CSV
   says "no".
2. **Should slopes that are too small to sample count against the share?** Give that wing 6/12, and
   the share is 97%. It can't go higher, so a term of 98 to 100 can never be met on that house.
3. **Should pins follow a pitch that's corrected while the square is off?** On a Gable, 40 × 30 at
   4/12, pin two hits 4.5 ft up and down the slope from the square's center. Remove the square, enter
   9, and place it again. Replace with 2 hits becomes No action with none, and there's no notice.
4. **Should Clear pins ask first?** If another tab then saves any roof, Undo is gone, and the
   example's 15 pins on North are lost for good.
5. **Should two versions from one backup be told apart?** A backup has "9 Elm St" with the term at 60,
   and "9 Elm St (from backup)" at 50. Open it where there's only "9 Elm St", at 70. The list then has
   two roofs called "9 Elm St (from backup)", and just one is a whole roof.
6. **Should the browser's own records be read strictly?** With one letter of `whole_roof_from` changed
   in a record, a whole roof is listed as one slope to replace. With one of `center` changed, its
   slopes are Unassessed. Neither is reported as damage.

### What else was tried

Nothing was wrong in these. They were run on the built page in Chromium, with a mouse, keys and
emulated touch.

- 200 generated houses of all four drawings, with mixed pitches, unassessed slopes, and terms at the
  share and one above it. Each report's share and whole order matched a model written apart from the
  code, and so did the CSV's "Whole roof" for 1,000.
- Those 1,000 roofs at once. Opening their backup, exporting, loading and pinning each took under a
  second.
- Odd terms, thresholds and pitches, and claim numbers that look like formulas, numbers or dates.
- Backups that were opened twice, cut short, doubled, empty, given a byte-order mark, or edited to a
  bad term or a square off the roof.
- Two tabs on one roof, with one of them frozen or brought back by Back; a reload straight after a
  pin; and full storage.
- Double clicks on Place test square, Remove square and Save; Ctrl+Z under a dialog; a square dropped
  outside the drawing; and a repeated notice.
- A whole roof's report on a phone, and printed to PDF.

# Notes

## Open questions about the spec
None.

## Rules that must always hold
1. Made as the steps say, the book reads in order and upright, whatever the sizes of its signatures,
   and no page is shut inside a fold.
2. Each page lands exactly behind its reverse, under all three methods and after creep is corrected.
3. Every page of the book is there once, and blanks come only at the end.
4. Work-and-turn and work-and-tumble give two whole copies from one plate.
5. Inner leaves move toward the spine by just their creep, so all pages line up once the book is
   trimmed, and no page prints over another, even with its bleed.
6. No size of signature prints off its sheet, in its margins or where the press grips it, even with
   its bleed.
7. A job is refused only if a size that it uses doesn't fit, or it creeps by more than its inner
   margin, and then I'm told exactly how much is missing.
8. No other mix of the offered sizes has fewer blanks, or as few blanks in fewer signatures.
9. A page's area covers all of the page that the reader sees, and stops at its spine.
10. The areas for the two sides of a leaf are exactly behind each other.
11. A bleed with no room is cut short, and the job isn't refused.
12. The summary alone tells me whether any bleed is cut short, and the least that's left at each such
    edge.
13. With the trims and sheets that the warnings name, the same job is planned with all of its bleed,
    so long as those sheets are within the limit on lengths.

## Other rules
- Books read from left to right, with the spine to the left of page 1.
- Every fold halves the paper, so a signature has 4, 8, 16, 32 … pages, and never 12 or 24.
- Creep is one thickness for each leaf that's wrapped around a leaf, whatever the sizes of their
  signatures. It counts only at the spine, so any trim above 0 opens a fold at another edge.
- The strip of a page that creep moves across the spine is clipped.
- Bleed stops at a fold, and at the cut between two copies, since the paper beyond is another leaf's.
  At the outside of the layout it runs on into the waste, as far as the margin or the gripper.
- For work-and-tumble, bleed keeps clear of both gripped edges on both sides of the sheet.
- Bleed doesn't count toward the size that has to fit.
- Blank pages count toward the least bleed that the summary and the warnings give.
- A trim of 0 is accepted, and an edge is slit if any size that's used leaves it closed.
- The layout is centered from side to side, and starts at the gripped margin. For work-and-tumble
  it's centered both ways, so that the two copies meet.
- A gripped edge keeps the larger of `--gripper` and `--margin` clear, and not their sum.
- For work-and-tumble, an intrusion is given as the total for both gripped margins.
- Sheetwise work is turned sideways between its plates, and keeps its gripped edge.
- Trims have to keep clear of the margins and the gripper too, and so do blank pages.
- Blank pages count when a job is refused for creep.
- A sheet carries one signature, even if more would fit, and the layout is never rotated to fit.
- Signatures of the same size have the same folds, method and sheet.
- Sizes are chosen before they're fitted, so a job is refused even if a worse mix would fit.
- Nested signatures go from the smallest outside to the largest inside. Gathered, the largest goes
  first, the next largest last, and the rest between them, largest first.
- With `--short`, a refusal for fit names the size, even if the book uses only the full one.
- A book that uses one size is printed as if that size alone had been asked for.
- Creep starts again in each gathered signature, and runs through the whole of a nested book.
- If a job both doesn't fit and creeps too far, the refusal is about the fit.
- `--inner-margin` has to be less than the page's width, so a page of 10 mm or less needs it set.
- A refusal or a warning names the sheet that would fit, even if that's past the limit on lengths.
- A `--short` that gives a sheet has to give a method too, so `left::640x240` is malformed.
- The order of the `--short` options doesn't matter.
- A length may be up to 1,000,000 mm, a book up to 1,000,000,000 pages, and a signature up to 16 folds.

# Notes

## Rules that must always hold
1. Made as the steps say, the book reads in order and upright, whatever the sizes of its signatures,
   and no page is shut inside a fold.
2. Each page lands exactly behind its reverse, and so does its area to print, under all three methods
   and after creep is corrected.
3. Every page of the book is there once, and blanks come only at the end.
4. Work-and-turn and work-and-tumble give two whole copies from one plate.
5. Inner leaves move toward the spine by just their creep, so all pages line up once the book is
   trimmed, and no page prints over another, even with its bleed.
6. No size of signature prints off its sheet, in its margins or where the press grips it, even with
   its bleed.
7. A job is refused only if a size that it uses doesn't fit, or it creeps by more than its inner
   margin, and then I'm told exactly how much is missing.
8. No other mix of the offered sizes has fewer blanks, or as few blanks in fewer signatures.
9. A page's area covers all of the page that the reader sees, and stops at its spine.
10. A bleed with no room is cut short, and the job isn't refused. The summary alone tells me whether
    any is, and the least that's left at each such edge.
11. With the trims and sheets that the warnings name, the same job is planned with all of its bleed,
    so long as those sheets are within the limit on lengths.

## Other rules
- Books read from left to right, with the spine to the left of page 1.
- Any trim above 0 is taken to open a fold. An edge with no trim is slit if any size that's used has
  a fold there.
- A blank page counts like any other. It has to fit, its creep can get a job refused, and its bleed
  can be the least that the summary and the warnings give.
- A sheet carries one signature, even if more would fit, and the layout is never rotated to fit.
- The layout is centered from side to side, and starts at the gripped margin. For work-and-tumble
  it's centered both ways, so that the two copies meet.
- A gripped edge keeps the larger of `--gripper` and `--margin` clear, and not their sum.
- Work-and-tumble has two gripped edges. Bleed keeps clear of both on both sides of the sheet, and an
  intrusion is given as the total for the two.
- Signatures of the same size have the same folds, method and sheet.
- Sizes are chosen before they're fitted, so a job is refused even if a worse mix would fit.
- With `--short`, a refusal for fit names the size, even if the book uses only the full one.
- If a job both doesn't fit and creeps too far, the refusal is about the fit.
- A refusal or a warning names the sheet that would fit, even if that's past the limit on lengths.
- `--inner-margin` has to be less than the page's width, so a page of 10 mm or less needs it set.
- The order of the `--short` options doesn't matter.
- A length may be up to 1,000,000 mm, a book up to 1,000,000,000 pages, and a signature up to 16 folds.

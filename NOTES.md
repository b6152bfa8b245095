# Notes

## Open questions about the spec
- **Are folds in thirds wanted?** The spec doesn't say what a fold may be. Every fold here halves the
  sheet, so a signature has 4, 8, 16, 32 … pages, and never 12 or 24.
- **How much is creep?** The spec names nesting depth and thickness, but gives no formula. A leaf
  moves by one thickness for each leaf that's wrapped around it. A shop that measures more on a
  folded dummy can give a larger thickness.
- **What happens to the strip of a page that creep moves across the spine?** It's clipped, since it
  would print over the page beside it. A job is refused if that strip is wider than the page's blank
  inner margin.
- **Are a book's signatures stacked, or put inside each other?** The spec calls a signature "a run of
  book pages", so they're stacked unless the user asks for nesting.
- **Should a trim of 0 be refused where a fold has to be cut open?** The spec doesn't mention trims.
  It's accepted, and the plan ends with a step to slit those folds by hand.
- **Should thickness count at folds other than the spine?** The spec only moves pages toward the
  spine, so the other folds are taken to be sharp. Leaves inside a fold at the head aren't moved
  toward it, and any trim above 0 counts as opening a fold, even one that's thinner than the paper.
- **May a trim lie under the gripper?** It isn't printed, but it counts as part of the layout. So
  README.md's example is refused for 2 mm, though only its 3 mm foot trim would be gripped.
- **Should blank pages count when a job is refused for creep?** They do, so a 2-page book in a
  16-page signature can be refused for the creep of leaves that have nothing on them.

## Rules that must always hold
1. Folded as described, every signature reads in order and upright, and no page is shut inside a fold.
2. Each page lands exactly behind its reverse, under all three methods and after creep is corrected.
3. Every page of the book is there once, and blanks come only at the end.
4. Work-and-turn and work-and-tumble give two whole copies from one plate.
5. Inner leaves move toward the spine by just their creep, so all pages line up once the book is
   trimmed, and no page prints over another.
6. Nothing is printed off the sheet, in its margins or where the press grips it.
7. A job is refused only if it doesn't fit or creeps by more than its inner margin, and then I'm told
   exactly how much is missing.

## Other rules
- Books read from left to right, with the spine to the left of page 1.
- The layout is centered from side to side, and starts at the gripped margin. For work-and-tumble
  it's centered both ways, so that the two copies meet.
- A gripped edge keeps the larger of `--gripper` and `--margin` clear, and not their sum.
- For work-and-tumble, an intrusion is given as the total for both gripped margins.
- Sheetwise work is turned sideways between its plates, and keeps its gripped edge.
- Trims have to fit inside the margins too, and so do blank pages.
- A sheet carries one signature, even if more would fit, and the layout is never rotated to fit.
- Every signature of a job has the same folds.
- Creep starts again in each gathered signature, and runs through the whole of a nested book.
- If a job both doesn't fit and creeps too far, the refusal is about the fit.
- `--inner-margin` has to be less than the page's width, so a page of 10 mm or less needs it set.
- A shortfall is given even where no option could make it up, as when creep is wider than the page.
- If an option is given twice, the last one counts. That goes for `--folds` too.
- A length may be up to 1,000,000 mm, a book up to 1,000,000,000 pages, and a signature up to 16 folds.

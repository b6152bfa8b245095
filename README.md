# impose

Works out where a book's pages go on a press sheet, and which way up, so that they fold into order
with fronts and backs aligned.

    stet build
    tmp/main --sheet 640x450 --page 148x210 --pages 30 --folds left,top,left --thickness 0.1

That prints the steps to print, cut, fold and trim the job, and then each plate:

    Signature 1, front plate

      5 ↓    12 ↓     9 ↓    8 ↓
      4 ↑    13 ↑    16 ↑    1 ↑

    page        x        y  rotation  depth  creep
       1  471.000   13.000         0      0  0.000
       4   21.100   13.000         0      1  0.100
       5   21.200  229.000       180      2  0.200
       …

A plate is shown as it prints, with the gripped edge at the bottom. x and y run from the bottom left
of the sheet to the bottom left of the rotated page, and rotation is in degrees clockwise. The page
has already been moved toward the spine by its creep, so clip that much off its spine side.

## Options
Lengths are in millimeters, to at most three places. The first five options are required. If an
option is repeated, the last one counts, except that each `--short` adds a size.

| Option | Meaning | Default |
|-|-|-|
| `--sheet WxH` | The press sheet. Its width runs along the gripped edge | |
| `--page WxH` | A trimmed page | |
| `--pages N` | Pages in the book. Blanks at its end fill up its signatures | |
| `--folds LIST` | `left`, `right`, `top` or `bottom` for each fold, with commas between | |
| `--thickness MM` | One leaf of the paper | |
| `--short FOLDS[:METHOD[:WxH]]` | A smaller signature that the book may use. Give it once for each size | none |
| `--method` | `sheetwise`, `work-and-turn` or `work-and-tumble` | `sheetwise` |
| `--binding` | `gathered` stacks the signatures, and `nested` puts one inside another | `gathered` |
| `--gripper MM` | Kept clear along a gripped edge | 10 |
| `--margin MM` | Kept clear along every edge | 5 |
| `--head-trim`, `--foot-trim`, `--face-trim` | Cut off each leaf after binding | 3 |
| `--inner-margin MM` | The blank part of a page beside the spine, which creep may use up | 10 |
| `--bleed MM` | How far the artwork runs past a page's head, foot and face | 0 |

**Folds.** Hold the paper with its front toward you and the gripped edge down, and don't turn it
between folds. Each fold takes the half that it names behind the other half. The last fold is the
spine, so ending with `top` or `bottom` lays the pages on their sides. `left` makes 4 pages,
`top,left` 8, and `left,top,left` 16. To bring the spine to the left, rotate the folded signature,
and don't turn it over. If an edge has folds and a trim of 0, the plan says to slit them.

**Short signatures.** A 36-page book in 16s gets 12 blanks. With `--short left:work-and-turn:640x240`
it's two 16s and a 4. The folds, method and sheet are written as for `--folds`, `--method` and
`--sheet`, and whatever is left out is the job's. Each `--short` needs fewer folds than `--folds`,
and a different number from any other.

Any size, the full one included, may be used any number of times, or never. The book gets the fewest
blanks, and then the fewest signatures. Nested, the smallest go outside, so 44 pages are 4, 8, 16, 16.
Gathered, the largest goes first, the next largest last, and the rest between them, largest first:
16, 8, 4, 16. If more than one size is used, the plan has a block of steps for each, under a title
such as `Signatures 1, 4: 16 pages`, and then the steps for `Binding`.

**Bleed.** With a bleed above 0, each table also gives the edges of the area to print, measured as x
and y are. That's the page where creep has put it, less the strip that's clipped at its spine, and
with its bleed. There's none at the spine. With `--bleed 3`, the first example has:

    page        x        y  rotation  depth  creep     left   bottom    right      top
       1  471.000   13.000         0      0  0.000  471.000   10.000  622.000  226.000
       4   21.100   13.000         0      1  0.100   18.100   10.000  169.000  226.000

Bleed never moves a page or gets a job refused. One that's no wider than the trims is always whole.
A wider one runs on into the waste around the layout, but stops at a fold, at the second copy, at a
margin and at the gripper. The tables give what's left, and the summary lists each edge that's short,
with the least that any page gets there. With `--bleed 5`, it has:

    Bleed   5 mm, cut short on some pages: head 3 mm, foot 3 mm, face 3 mm

The exit code is still 0, and the plan is followed by warnings on standard error:

    impose: warning: the head has room for only 3 mm of bleed on some pages
    impose: warning: the foot has room for only 3 mm of bleed on some pages
    impose: warning: the face has room for only 3 mm of bleed on some pages
    impose: warning: --head-trim 5 --foot-trim 5 --face-trim 5 would hold all of the bleed
    impose: warning: with that change, the layout intrudes on the gripped margin by 5 mm. It would fit a sheet of 640 x 455 mm

They name every trim that's narrower than the bleed, whether or not its edge is short. Then each size
that's used and wouldn't fit with those trims gets a line, largest first, in the words of a refusal.
With those trims and sheets, the job has all of its bleed. If every bleed is whole, there are no
warnings.

**Refusals.** A job that doesn't fit exits with 1, and gives the shortfall:

    $ tmp/main --sheet 640x445 --page 148x210 --pages 30 --folds left,top,left --thickness 0.1
    impose: refused: the layout intrudes on the gripped margin by 2 mm. It would fit a sheet of 640 x 447 mm

Only the sizes that are used have to fit. With `--short`, each that doesn't gets a line, largest
first, such as `impose: refused: for 8-page signatures, the layout is 4 mm too wide. …`

A job that creeps by more than its inner margin is refused too. If the creep is as wide as the page,
or wider, the refusal says that no margin will do. With `--binding nested --pages 6400`, it's:

    impose: refused: the innermost pages creep by 159.9 mm, so the inner margin is 149.9 mm too narrow. No inner margin can hold that, since a page is only 148 mm wide

A wrong option exits with 2, and a plan that can't be written with 3. If its reader stops early, as
`head` does, it exits quietly with 141.

## What's proved, and what's tested
**Proved.** These rules hold for every job, fold sequence, method and mix of sizes. They're about the
plan that's worked out, and not the text that's printed from it. The proofs take folds to be sharp,
and creep to be one thickness for each leaf around a page, at the spine only. They're in
src/promises.stet and src/plan.stet.

- A book is made of the offered sizes. No other mix of them has fewer blanks, or as few blanks in
  fewer signatures.
- Every copy reads in order and upright, and its pages line up after creep. Work-and-turn and
  work-and-tumble give two such copies.
- Each page is exactly behind its reverse, and so is its area to print.
- Each page of the book is placed once. Blanks come only after the last page, and are too few to fill
  the smallest offered signature.
- A page's depth is the number of leaves around it, and its creep is that many thicknesses. Clipping
  takes only the creep, which is never more than the inner margin.
- A page's area covers all that the reader sees of it, and as much of its bleed as fits on the
  untrimmed leaf. It never crosses the spine, or goes past the bleed.
- No area overlaps another, or is off its own sheet, in a margin or under the gripper.
- An edge is listed as short just when some page's area, even a blank's, has less than the whole
  bleed there. Its amount is the least that any page gets.
- The advice for a short bleed widens just the trims that are narrower than it, and gives the exact
  shortfall of each size that's used and would then not fit. With those trims, and those sheets or
  larger ones, the same job is planned, and every page's area has all of its bleed.
- A job is refused only if a size that it uses doesn't fit, or its innermost pages, even blank ones,
  creep by more than the inner margin. A size fits if its layout, with its trims, can lie clear of
  the margins and the gripper without being rotated.
- A refusal's shortfall is exact. Each size that's used and doesn't fit is listed, largest first. The
  gripper is blamed just when the sheet would be tall enough without it.
- Deciding whether to refuse a job, and working out each page's position and rotation, never overflow
  or crash.

**Only tested.** These aren't proved:

- Reading the options, the exit codes, and all of the printed text, including the steps, the summary
  and the warnings, and whether a refusal says that no inner margin will do.
- That the book opens, with every fold but the spine trimmed off or slit.
- That a bleed wider than the trim runs on into the waste.
- The order of a book's sizes, such as that short signatures go outside a nested book.
- That the layout is centered from side to side.

The tests check them like this:

- For generated jobs of up to three folds, with and without short signatures, a simulated folding
  dummy makes the book from the printed steps and tables, and reads every dot of it. It takes all of
  its steps from the text, including which signatures each block of steps is for. It prints
  each page's area, and checks the bleed on both sides of every leaf.
- The order of the sizes is compared with the rule for every offer of up to five folds, and every
  book of up to 200 pages.
- The dummy checks that the book opens, for each sequence of up to four folds and each mix of missing
  trims, and in every book of mixed sizes that it makes.
- For generated jobs of real sizes and up to six folds, with and without short signatures, the
  summary, steps and tables are read back and compared with what was ordered and worked out. So are
  the steps for one size of up to 16 folds.
- Every diagram in those plans is checked against its table, and so are those of one 16-fold book.
- In both kinds of generated job, the bleed at each edge of each page, the summary's line for it and
  the warnings are compared with a separate calculation from the printed tables. Such jobs are also
  run again with the trims and sheets that their warnings name, and must then have all their bleed.
- Refusals are compared word for word with a separate calculation, down to a micron short. A refusal
  for creep has to say that no inner margin will do just when the one that it asks for doesn't work.
- The folio, quarto and octavo are compared with the standard layouts. Centering the layout on the
  sheet is checked by examples.

**Checked at run time.** The code that reads options, clips pages, works out their areas and least
bleed, and prints isn't proved never to crash. An overflow or a bad index there would stop the
command, and not give a wrong number. A test runs the command with its numbers at their limits, and
with all 16 sizes at once.

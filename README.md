# impose

Works out where a book's pages go on a press sheet, and which way up, so that they fold into order
with fronts and backs aligned.

    stet build
    tmp/main --sheet 640x450 --page 148x210 --pages 30 --folds left,top,left --thickness 0.1

That prints the steps to print, cut, fold and trim the job, and then each plate:

    Signature 1, front plate

      5 ↓    12 ↓     9 ↓    8 ↓
      4 ↑    13 ↑    16 ↑    1 ↑

    page        x        y  rotation  depth  creep
       1  471.000   13.000         0      0  0.000
       4   21.100   13.000         0      1  0.100
       5   21.200  229.000       180      2  0.200
       …

A plate is shown as it prints, with the gripped edge at the bottom. x and y run from the bottom left
of the sheet to the bottom left of the rotated page, and rotation is in degrees clockwise. The page
has already been moved toward the spine by its creep, so clip that much off its spine side.

## Options
Lengths are in millimeters, to at most three places. The first five options are required.

| Option | Meaning | Default |
|-|-|-|
| `--sheet WxH` | The press sheet. Its width runs along the gripped edge | |
| `--page WxH` | A trimmed page | |
| `--pages N` | Pages in the book. Blanks at its end fill the last signature | |
| `--folds LIST` | `left`, `right`, `top` or `bottom` for each fold, with commas between | |
| `--thickness MM` | One leaf of the paper | |
| `--method` | `sheetwise`, `work-and-turn` or `work-and-tumble` | `sheetwise` |
| `--binding` | `gathered` stacks the signatures, and `nested` puts one inside another | `gathered` |
| `--gripper MM` | Kept clear along a gripped edge | 10 |
| `--margin MM` | Kept clear along every edge | 5 |
| `--head-trim`, `--foot-trim`, `--face-trim` | Cut off each leaf after binding | 3 |
| `--inner-margin MM` | The blank part of a page beside the spine, which creep may use up | 10 |

**Folds.** Hold the paper with its front toward you and the gripped edge down, and don't turn it
between folds. Each fold takes the half that it names behind the other half. The last fold is the
spine, so ending with `top` or `bottom` lays the pages on their sides. `left` makes 4 pages,
`top,left` 8, and `left,top,left` 16.

**Refusals.** A job that doesn't fit exits with 1, and gives the shortfall:

    $ tmp/main --sheet 640x445 --page 148x210 --pages 30 --folds left,top,left --thickness 0.1
    impose: refused: the layout intrudes on the gripped margin by 2 mm. It would fit a sheet of 640 x 447 mm

A wrong option exits with 2, and output that can't be written with 3.

## What's proved, and what's tested
The proofs follow one dot of a page through printing, cutting, folding, binding and trimming
(src/promises.stet and src/paper.stet). They take folds to be sharp, and creep to be one thickness
for each enclosing leaf. For every job, fold sequence and method, the positions that are worked out
are proved to keep these rules:

- Every copy reads in order and upright, and its pages line up after creep. The one-plate methods
  give two such copies.
- Each page is exactly behind its reverse.
- Each leaf of the book is placed once, and less than a signature of blanks is added.
- Once pages are clipped, nothing prints over another page, off the sheet, in a margin or under the
  gripper. Clipping takes only the creep, which is never more than the inner margin.
- A job is refused only if no position on the sheet would do, or its creep exceeds the inner margin.
  The shortfall is exact.

These are only tested: reading the options, printing the steps, diagrams and tables, marking the
blanks, and wording a refusal, including whether it blames the gripper. The tests make books from
the printed plan on a simulated folding dummy, and compare the standard folio, quarto and octavo
layouts. Overflow is checked at run time, and a test runs the command with its numbers at their limits.

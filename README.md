# impose

A book is printed on large sheets, which are then folded, bound and trimmed. This command is for the
print shop. It works out where each page goes on the sheet, and which way up, so that the folded
pages read in order and each is exactly behind its reverse.

## The words that it uses
- A **signature** is a printed sheet that's folded into a run of the book's pages. Every fold halves
  the paper, so a signature has 4, 8, 16, 32 … pages, and never 12 or 24.
- Signatures are **gathered** if they're stacked one after another, as in a sewn book, and **nested**
  if they go one inside another, as in a stapled booklet.
- A page's edges are its **spine**, its **head** at the top, its **foot**, and its **face** opposite
  the spine. The **trim** is the paper that's cut off the last three after binding.
- **Creep** is how far an inner leaf is pushed out by the leaves that are folded around it. The plan
  moves each page toward the spine by one thickness of paper for each of those leaves, and their
  number is the page's **depth**. Creep starts again in each gathered signature, and runs through the
  whole of a nested book.
- **Bleed** is artwork that runs past the edge of a page, so that a slightly wrong cut leaves no
  white line.
- A **plate** prints one side of a sheet. The press pulls the sheet through by one edge, and can't
  print on the strip that its **gripper** holds.
- The **layout** is all of the pages on one side of a sheet, with their trims.

There are three methods of printing a sheet's two sides:

- **Sheetwise** uses a plate for each side, and gives one copy of the signature. The sheet is turned
  sideways between them, and keeps its gripped edge.
- **Work-and-turn** has the front and the back side by side on one plate. The sheet is printed, turned
  sideways and printed again with the same edge gripped, and is then cut into two copies.
- **Work-and-tumble** also gives two copies from one plate, but the sheet is turned end over end, so
  the opposite edge is gripped the second time.

## Planning a book
These commands build the program, and plan a booklet of seven A5 pages on a sheet that's folded twice:

    stet build
    tmp/main --sheet 320x450 --page 148x210 --pages 7 --folds top,left --thickness 0.1

The plan has a summary, the steps to follow, and then a diagram and a table for each plate:

    Book    7 pages and 1 blank, in 1 signature of 8 pages
    Page    148 x 210 mm
    Sheet   320 x 450 mm
    Method  sheetwise, 1 copy per sheet
    Creep   up to 0.1 mm

    1. Print the front plate. Turn the sheet sideways, grip the same edge, and print the back plate.
    2. With the first side up and its gripped edge at the bottom, cut out 302 x 432 mm at x 9, y 10.
    3. Without turning the paper, fold its top half behind.
    4. Without turning the paper, fold its left half behind.
    5. Rotate each signature, same side up, until its last fold is on the left, and put it behind the one before.
    6. Trim 3 mm off the head and 3 off the foot, and cut the face 148 from the spine.

    Each plate is shown as it prints, with the gripped edge at the bottom. An arrow points to a
    page's head, and rotation is in degrees clockwise. x and y are in mm, from the bottom left of
    the sheet to the bottom left of the rotated page. They include the page's creep: clip that
    much off its spine side.

    Signature 1, front plate

      5 ↓    4 ↓
      8 ↑    1 ↑

    page        x        y  rotation  depth  creep
       1  160.000   13.000         0      0  0.000
       4  159.900  229.000       180      1  0.100
       5   12.100  229.000       180      1  0.100
       8   12.000   13.000         0      0  0.000  blank

    Signature 1, back plate

      3 ↓    6 ↓
      2 ↑    7 ↑

    page        x        y  rotation  depth  creep
       2   12.000   13.000         0      0  0.000
       3   12.100  229.000       180      1  0.100
       6  159.900  229.000       180      1  0.100
       7  160.000   13.000         0      0  0.000

## Options
Lengths are in millimeters, to at most three places. The first five options are required. If an
option is repeated, the last one counts, except that each `--short` adds a size.

| Option | Meaning | Default |
|-|-|-|
| `--sheet WxH` | The press sheet. Its width runs along the gripped edge | |
| `--page WxH` | A trimmed page | |
| `--pages N` | Pages in the book. Blanks at its end fill up its signatures | |
| `--folds LIST` | `left`, `right`, `top` or `bottom` for each fold, with commas between | |
| `--thickness MM` | One leaf of the paper | |
| `--short FOLDS[:METHOD[:WxH]]` | A smaller signature that the book may use. Give it once for each size | none |
| `--method` | `sheetwise`, `work-and-turn` or `work-and-tumble` | `sheetwise` |
| `--binding` | `gathered` stacks the signatures, and `nested` puts one inside another | `gathered` |
| `--gripper MM` | Kept clear along a gripped edge | 10 |
| `--margin MM` | Kept clear along every edge | 5 |
| `--head-trim`, `--foot-trim`, `--face-trim` | Cut off each leaf after binding | 3 |
| `--inner-margin MM` | The blank part of a page beside the spine, which creep may use up | 10 |
| `--bleed MM` | How far the artwork runs past a page's head, foot and face | 0 |

**Folds.** Hold the paper with its front toward you and the gripped edge down, and don't turn it
between folds. Each fold takes the half that it names behind the other half. The last fold is the
spine, so ending with `top` or `bottom` lays the pages on their sides. `left` makes 4 pages,
`top,left` makes 8, and `left,top,left` makes 16. To bring the spine to the left, rotate the folded
signature, and don't turn it over. If an edge has folds and a trim of 0, the plan says to slit them.

## Short signatures
A short signature is a smaller one that saves blank pages. A 36-page book in 16-page signatures gets
12 blanks, but with `--short left:work-and-turn:640x240` it's made of two 16s and a 4. The folds,
method and sheet are written as for `--folds`, `--method` and `--sheet`. Whatever is left out is the
job's, but a sheet can only be given after a method. Each `--short` needs fewer folds than `--folds`,
and a different number from any other.

Any size, the full one included, may be used any number of times, or never. The book gets the fewest
blanks, and then the fewest signatures. In a nested book the smallest go outside, so 44 pages are 4,
8, 16, 16. In a gathered one the largest goes first, the next largest last, and the rest between them
from the largest down, so they're 16, 8, 4, 16.

If more than one size is used, the plan has a block of steps for each, under a title such as
`Signatures 1, 4: 16 pages`, and then the steps for `Binding`. A book that uses one size is printed as
if that size alone had been asked for.

## Bleed
With a bleed above 0, each table also gives the edges of the area to print, measured as x and y are.
That area is the page where creep has put it, less the strip that's clipped at its spine, and with its
bleed at the other three edges. If you add `--bleed 3` to the example, its first table begins:

    page        x        y  rotation  depth  creep     left   bottom    right      top
       1  160.000   13.000         0      0  0.000  160.000   10.000  311.000  226.000
       4  159.900  229.000       180      1  0.100  160.000  226.000  310.900  442.000

Bleed never moves a page or gets a job refused. One that's no wider than the trims is always whole.
A wider one runs on into the waste around the layout, but stops at a fold, at the cut between two
copies, at a margin and at the gripper. The tables give what's left, and the summary lists each edge
that's cut short, with the least that any page gets there. With `--bleed 5`, it says:

    Bleed   5 mm, cut short on some pages: head 3 mm, foot 3 mm

The exit code is still 0, and the plan is followed by warnings on standard error:

    impose: warning: the head has room for only 3 mm of bleed on some pages
    impose: warning: the foot has room for only 3 mm of bleed on some pages
    impose: warning: --head-trim 5 --foot-trim 5 --face-trim 5 would hold all of the bleed
    impose: warning: with that change, the layout intrudes on the gripped margin by 5 mm. It would fit a sheet of 320 x 455 mm

They name every trim that's narrower than the bleed, whether or not its edge is cut short. Then each
size that's used and wouldn't fit with those trims gets a line, largest first, in the words of a
refusal. With those trims and sheets, the job has all of its bleed. If every bleed is whole, there are
no warnings.

## Refusals and exit codes
A job that doesn't fit is refused with the shortfall, and exits with 1. If you add `--sheet 320x445` to
the example, it says:

    impose: refused: the layout intrudes on the gripped margin by 2 mm. It would fit a sheet of 320 x 447 mm

Only the sizes that are used have to fit. With `--short`, each that doesn't gets a line, largest
first, such as `impose: refused: for 8-page signatures, the layout is 4 mm too wide. …`

A job that creeps by more than its inner margin is refused too. If the creep is as wide as the page,
or wider, the refusal says that no margin will do. With `--binding nested --pages 6400`, it says:

    impose: refused: the innermost pages creep by 159.9 mm, so the inner margin is 149.9 mm too narrow. No inner margin can hold that, since a page is only 148 mm wide

A wrong option exits with 2, and a plan that can't be written exits with 3. If its reader stops early,
as `head` does, the command exits quietly with 141.

## What's proved, and what's only tested
These rules are proved for every job. They're about the plan that's worked out, and not the text
that's printed from it. The proofs take folds to be sharp, and creep to be one thickness for each leaf
around a page, at the spine only.

- Every copy reads in order and upright, and its pages line up after creep, which is all that's
  clipped from them. Work-and-turn and work-and-tumble give two such copies.
- Each page is exactly behind its reverse, and so is its area to print.
- Each page is placed once, and blanks come only at the end. The book is made of the offered sizes,
  and no other mix of them has fewer blanks, or as few in fewer signatures.
- A page's area covers all that the reader sees, and as much of its bleed as fits on the untrimmed
  leaf. It never crosses the spine, goes past the bleed, overlaps another area, or lies off the sheet,
  in a margin or under the gripper.
- An edge is listed as cut short just when some page has less than the whole bleed there, and the
  amount is the least that any page gets. With the trims and sheets that are advised, the same job is
  planned with all of its bleed.
- A job is refused just when a size that it uses doesn't fit, or it creeps by more than its inner
  margin. The shortfall is exact, and the gripper is blamed just when the sheet would be tall enough
  without it.
- Deciding whether to refuse a job, and placing its pages, never overflow or crash.

The rest is only tested, with examples and with generated jobs that a simulated shop prints, folds and
reads. That covers reading the options, the exit codes and all of the printed text. It also covers
that no fold but the spine is left closed, that a wide bleed runs on into the waste, the order of a
book's sizes, and the centering of the layout. An overflow in code that isn't proved would stop the
command, and not give a wrong number.

## Finding your way in the code
- src/options.stet reads the command line into the job of src/job.stet.
- src/plan.stet plans it. It chooses the signatures with binding.stet, puts each size on its sheet
  with fit.stet and press.stet, and places the pages with folding.stet. bleed.stet adds the bleed.
- src/report.stet words the plan, and src/messages.stet words the refusals and the warnings.
- src/promises.stet states the proved rules, apart from those on refusals and crashes, which are in
  plan.stet. Their lemmas are in the files named `*_proofs.stet`.
- src/end_to_end/ tests the whole command, with a file for each subject. src/testing/ has the
  generated jobs, the models and the simulated shop.

To check a change, run `stet prove --thorough`, and then `stet test --thorough --scripts`.

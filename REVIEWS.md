# Reviews

## 2027-01-06, at 6f2acb9
**No bug found.**

### What I tried
- 6,040 random jobs through the built program, against a separate model that folds a grid of panels.
  3,584 were planned, 817 of them with mixed sizes and 16 with 16 folds, and the rest were refused.
  Every table, area, diagram, cut, fold, slit, block title, warning and refusal agreed. They had all
  methods and both bindings, sheets that fit exactly or were a micron out, pages a micron wide, trims
  of 0, creep at and just past the inner margin, and bleeds from 0 to the limit.
- The 15 cases in ticket.jsonl and examples.jsonl, which all pass.
- Odd options: signs, exponents, decimal commas, a fourth decimal place, numbers past 64 bits, bytes
  that aren't UTF-8, empty values and repeats. Each was read correctly, or exited with 2.
- Output to a full disk and to a closed descriptor (exit 3), to `head` (141), and to the program itself.
- The longest book, 1,000,000,000 pages in 32s with a bleed. It finished, with its warnings, in
  23 minutes and 14 MB. I read only the end of it.

### For the owner to decide
NOTES.md gives each of these as a rule, so none is a bug, but each could cost a shop something. Add
their options to README.md's first example:

    --sheet 640x450 --page 148x210 --pages 30 --folds left,top,left --thickness 0.1

1. **A saved plan doesn't say that its bleed was cut short.** With `--bleed 3 --head-trim 0`, the
   summary says `Bleed   3 mm` and the exit code is 0, but page 1 has no bleed at its head. The
   warning goes only to standard error, so a platemaker who's handed the plan doesn't see it. Should
   the plan say so too, or the job be refused? This goes with the open question in NOTES.md.
2. **The warning's advice can get the job refused.** `--bleed 5` says that a head trim of 5 mm would
   hold all of it. With `--head-trim 5`, the layout then intrudes on the gripped margin by 1 mm.
   Should the warning give the sheet that it would take?
3. **Offering a short size can get a good job refused.** `--pages 36` is planned, with 12 blanks. With
   `--short top,top` too, it's refused, since the 8 is 169 mm too tall. The ticket asked for that.
4. **A refusal can ask for more paper when the same sheet would do.** `--sheet 450x640` is told that
   it would fit 614 x 640 mm. It fits as it is with `--folds top,left,top`. Should the refusal say
   when the layout would fit rotated?
5. **A shortfall may be impossible to make up.** `--binding nested --pages 6400` is told that its inner
   margin is 149.9 mm too narrow, but `--inner-margin 159.9` is wider than the page, and exits with 2.
6. **Any trim is taken to open a fold.** `--head-trim 0.001 --thickness 0.5` has no step to slit the
   head, though so fine a trim wouldn't cut through a real fold. Should there be a least trim?

### What README.md calls proved
Each rule is backed by its claims. But only the list of tests said that the proofs assume that the
book opens, or showed that the warning for a short bleed is worked out by unproved code. README.md now
names both in a list of what's only tested, straight after the proved rules.

## 2027-01-06, at 3800479
**No bug found.** The last review compared single runs with a model. This one compared runs with each
other, and tried the command as a process.

### What I tried
- 6,000 random jobs of a shop's sizes and up to five folds, each run in several ways:
  - Doing what a refusal says. The sheet that it names always fit, and one a micron smaller didn't. So
    did the smaller gripper. The wider inner margin was always enough.
  - Against the builds from before `--bleed` (896a2e9) and `--short` (788a184). Without those
    options, and with `--bleed 0`, the output and the exit code were the same.
  - Shuffling the options changed nothing, and ordering the blanks as pages moved no page. A book that
    uses one size matched that size alone, as did the tables for each signature of a mixed gathered book.
  - A bleed moved no page, step or diagram, and a wider one shrank no area. Asking for the least bleed
    that was warned of gave no warning, and a micron more gave one.
- Every row of a nested book of 4,000,025 pages, in four sizes and all three methods. Each page was
  there once, with the right depth and creep, and the three blanks came last.
- Five signals while printing, and a file size limit one byte short. No cut plan exited with 0.
- A terminal, a non-blocking pipe, a reader that stalls for 130 s, a stop and continue, and other
  locales. The plan was whole and the same each time.
- `--help` against README.md, and about 60 more command lines, mostly slips such as `148X210`,
  `1,020x720`, `--folds left top left` and a missing value. None was misread.

### For the owner to decide
These follow from NOTES.md or README.md, so none is a bug. Their options go after the same first
example as above.

7. **The only warning of a short bleed can be lost.** It comes after the whole plan. With
   `--pages 800 --bleed 3 --head-trim 0 | head -n 20`, the summary says `Bleed   3 mm`, and no warning
   is ever printed. If standard error can't be written, the exit code is still 0. Should the warning
   come first? Putting it in the plan, as point 1 asks, would settle this too.
8. **Bleed is cut short on a sheet with paper to spare.** `--sheet 1000x700 --folds left --bleed 5`
   gives the foot only 3 mm, with a warning, though 474 mm of the sheet is empty above the layout. The
   layout starts at the gripper, and the ticket says that pages stay where they are. May it move up?
9. **Following a bleed warning can cut another edge short.** `--sheet 640x232 --folds left --bleed 4`
   warns only about the foot. With the `--foot-trim 4` that it advises, the head is short instead, and
   is warned of. This goes with point 2.
10. **Repeating `--folds` drops folds without a word.** `--folds left --folds top --folds left` plans
    eight 4-page signatures, and not two 16s. The summary shows it, but since `--short` adds up when
    it's repeated, someone may expect this to. Should a repeated option exit with 2?

## 2027-01-06: the owner's decisions
- Points 1 and 7: the summary lists each edge whose bleed is cut short. The job isn't refused.
- Points 2 and 9: the warnings name every narrow trim, and the sheets that those would take.
- Point 5: the refusal says when no inner margin can hold the creep.
- Points 3, 4, 6, 8 and 10 stand as built.

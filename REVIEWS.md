# Reviews

## 2027-01-06, at 6f2acb9
**No bug found.**

### What I tried
- 6,040 random jobs through the built program, against a separate model that folds a grid of panels.
  3,584 were planned, 817 of them with mixed sizes and 16 with 16 folds, and the rest were refused.
  Every table, area, diagram, cut, fold, slit, block title, warning and refusal agreed. They had all
  methods and both bindings, sheets that fit exactly or were a micron out, pages a micron wide, trims
  of 0, creep at and just past the inner margin, and bleeds from 0 to the limit.
- The 15 cases in ticket.jsonl and examples.jsonl, which all pass.
- Odd options: signs, exponents, decimal commas, a fourth decimal place, numbers past 64 bits, bytes
  that aren't UTF-8, empty values and repeats. Each was read correctly, or exited with 2.
- Output to a full disk and to a closed descriptor (exit 3), to `head` (141), and to the program itself.
- The longest book, 1,000,000,000 pages in 32s with a bleed. It finished, with its warnings, in
  23 minutes and 14 MB. I read only the end of it.

### For the owner to decide
NOTES.md gives each of these as a rule, so none is a bug, but each could cost a shop something. Add
their options to README.md's first example:

    --sheet 640x450 --page 148x210 --pages 30 --folds left,top,left --thickness 0.1

1. **A saved plan doesn't say that its bleed was cut short.** With `--bleed 3 --head-trim 0`, the
   summary says `Bleed   3 mm` and the exit code is 0, but page 1 has no bleed at its head. The
   warning goes only to standard error, so a platemaker who's handed the plan doesn't see it. Should
   the plan say so too, or the job be refused? This goes with the open question in NOTES.md.
2. **The warning's advice can get the job refused.** `--bleed 5` says that a head trim of 5 mm would
   hold all of it. With `--head-trim 5`, the layout then intrudes on the gripped margin by 1 mm.
   Should the warning give the sheet that it would take?
3. **Offering a short size can get a good job refused.** `--pages 36` is planned, with 12 blanks. With
   `--short top,top` too, it's refused, since the 8 is 169 mm too tall. The ticket asked for that.
4. **A refusal can ask for more paper when the same sheet would do.** `--sheet 450x640` is told that
   it would fit 614 x 640 mm. It fits as it is with `--folds top,left,top`. Should the refusal say
   when the layout would fit rotated?
5. **A shortfall may be impossible to make up.** `--binding nested --pages 6400` is told that its inner
   margin is 149.9 mm too narrow, but `--inner-margin 159.9` is wider than the page, and exits with 2.
6. **Any trim is taken to open a fold.** `--head-trim 0.001 --thickness 0.5` has no step to slit the
   head, though so fine a trim wouldn't cut through a real fold. Should there be a least trim?

### What README.md calls proved
Each rule is backed by its claims. But only the list of tests said that the proofs assume that the
book opens, or showed that the warning for a short bleed is worked out by unproved code. README.md now
names both in a list of what's only tested, straight after the proved rules.

import ./folding { Folds }
import ./testing/command_lines { fold_list, job_from }
import ./testing/dummy { Steps }
import ./testing/jobs { Shorts, SmallJob }
import ./testing/planned
import ./testing/reader

fn front_diagram(folds: Str, thickness: Str) -> List<Text> {
  line = "--sheet 2000x2000 --page 148x210 --pages 16 --folds {folds} --thickness {thickness}"
  plan = Plan(job_from(line))
  front = plan.placements(0).filter(each => each.plate == :front)
  diagram(front).lines().map(row => row.words().list().join(" "))
}

test "the diagram shows the pages as they lie on the plate" {
  expect front_diagram("left,top,left", "0.1") == ["5 ↓ 12 ↓ 9 ↓ 8 ↓", "4 ↑ 13 ↑ 16 ↑ 1 ↑"]
}

test "pages on their sides stay in their rows, however far they creep" {
  expect front_diagram("left,top", each("0", "0.1", "10")) == ["5 ← 8 →", "4 ← 1 →"]
}

fn printed_steps(plan: Plan) -> Steps {
  reader.read_plan(Report(plan, plan.reduced_bleeds()).introduction()).steps
}

test "the leaves come apart, whichever edges have no trim" {
  set_time_limit(120s)
  folds = List.filled_by(each(1..=4), _ => each(Edge.all))
  line = "--sheet 4000x4000 --page 148x210 --pages 1 --thickness 0.1 "
    + "--folds {fold_list(folds)} --head-trim {each(0, 3)} "
    + "--foot-trim {each(0, 3)} --face-trim {each(0, 3)}"
  job = job_from(line)
  dummy.expect_leaves_come_apart(job, printed_steps(Plan(job)))
}

// The steps are printed without the signatures, which would be too large to try many of.
test "any list of folds is printed in full and in order" (small: SmallJob, folds: Folds) {
  var job = Job { ..small.job(), thickness: 0 }
  job.schemes = [Scheme { ..job.schemes[0], folds }]
  job = jobs.with_spare(job, 0, 0)
  plan = Plan(job)
  expect printed_steps(plan) == planned.steps(plan)
}

test "the steps for any mix of sizes are printed in a block for each" (
  small: SmallJob,
  shorts: Shorts,
) {
  plan = Plan(jobs.with_shorts(small.job(), shorts))
  expect printed_steps(plan) == planned.steps(plan)
}

test "a block's title gives consecutive signatures as a range" {
  line = "--sheet 2000x2000 --page 148x210 --pages 60 --folds left,top,left --thickness 0.1"
  job = job_from(line)
  octavo = job.schemes[0]
  quarto = Scheme { ..octavo, folds: [:top, :left] }
  folio = Scheme { ..octavo, folds: [:left] }
  expect block_title(Book(:gathered, 60, [8, 4, 2]), octavo) == "Signatures 1-2, 5: 16 pages"
  expect block_title(Book(:gathered, 60, [8, 4, 2]), quarto) == "Signature 3: 8 pages"
  expect block_title(Book(:gathered, 28, [8, 2]), folio) == "Signatures 2-4: 4 pages"
  expect block_title(Book(:gathered, 52, [16, 4, 2]), quarto) == "Signatures 2, 4: 8 pages"
}

// The proofs stop at the Plan, so these read the printed text back, and check that it says just
// that.
import server/scenarios
import ../binding { Binding }
import ../geometry { Edge }
import ../job { Job }
import ../main { impose }
import ../plan { Plan }
import ../press { Method }
import ../testing/command_lines { job_from, line_for }
import ../testing/jobs { LargeJob, Shorts }
import ../testing/model
import ../testing/planned
import ../testing/reader
import ../testing/wording
import ./support { expect_bleeds }

fn expect_plan_is_printed(job: Job) {
  plan = Plan(job)
  result = impose(line_for(job))
  expect result.exit_code == 0
  printed = reader.read_plan(result.stdout)
  expect_bleeds(job, printed, result.stderr)
  expect printed.summary == wording.summary_for(job, printed.signatures)
  expect printed.steps == planned.steps(plan)
  expect printed.signatures.map(pages => pages.sorted_by(each => each.page)) == planned.pages(plan)
}

test "any large job's plan is printed just as it was worked out" (large: LargeJob) with scenarios {
  set_time_limit(120s)
  expect_plan_is_printed(large.job())
}

test "any large mix of sizes is printed just as it was worked out" (large: LargeJob, shorts: Shorts)
    with scenarios {
  set_time_limit(120s)
  expect_plan_is_printed(jobs.with_shorts(large.job(), shorts))
}

test "a thick book's plan is printed just as it was worked out" with scenarios {
  set_time_limit(120s)
  book = LargeJob {
    pages: 300,
    text_area: (148_499, 209_999),
    spare_inner_margin: 0,
    trims: (3175, 12_700, 6350),
    bleed: each(0, 5001),
    thickness: 105,
    folds: [:right, :top, :left, :bottom, each(Edge.all)],
    binding: each(Binding.all),
    method: each(Method.all),
    gripper: 9525,
    margin: 5000,
    spare: (100_001, 20_003),
  }

  expect_plan_is_printed(book.job())
}

// Generated jobs seldom use more than three sizes.
test "a book of six sizes is printed just as it was worked out" with scenarios {
  set_time_limit(120s)
  line = "--sheet 4000x4000 --page 148x210 --pages 379 --thickness 0.105 --face-trim 0 "
    + "--folds left,top,left,top,left,top --binding {each(Binding.all).name} "
    + "--short right,right:work-and-tumble:700x500 --short bottom:work-and-turn "
    + "--short top,left,top,right,top --short left,top,left --short top,top,left,bottom"
  job = job_from(line)
  expect model.used_schemes(job).size == 6
  expect_plan_is_printed(job)
}

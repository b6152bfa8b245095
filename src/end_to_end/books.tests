// The folding dummy makes books from nothing but the printed plan.
import server/scenarios
import ../binding { Binding }
import ../geometry { Edge }
import ../job { Job }
import ../main { impose }
import ../press { Method }
import ../testing/command_lines { job_from, line_for, method_name }
import ../testing/dummy
import ../testing/jobs { Shorts, SmallJob }
import ../testing/reader
import ./support { expect_bleeds }

fn follow_printed_plan(line: Str, job: Job) {
  result = impose(line)
  printed = reader.read_plan(result.stdout)
  expect_bleeds(job, printed, result.stderr)
  dummy.expect_good_books(job, printed.steps, printed.signatures)
}

test "following the printed plan makes a good book" (
  method: Method,
  bound: Binding,
  first_fold: Edge,
  last_fold: Edge,
) with scenarios {
  set_time_limit(120s)
  line = "--sheet 0.181x0.185 --page 0.02x0.003 --pages 13 --thickness 0.002 --gripper 0.004 "
    + "--margin 0.001 --head-trim 0.001 --foot-trim 0.002 --face-trim 0.001 --inner-margin 0.006 "
    + "--folds {first_fold.name},{last_fold.name} --binding {bound.name} "
    + "--method {method_name(method)}"
  follow_printed_plan(line, job_from(line))
}

test "following the printed plan for any small job makes a good book" (small: SmallJob)
    with scenarios {
  set_time_limit(120s)
  job = small.job()
  follow_printed_plan(line_for(job), job)
}

test "following the printed plan for a mix of sizes makes a good book" (
  small: SmallJob,
  shorts: Shorts,
) with scenarios {
  set_time_limit(120s)
  job = jobs.with_shorts(small.job(), shorts)
  follow_printed_plan(line_for(job), job)
}

// Generated jobs seldom have three sizes, each with its spine at a different edge.
test "following the printed plan for three sizes makes a good book" with scenarios {
  set_time_limit(120s)
  line = "--sheet 0.181x0.185 --page 0.02x0.003 --pages 43 --thickness 0.001 --gripper 0.004 "
    + "--margin 0.001 --head-trim 0.001 --foot-trim 0 --face-trim 0.001 --inner-margin 0.01 "
    + "--folds left,top,left --binding {each(Binding.all).name} "
    + "--short right,{each(Edge.all).name}:work-and-tumble:0.09x0.1 "
    + "--short {each(Edge.all).name}:work-and-turn:0.1x0.05 --bleed {each("0", "0.002")}"
  follow_printed_plan(line, job_from(line))
}

// These tests run the real main on a simulated machine.
import server/scenarios { CommandResult, run_command, start_command }
import ./binding { Binding }
import ./end_to_end/support { expect_bleeds }
import ./geometry { Edge }
import ./plan { Job }
import ./press { Method }
import ./testing/command_lines { job_from, line_for, method_name }
import ./testing/dummy
import ./testing/jobs { LargeJob, Shorts, SmallJob }
import ./testing/model
import ./testing/planned
import ./testing/reader
import ./testing/wording

fn with_tool(scene: fn()) { scenarios.run(main, autostart: false, scene) }

// Runs the command with these options.
pub fn impose(line: Str) -> CommandResult {
  var result = CommandResult {}
  with_tool(() => { result = run_command(line) })
  result
}

// Its form is 302 x 432 mm.
const quarto = "--page 148x210 --pages 7 --folds top,left --thickness 0.1"

const sheetwise_plan: Str = embed "../test/expected/sheetwise.txt"
const turn_plan: Str = embed "../test/expected/turn.txt"
const tumble_plan: Str = embed "../test/expected/tumble.txt"

test "each method's plan is printed in full" with scenarios {
  with_tool(() => {
    expect run_command("{quarto} --sheet 320x450") == CommandResult { stdout: sheetwise_plan }
    expect run_command(
      "{quarto} --sheet 640x450 --method work-and-turn --binding nested --pages 14"
    ) == CommandResult { stdout: turn_plan }
    expect run_command("{quarto} --sheet 320x900 --method work-and-tumble")
      == CommandResult { stdout: tumble_plan }
  })
}

test "a fold that isn't trimmed off is slit open" with scenarios {
  with_tool(() => {
    plan = run_command("{quarto} --sheet 320x450 --head-trim 0").stdout
    expect plan.contains("\n7. Slit the folds at the head, which the trim leaves closed.\n\n")
  })
}

fn follow_printed_plan(line: Str, job: Job) {
  with_tool(() => {
    result = run_command(line)
    printed = reader.read_plan(result.stdout)
    expect_bleeds(job, printed, result.stderr)
    dummy.expect_good_books(job, printed.steps, printed.signatures)
  })
}

test "following the printed plan makes a good book" (
  method: Method,
  bound: Binding,
  first_fold: Edge,
  last_fold: Edge,
) with scenarios {
  set_time_limit(120s)
  line = "--sheet 0.181x0.185 --page 0.02x0.003 --pages 13 --thickness 0.002 --gripper 0.004 "
    + "--margin 0.001 --head-trim 0.001 --foot-trim 0.002 --face-trim 0.001 --inner-margin 0.006 "
    + "--folds {first_fold.name},{last_fold.name} --binding {bound.name} "
    + "--method {method_name(method)}"
  follow_printed_plan(line, job_from(line))
}

test "following the printed plan for any small job makes a good book" (small: SmallJob)
    with scenarios {
  set_time_limit(120s)
  job = small.job()
  follow_printed_plan(line_for(job), job)
}

// The proofs stop at the Plan, so this checks that the command prints just that.
fn expect_plan_is_printed(job: Job) {
  plan = Plan(job)
  with_tool(() => {
    result = run_command(line_for(job))
    expect result.exit_code == 0
    printed = reader.read_plan(result.stdout)
    expect_bleeds(job, printed, result.stderr)
    expect printed.summary == wording.summary_for(job, printed.signatures)
    expect printed.steps == planned.steps(plan)
    expect printed.signatures.map(pages => pages.sorted_by(each => each.page))
      == planned.pages(plan)
  })
}

test "any large job's plan is printed just as it was worked out" (large: LargeJob) with scenarios {
  set_time_limit(120s)
  expect_plan_is_printed(large.job())
}

test "a thick book's plan is printed just as it was worked out" with scenarios {
  set_time_limit(120s)
  book = LargeJob {
    pages: 300,
    text_area: (148_499, 209_999),
    spare_inner_margin: 0,
    trims: (3175, 12_700, 6350),
    bleed: each(0, 5001),
    thickness: 105,
    folds: [:right, :top, :left, :bottom, each(Edge.all)],
    binding: each(Binding.all),
    method: each(Method.all),
    gripper: 9525,
    margin: 5000,
    spare: (100_001, 20_003),
  }

  expect_plan_is_printed(book.job())
}

test "a wrong command line exits with 2" with scenarios {
  with_tool(() => {
    result = run_command(quarto)
    expect result.exit_code == 2 and result.stdout == ""
    expect result.stderr.contains("--sheet is needed")
    expect run_command("--help").stdout.contains("usage")
  })
}

test "a reader that goes away ends the tool with 141" with scenarios {
  with_tool(() => {
    process = start_command("{quarto} --sheet 320x450")
    process.close_output()
    expect process.wait_for_exit(1m) == 141
  })
}

const octavo = "--sheet 640x450 --page 148x210 --folds left,top,left --thickness 0.1"

const short_nested_plan: Str = embed "../test/expected/short_nested.txt"
const short_gathered_plan: Str = embed "../test/expected/short_gathered.txt"
const short_repeated_plan: Str = embed "../test/expected/short_repeated.txt"
const short_slit_plan: Str = embed "../test/expected/short_slit.txt"
const short_only_plan: Str = embed "../test/expected/short_only.txt"

fn expect_octavo_plan(options: Str, plan: Str) {
  with_tool(() => {
    expect run_command("{octavo} {options}") == CommandResult { stdout: plan }
  })
}

test "a nested book has its short signatures outside, and an unused size needn't fit"
    with scenarios {
  expect_octavo_plan(
    "--pages 36 --binding nested --short top,left:work-and-turn:100x100 --short left:work-and-turn:640x240",
    short_nested_plan,
  )
  expect_octavo_plan("--pages 26 --binding nested --short top:work-and-turn", short_repeated_plan)
}

test "a gathered book has its short signatures between the ends" with scenarios {
  expect_octavo_plan(
    "--pages 43 --short left:work-and-tumble:320x460 --short top,left:work-and-turn",
    short_gathered_plan,
  )
}

test "an edge is slit if only a short size leaves it closed" with scenarios {
  expect_octavo_plan("--pages 23 --foot-trim 0 --short bottom,left", short_slit_plan)
}

test "a book that uses only a short size is printed as that size alone" with scenarios {
  expect_octavo_plan(
    "--pages 7 --folds left,top,left,top --method work-and-turn --short top,left --short left:sheetwise",
    short_only_plan,
  )
}

test "a wrong --short exits with 2, and the help describes it" with scenarios {
  with_tool(() => {
    for wrong in ["left --short top:work-and-turn", "top,left,top", "left:640x240"] {
      result = run_command("{octavo} --pages 36 --short {wrong}")
      expect result.exit_code == 2 and result.stdout == "" and result.stderr.contains("--short")
    }

    expect run_command("--help").stdout.contains("--short FOLDS[:METHOD[:WxH]]")
  })
}

test "following the printed plan for a mix of sizes makes a good book" (
  small: SmallJob,
  shorts: Shorts,
) with scenarios {
  set_time_limit(120s)
  job = jobs.with_shorts(small.job(), shorts)
  follow_printed_plan(line_for(job), job)
}

// Generated jobs seldom have three sizes, each with its spine at a different edge.
test "following the printed plan for three sizes makes a good book" with scenarios {
  set_time_limit(120s)
  line = "--sheet 0.181x0.185 --page 0.02x0.003 --pages 43 --thickness 0.001 --gripper 0.004 "
    + "--margin 0.001 --head-trim 0.001 --foot-trim 0 --face-trim 0.001 --inner-margin 0.01 "
    + "--folds left,top,left --binding {each(Binding.all).name} "
    + "--short right,{each(Edge.all).name}:work-and-tumble:0.09x0.1 "
    + "--short {each(Edge.all).name}:work-and-turn:0.1x0.05 --bleed {each("0", "0.002")}"
  follow_printed_plan(line, job_from(line))
}

test "any large mix of sizes is printed just as it was worked out" (large: LargeJob, shorts: Shorts)
    with scenarios {
  set_time_limit(120s)
  expect_plan_is_printed(jobs.with_shorts(large.job(), shorts))
}

// Generated jobs seldom use more than three sizes.
test "a book of six sizes is printed just as it was worked out" with scenarios {
  set_time_limit(120s)
  line = "--sheet 4000x4000 --page 148x210 --pages 379 --thickness 0.105 --face-trim 0 "
    + "--folds left,top,left,top,left,top --binding {each(Binding.all).name} "
    + "--short right,right:work-and-tumble:700x500 --short bottom:work-and-turn "
    + "--short top,left,top,right,top --short left,top,left --short top,top,left,bottom"
  job = job_from(line)
  expect model.used_schemes(job).size == 6
  expect_plan_is_printed(job)
}

test "a wrong --bleed exits with 2, and the help describes it" with scenarios {
  with_tool(() => {
    for wrong in ["3mm", "-1", "0.0001", "1000000.001", ""] {
      result = run_command("{octavo} --pages 16 --bleed {wrong}")
      expect result.exit_code == 2 and result.stdout == "" and result.stderr.contains("--bleed")
    }

    expect run_command("--help").stdout.contains("--bleed MM")
  })
}

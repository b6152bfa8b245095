// impose --sheet WxH --page WxH --pages N --folds LIST --thickness MM [OPTIONS]
//
// Exits with 1 if the job is refused, with 2 for a wrong option, and with 3 if output was lost.
import cli
import io
import ./messages
import ./options { Options }
import ./plan { DoesNotFit, Plan, ReducedBleed, TooMuchCreep }
import ./report { Report }

// Prints one signature at a time, so that a thick book takes no more memory than a thin one.
fn print(plan: Plan, reduced: [ReducedBleed]) {
  report = Report(plan, reduced)
  io.write_stdout(report.introduction())
  for index in 0..plan.book.signature_count() { io.write_stdout(report.signature(index)) }
}

fn refuse(reasons: [Text]) -> u8 {
  for reason in reasons { io.print_error("impose: refused: {reason}") }
  1
}

fn main() -> u8 {
  options = cli.read<Options>("impose") catch e { return cli.report(e) }
  job = options.job()
  plan = Plan(job) catch e {
    return refuse(match e {
      DoesNotFit(refusal) => refusal.misfits.map(misfit => messages.misfit_reason(job, misfit))
      TooMuchCreep(creep) => [messages.creep_reason(job, creep)]
    })
  }

  reduced = plan.reduced_bleeds()
  print(plan, reduced) catch e {
    // A reader such as `head` has all that it wants.
    if e.reason is :closed { return 141 }
    return io.report(3, "impose: the output is incomplete: {e}")
  }

  for warning in messages.bleed_warnings(plan, reduced) {
    io.print_error("impose: warning: {warning}")
  }

  0
}

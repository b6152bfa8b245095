// impose --sheet WxH --page WxH --pages N --folds LIST --thickness MM [OPTIONS]
//
// Exits with 1 if the job is refused, with 2 for a wrong option, and with 3 if output was lost.
import cli
import io
import system
import ./options { Options }
import ./plan { Plan, TooMuchCreep }
import ./press { Shortfall }
import ./report

// Prints one signature at a time, so that a long book takes no more memory than a short one.
fn print(plan: Plan) {
  io.write_stdout(report.introduction(plan))
  for index in 0..plan.book.signature_count() { io.write_stdout(report.signature(plan, index)) }
}

fn refuse(reason: Str) -> u8 {
  io.report(1, "impose: refused: {system.unquoted_line(reason)}")
}

fn main() -> u8 {
  options = cli.read<Options>("impose") catch e { return cli.report(e) }
  job = options.job()
  plan = Plan(job) catch e {
    return refuse(match e {
      Shortfall(short) => report.sheet_refusal(job.scheme.press, short)
      TooMuchCreep(creep) => report.creep_refusal(creep)
    })
  }

  print(plan) catch e {
    // A reader such as `head` has all that it wants.
    if e.reason is :closed { return 141 }
    return io.report(3, "impose: the output is incomplete: {e}")
  }

  0
}

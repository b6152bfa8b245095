// What the tests in this folder share. They run the whole command, with a file for each subject.
import server/scenarios { CommandResult }
import ../job { Job }
import ../testing/model
import ../testing/reader { PrintedPlan }
import ../testing/wording

// The fixed tests' books have A5 pages. Each test adds its own sheet and number of pages.
pub const a5 = "--page 148x210 --thickness 0.1"

// 4 pages, on a form of 302 x 216 mm.
pub const folio = "{a5} --folds left"

// 8 pages, on a form of 302 x 432 mm.
pub const quarto = "{a5} --folds top,left"

// 16 pages, on a form of 604 x 432 mm.
pub const octavo = "{a5} --folds left,top,left"

const expected_plans = embed "../../test/expected/"

// A run that prints the plan in this file of test/expected, and then these warnings.
pub fn prints(file: Str, warnings: [Text] = []) -> CommandResult {
  (_, plan) = expected_plans.first_where(((name, _)) => name == file) else panic("no {file}")
  CommandResult { stdout: plan.utf8_lossy(), stderr: wording.as_warnings(warnings) }
}

pub fn refusals(reasons: [Text]) -> CommandResult {
  CommandResult { exit_code: 1, stderr: wording.as_refusals(reasons) }
}

pub fn refusal(reason: Str) -> CommandResult { refusals([reason]) }

// Each area has all of the bleed that there's room for, and both the summary and `warnings` tell of
// the rest.
pub fn expect_bleeds(job: Job, printed: PrintedPlan, warnings: Str) {
  for pages in printed.signatures {
    for page in pages {
      expect model.printed_bleeds(page) == model.expected_bleeds(job, pages, page) + [0]
    }
  }

  expect printed.summary.filter(line => line.starts_with("Bleed"))
    == wording.bleed_lines(job, printed.signatures)
  expect warnings == wording.warnings_for(job, printed.signatures)
}

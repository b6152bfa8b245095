// The areas to print, and what the summary and the warnings say of a bleed that has no room.
import server/scenarios
import ../job { Job, Scheme }
import ../main { impose }
import ../press { Press }
import ../testing/command_lines { line_for }
import ../testing/dummy { pages_in }
import ../testing/jobs { LargeJob, Shorts, SmallJob }
import ../testing/model
import ../testing/reader
import ./support { a5, folio, octavo, prints, quarto }

test "with a bleed, each method's tables give the areas to print" with scenarios {
  expect impose("{octavo} --pages 16 --sheet 640x450 --bleed 3") == prints("bleed_sheetwise.txt")
  expect impose(
    "--page 148x210 --thickness 0.25 --folds top,left --pages 6 --sheet 640x460 "
      + "--method work-and-turn --head-trim 4 --foot-trim 6 --face-trim 5 --bleed 2.5"
  ) == prints("bleed_turn.txt")
  expect impose(
    "{a5} --folds top --pages 8 --sheet 240x640 --method work-and-tumble --binding nested --bleed 2"
  ) == prints("bleed_tumble.txt")
}

test "every size of signature gets the bleed" with scenarios {
  expect impose(
    "{quarto} --pages 11 --sheet 320x450 --binding nested --bleed 3 "
      + "--short left:work-and-turn:640x240"
  ) == prints("bleed_mixed.txt")
}

test "a bleed of 0 changes nothing" with scenarios {
  expect impose("{folio} --pages 4 --sheet 640x450 {each("", "--bleed 0")}")
    == prints("bleed_zero.txt")
}

test "bleed that runs past the trim into waste is whole, with no warning" with scenarios {
  expect impose("{folio} --pages 4 --sheet 640x450 --foot-trim 5 --bleed 5")
    == prints("bleed_in_waste.txt")
}

test "the summary and the warnings list each edge whose bleed is cut short" with scenarios {
  result = impose("{octavo} --pages 16 --sheet 640x450 --bleed 5")
  expect result.stdout.contains("0.000  471.000   10.000  624.000  226.000\n")
  expect result == prints("bleed_reduced_all.txt", warnings: [
    "the head has room for only 3 mm of bleed on some pages",
    "the foot has room for only 3 mm of bleed on some pages",
    "the face has room for only 3 mm of bleed on some pages",
    "--head-trim 5 --foot-trim 5 --face-trim 5 would hold all of the bleed",
    "with that change, the layout intrudes on the gripped margin by 5 mm. It would fit a sheet of 640 x 455 mm",
  ])
}

test "the advice names every narrow trim, and the sheet that they take" with scenarios {
  job = "{folio} --pages 4 --bleed 4"
  expect impose("{job} --sheet 640x232") == prints("bleed_reduced_foot.txt", warnings: [
    "the foot has room for only 3 mm of bleed on some pages",
    "--head-trim 4 --foot-trim 4 --face-trim 4 would hold all of the bleed",
    "with that change, the layout intrudes on the gripped margin by 1 mm. It would fit a sheet of 640 x 233 mm",
  ])
  expect impose("{job} --sheet 640x233 --head-trim 4 --foot-trim 4 --face-trim 4")
    == prints("bleed_advised.txt")
}

test "the advice leaves out a trim that's wide enough, and a sheet that's large enough"
    with scenarios {
  result = impose("{octavo} --pages 16 --sheet 640x450 --head-trim 0 --bleed 3")
  expect result == prints("bleed_reduced_head.txt", warnings: [
    "the head has room for only 0 mm of bleed on some pages",
    "--head-trim 3 would hold all of the bleed",
  ])
}

test "the advice names a sheet for each size that would no longer fit" with scenarios {
  result = impose(
    "{quarto} --pages 12 --sheet 320x453 --foot-trim 6 --bleed 4.5 "
      + "--short left:work-and-turn:616x240"
  )
  expect result == prints("bleed_reduced_mixed.txt", warnings: [
    "the head has room for only 3 mm of bleed on some pages",
    "the face has room for only 3 mm of bleed on some pages",
    "--head-trim 4.5 --face-trim 4.5 would hold all of the bleed",
    "with that change, for 8-page signatures, the layout intrudes on the gripped margin by 3 mm. It would fit a sheet of 320 x 456 mm",
    "with that change, for 4-page signatures, the layout is 4 mm too wide. It would fit a sheet of 620 x 240 mm",
  ])
}

test "two sizes that share a sheet are each advised their own" with scenarios {
  result = impose("{quarto} --pages 12 --sheet 614x447 --bleed 4 --short left:work-and-turn")
  expect result == prints("bleed_shared_sheet.txt", warnings: [
    "the head has room for only 3 mm of bleed on some pages",
    "the foot has room for only 3 mm of bleed on some pages",
    "the face has room for only 3 mm of bleed on some pages",
    "--head-trim 4 --foot-trim 4 --face-trim 4 would hold all of the bleed",
    "with that change, for 8-page signatures, the layout intrudes on the gripped margin by 4 mm. It would fit a sheet of 614 x 451 mm",
    "with that change, for 4-page signatures, the layout is 4 mm too wide. It would fit a sheet of 618 x 447 mm",
  ])
}

test "bleed stops at the cut between tumbled copies, though a spare micron parts them"
    with scenarios {
  result = impose("{folio} --pages 4 --sheet 320.001x460.001 --method work-and-tumble --bleed 6")
  expect result == prints("bleed_odd_micron.txt", warnings: [
    "the head has room for only 3 mm of bleed on some pages",
    "--head-trim 6 --foot-trim 6 --face-trim 6 would hold all of the bleed",
    "with that change, the layout intrudes on the gripped margins by 3.999 mm. It would fit a sheet of 320.001 x 464 mm",
  ])
}

// Runs the job again with the trims and sheets that its warnings name, and looks at every page.
fn expect_advice_works(job: Job) {
  warnings = impose(line_for(job)).stderr
  var advised = job
  advised.schemes = job.schemes.map(scheme => {
    sheet = reader.advised_sheet(warnings, pages_in(scheme.folds)) else scheme.press.sheet
    Scheme { ..scheme, press: Press { ..scheme.press, sheet } }
  })

  result = impose("{line_for(advised)} {reader.advised_options(warnings)}")
  expect result.exit_code == 0
  expect model.reduced_edges(job, reader.read_plan(result.stdout).signatures) == []
  expect result.stderr == ""
}

test "following the advice for any small job gives all of its bleed" (
  small: SmallJob,
  shorts: Shorts,
) with scenarios {
  set_time_limit(120s)
  expect_advice_works(jobs.with_shorts(small.job(), shorts))
}

test "following the advice for any large job gives all of its bleed" (
  large: LargeJob,
  shorts: Shorts,
) with scenarios {
  set_time_limit(120s)
  expect_advice_works(jobs.with_shorts(large.job(), shorts))
}

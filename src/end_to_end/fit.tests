// Jobs that are refused because a size doesn't fit its sheet.
import server/scenarios
import ../job { Job }
import ../main { impose }
import ../testing/command_lines { line_for }
import ../testing/jobs { LargeJob, Shorts }
import ../testing/model
import ../testing/reader
import ../testing/wording
import ./support { expect_bleeds, octavo, quarto, refusal, refusals }

test "a layout that doesn't fit is refused with the shortfall" with scenarios {
  expect impose("{quarto} --pages 7 --sheet 312x447").exit_code == 0
  expect impose("{quarto} --pages 7 --sheet 311.999x447")
    == refusal("the layout is 0.001 mm too wide. It would fit a sheet of 312 x 447 mm")
  expect impose("{quarto} --pages 7 --sheet 600x400 --method work-and-turn") == refusal(
    "the layout is 14 mm too wide and is 47 mm too tall. It would fit a sheet of 614 x 447 mm"
  )
}

test "a layout in a gripped margin is refused with the shortfall" with scenarios {
  expect impose("{quarto} --pages 7 --sheet 320x445") == refusal(
    "the layout intrudes on the gripped margin by 2 mm. It would fit a sheet of 320 x 447 mm"
  )
  expect impose("{quarto} --pages 7 --sheet 320x879 --method work-and-tumble") == refusal(
    "the layout intrudes on the gripped margins by 5 mm. It would fit a sheet of 320 x 884 mm"
  )
}

test "bleed adds nothing to a shortfall" with scenarios {
  expect impose("{octavo} --pages 16 --sheet 640x445 --bleed {each(3, 20)}") == refusal(
    "the layout intrudes on the gripped margin by 2 mm. It would fit a sheet of 640 x 447 mm"
  )
}

test "each size that doesn't fit is named, if there's a choice of sizes" with scenarios {
  shorts = "--short left:work-and-tumble:320x450 --short top,left:work-and-turn:610x450"
  expect impose("{octavo} --pages 28 --sheet 640x450 {shorts}") == refusals([
    "for 8-page signatures, the layout is 4 mm too wide. It would fit a sheet of 614 x 450 mm",
    "for 4-page signatures, the layout intrudes on the gripped margins by 2 mm. It would fit a sheet of 320 x 452 mm",
  ])
  expect impose("{octavo} --pages 32 --sheet 610x450 --short left") == refusal(
    "for 16-page signatures, the layout is 4 mm too wide. It would fit a sheet of 614 x 450 mm"
  )
}

// Runs a job of one size on a sheet that's this much too narrow and too low.
pub fn expect_misfit(job: Job, width: Int, height: Int) {
  // A sheet has to have some size.
  smallest = model.smallest_sheet(job, job.schemes[0])
  if width >= smallest.width or height >= smallest.height { return }

  cramped = jobs.with_spare(job, -width, -height)
  expect impose(line_for(cramped)) == refusals(wording.misfit_reasons(cramped))
}

test "any job fits its smallest sheet, and is told what a smaller one lacks" (large: LargeJob)
    with scenarios {
  set_time_limit(120s)
  job = jobs.with_spare(large.job(), 0, 0)
  for_gripper = model.height_for_gripper(job, job.schemes[0])
  expect impose(line_for(job)).exit_code == 0
  for width in [-7, 0, 1, Int(large.spare.0)] {
    for height in [-7, 0, 1, for_gripper, for_gripper + 1, Int(large.spare.1)] {
      if width > 0 or height > 0 { expect_misfit(job, width, height) }
    }
  }
}

test "any mix is refused for just the sizes that it uses and that don't fit" (
  large: LargeJob,
  shorts: Shorts,
  is_cramped: [Bool; 6],
) with scenarios {
  set_time_limit(120s)
  roomy = jobs.with_shorts(large.job(), shorts)
  if roomy.schemes.size == 1 { return }
  job = Job {
    ..roomy,
    schemes: roomy.schemes.map(scheme => {
      if is_cramped[scheme.folds.size - 1] and model.smallest_sheet(roomy, scheme).width > 1 {
        jobs.on_spare_sheet(roomy, scheme, -1, 0)
      } else {
        scheme
      }
    }),
  }

  reasons = wording.misfit_reasons(job)
  result = impose(line_for(job))
  if reasons.is_empty() {
    expect result.exit_code == 0
    expect_bleeds(job, reader.read_plan(result.stdout), result.stderr)
  } else {
    expect result == refusals(reasons)
  }
}

// How far a job may creep, and the refusal of one that creeps by more than its inner margin.
import server/scenarios
import ../geometry { Extent }
import ../job { Job }
import ../main { impose }
import ../testing/command_lines { line_for }
import ../testing/jobs { LargeJob, Shorts }
import ../testing/model
import ../testing/wording { creep_reason, mm }
import ./fit { expect_misfit }
import ./support { folio, octavo, prints, quarto, refusal }

test "creep may use up the whole inner margin" with scenarios {
  expect impose(
    "--page 148x210 --thickness 0.5 --folds top,left --pages 16 --sheet 640x450 "
      + "--binding nested --inner-margin 1.5"
  ) == prints("creep_at_limit.txt")
}

test "creep that would hide some of the text is refused with the shortfall" with scenarios {
  expect impose("{quarto} --pages 480 --sheet 320x450 --binding nested")
    == refusal("the innermost pages creep by 11.9 mm, so the inner margin is 1.9 mm too narrow")
}

test "creep runs through a nested book of mixed sizes" with scenarios {
  expect impose(
    "{octavo} --pages 36 --sheet 640x450 --binding nested --inner-margin 0.75 --short left"
  ) == refusal("the innermost pages creep by 0.8 mm, so the inner margin is 0.05 mm too narrow")
}

test "creep that's as wide as the page is refused as too much for any inner margin" with scenarios {
  expect impose("{octavo} --pages 6400 --sheet 640x450 --binding nested") == refusal(
    "the innermost pages creep by 159.9 mm, so the inner margin is 149.9 mm too narrow. "
      + "No inner margin can hold that, since a page is only 148 mm wide"
  )
  expect impose("{folio} --pages 5924 --sheet 640x450 --binding nested") == refusal(
    "the innermost pages creep by 148 mm, so the inner margin is 138 mm too narrow. "
      + "No inner margin can hold that, since a page is only 148 mm wide"
  )
}

test "a job that both creeps too far and doesn't fit is refused for its fit" with scenarios {
  expect impose("{octavo} --pages 480 --sheet 600x400 --binding nested") == refusal(
    "the layout is 14 mm too wide and is 47 mm too tall. It would fit a sheet of 614 x 447 mm"
  )
}

test "any job is told what its inner margin lacks, unless it doesn't fit" (large: LargeJob)
    with scenarios {
  set_time_limit(120s)
  job = large.job()
  creep = model.greatest_depth(job.binding, job.pages, job.schemes[0].folds) * job.thickness
  if creep == 0 { return }
  for lack in [1, creep] {
    narrow = Job { ..job, inner_margin: creep - lack }
    expect impose(line_for(narrow)) == refusal(creep_reason(creep, lack))
    expect_misfit(narrow, 1, 0)
  }
}

test "any mix may creep by its inner margin, and no more" (large: LargeJob, shorts: Shorts)
    with scenarios {
  set_time_limit(120s)
  job = jobs.with_shorts(large.job(), shorts)
  creep = model.greatest_creep(job)
  if creep == 0 { return }
  expect impose(line_for(Job { ..job, inner_margin: creep })).exit_code == 0
  expect impose(line_for(Job { ..job, inner_margin: creep - 1 })) == refusal(creep_reason(creep, 1))
}

test "a refusal for creep says so just when no inner margin gets the job planned" (
  large: LargeJob,
  shorts: Shorts,
) with scenarios {
  set_time_limit(120s)
  job = jobs.with_shorts(large.job(), shorts)
  creep = model.greatest_creep(job)
  if creep == 0 { return }
  for width in [1, max(creep - 1, 1), creep, creep + 1, job.page.width] {
    line = line_for(Job { ..job, page: Extent { ..job.page, width }, inner_margin: 0 })
    has_remedy = impose("{line} --inner-margin {mm(creep)}").exit_code == 0
    lack = creep_reason(creep, creep)
    dead_end = "No inner margin can hold that, since a page is only {mm(width)} mm wide"
    expect impose(line) == refusal(if has_remedy { lack } else { "{lack}. {dead_end}" })
  }
}

const required = "--sheet 640x450.5 --page 148x210 --pages 30 --folds top,left --thickness 0.105"

fn job_for(more: Str) -> Job {
  line = "{required} {more}"
  cli.parse<Options>("impose", line.words().list()).job()
}

fn complaint(more: Str) -> Text {
  _ = job_for(more) catch e { return "{e}" }
  "accepted"
}

test "every option reaches the job, in microns" {
  job = job_for(
    "--method work-and-tumble --binding nested --gripper 12 --margin 0 --head-trim 1 "
      + "--foot-trim 2 --face-trim 4 --inner-margin 7.5"
  )
  expect job == Job {
    pages: 30,
    page: Extent { width: 148_000, height: 210_000 },
    inner_margin: 7500,
    trims: Trims { head: 1000, foot: 2000, face: 4000 },
    thickness: 105,
    binding: :nested,
    schemes: [
      Scheme {
        folds: [:top, :left],
        press: Press {
          method: :work_and_tumble,
          sheet: Extent { width: 640_000, height: 450_500 },
          gripper: 12_000,
          margin: 0,
        },
      },
    ],
  }
}

test "a bad size is refused" {
  size =
    each("640", "640x", "0x450", "640x0", "-1x450", "1x2x3", "1.0001x2", "1000000.001x2", "axb")
  expect complaint("--sheet={size}").contains("has to be WIDTHxHEIGHT")
}

test "a bad list of folds is refused" {
  folds = each("", "up", "left,,top", "left,", "left,".repeat(16) + "left")
  expect complaint("--folds={folds}").contains("has to be 1 to 16 of")
}

test "a number that's out of range is refused" {
  expect complaint("--thickness -0.1") == "--thickness: has to be from 0 to 1000000 mm"
  expect complaint("--thickness 0.0001")
    == "--thickness has to be a number with at most 3 decimal places"
  expect complaint("--pages 0") == "--pages must be 1 to 1000000000"
  expect complaint("--inner-margin 148") == "--inner-margin has to be less than the page's width"
}

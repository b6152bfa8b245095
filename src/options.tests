import ./testing/command_lines { job_from }

const required = "--sheet 640x450.5 --page 148x210 --pages 30 --folds top,left --thickness 0.105"

fn job_with(more: Str) -> Job { job_from("{required} {more}") }

fn complaint(more: Str) -> Text {
  _ = job_with(more) catch e { return "{e}" }
  "accepted"
}

test "every option reaches the job, in microns" {
  job = job_with(
    "--method work-and-tumble --binding nested --gripper 12 --margin 0 --head-trim 1 "
      + "--foot-trim 2 --face-trim 4 --inner-margin 7.5 --bleed 2.5"
  )
  expect job == Job {
    pages: 30,
    page: Extent { width: 148_000, height: 210_000 },
    inner_margin: 7500,
    trims: Trims { head: 1000, foot: 2000, face: 4000 },
    bleed: 2500,
    thickness: 105,
    binding: :nested,
    schemes: [
      Scheme {
        folds: [:top, :left],
        press: Press {
          method: :work_and_tumble,
          sheet: Extent { width: 640_000, height: 450_500 },
          gripper: 12_000,
          margin: 0,
        },
      },
    ],
  }
}

test "a length may end in zeros" {
  expect job_with("--sheet 640.000x450.500 --gripper 10.0 --bleed 0.000") == job_with("")
}

test "the last of a repeated option counts, but each --short adds a size" {
  (first, last) = each(
    ("--sheet 700x500", "--sheet 800x600"),
    ("--page 100x150", "--page 120x180"),
    ("--pages 8", "--pages 12"),
    ("--folds left", "--folds top"),
    ("--method work-and-turn", "--method work-and-tumble"),
    ("--binding nested", "--binding gathered"),
    ("--head-trim 1", "--head-trim 2"),
  )
  expect job_with("{first} {last}") == job_with(last)
  expect job_with("{first} {last}") != job_with(first)
  expect job_with("--folds left,top,left --short left --short top,left").schemes.size == 3
}

test "a bad size is refused" {
  size =
    each("640", "640x", "0x450", "640x0", "-1x450", "1x2x3", "1.0001x2", "1000000.001x2", "axb")
  expect complaint("--sheet={size}").contains("has to be WIDTHxHEIGHT")
}

test "a bad list of folds is refused" {
  folds = each("", "up", "left,,top", "left,", "left,".repeat(16) + "left")
  expect complaint("--folds={folds}").contains("has to be 1 to 16 of")
}

test "a number that's out of range is refused" {
  expect complaint("--thickness -0.1") == "--thickness: has to be from 0 to 1000000 mm"
  expect complaint("--thickness 0.0001")
    == "--thickness has to be a number with at most 3 decimal places"
  expect complaint("--pages 0") == "--pages must be 1 to 1000000000"
  expect complaint("--inner-margin 148") == "--inner-margin has to be less than the page's width"
}

test "short sizes come largest first, and take what they leave out from the job" {
  job = job_with(
    "--folds left,top,right,left --method work-and-turn --gripper 12 --short top:work-and-tumble "
      + "--short left,top,left --short bottom,left:sheetwise:320x240.5"
  )
  press = job.schemes[0].press
  expect job.schemes[1..] == [
    Scheme { folds: [:left, :top, :left], press },
    Scheme {
      folds: [:bottom, :left],
      press: Press {
        ..press,
        method: :sheetwise,
        sheet: Extent { width: 320_000, height: 240_500 },
      },
    },
    Scheme { folds: [:top], press: Press { ..press, method: :work_and_tumble } },
  ]
}

test "a short size's method is spelled as for --method" {
  name = each("sheetwise", "work-and-turn", "work_and_tumble", "Sheetwise", "work", "")
  expect (complaint("--short left:{name}") == "accepted")
    == (complaint("--method={name}") == "accepted")
}

test "a malformed short size is refused" {
  short = each(
    "",
    "up",
    "left,",
    ":sheetwise",
    "left:",
    "left:640x240",
    "left::640x240",
    "left:sheetwise:",
    "left:sheetwise:0x240",
    "left:sheetwise:640x240:",
  )
  expect complaint("--short={short}").starts_with("--short has to be FOLDS[:METHOD[:WxH]]")
}

test "a short size needs fewer folds than the full one, and a number of its own" {
  expect complaint("--short {each("top,left", "left,top,left")}")
    == "--short has to have fewer folds than --folds"
  expect complaint(
    "--folds left,top,left --short left --short top,left --short {each("left", "top")}"
  ) == "each --short has to have a different number of folds"
}

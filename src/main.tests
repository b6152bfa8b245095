// These tests run the real main on a simulated machine.
import server/scenarios { CommandResult, run_command, start_command }
import ./binding { Binding }
import ./dummy { Printed }
import ./geometry { Edge, Millimeters, Rect }
import ./press { Method, Plate }

fn with_tool(scene: fn()) { scenarios.run(main, autostart: false, scene) }

// Its form is 302 x 432 mm.
const quarto = "--page 148x210 --pages 7 --folds top,left --thickness 0.1"

fn refusal(reason: Str) -> CommandResult {
  CommandResult { exit_code: 1, stderr: "impose: refused: {reason}\n" }
}

const sheetwise_plan: Str = embed "../test/expected/sheetwise.txt"
const turn_plan: Str = embed "../test/expected/turn.txt"
const tumble_plan: Str = embed "../test/expected/tumble.txt"

test "each method's plan is printed in full" with scenarios {
  with_tool(() => {
    expect run_command("{quarto} --sheet 320x450") == CommandResult { stdout: sheetwise_plan }
    expect run_command(
      "{quarto} --sheet 640x450 --method work-and-turn --binding nested --pages 14"
    ) == CommandResult { stdout: turn_plan }
    expect run_command("{quarto} --sheet 320x900 --method work-and-tumble")
      == CommandResult { stdout: tumble_plan }
  })
}

fn microns(word: Str) -> Int {
  (Millimeters.read(word.trim_chars(ascii_set(",."))) else panic("not a length: {word}")).units
}

fn whole(word: Str) -> Int { word.to_int() else panic("not a number: {word}") }

// Reads a line of a table, for a page of 0.02 x 0.003 mm, and clips the page as the plan says to.
fn printed_from(plate: Plate, cells: [Str]) -> Printed {
  page = whole(cells[0])
  degrees = whole(cells[3])
  (width, height) = if degrees % 180 == 0 { (20, 3) } else { (3, 20) }
  box = Rect { x: microns(cells[1]), y: microns(cells[2]), width, height }
  creep = microns(cells[5])
  spine = (degrees + if page % 2 == 1 { 270 } else { 90 }) % 360
  clip = Rect {
    x: box.x + if spine == 270 { creep } else { 0 },
    y: box.y + if spine == 180 { creep } else { 0 },
    width: width - if spine % 180 == 90 { creep } else { 0 },
    height: height - if spine % 180 == 0 { creep } else { 0 },
  }

  Printed { page, plate, box, clip, degrees, is_blank: cells[6..] == ["blank"] }
}

// The form and the signatures that a printed plan describes.
fn read_plan(output: Str) -> (Rect, List<List<Printed>>) {
  var form: Rect? = none, plate = Plate.front, signatures = List<List<Printed>>()
  for line in output.lines() {
    words = line.words().list()
    match words {
      [.., "out", width, "x", height, "mm", "at", "x", x, "y", y] => {
        form = Rect { x: microns(x), y: microns(y), width: microns(width), height: microns(height) }
      }
      ["Signature", number, name, "plate"] => {
        signatures.grow_to(whole(number.trim_suffix(",")), [])
        plate = Plate.from_name(name) else panic("not a plate: {name}")
      }
      [page, x, ..] if page.to_int() is not none and x.contains(".") => {
        signatures[signatures.size - 1].push(printed_from(plate, words))
      }
      else => {}
    }
  }

  (form else panic("the plan doesn't say where to cut"), signatures)
}

test "following the printed plan makes a good book" (
  method: Method,
  bound: Binding,
  first_fold: Edge,
  last_fold: Edge,
) with scenarios {
  set_time_limit(120s)
  line = "--sheet 0.181x0.185 --page 0.02x0.003 --pages 13 --thickness 0.002 --gripper 0.004 "
    + "--margin 0.001 --head-trim 0.001 --foot-trim 0.002 --face-trim 0.001 --inner-margin 0.006 "
    + "--folds {first_fold.name},{last_fold.name} --binding {bound.name} "
    + "--method {method.name.replace("_", "-")}"
  job = cli.parse<Options>("impose", line.words().list()).job()
  with_tool(() => {
    (form, signatures) = read_plan(run_command(line).stdout)
    dummy.expect_good_books(job, dummy.steps_for(job, form), signatures)
  })
}

test "a layout that doesn't fit is refused with the shortfall" with scenarios {
  with_tool(() => {
    expect run_command("{quarto} --sheet 312x447").exit_code == 0
    expect run_command("{quarto} --sheet 311.999x447")
      == refusal("the layout is 0.001 mm too wide. It would fit a sheet of 312 x 447 mm")
    expect run_command("{quarto} --sheet 600x400 --method work-and-turn") == refusal(
      "the layout is 14 mm too wide and is 47 mm too tall. It would fit a sheet of 614 x 447 mm"
    )
  })
}

test "a layout in a gripped margin is refused with the shortfall" with scenarios {
  with_tool(() => {
    expect run_command("{quarto} --sheet 320x445") == refusal(
      "the layout intrudes on the gripped margin by 2 mm. It would fit a sheet of 320 x 447 mm"
    )
    expect run_command("{quarto} --sheet 320x879 --method work-and-tumble") == refusal(
      "the layout intrudes on the gripped margins by 5 mm. It would fit a sheet of 320 x 884 mm"
    )
  })
}

test "creep that would hide some of the text is refused with the shortfall" with scenarios {
  with_tool(() => {
    expect run_command("{quarto} --sheet 320x450 --binding nested --pages 480")
      == refusal("the innermost pages creep by 11.9 mm, so the inner margin is 1.9 mm too narrow")
  })
}

test "a wrong command line exits with 2" with scenarios {
  with_tool(() => {
    result = run_command(quarto)
    expect result.exit_code == 2 and result.stdout == ""
    expect result.stderr.contains("--sheet is needed")
    expect run_command("--help").stdout.contains("usage")
  })
}

test "a reader that goes away ends the tool with 141" with scenarios {
  with_tool(() => {
    process = start_command("{quarto} --sheet 320x450")
    process.close_output()
    expect process.wait_for_exit(1m) == 141
  })
}

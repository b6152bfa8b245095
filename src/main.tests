// Runs the real main on a simulated machine. The tests here are of wrong options and lost output,
// and end_to_end/ has those of each other subject.
import server/scenarios { CommandResult, run_command, start_command }
import ./end_to_end/support { octavo, quarto }

fn with_tool(scene: fn()) { scenarios.run(main, autostart: false, scene) }

// Runs the command with these options.
pub fn impose(line: Str) -> CommandResult {
  var result = CommandResult {}
  with_tool(() => { result = run_command(line) })
  result
}

fn expect_complaint(line: Str, words: Str) {
  result = impose(line)
  expect result.exit_code == 2 and result.stdout == "" and result.stderr.contains(words)
}

test "a missing option exits with 2" with scenarios {
  expect_complaint("{quarto} --pages 7", "--sheet is needed")
}

test "a wrong --short exits with 2" with scenarios {
  wrong = each("left --short top:work-and-turn", "top,left,top", "left:640x240")
  expect_complaint("{octavo} --pages 36 --sheet 640x450 --short {wrong}", "--short")
}

test "a wrong --bleed exits with 2" with scenarios {
  wrong = each("3mm", "-1", "0.0001", "1000000.001", "")
  expect_complaint("{octavo} --pages 16 --sheet 640x450 --bleed {wrong}", "--bleed")
}

test "an inner margin that's as wide as the page exits with 2" with scenarios {
  expect_complaint("{octavo} --pages 16 --sheet 640x450 --inner-margin 148", "--inner-margin")
}

test "the help describes the options" with scenarios {
  help = impose("--help").stdout
  expect help.contains(each("usage", "--short FOLDS[:METHOD[:WxH]]", "--bleed MM"))
}

test "a reader that goes away ends the tool with 141" with scenarios {
  with_tool(() => {
    process = start_command("{quarto} --pages 7 --sheet 320x450")
    process.close_output()
    expect process.wait_for_exit(1m) == 141
  })
}

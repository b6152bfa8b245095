// Whole plans without a bleed, word for word.
import server/scenarios
import ../main { impose }
import ./support { a5, folio, octavo, prints, quarto }

test "each method's plan is printed in full" with scenarios {
  expect impose("{quarto} --pages 7 --sheet 320x450") == prints("sheetwise.txt")
  expect impose("{quarto} --pages 14 --sheet 640x450 --method work-and-turn --binding nested")
    == prints("turn.txt")
  expect impose("{quarto} --pages 7 --sheet 320x900 --method work-and-tumble")
    == prints("tumble.txt")
}

test "a margin that's wider than the gripper holds at the gripped edge too" with scenarios {
  expect impose(
    "{a5} --folds right,bottom,right --pages 16 --sheet 640x460 --gripper 8 --margin 12"
  ) == prints("wide_margin.txt")
}

test "the last of a repeated option counts, and a book may have one page" with scenarios {
  overridden = "--folds top,left --pages 64 --sheet 100x100"
  expect impose("{overridden} {folio} --pages 1 --sheet 640x450") == prints("one_page.txt")
}

test "a fold that isn't trimmed off is slit open" with scenarios {
  plan = impose("{quarto} --pages 7 --sheet 320x450 --head-trim 0").stdout
  expect plan.contains("\n7. Slit the folds at the head, which the trim leaves closed.\n\n")
}

test "with no trims, just the edges that have folds are slit" with scenarios {
  expect impose("{octavo} --pages 16 --sheet 640x450 --head-trim 0 --foot-trim 0 --face-trim 0")
    == prints("no_trims.txt")
}

test "an edge is slit if only a short size leaves it closed" with scenarios {
  expect impose("{octavo} --pages 23 --sheet 640x450 --foot-trim 0 --short bottom,left")
    == prints("short_slit.txt")
}

test "a nested book has its short signatures outside, and an unused size needn't fit"
    with scenarios {
  job = "{octavo} --sheet 640x450 --binding nested"
  expect impose(
    "{job} --pages 36 --short top,left:work-and-turn:100x100 --short left:work-and-turn:640x240"
  ) == prints("short_nested.txt")
  expect impose("{job} --pages 26 --short top:work-and-turn") == prints("short_repeated.txt")
}

test "a gathered book has its short signatures between the ends" with scenarios {
  expect impose(
    "{octavo} --pages 43 --sheet 640x450 "
      + "--short left:work-and-tumble:320x460 --short top,left:work-and-turn"
  ) == prints("short_gathered.txt")
}

test "a book that uses only a short size is printed as that size alone" with scenarios {
  expect impose(
    "{a5} --folds left,top,left,top --pages 7 --sheet 640x450 --method work-and-turn "
      + "--short top,left --short left:sheetwise"
  ) == prints("short_only.txt")
}

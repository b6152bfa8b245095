const form = Extent { width: 100, height: 60 }

fn press_for(method: Method, width: Int, height: Int) -> Press {
  Press { method, sheet: Extent { width, height }, gripper: 12, margin: 5 }
}

test "each method takes a sheet that's just large enough" {
  expect press_for(:sheetwise, 110, 77).lay(form) == Rect { x: 5, y: 12, width: 100, height: 60 }
  expect press_for(:work_and_turn, 210, 77).lay(form)
    == Rect { x: 5, y: 12, width: 100, height: 60 }
  expect press_for(:work_and_tumble, 110, 144).lay(form)
    == Rect { x: 5, y: 12, width: 100, height: 60 }
}

test "on a larger sheet, two copies meet in the middle" {
  expect press_for(:sheetwise, 400, 300).lay(form) == Rect { x: 150, y: 12, width: 100, height: 60 }
  expect press_for(:work_and_turn, 400, 300).lay(form)
    == Rect { x: 100, y: 12, width: 100, height: 60 }
  expect press_for(:work_and_tumble, 400, 300).lay(form)
    == Rect { x: 150, y: 90, width: 100, height: 60 }
}

test "a refusal gives the shortfall in both directions" {
  expect press_for(:work_and_turn, 209, 77).lay(form) fails Shortfall {
    width: 1,
    height: 0,
    is_gripper_only: false,
  }

  expect press_for(:sheetwise, 100, 69).lay(form) fails Shortfall {
    width: 10,
    height: 8,
    is_gripper_only: false,
  }
}

test "a layout may not run into a gripped margin, and a tumbled sheet has two" {
  expect press_for(:sheetwise, 110, 70).lay(form) fails Shortfall {
    width: 0,
    height: 7,
    is_gripper_only: true,
  }

  expect press_for(:work_and_tumble, 110, 137).lay(form) fails Shortfall {
    width: 0,
    height: 7,
    is_gripper_only: true,
  }
}

test "a margin that's wider than the gripper's holds at the gripped edge too" {
  press = Press { ..press_for(:sheetwise, 400, 300), margin: 20 }
  expect press.lay(form).y == 20
}

test "a page on the back is mirrored the way that the sheet is turned" {
  at = Rect { x: 100, y: 50, width: 100, height: 60 }
  face = Face { box: Rect { x: 1, y: 2, width: 30, height: 40 }, head: :top, side: :back }
  expect press_for(:sheetwise, 400, 300).impression(at, face)
    == Impression { plate: :back, box: Rect { ..face.box, x: 269, y: 52 }, head: :top }
  expect press_for(:work_and_turn, 400, 300).impression(at, face)
    == Impression { plate: :common, box: Rect { ..face.box, x: 269, y: 52 }, head: :top }
  expect press_for(:work_and_tumble, 400, 300).impression(at, face)
    == Impression { plate: :common, box: Rect { ..face.box, x: 101, y: 208 }, head: :bottom }
}

// Puts a form on the press sheet and on its plates. A form is the part of the sheet that's cut out
// and folded into one signature. The press grips the bottom edge, where y is 0.
import ./folding { Face }
import ./geometry { Edge, Extent, Flip, BoundedExtent, Length, Rect }

// `flip` is how the sheet is turned over between its two passes through the press.
pub table Method  | flip: Flip    | copies: Int {
  sheetwise       | :sideways     | 1
  work_and_turn   | :sideways     | 2
  work_and_tumble | :end_over_end | 2
}

// `common` prints both sides of the sheet.
pub type Plate = front | back | common

// `margin` is kept clear along every edge, and `gripper` along an edge that's gripped.
pub data Press { method: Method, sheet: BoundedExtent, gripper: Length, margin: Length }

// How much larger the sheet would have to be. `is_gripper_only` means that the height would do, if
// the layout could run into the gripped margin.
pub data Shortfall { width: Int, height: Int, is_gripper_only: Bool }

// A page on a plate, as it's seen on the printed side with the gripped edge at the bottom.
pub data Impression { plate: Plate, box: Rect, head: Edge }

// Whether a pass can print a rectangle of this size at x and y on its plate.
spec fn is_printable(press: Press, x: Int, y: Int, width: Int, height: Int) -> Bool {
  press.margin <= x
    and x + width <= press.sheet.width - press.margin
    and press.margin <= y
    and y + height <= press.sheet.height - press.margin
    and press.gripper <= y
}

// Whether a form can lie here: both its sides can be printed, and on a common plate they're apart.
// It mirrors the form itself, so that a slip in the planner's mirroring can't change it too.
pub spec fn is_workable(press: Press, form: Rect) -> Bool {
  (back_x, back_y) = if press.method == :work_and_tumble {
    (form.x, press.sheet.height - form.y - form.height)
  } else {
    (press.sheet.width - form.x - form.width, form.y)
  }

  are_apart = (back_x - form.x).abs() >= form.width or (back_y - form.y).abs() >= form.height
  is_printable(press, form.x, form.y, form.width, form.height)
    and is_printable(press, back_x, back_y, form.width, form.height)
    and (press.method == :sheetwise or are_apart)
}

fn Press.gripped_margin(self) -> Int { max(@gripper, @margin) }

// A tumbled sheet is gripped by its top edge on the second pass.
fn Press.top_margin(self) -> Int {
  if @method == :work_and_tumble { @gripped_margin() } else { @margin }
}

// The part of the sheet that can be printed on both sides.
pub fn Press.printable(self) -> Rect {
  Rect {
    x: @margin,
    y: @gripped_margin(),
    width: @sheet.width - 2 * @margin,
    height: @sheet.height - @gripped_margin() - @top_margin(),
  }
}

// The layout is all that's printed on a side of the sheet: one form, or two on a common plate.
fn Press.layout_extent(self, form: Extent) -> Extent {
  if @method == :sheetwise { form } else { form.doubled(@method.flip) }
}

// The smallest sheet that can carry this form.
pub fn Press.needed_sheet(self, form: Extent) -> Extent {
  layout = @layout_extent(form)
  Extent {
    width: layout.width + 2 * @margin,
    height: layout.height + @gripped_margin() + @top_margin(),
  }
}

// Whether `shortfall` is just what the sheet lacks, and blames the gripper only if the height would
// do on a press without one.
pub spec fn is_shortfall(shortfall: Shortfall, press: Press, form: Extent) -> Bool {
  needs = press.needed_sheet(form)
  without_gripper = Press { ..press, gripper: 0 }.needed_sheet(form)
  shortfall.width == max(needs.width - press.sheet.width, 0)
    and shortfall.height == max(needs.height - press.sheet.height, 0)
    and shortfall.is_gripper_only == (without_gripper.height <= press.sheet.height < needs.height)
}

// Chooses where the form lies, as seen from its front. The layout is centered from side to side,
// and starts at the gripped margin, except that tumbled forms have to meet in the middle.
pub fn Press.lay(self, form: Extent) -> Rect {
  require form.width > 0, form.height > 0

  spec needs = @needed_sheet(form)
  claim fails == (@sheet.width < needs.width or @sheet.height < needs.height)
  claim if fails Shortfall(shortfall) { is_shortfall(shortfall, self, form) }

  claim if succeeds {
    result.width == form.width and result.height == form.height and is_workable(self, result)
  }

  layout = @layout_extent(form)
  needed = @needed_sheet(form)
  width = max(needed.width - @sheet.width, 0)
  height = max(needed.height - @sheet.height, 0)
  if width > 0 or height > 0 {
    is_gripper_only = height > 0 and layout.height + 2 * @margin <= @sheet.height
    fail Shortfall { width, height, is_gripper_only }
  }

  Rect {
    x: (@sheet.width - layout.width) / 2,
    y: if @method == :work_and_tumble {
      (@sheet.height - layout.height) / 2
    } else {
      @gripped_margin()
    },
    width: form.width,
    height: form.height,
  }
}

// A refusal is never needless: on a sheet below the needed size, the form can't lie anywhere.
pub proof fn no_smaller_sheet_will_do(press: Press, form: Rect) {
  require form.width > 0, form.height > 0, is_workable(press, form)

  spec needs = press.needed_sheet(Extent { width: form.width, height: form.height })
  claim press.sheet.width >= needs.width and press.sheet.height >= needs.height
}

// The part of a plate that's cut out, for every copy. The rest of the sheet is waste.
pub fn Press.outline(self, form: Rect, plate: Plate) -> Rect {
  back = form.flipped(@method.flip, @sheet)
  match plate {
    :front => form
    :back => back
    :common => form.joined(back)
  }
}

// Where a page goes on its plate, given where it is on the flat form. A page on the back is printed
// after the sheet has been turned over, so it's mirrored across the whole sheet.
pub fn Press.impression(self, form: Rect, face: Face) -> Impression {
  on_sheet = Face { ..face, box: face.box.moved(form.x, form.y) }
  seen = if face.side == :front { on_sheet } else { on_sheet.flipped(@method.flip, @sheet) }
  plate: Plate = match face.side {
    _ if @method != :sheetwise => :common
    :front => :front
    :back => :back
  }

  Impression { plate, box: seen.box, head: seen.head }
}

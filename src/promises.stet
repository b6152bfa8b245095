// The rules in NOTES.md, stated for every dot of every page of any plan.
part of plan

// What the reader of the finished book sees: a dot, counted from the bottom left of its page.
spec data Sight { page: Int, across: Int, up: Int }

// The two passes through the press, or the two copies on a sheet.
type Turn = first | second

spec fn Plan.has_layer(self, signature: Int, layer: Int) -> Bool {
  0 <= signature < @book.signatures and 0 <= layer < @book.leaves_per_signature
}

// Whether this dot of the artwork is on the page, and clear of the strip that creep hides.
spec fn Plan.shows(self, placed: Placement, across: Int, up: Int) -> Bool {
  from_spine = if placed.page % 2 == 1 { across } else { @job.page.width - 1 - across }
  placed.creep <= from_spine < @job.page.width and 0 <= up < @job.page.height
}

// The sheet with this dot of the artwork, straight after the pass that prints it.
spec fn Plan.inked(self, placed: Placement, across: Int, up: Int) -> Paper {
  (x, y) = paper.artwork_dot(placed.box, placed.head, across, up)
  paper.printed(@job.press.sheet, x, y)
}

spec fn Plan.turned_over(self, sheet: Paper) -> Paper {
  sheet.turned(if @job.press.method == :work_and_tumble { :end_over_end } else { :sideways })
}

spec fn Plan.has_room_to_trim(self, folded: Paper) -> Bool {
  folded.width == @job.page.width + @job.trims.face
    and folded.height == @job.page.height + @job.trims.head + @job.trims.foot
}

// Binds and trims a folded signature, whose spine is on the left, and looks for the dot.
spec fn Plan.sight_in(self, signature: Int, folded: Paper) -> Sight {
  is_nested = @job.binding == :nested
  half = folded.layers / 2
  is_before_middle = folded.layer < half
  around_in_signature = if is_before_middle {
    folded.layer
  } else {
    folded.layers - 1 - folded.layer
  }

  leaves_around = around_in_signature + if is_nested { signature * half } else { 0 }
  leaves_before = if not is_nested {
    signature * folded.layers + folded.layer
  } else if is_before_middle {
    leaves_around
  } else {
    @book.signatures * folded.layers - 1 - leaves_around
  }

  from_spine = folded.x + leaves_around * @job.thickness
  up = folded.y - @job.trims.foot
  if folded.is_on_front {
    Sight { page: 2 * leaves_before + 1, across: from_spine, up }
  } else {
    Sight { page: 2 * leaves_before + 2, across: @job.page.width - 1 - from_spine, up }
  }
}

// Follows the plan's steps from one pass to one copy of the book. It gives none if the dot isn't
// on the paper that's cut out for that copy, or if that folds down to the wrong size.
spec fn Plan.sight(self, signature: Int, inked: Paper, pass: Turn, which_copy: Turn) -> Sight? {
  first_side_up = if pass == :first { inked } else { @turned_over(inked) }
  sheet = if which_copy == :first { first_side_up } else { @turned_over(first_side_up) }
  form = sheet.cut_to(@form)
  if not form.has_dot() { return none }
  spine = @job.folds[@job.folds.size - 1]
  folded = paper.after_folds(form, @job.folds).with_on_left(spine)
  if @has_room_to_trim(folded) { @sight_in(signature, folded) } else { none }
}

// Rules 1, 4 and 5: in each copy, the reader finds every dot on the page that it belongs to, just
// where it is in the artwork. So the pages are in order, upright, and lined up after creep.
pub proof fn reads_in_order_and_upright(
  plan: Plan,
  signature: Int,
  layer: Int,
  side: Side,
  across: Int,
  up: Int,
) {
  require plan.has_layer(signature, layer)

  spec placed = plan.place(signature, layer, side)

  require plan.shows(placed, across, up)

  spec inked = plan.inked(placed, across, up)
  spec meant = Sight { page: placed.page, across, up }
  claim (placed.plate == :common) == (plan.job.press.method != :sheetwise)
  claim match placed.plate {
    :front => plan.sight(signature, inked, :first, :first) == meant
    :back => plan.sight(signature, inked, :second, :first) == meant
    :common => (plan.sight(signature, inked, :first, :first) == meant
        and plan.sight(signature, inked, :second, :second) == meant)
      or (plan.sight(signature, inked, :second, :first) == meant
        and plan.sight(signature, inked, :first, :second) == meant)
  }

  dot_is_followed(plan, signature, layer, side, across, up)
  prove plan.turned_over(plan.turned_over(inked)) == inked
}

// The stages between a dot on the plate and the reader.
proof fn dot_is_followed(plan: Plan, signature: Int, layer: Int, side: Side, across: Int, up: Int) {
  require plan.has_layer(signature, layer)

  spec placed = plan.place(signature, layer, side)

  require plan.shows(placed, across, up)

  spec inked = plan.inked(placed, across, up)
  spec closed = plan.folded(signature, layer, side).dot(across, up)
  spec flat = folding.unfold(plan.folded(signature, layer, side), plan.job.folds).dot(across, up)
  spec spine = plan.job.folds[plan.job.folds.size - 1]
  claim closed.has_dot() and plan.has_room_to_trim(closed.with_on_left(spine))
  claim flat.has_dot() and paper.after_folds(flat, plan.job.folds) == closed
  claim plan.sight_in(signature, closed.with_on_left(spine))
    == Sight { page: placed.page, across, up }
  claim flat == (if flat.is_on_front { inked } else { plan.turned_over(inked) }).cut_to(plan.form)
  claim if plan.job.press.method == :sheetwise { (placed.plate == :front) == flat.is_on_front }
}

// The lemmas about a page's area that promises.stet relies on.
part of plan

// The dot of the page's leaf that's nearest to this dot of its artwork.
spec fn Plan.nearest_on_leaf(self, placed: Placement, across: Int, up: Int) -> (Int, Int) {
  last = placed.creep + @job.page.width + @job.trims.face - 1
  from_spine = max(placed.creep, min(@from_spine(placed, across), last))
  (
    if placed.page % 2 == 1 { from_spine } else { @job.page.width - 1 - from_spine },
    max(-@job.trims.foot, min(up, @job.page.height + @job.trims.head - 1)),
  )
}

spec fn nearest_in(area: Rect, dot: Paper) -> Paper {
  Paper {
    ..dot,
    x: max(area.x, min(dot.x, area.x + area.width - 1)),
    y: max(area.y, min(dot.y, area.y + area.height - 1)),
  }
}

// Whether the page is the right size, and its whole leaf is within what's cut out of the sheet.
spec fn Plan.is_cut_out(self, setup: Setup, placed: Placement) -> Bool {
  outline = setup.scheme.press.outline(setup.form, placed.plate)
  Extent { width: placed.box.width, height: placed.box.height } == @job.page.rotated(placed.head)
    and placed.page >= 1
    and 0 <= placed.creep < @job.page.width
    and placed.box.gap_to(outline, placed.direction_of(:head)) >= @job.trims.head
    and placed.box.gap_to(outline, placed.direction_of(:foot)) >= @job.trims.foot
    and placed.box.gap_to(outline, placed.direction_of(:face)) >= @job.trims.face + placed.creep
    and placed.box.gap_to(outline, placed.spine()) >= -placed.creep
}

proof fn leaf_is_cut_out(plan: Plan, slot: Slot) {
  require plan.has(slot)

  spec placed = plan.place(slot)
  claim plan.is_cut_out(plan.setup_of(slot.signature), placed)

  // It's enough to follow two opposite corners of the leaf.
  spec far = 4 * geometry.max_length
  spec (left, bottom) = plan.nearest_on_leaf(placed, -far, -far)
  spec (right, top) = plan.nearest_on_leaf(placed, far, far)
  dot_is_followed(plan, slot, left, bottom)
  dot_is_followed(plan, slot, right, top)
}

// An area leaves its own leaf only for the waste beside it, and only where that can be printed.
proof fn area_is_in_bounds(plan: Plan, signature: Int, placed: Placement, across: Int, up: Int) {
  require 0 <= signature < plan.book.signature_count()

  spec setup = plan.setup_of(signature)

  require plan.is_cut_out(setup, placed)

  spec dot = on_sheet(setup, placed, across, up)
  spec is_printed = plan.prints(signature, placed, across, up)
  spec is_wanted = plan.is_within_bleed(placed, across, up)
  spec near = plan.nearest_on_leaf(placed, across, up)
  claim if is_wanted and plan.is_on_leaf(placed, across, up) { is_printed }
  claim if is_printed { is_wanted }
  claim if is_printed { dot.cut_to(setup.scheme.press.printable()).has_dot() }
  claim if is_printed {
    on_sheet(setup, placed, near.0, near.1)
      == nearest_in(setup.scheme.press.outline(setup.form, placed.plate), dot)
  }
}

// Whether `verso` is just where turning the sheet over puts `recto`.
spec fn are_mirrored(setup: Setup, recto: Placement, verso: Placement) -> Bool {
  Press { method, sheet, .. } = setup.scheme.press
  recto.page % 2 == 1
    and verso.page == recto.page + 1
    and verso.creep == recto.creep
    and verso.head == recto.head.flipped(method.flip)
    and verso.box == recto.box.flipped(method.flip, sheet)
    and if method == :sheetwise {
      recto.plate != verso.plate and recto.plate != :common and verso.plate != :common
    } else {
      recto.plate == :common and verso.plate == :common
    }
}

proof fn boxes_are_mirrored(plan: Plan, front: Slot, back: Slot) {
  require plan.has(front), front.side == :front, back == Slot { ..front, side: :back }

  spec setup = plan.setup_of(front.signature)
  spec recto = plan.place(front)
  claim are_mirrored(setup, recto, plan.place(back))

  // On the flat form the two pages point the same way, so it's enough to follow one dot of each.
  spec folds = setup.scheme.folds
  spec flat_front = folding.unfold(plan.folded(front), folds)
  spec flat_back = folding.unfold(plan.folded(back), folds)
  spec mirrored = plan.job.page.width - 1 - recto.creep
  dot_is_followed(plan, front, recto.creep, 0)
  dot_is_followed(plan, back, mirrored, 0)
  paper.folds_keep_dots_apart(flat_back.dot(mirrored, 0), flat_front.dot(recto.creep, 0), folds)
  prove flat_back.dot(mirrored, 0).is_behind(flat_front.dot(recto.creep, 0))
  prove flat_back.face.head == flat_front.face.head and flat_back.face.side != flat_front.face.side
  prove flat_back.face.box == flat_front.face.box
}

proof fn areas_are_mirrored(plan: Plan, signature: Int, recto: Placement, verso: Placement) {
  require 0 <= signature < plan.book.signature_count()

  spec setup = plan.setup_of(signature)

  require are_mirrored(setup, recto, verso)
  require plan.is_cut_out(setup, recto), plan.is_cut_out(setup, verso)

  claim plan.area(signature, verso)
    == plan.area(signature, recto).flipped(setup.scheme.press.method.flip, setup.scheme.press.sheet)
}

// The rules in NOTES.md, stated for every dot of every page of any plan. Rule 7 is on `Plan.new`.
//
// The terms come first, and then the promises in the order of their rules. What a promise says ends
// with its last claim. The lines after that are its proof, whose lemmas are in the *_proofs files.
part of plan

// What the reader of the finished book sees: a dot, counted from the bottom left of its page.
spec data Sight { page: Int, across: Int, up: Int }

// The two passes through the press, or the two copies on a sheet.
type Turn = first | second

spec fn Plan.from_spine(self, placed: Placement, across: Int) -> Int {
  if placed.page % 2 == 1 { across } else { @job.page.width - 1 - across }
}

// Whether this dot of the artwork is on the page, and clear of the strip that creep hides.
spec fn Plan.shows(self, placed: Placement, across: Int, up: Int) -> Bool {
  placed.creep <= @from_spine(placed, across) < @job.page.width and 0 <= up < @job.page.height
}

// Whether it's on the page's leaf, before that's trimmed.
spec fn Plan.is_on_leaf(self, placed: Placement, across: Int, up: Int) -> Bool {
  0 <= @from_spine(placed, across) - placed.creep < @job.page.width + @job.trims.face
    and -@job.trims.foot <= up < @job.page.height + @job.trims.head
}

// Whether it shows, or is in the bleed that was asked for at the head, foot or face.
spec fn Plan.is_within_bleed(self, placed: Placement, across: Int, up: Int) -> Bool {
  placed.creep <= @from_spine(placed, across) < @job.page.width + @job.bleed
    and -@job.bleed <= up < @job.page.height + @job.bleed
}

// Whether it's in the page's area, and so is printed.
spec fn Plan.prints(self, signature: Int, placed: Placement, across: Int, up: Int) -> Bool {
  0 <= signature < @book.signature_count()
    and on_sheet(@setup_of(signature), placed, across, up)
      .cut_to(@area(signature, placed))
      .has_dot()
}

// The sheet with this dot of the artwork, straight after the pass that prints it.
spec fn on_sheet(setup: Setup, placed: Placement, across: Int, up: Int) -> Paper {
  (x, y) = paper.artwork_dot(placed.box, placed.head, across, up)
  paper.printed(setup.scheme.press.sheet, x, y)
}

spec fn turned_over(setup: Setup, sheet: Paper) -> Paper {
  sheet.turned(
    if setup.scheme.press.method == :work_and_tumble { :end_over_end } else { :sideways }
  )
}

spec fn Plan.has_room_to_trim(self, folded: Paper) -> Bool {
  folded.width == @job.page.width + @job.trims.face
    and folded.height == @job.page.height + @job.trims.head + @job.trims.foot
}

// How many leaves are wrapped around one layer of a folded signature, once the book is bound.
spec fn leaves_around(book: Book, signature: Int, layers: Int, layer: Int) -> Int {
  half = layers / 2
  in_signature = if layer < half { layer } else { layers - 1 - layer }
  outside = binding.leaves_in_first(book.runs, signature) / 2
  in_signature + if book.binding == :nested { outside } else { 0 }
}

// How many leaves are wrapped around the middle of a nested book, or of a gathered book's first
// signature. `binding.no_leaf_is_deeper` shows that no leaf has more.
spec fn greatest_depth(job: Job) -> Int {
  book = job.book()
  signature = if job.binding == :nested { book.signature_count() - 1 } else { 0 }
  layers = binding.size_in(book.runs, signature)
  leaves_around(book, signature, layers, layers / 2)
}

// Binds and trims a folded signature, whose spine is on the left, and looks for the dot.
spec fn Plan.sight_in(self, signature: Int, folded: Paper) -> Sight {
  is_nested = @job.binding == :nested
  is_before_middle = folded.layer < folded.layers / 2
  around = leaves_around(@book, signature, folded.layers, folded.layer)
  leaves_before = if not is_nested {
    binding.leaves_in_first(@book.runs, signature) + folded.layer
  } else if is_before_middle {
    around
  } else {
    binding.leaves_in_first(@book.runs, @book.signature_count()) - 1 - around
  }

  from_spine = folded.x + around * @job.thickness
  up = folded.y - @job.trims.foot
  if folded.is_on_front {
    Sight { page: 2 * leaves_before + 1, across: from_spine, up }
  } else {
    Sight { page: 2 * leaves_before + 2, across: @job.page.width - 1 - from_spine, up }
  }
}

// Follows the plan's steps from one pass to one copy of the book. It gives none if the dot isn't
// on the paper that's cut out for that copy, or if that folds down to the wrong size.
spec fn Plan.sight(self, signature: Int, inked: Paper, pass: Turn, which_copy: Turn) -> Sight? {
  if not (0 <= signature < @book.signature_count()) { return none }
  setup = @setup_of(signature)
  first_side_up = if pass == :first { inked } else { turned_over(setup, inked) }
  sheet = if which_copy == :first { first_side_up } else { turned_over(setup, first_side_up) }
  form = sheet.cut_to(setup.form)
  if not form.has_dot() { return none }
  spine = setup.scheme.folds[setup.scheme.folds.size - 1]
  folded = paper.after_folds(form, setup.scheme.folds).with_on_left(spine)
  if @has_room_to_trim(folded) { @sight_in(signature, folded) } else { none }
}

// How far a page's area reaches past one edge of the page.
spec fn Plan.bleed_of(self, slot: Slot, edge: TrimmedEdge) -> Int {
  if not @has(slot) { return 0 }
  placed = @place(slot)
  placed.box.gap_to(@area(slot.signature, placed), placed.direction_of(edge))
}

// Whether `taken` is the `offered` size on the sheet that the advice names for it, or on its own if
// none is named. A larger sheet will do too, as when a short size shares the job's.
spec fn BleedAdvice.allows(self, offered: Scheme, taken: Scheme) -> Bool {
  (had, sheet) = (offered.press.sheet, taken.press.sheet)
  taken == Scheme { ..offered, press: Press { ..offered.press, sheet } }
    and sheet.width >= had.width
    and sheet.height >= had.height
    and every misfit in @misfits {
      if misfit.scheme == offered {
        sheet.width >= had.width + misfit.shortfall.width
          and sheet.height >= had.height + misfit.shortfall.height
      }
    }
}

// Rules 1, 4 and 5: in each copy, the reader finds every dot on the page that it belongs to, just
// where it is in the artwork. So the pages are in order, upright, and lined up after creep. A dot
// that's off the page ends up in the trim.
pub proof fn reads_in_order_and_upright(plan: Plan, slot: Slot, across: Int, up: Int) {
  require plan.has(slot)

  spec placed = plan.place(slot)

  require plan.is_on_leaf(placed, across, up)

  spec setup = plan.setup_of(slot.signature)
  spec inked = on_sheet(setup, placed, across, up)
  spec meant = Sight { page: placed.page, across, up }
  claim (placed.plate == :common) == (setup.scheme.press.method != :sheetwise)
  claim match placed.plate {
    :front => plan.sight(slot.signature, inked, :first, :first) == meant
    :back => plan.sight(slot.signature, inked, :second, :first) == meant
    :common => (plan.sight(slot.signature, inked, :first, :first) == meant
        and plan.sight(slot.signature, inked, :second, :second) == meant)
      or (plan.sight(slot.signature, inked, :second, :first) == meant
        and plan.sight(slot.signature, inked, :first, :second) == meant)
  }

  dot_is_followed(plan, slot, across, up)
}

// Rule 2: once the sheet has been turned over, each dot of a leaf's back page is behind the
// dot at the same distance from the spine on its front page. Either both are printed, or neither.
pub proof fn backs_its_reverse(plan: Plan, front: Slot, across: Int, up: Int) {
  require plan.has(front), front.side == :front

  spec back = Slot { ..front, side: :back }
  spec recto = plan.place(front)
  spec verso = plan.place(back)
  spec setup = plan.setup_of(front.signature)
  spec mirrored = plan.job.page.width - 1 - across
  claim recto.page % 2 == 1 and verso.page == recto.page + 1
  claim setup.scheme.press.method != :sheetwise or recto.plate != verso.plate
  claim turned_over(setup, on_sheet(setup, verso, mirrored, up))
    .is_behind(on_sheet(setup, recto, across, up))
  claim plan.prints(front.signature, recto, across, up)
    == plan.prints(back.signature, verso, mirrored, up)

  leaf_is_cut_out(plan, front)
  leaf_is_cut_out(plan, back)
  boxes_are_mirrored(plan, front, back)
  areas_are_mirrored(plan, front.signature, recto, verso)
}

// Rule 3: every page of the book is on a plate, and isn't marked as blank. `Plan.place` has its own
// claims that it always returns.
pub proof fn every_page_is_placed(plan: Plan, page: Int) {
  require 1 <= page <= plan.job.pages

  claim any slot: Slot {
    plan.has(slot) and if plan.place(slot) returns placed { placed.page == page }
  }

  claim not plan.is_blank(page)

  page_is_in_its_slot(plan, page)
}

// Rule 3: whatever else is placed is marked as blank, and follows the last page by less than the
// smallest signature on offer.
pub proof fn the_rest_is_blank(plan: Plan, slot: Slot) {
  require plan.has(slot)

  spec page = plan.place(slot).page
  spec smallest = plan.job.schemes[plan.job.schemes.size - 1]
  claim 1 <= page < plan.job.pages + (2 << smallest.folds.size)
  claim page <= plan.job.pages or plan.is_blank(page)
}

// Rule 3: no page is placed twice.
pub proof fn no_page_is_repeated(plan: Plan, a: Slot, b: Slot) {
  require plan.has(a), plan.has(b)

  spec first = plan.place(a)
  spec second = plan.place(b)
  claim if first.page == second.page { a == b }

  binding.each_leaf_is_there_once(plan.book, a.signature, a.layer, b.signature, b.layer)
}

// Rule 5: a page keeps its size, and clipping takes only the strip that creep hides.
pub proof fn is_clipped_only_by_creep(plan: Plan, slot: Slot, across: Int, up: Int) {
  require plan.has(slot)

  spec placed = plan.place(slot)
  spec setup = plan.setup_of(slot.signature)
  spec dot = on_sheet(setup, placed, across, up)
  claim Extent { width: placed.box.width, height: placed.box.height }
    == plan.job.page.rotated(placed.head)
  claim dot.cut_to(placed.clip()).has_dot() == plan.shows(placed, across, up)
}

// Rule 5: two pages never print on the same spot of a plate, even with their bleed.
pub proof fn never_prints_over_another(
  plan: Plan,
  a: Slot,
  a_across: Int,
  a_up: Int,
  b: Slot,
  b_across: Int,
  b_up: Int,
) {
  require plan.has(a), plan.has(b), a.signature == b.signature

  spec first = plan.place(a)
  spec second = plan.place(b)

  require plan.prints(a.signature, first, a_across, a_up)
  require plan.prints(b.signature, second, b_across, b_up)

  spec setup = plan.setup_of(a.signature)
  claim if first.plate == second.plate and first.page != second.page {
    on_sheet(setup, first, a_across, a_up) != on_sheet(setup, second, b_across, b_up)
  }

  // If they shared a spot, their leaves would share the nearest spot that's cut out.
  leaf_is_cut_out(plan, a)
  leaf_is_cut_out(plan, b)
  area_is_in_bounds(plan, a.signature, first, a_across, a_up)
  area_is_in_bounds(plan, b.signature, second, b_across, b_up)
  spec near_a = plan.nearest_on_leaf(first, a_across, a_up)
  spec near_b = plan.nearest_on_leaf(second, b_across, b_up)
  reads_in_order_and_upright(plan, a, near_a.0, near_a.1)
  reads_in_order_and_upright(plan, b, near_b.0, near_b.1)
}

// Rule 6: every dot that's printed is on the sheet, and clear of its margins and the gripper. A
// plate's bottom edge is the gripped one on either pass.
pub proof fn stays_out_of_margins(plan: Plan, slot: Slot, across: Int, up: Int) {
  require plan.has(slot)

  spec placed = plan.place(slot)

  require plan.prints(slot.signature, placed, across, up)

  spec setup = plan.setup_of(slot.signature)
  spec dot = on_sheet(setup, placed, across, up)
  spec margin = setup.scheme.press.margin
  claim margin <= dot.x < dot.width - margin and margin <= dot.y < dot.height - margin
  claim dot.y >= setup.scheme.press.gripper

  leaf_is_cut_out(plan, slot)
  area_is_in_bounds(plan, slot.signature, placed, across, up)
}

// Rule 8: each signature is folded and printed as one of the offered sizes, and the book has just
// their pages.
pub proof fn is_made_of_offered_sizes(plan: Plan, signature: Int) {
  require 0 <= signature < plan.book.signature_count()

  spec scheme = plan.setup_of(signature).scheme
  claim plan.job.schemes.has(scheme)
  claim binding.size_in(plan.book.runs, signature) == 1 << scheme.folds.size
  claim plan.book.page_count()
    == 2 * binding.leaves_in_first(plan.book.runs, plan.book.signature_count())

  binding.signatures_add_up(plan.book)
}

// Rule 8: no other mix of the offered sizes has fewer blanks, or as few in fewer signatures. `mix`
// has the number of leaves in each signature of some other book with room for the pages.
pub proof fn no_mix_is_better(plan: Plan, mix: [LeafCount]) {
  require every leaves in mix {
    any scheme in plan.job.schemes { leaves == 1 << scheme.folds.size }
  }

  require 2 * mix.sum() >= plan.job.pages

  claim 2 * mix.sum() >= plan.book.page_count()
  claim if 2 * mix.sum() == plan.book.page_count() { mix.size >= plan.book.signature_count() }

  binding.greedy_is_fewest(mix, plan.job.sizes())
}

// Rule 9: a page's area has all that shows, and all of the bleed that its leaf has room for. It has
// nothing across the spine, or past the bleed.
pub proof fn area_is_page_and_bleed(plan: Plan, slot: Slot, across: Int, up: Int) {
  require plan.has(slot)

  spec placed = plan.place(slot)
  spec is_printed = plan.prints(slot.signature, placed, across, up)
  spec is_wanted = plan.is_within_bleed(placed, across, up)
  claim if plan.shows(placed, across, up) { is_printed }
  claim if is_wanted and plan.is_on_leaf(placed, across, up) { is_printed }
  claim if is_printed { is_wanted }

  leaf_is_cut_out(plan, slot)
  area_is_in_bounds(plan, slot.signature, placed, across, up)
}

// Rule 10: an edge is listed if any page's bleed is reduced there, and no page gets less than it
// says.
pub proof fn every_reduced_bleed_is_listed(plan: Plan, slot: Slot, edge: TrimmedEdge) {
  require plan.has(slot)

  spec bleed = plan.bleed_of(slot, edge)
  claim bleed == plan.job.bleed or plan.reduced_bleeds().any(reduced => reduced.edge == edge)
  claim every reduced in plan.reduced_bleeds() {
    if reduced.edge == edge { reduced.least <= bleed }
  }

  area_has_its_bleed(plan, slot, edge)
  bound_holds_throughout(plan, plan.least_bleeds(), slot, edge)
}

// Rule 10: whatever is listed is less than the whole bleed, and is just what some page's area has.
pub proof fn every_listed_bleed_is_reduced(plan: Plan, reduced: ReducedBleed) {
  require plan.reduced_bleeds().has(reduced)

  claim reduced.least < plan.job.bleed
  claim any slot: Slot {
    plan.has(slot) and plan.bleed_of(slot, reduced.edge) == reduced.least
  }

  some_area_has(plan, reduced.edge, reduced.least)
}

// Rule 11: with the trims and sheets that are advised, the same job is planned.
pub proof fn advice_is_never_refused(plan: Plan, schemes: Schemes) {
  spec advice = plan.bleed_advice()

  require schemes.size == plan.job.schemes.size
  require every at, offered in plan.job.schemes { advice.allows(offered, schemes[at]) }

  spec advised = Job { ..plan.job, trims: advice.trims, schemes }
  claim Plan(advised) succeeds

  advised_job_fits(plan, schemes)
}

// Rule 11: and then every page has all of its bleed.
pub proof fn advice_gives_whole_bleed(plan: Plan, advised: Plan, slot: Slot, across: Int, up: Int) {
  require advised.job.bleed == plan.job.bleed, advised.job.trims == plan.bleed_advice().trims
  require advised.has(slot)

  spec placed = advised.place(slot)
  claim advised.prints(slot.signature, placed, across, up)
    == advised.is_within_bleed(placed, across, up)

  area_is_page_and_bleed(advised, slot, across, up)
}

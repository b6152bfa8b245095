// The lemmas about reduced bleeds, and the advice for them, that promises.stet relies on.
part of plan

// The outermost signature with this setup.
spec fn Plan.outermost(self, setup: Setup) -> Int {
  binding.first_with(@book.runs, setup.scheme.leaf_count())
}

// What `bleed_at` allows the page in this slot.
spec fn Plan.allowance(self, slot: Slot, edge: TrimmedEdge) -> Int {
  if not @has(slot) { return 0 }
  @bleed_at(@setup_of(slot.signature), @place(slot), edge)
}

spec fn Plan.some_page_gets(self, edge: TrimmedEdge, bleed: Int) -> Bool {
  any slot: Slot {
    @has(slot) and @place(slot) returns _ and @allowance(slot, edge) == bleed
  }
}

// Whether each amount is the whole bleed, or less and just what some page gets there.
spec fn Plan.is_reached(self, least: Bleeds) -> Bool {
  every edge: TrimmedEdge {
    least.at(edge) == @job.bleed
      or (least.at(edge) < @job.bleed and @some_page_gets(edge, least.at(edge)))
  }
}

// Whether the pages on a signature's first few `layers` are all allowed at least these amounts.
spec fn Plan.all_get(self, least: Bleeds, signature: Int, layers: Int) -> Bool {
  every slot: Slot, edge: TrimmedEdge {
    if slot.signature == signature and 0 <= slot.layer < layers {
      @allowance(slot, edge) >= least.at(edge)
    }
  }
}

// Whether every page is, in the outermost signature with each of these setups.
spec fn Plan.is_lower_bound(self, least: Bleeds, setups: [Setup]) -> Bool {
  every setup in setups {
    @all_get(least, @outermost(setup), setup.scheme.leaf_count())
  }
}

proof fn one_more_leaf(plan: Plan, least: Bleeds, front: Slot, recto: Bleeds, verso: Bleeds) {
  require plan.has(front), front.side == :front

  spec back = Slot { ..front, side: :back }

  require recto == plan.bleeds_of(plan.setup_of(front.signature), plan.place(front))
  require verso == plan.bleeds_of(plan.setup_of(front.signature), plan.place(back))
  require plan.is_reached(least), plan.all_get(least, front.signature, front.layer)

  spec less = least_of(least, least_of(recto, verso))
  claim plan.is_reached(less) and plan.all_get(less, front.signature, front.layer + 1)

  prove every edge: TrimmedEdge {
    plan.allowance(front, edge) == recto.at(edge) and plan.allowance(back, edge) == verso.at(edge)
  }
}

// How far across a page's artwork the spine is, once creep has moved the page.
spec fn Plan.at_spine(self, side: Side, creep: Int) -> Int {
  if side == :front { creep } else { @job.page.width - 1 - creep }
}

// However far a page has crept, the foot of its spine is at the same spot of its folded signature.
proof fn spines_fold_alike(plan: Plan, outer: Slot, inner: Slot) {
  require plan.has(outer), plan.has(inner), outer.layer == inner.layer, outer.side == inner.side
  require plan.setup_of(outer.signature) == plan.setup_of(inner.signature)

  claim plan.folded(outer).dot(plan.at_spine(outer.side, plan.creep_at(outer)), 0)
    == plan.folded(inner).dot(plan.at_spine(inner.side, plan.creep_at(inner)), 0)
}

// So it's at the same spot of the same plate too.
proof fn spines_print_alike(plan: Plan, outer: Slot, inner: Slot) {
  require plan.has(outer), plan.has(inner), outer.layer == inner.layer, outer.side == inner.side
  require plan.setup_of(outer.signature) == plan.setup_of(inner.signature)

  spec setup = plan.setup_of(outer.signature)
  spec a = plan.place(outer)
  spec b = plan.place(inner)
  spec across_a = plan.at_spine(outer.side, a.creep)
  spec across_b = plan.at_spine(inner.side, b.creep)
  claim a.plate == b.plate and a.head == b.head
  claim on_sheet(setup, a, across_a, 0) == on_sheet(setup, b, across_b, 0)

  spec folds = setup.scheme.folds
  spec flat_a = folding.unfold(plan.folded(outer), folds)
  spec flat_b = folding.unfold(plan.folded(inner), folds)

  // The two dots fold to one spot, and folding never merges dots, so they began at one.
  spines_fold_alike(plan, outer, inner)
  dot_is_followed(plan, outer, across_a, 0)
  dot_is_followed(plan, inner, across_b, 0)
  paper.folds_never_merge_dots(flat_a.dot(across_a, 0), flat_b.dot(across_b, 0), folds)
  prove flat_a.dot(across_a, 0) == flat_b.dot(across_b, 0)
  prove flat_a.face.head == flat_b.face.head and flat_a.face.side == flat_b.face.side
}

// Of two pages that differ only in their creep, the one that has crept further has no less bleed.
proof fn creep_only_adds_room(
  plan: Plan,
  setup: Setup,
  side: Side,
  a: Placement,
  b: Placement,
  edge: TrimmedEdge,
) {
  require plan.is_cut_out(setup, a), plan.is_cut_out(setup, b)
  require a.plate == b.plate, a.head == b.head, a.creep <= b.creep
  require a.page % 2 == b.page % 2, (a.page % 2 == 1) == (side == :front)
  require on_sheet(setup, a, plan.at_spine(side, a.creep), 0)
    == on_sheet(setup, b, plan.at_spine(side, b.creep), 0)

  claim plan.bleed_at(setup, a, edge) <= plan.bleed_at(setup, b, edge)
}

proof fn deeper_has_no_less(plan: Plan, outer: Slot, inner: Slot, edge: TrimmedEdge) {
  require plan.has(outer), plan.has(inner), outer.layer == inner.layer, outer.side == inner.side
  require outer.signature <= inner.signature
  require plan.book.size_of(outer.signature) == plan.book.size_of(inner.signature)

  spec setup = plan.setup_of(inner.signature)
  spec a = plan.place(outer)
  spec b = plan.place(inner)
  claim plan.allowance(outer, edge) <= plan.allowance(inner, edge)

  binding.later_signatures_start_later(plan.book.runs, outer.signature, inner.signature)
  prove plan.setup_of(outer.signature) == setup
  prove a.depth <= b.depth
  prove a.creep <= b.creep
  spines_print_alike(plan, outer, inner)
  leaf_is_cut_out(plan, outer)
  leaf_is_cut_out(plan, inner)
  prove plan.is_cut_out(plan.setup_of(outer.signature), a) and plan.is_cut_out(setup, b)
  creep_only_adds_room(plan, setup, outer.side, a, b, edge)
}

// A page's area reaches past it by just its allowance.
proof fn area_has_its_bleed(plan: Plan, slot: Slot, edge: TrimmedEdge) {
  require plan.has(slot)

  claim plan.bleed_of(slot, edge) == plan.allowance(slot, edge)
  claim 0 <= plan.allowance(slot, edge) <= plan.job.bleed

  leaf_is_cut_out(plan, slot)
}

// What holds of the outermost signatures holds of every page.
proof fn bound_holds_throughout(plan: Plan, least: Bleeds, slot: Slot, edge: TrimmedEdge) {
  require plan.has(slot), plan.is_lower_bound(least, plan.setups)

  claim plan.allowance(slot, edge) >= least.at(edge)

  spec setup = plan.setup_of(slot.signature)
  spec first = plan.outermost(setup)
  binding.first_with_is_first(plan.book.runs, setup.scheme.leaf_count(), slot.signature)
  deeper_has_no_less(plan, Slot { ..slot, signature: first }, slot, edge)
  prove plan.all_get(least, first, setup.scheme.leaf_count())
  prove plan.allowance(Slot { ..slot, signature: first }, edge) >= least.at(edge)
}

// Each setup is the one for the outermost signature of its size.
proof fn setup_is_used(plan: Plan, setup: Setup) {
  require plan.setups.has(setup)

  spec first = plan.outermost(setup)
  claim first < plan.book.signature_count() and plan.setup_of(first) == setup

  prove plan.job.used_schemes().has(setup.scheme)
  binding.first_with_is_first(plan.book.runs, setup.scheme.leaf_count(), 0)
}

// Working out a page's area, and measuring it, never overflow.
proof fn area_can_be_measured(plan: Plan, signature: Int, placed: Placement, edge: TrimmedEdge) {
  require 0 <= signature < plan.book.signature_count()
  require plan.is_cut_out(plan.setup_of(signature), placed)

  claim plan.area(signature, placed) returns _
  claim placed.box.gap_to(plan.area(signature, placed), placed.direction_of(edge)) returns _
}

// The page that's allowed this bleed has it in its area.
proof fn some_area_has(plan: Plan, edge: TrimmedEdge, bleed: Int) {
  require plan.some_page_gets(edge, bleed)

  claim any slot: Slot { plan.has(slot) and plan.bleed_of(slot, edge) == bleed }

  // An `any` can only be proved of calls that are known to return.
  prove every slot: Slot {
    if plan.has(slot) and plan.place(slot) returns placed and plan.allowance(slot, edge) == bleed {
      plan.area(slot.signature, placed) returns _
        and placed.box.gap_to(
          plan.area(slot.signature, placed),
          placed.direction_of(edge),
        ) returns _
        and plan.bleed_of(slot, edge) == bleed
    }
  } by {
    area_has_its_bleed(plan, slot, edge)
    leaf_is_cut_out(plan, slot)
    area_can_be_measured(plan, slot.signature, plan.place(slot), edge)
  }
}

proof fn advised_sheet_fits(plan: Plan, at: Int, taken: Scheme) {
  require 0 <= at < plan.job.schemes.size

  spec advice = plan.bleed_advice()
  spec offered = plan.job.schemes[at]

  require advice.allows(offered, taken)

  spec wider = Job { ..plan.job, trims: advice.trims }
  claim if plan.book.uses(taken.leaf_count()) { not is_misfit(wider, taken) }

  prove wider.book() == plan.book
  if plan.book.uses(offered.leaf_count()) and is_misfit(wider, offered) {
    prove wider.used_schemes().has(offered)
    prove advice.misfits.map(misfit => misfit.scheme).has(offered)
  }
}

// The advised job is the same book, so it creeps no further, and uses the same sizes. They all fit.
proof fn advised_job_fits(plan: Plan, schemes: Schemes) {
  spec advice = plan.bleed_advice()

  require schemes.size == plan.job.schemes.size
  require every at, offered in plan.job.schemes { advice.allows(offered, schemes[at]) }

  spec advised = Job { ..plan.job, trims: advice.trims, schemes }
  claim advised.book() == plan.book
  claim advised.used_schemes().filter(scheme => is_misfit(advised, scheme)).size == 0

  spec wider = Job { ..plan.job, trims: advice.trims }
  prove advised.sizes() == plan.job.sizes()
  prove advised.book() == plan.book and wider.book() == plan.book
  prove every at, taken in schemes {
    if plan.book.uses(taken.leaf_count()) { not is_misfit(advised, taken) }
  } by {
    advised_sheet_fits(plan, at, taken)
  }

  prove every scheme in advised.used_schemes() { not is_misfit(advised, scheme) }
}

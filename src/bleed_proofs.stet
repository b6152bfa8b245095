// The lemmas about reduced bleeds that promises.stet relies on.
part of plan

// The outermost signature with this setup.
spec fn Plan.outermost(self, setup: Setup) -> Int {
  binding.first_with(@book.runs, setup.scheme.leaf_count())
}

// Where a signature's page is, counting from 0 in reading order.
spec fn nth_slot(signature: Int, index: Int) -> Slot {
  Slot { signature, layer: index / 2, side: if index % 2 == 0 { :front } else { :back } }
}

// What `bleed_at` allows the page in this slot.
spec fn Plan.allowance(self, slot: Slot, edge: TrimmedEdge) -> Int {
  Slot { signature, layer, side } = slot
  if not @book.has_layer(signature, layer) { return 0 }
  @bleed_at(@setup_of(signature), @place(signature, layer, side), edge)
}

// Whether a signature's first few `pages` all get at least this bleed.
spec fn Plan.all_get(self, signature: Int, pages: Int, bleed: ReducedBleed) -> Bool {
  every index in 0..pages {
    @allowance(nth_slot(signature, index), bleed.edge) >= bleed.least
  }
}

// Whether every page does, in the outermost signature with each of these setups.
spec fn Plan.is_lower_bound(self, bleed: ReducedBleed, setups: [Setup]) -> Bool {
  every setup in setups {
    @all_get(@outermost(setup), setup.scheme.page_count(), bleed)
  }
}

// Whether some page gets just this bleed.
spec fn Plan.some_page_gets(self, bleed: ReducedBleed) -> Bool {
  any slot: Slot {
    @book.has_layer(slot.signature, slot.layer) and @allowance(slot, bleed.edge) == bleed.least
  }
}

// Whether `edges` has the least bleed so far at each edge, once the `done` setups have been seen.
spec fn Plan.is_tally(self, edges: [ReducedBleed], done: [Setup]) -> Bool {
  edges.size == 3
    and edges[0].edge == :head
    and edges[1].edge == :foot
    and edges[2].edge == :face
    and every each in edges {
      each.least <= @job.bleed
        and (each.least == @job.bleed or @some_page_gets(each))
        and @is_lower_bound(each, done)
    }
}

// How far across a page's artwork the spine is, once creep has moved the page.
spec fn Plan.at_spine(self, side: Side, creep: Int) -> Int {
  if side == :front { creep } else { @job.page.width - 1 - creep }
}

// However far a page has crept, the foot of its spine is at the same spot of its folded signature.
proof fn spines_fold_alike(plan: Plan, outer: Int, inner: Int, layer: Int, side: Side) {
  require plan.book.has_layer(outer, layer), plan.book.has_layer(inner, layer)
  require plan.setup_of(outer) == plan.setup_of(inner)

  claim plan.folded(outer, layer, side).dot(plan.at_spine(side, plan.creep_at(outer, layer)), 0)
    == plan.folded(inner, layer, side).dot(plan.at_spine(side, plan.creep_at(inner, layer)), 0)
}

// So it's at the same spot of the same plate too.
proof fn spines_print_alike(plan: Plan, outer: Int, inner: Int, layer: Int, side: Side) {
  require plan.book.has_layer(outer, layer), plan.book.has_layer(inner, layer)
  require plan.setup_of(outer) == plan.setup_of(inner)

  spec setup = plan.setup_of(outer)
  spec a = plan.place(outer, layer, side)
  spec b = plan.place(inner, layer, side)
  spec across_a = plan.at_spine(side, a.creep)
  spec across_b = plan.at_spine(side, b.creep)
  claim a.plate == b.plate and a.head == b.head
  claim on_sheet(setup, a, across_a, 0) == on_sheet(setup, b, across_b, 0)

  spec folds = setup.scheme.folds
  spec flat_a = folding.unfold(plan.folded(outer, layer, side), folds)
  spec flat_b = folding.unfold(plan.folded(inner, layer, side), folds)
  spines_fold_alike(plan, outer, inner, layer, side)
  dot_is_followed(plan, outer, layer, side, across_a, 0)
  dot_is_followed(plan, inner, layer, side, across_b, 0)
  paper.folds_never_merge_dots(flat_a.dot(across_a, 0), flat_b.dot(across_b, 0), folds)
  prove flat_a.dot(across_a, 0) == flat_b.dot(across_b, 0)
  prove flat_a.face.head == flat_b.face.head and flat_a.face.side == flat_b.face.side
}

// Of two pages that differ only in their creep, the one that has crept further has no less bleed.
proof fn creep_only_adds_room(
  plan: Plan,
  setup: Setup,
  side: Side,
  a: Placement,
  b: Placement,
  edge: TrimmedEdge,
) {
  require plan.is_cut_out(setup, a), plan.is_cut_out(setup, b)
  require a.plate == b.plate, a.head == b.head, a.creep <= b.creep
  require a.page % 2 == b.page % 2, (a.page % 2 == 1) == (side == :front)
  require on_sheet(setup, a, plan.at_spine(side, a.creep), 0)
    == on_sheet(setup, b, plan.at_spine(side, b.creep), 0)

  claim plan.bleed_at(setup, a, edge) <= plan.bleed_at(setup, b, edge)
}

proof fn deeper_has_no_less(
  plan: Plan,
  outer: Int,
  inner: Int,
  layer: Int,
  side: Side,
  edge: TrimmedEdge,
) {
  require plan.book.has_layer(outer, layer), plan.book.has_layer(inner, layer)
  require outer <= inner, plan.book.size_of(outer) == plan.book.size_of(inner)

  spec setup = plan.setup_of(inner)
  spec a = plan.place(outer, layer, side)
  spec b = plan.place(inner, layer, side)
  claim plan.allowance(Slot { signature: outer, layer, side }, edge)
    <= plan.allowance(Slot { signature: inner, layer, side }, edge)

  binding.later_signatures_start_later(plan.book.runs, outer, inner)
  prove plan.setup_of(outer) == setup
  prove a.depth <= b.depth
  prove a.creep <= b.creep
  spines_print_alike(plan, outer, inner, layer, side)
  leaf_is_cut_out(plan, outer, layer, side)
  leaf_is_cut_out(plan, inner, layer, side)
  prove plan.is_cut_out(plan.setup_of(outer), a) and plan.is_cut_out(setup, b)
  creep_only_adds_room(plan, setup, side, a, b, edge)
}

// A page's area reaches past it by just its allowance.
proof fn area_has_its_bleed(plan: Plan, slot: Slot, edge: TrimmedEdge) {
  require plan.book.has_layer(slot.signature, slot.layer)

  claim plan.bleed_of(slot, edge) == plan.allowance(slot, edge)
  claim 0 <= plan.allowance(slot, edge) <= plan.job.bleed

  leaf_is_cut_out(plan, slot.signature, slot.layer, slot.side)
}

// What holds of the outermost signatures holds of every page.
proof fn bound_holds_throughout(plan: Plan, bleed: ReducedBleed, slot: Slot) {
  require plan.book.has_layer(slot.signature, slot.layer), plan.is_lower_bound(bleed, plan.setups)

  claim plan.allowance(slot, bleed.edge) >= bleed.least

  spec setup = plan.setup_of(slot.signature)
  spec first = plan.outermost(setup)
  spec index = 2 * slot.layer + if slot.side == :front { 0 } else { 1 }
  binding.first_with_is_first(plan.book.runs, setup.scheme.leaf_count(), slot.signature)
  deeper_has_no_less(plan, first, slot.signature, slot.layer, slot.side, bleed.edge)
  prove plan.all_get(first, setup.scheme.page_count(), bleed)
  prove plan.allowance(nth_slot(first, index), bleed.edge) >= bleed.least
  prove nth_slot(first, index) == Slot { ..slot, signature: first }
}

proof fn one_more_setup(plan: Plan, edges: [ReducedBleed], done: Int) {
  require 0 <= done < plan.setups.size, plan.is_tally(edges, plan.setups[..done])

  spec setup = plan.setups[done]

  require every each in edges {
    plan.all_get(plan.outermost(setup), setup.scheme.page_count(), each)
  }

  claim plan.is_tally(edges, plan.setups[..done + 1])
}

// Each setup is the one for the outermost signature of its size.
proof fn setup_is_used(plan: Plan, setup: Setup) {
  require plan.setups.has(setup)

  spec first = plan.outermost(setup)
  claim first < plan.book.signature_count() and plan.setup_of(first) == setup

  prove plan.job.used_schemes().has(setup.scheme)
  binding.first_with_is_first(plan.book.runs, setup.scheme.leaf_count(), 0)
}

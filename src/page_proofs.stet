// The lemmas about a page's place that promises.stet relies on.
part of plan

// The stages between a dot on the plate and the reader.
proof fn dot_is_followed(plan: Plan, slot: Slot, across: Int, up: Int) {
  require plan.has(slot)

  spec placed = plan.place(slot)

  require plan.is_on_leaf(placed, across, up)

  spec setup = plan.setup_of(slot.signature)
  spec inked = on_sheet(setup, placed, across, up)
  spec closed = plan.folded(slot).dot(across, up)
  spec flat = folding.unfold(plan.folded(slot), setup.scheme.folds).dot(across, up)
  spec spine = setup.scheme.folds[setup.scheme.folds.size - 1]
  claim closed.has_dot() and plan.has_room_to_trim(closed.with_on_left(spine))
  claim flat.has_dot() and paper.after_folds(flat, setup.scheme.folds) == closed
  claim plan.sight_in(slot.signature, closed.with_on_left(spine))
    == Sight { page: placed.page, across, up }
  claim flat
    == (if flat.is_on_front { inked } else { turned_over(setup, inked) }).cut_to(setup.form)
  claim if setup.scheme.press.method == :sheetwise { (placed.plate == :front) == flat.is_on_front }

  binding.signatures_add_up(plan.book)
}

// Which of the first `signatures` has this leaf, if they're laid one after another.
spec fn signature_with(book: Book, leaf: Int, signatures: Int) -> Int {
  claim if 0 <= leaf < binding.leaves_in_first(book.runs, signatures) {
    0 <= result < signatures
      and 0
        <= leaf - binding.leaves_in_first(book.runs, result)
        < binding.size_in(book.runs, result)
  }

  last = signatures - 1
  if last <= 0 or binding.leaves_in_first(book.runs, last) <= leaf { return last }
  signature_with(book, leaf, last)
}

// Where to look for a page.
spec fn Plan.slot_of(self, page: Int) -> Slot {
  side: Side = if page % 2 == 1 { :front } else { :back }
  before = (page - 1) / 2
  after = binding.leaves_in(@book.runs) - 1 - before
  leaf = if @job.binding == :gathered { before } else { 2 * min(before, after) }
  signature = signature_with(@book, leaf, @book.signature_count())
  into = leaf - binding.leaves_in_first(@book.runs, signature)
  layer = match @job.binding {
    :gathered => into
    :nested if before < after => into / 2
    :nested => binding.size_in(@book.runs, signature) - 1 - into / 2
  }

  Slot { signature, layer, side }
}

proof fn page_is_in_its_slot(plan: Plan, page: Int) {
  require 1 <= page <= plan.job.pages

  spec slot = plan.slot_of(page)
  claim plan.has(slot) and plan.place(slot).page == page

  binding.signatures_add_up(plan.book)
}

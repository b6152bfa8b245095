// Plans a job: checks that it fits, and places each page on a plate.
part bleed, promises, page_proofs, area_proofs, bleed_proofs

import ./binding { Book, LeafCount }
import ./fit { Fit, Misfit, Setup, is_misfit }
import ./folding { Face, Packet, Side }
import ./geometry { Edge, Extent, Rect }
import ./job { Job, Scheme, Schemes, TrimmedEdge, Trims }
import ./paper { Paper }
import ./press { Plate, Press }

// Every size that's used and doesn't fit, from the largest down.
pub data DoesNotFit { misfits: List<Misfit> }

// Creep would move the innermost pages by more than their inner margin.
pub data TooMuchCreep { creep: Int, shortfall: Int }

// There's a setup for each size that the book uses, from the largest down.
pub type Plan { pub readonly job: Job, pub readonly book: Book, pub readonly setups: List<Setup> }
  claim @book == @job.book()
  claim @setups.map(setup => setup.scheme) == @job.used_schemes()
  claim every run in @book.runs {
    any setup in @setups { setup.scheme.leaf_count() == run.size }
  }
  claim every setup in @setups {
    @job.is_form(setup.scheme, setup.form) and press.is_workable(setup.scheme.press, setup.form)
  }
  claim @book.max_depth() == greatest_depth(@job)
  claim @book.max_depth() * @job.thickness <= @job.inner_margin

// A place for one page in the book: one side of a layer of a folded signature. Signature 0 is the
// first or the outermost, and layer 0 is in front.
pub data Slot { signature: Int, layer: Int, side: Side }

// `box` is the whole page, which has been moved toward the spine by `creep`.
pub data Placement { page: Int, plate: Plate, box: Rect, head: Edge, depth: Int, creep: Int }

pub fn Plan.new(take job: Job) -> Plan {
  spec ordered = old job
  spec too_large = ordered.used_schemes().filter(scheme => is_misfit(ordered, scheme))
  spec greatest_creep = greatest_depth(ordered) * ordered.thickness
  spec excess_creep = greatest_creep - ordered.inner_margin
  claim never panics
  claim if succeeds { result.job == ordered }

  // Rule 7: these are the only reasons to refuse a job, and each comes with its exact shortfall.
  claim fails == (too_large.size > 0 or excess_creep > 0)
  claim if fails DoesNotFit(refusal) {
    too_large.size > 0 and refusal.misfits.map(misfit => misfit.scheme) == too_large
  }

  claim if fails DoesNotFit(refusal) {
    every misfit in refusal.misfits {
      press.is_shortfall(misfit.shortfall, misfit.scheme.press, ordered.form_extent(misfit.scheme))
    }
  }

  claim if fails TooMuchCreep(refusal) {
    refusal.creep == greatest_creep and refusal.shortfall == excess_creep and too_large.size == 0
  }

  // No size is sent away for a larger sheet if there's any place for its form on its own.
  claim if fails DoesNotFit(refusal) {
    every misfit in refusal.misfits, form: Rect {
      if ordered.is_form(misfit.scheme, form) { not press.is_workable(misfit.scheme.press, form) }
    }
  }

  Fit { setups, misfits } = Fit(job)
  if not misfits.is_empty() { fail DoesNotFit { misfits } }
  book = job.book()
  creep = book.max_depth() * job.thickness
  if creep > job.inner_margin {
    fail TooMuchCreep { creep, shortfall: creep - job.inner_margin }
  }

  Plan { job, book, setups }
}

// Whether the book has this slot.
pub spec fn Plan.has(self, slot: Slot) -> Bool { @book.has_layer(slot.signature, slot.layer) }

fn Plan.setup_of(self, signature: Int) -> read Setup {
  proved require 0 <= signature < @book.signature_count()
  claim never panics
  claim @setups.has(result) and 1 << result.scheme.folds.size == @book.size_of(signature)
  claim @job.is_form(result.scheme, result.form)
    and press.is_workable(result.scheme.press, result.form)

  size = @book.size_of(signature)
  @setups.first_where(setup => setup.scheme.leaf_count() == size)
    else panic("each size that's used has a setup")
}

fn Plan.creep_at(self, slot: Slot) -> Int {
  proved require @has(slot)
  claim 0 <= result <= @job.inner_margin

  proof binding.no_leaf_is_deeper(@book, slot.signature, slot.layer)
  @book.depth_at(slot.signature, slot.layer) * @job.thickness
}

// Where a page has to be in its folded signature. Both sides of a leaf have the same box, so they
// stay behind each other whatever creep does to it.
fn Plan.folded(self, slot: Slot) -> Packet {
  proved require @has(slot)

  upright = Rect {
    x: -@creep_at(slot),
    y: @job.trims.foot,
    width: @job.page.width,
    height: @job.page.height,
  }

  scheme = @setup_of(slot.signature).scheme
  head = scheme.folded_head()
  Packet {
    extent: @job.folded_extent(scheme),
    layers: scheme.leaf_count(),
    layer: slot.layer,
    face: Face { box: upright.rotated(head, @job.leaf()), head, side: slot.side },
  }
}

// Where the page in this slot goes on its plate.
pub fn Plan.place(self, slot: Slot) -> Placement {
  proved require @has(slot)
  claim never panics
  claim terminates
  claim result.page
    == 2 * @book.leaf_at(slot.signature, slot.layer) + if slot.side == :front { 1 } else { 2 }

  // Rule 5: the creep that's clipped is one thickness for each leaf around this one.
  claim result.depth
    == leaves_around(@book, slot.signature, @book.size_of(slot.signature), slot.layer)
  claim result.creep == result.depth * @job.thickness

  // Creep never costs a page more than its inner margin.
  claim 0 <= result.creep <= @job.inner_margin

  Setup { scheme, form } = @setup_of(slot.signature)
  flat = folding.unfold(@folded(slot), scheme.folds)
  printed = scheme.press.impression(form, flat.face)
  Placement {
    page: 2 * @book.leaf_at(slot.signature, slot.layer) + if slot.side == :front { 1 } else { 2 },
    plate: printed.plate,
    box: printed.box,
    head: printed.head,
    depth: @book.depth_at(slot.signature, slot.layer),
    creep: @creep_at(slot),
  }
}

// All of one signature's pages, in reading order.
pub fn Plan.placements(self, signature: Int) -> List<Placement> {
  require 0 <= signature < @book.signature_count()
  claim never panics
  claim result.size == 2 * @book.size_of(signature)
  claim every index, placed in result {
    placed == @place(Slot {
      signature,
      layer: index / 2,
      side: if index % 2 == 0 { :front } else { :back },
    })
  }

  List.filled_by(2 * @book.size_of(signature), index => @place(Slot {
    signature,
    layer: index / 2,
    side: if index % 2 == 0 { :front } else { :back },
  }))
}

pub fn Plan.is_blank(self, page: Int) -> Bool { page > @job.pages }

// An odd page has its spine on the left.
fn Placement.spine(self) -> Edge {
  right = @head.clockwise()
  if @page % 2 == 0 { right } else { right.opposite() }
}

// The part of the trimmed page that's printed. The rest has crossed the spine, where it would print
// over the page beside it.
pub fn Placement.clip(self) -> Rect { @box.without_strip(@spine(), @creep) }

// Plans a job: checks that it fits, and places each page on a plate.
part promises, area_proofs, bleed_proofs

import ./binding { Book, LeafCount }
import ./fit { Fit, Misfit, Setup, is_misfit }
import ./folding { Face, Packet, Side }
import ./geometry { Edge, Extent, Rect }
import ./job { Job, Scheme, Schemes, TrimmedEdge, Trims }
import ./paper { Paper }
import ./press { Plate, Press }

// Every size that's used and doesn't fit, from the largest down.
pub data DoesNotFit { misfits: List<Misfit> }

// Creep would move the innermost pages by more than their inner margin.
pub data TooMuchCreep { creep: Int, shortfall: Int }

// There's a setup for each size that the book uses, from the largest down.
pub type Plan { pub readonly job: Job, pub readonly book: Book, pub readonly setups: List<Setup> }
  claim @book == @job.book()
  claim @setups.map(setup => setup.scheme) == @job.used_schemes()
  claim every run in @book.runs {
    any setup in @setups { setup.scheme.leaf_count() == run.size }
  }
  claim every setup in @setups {
    @job.is_form(setup.scheme, setup.form) and press.is_workable(setup.scheme.press, setup.form)
  }
  claim @book.max_depth() == greatest_depth(@job)
  claim @book.max_depth() * @job.thickness <= @job.inner_margin

// `box` is the whole page, which has been moved toward the spine by `creep`.
pub data Placement { page: Int, plate: Plate, box: Rect, head: Edge, depth: Int, creep: Int }

// An edge where some page has no room for the whole bleed, and the least that any page gets there.
pub data ReducedBleed { edge: TrimmedEdge, least: Int }

// Trims that hold all of the bleed, and each size that's used and would then need a larger sheet.
pub data BleedAdvice { trims: Trims, misfits: List<Misfit> }

pub fn Plan.new(take job: Job) -> Plan {
  spec ordered = old job
  spec too_large = ordered.used_schemes().filter(scheme => is_misfit(ordered, scheme))
  spec greatest_creep = greatest_depth(ordered) * ordered.thickness
  spec excess_creep = greatest_creep - ordered.inner_margin
  claim never panics
  claim if succeeds { result.job == ordered }

  // Rule 7: these are the only reasons to refuse a job, and each comes with its exact shortfall.
  claim fails == (too_large.size > 0 or excess_creep > 0)
  claim if fails DoesNotFit(refusal) {
    too_large.size > 0 and refusal.misfits.map(misfit => misfit.scheme) == too_large
  }

  claim if fails DoesNotFit(refusal) {
    every misfit in refusal.misfits {
      press.is_shortfall(misfit.shortfall, misfit.scheme.press, ordered.form_extent(misfit.scheme))
    }
  }

  claim if fails TooMuchCreep(refusal) {
    refusal.creep == greatest_creep and refusal.shortfall == excess_creep and too_large.size == 0
  }

  // No size is sent away for a larger sheet if there's any place for its form on its own.
  claim if fails DoesNotFit(refusal) {
    every misfit in refusal.misfits, form: Rect {
      if ordered.is_form(misfit.scheme, form) { not press.is_workable(misfit.scheme.press, form) }
    }
  }

  Fit { setups, misfits } = Fit(job)
  if not misfits.is_empty() { fail DoesNotFit { misfits } }
  book = job.book()
  creep = book.max_depth() * job.thickness
  if creep > job.inner_margin {
    fail TooMuchCreep { creep, shortfall: creep - job.inner_margin }
  }

  Plan { job, book, setups }
}

fn Plan.setup_of(self, signature: Int) -> read Setup {
  proved require 0 <= signature < @book.signature_count()
  claim never panics
  claim @setups.has(result) and 1 << result.scheme.folds.size == @book.size_of(signature)
  claim @job.is_form(result.scheme, result.form)
    and press.is_workable(result.scheme.press, result.form)

  size = @book.size_of(signature)
  @setups.first_where(setup => setup.scheme.leaf_count() == size)
    else panic("each size that's used has a setup")
}

fn Plan.creep_at(self, signature: Int, layer: Int) -> Int {
  proved require @book.has_layer(signature, layer)
  claim 0 <= result <= @job.inner_margin

  proof binding.no_leaf_is_deeper(@book, signature, layer)
  @book.depth_at(signature, layer) * @job.thickness
}

// Where a page has to be in its folded signature. Both sides of a leaf have the same box, so they
// stay behind each other whatever creep does to it.
fn Plan.folded(self, signature: Int, layer: Int, side: Side) -> Packet {
  proved require @book.has_layer(signature, layer)

  upright = Rect {
    x: -@creep_at(signature, layer),
    y: @job.trims.foot,
    width: @job.page.width,
    height: @job.page.height,
  }

  scheme = @setup_of(signature).scheme
  head = scheme.folded_head()
  Packet {
    extent: @job.folded_extent(scheme),
    layers: scheme.leaf_count(),
    layer,
    face: Face { box: upright.rotated(head, @job.leaf()), head, side },
  }
}

// Places the page that's on one side of a layer of a folded signature.
pub fn Plan.place(self, signature: Int, layer: Int, side: Side) -> Placement {
  proved require @book.has_layer(signature, layer)
  claim never panics
  claim terminates
  claim result.page == 2 * @book.leaf_at(signature, layer) + if side == :front { 1 } else { 2 }

  // Rule 5: the creep that's clipped is one thickness for each leaf around this one.
  claim result.depth == leaves_around(@book, signature, @book.size_of(signature), layer)
  claim result.creep == result.depth * @job.thickness

  // Creep never costs a page more than its inner margin.
  claim 0 <= result.creep <= @job.inner_margin

  Setup { scheme, form } = @setup_of(signature)
  flat = folding.unfold(@folded(signature, layer, side), scheme.folds)
  printed = scheme.press.impression(form, flat.face)
  Placement {
    page: 2 * @book.leaf_at(signature, layer) + if side == :front { 1 } else { 2 },
    plate: printed.plate,
    box: printed.box,
    head: printed.head,
    depth: @book.depth_at(signature, layer),
    creep: @creep_at(signature, layer),
  }
}

// All of one signature's pages, in reading order.
pub fn Plan.placements(self, signature: Int) -> List<Placement> {
  require 0 <= signature < @book.signature_count()
  claim never panics
  claim result.size == 2 * @book.size_of(signature)
  claim every index, placed in result {
    placed == @place(signature, index / 2, if index % 2 == 0 { :front } else { :back })
  }

  List.filled_by(
    2 * @book.size_of(signature),
    index => @place(signature, index / 2, if index % 2 == 0 { :front } else { :back }),
  )
}

pub fn Plan.is_blank(self, page: Int) -> Bool { page > @job.pages }

// An odd page has its spine on the left.
fn Placement.spine(self) -> Edge {
  right = @head.clockwise()
  if @page % 2 == 0 { right } else { right.opposite() }
}

// Which way an edge of the page points on its plate.
fn Placement.direction_of(self, edge: TrimmedEdge) -> Edge {
  match edge {
    :head => @head
    :foot => @head.opposite()
    :face => @spine().opposite()
  }
}

// The part of the trimmed page that's printed. The rest has crossed the spine, where it would print
// over the page beside it.
pub fn Placement.clip(self) -> Rect { @box.without_strip(@spine(), @creep) }

// How much bleed a page gets at one edge. Past its trim there's either another leaf, which it must
// not print on, or waste, which it may use as far as the margin or the gripper.
fn Plan.bleed_at(self, setup: Setup, placed: Placement, edge: TrimmedEdge) -> Int {
  trim = @job.trims.at(edge) + if edge == :face { placed.creep } else { 0 }
  Setup { scheme, form } = setup
  direction = placed.direction_of(edge)
  is_by_waste = placed.box.gap_to(scheme.press.outline(form, placed.plate), direction) == trim
  room = if is_by_waste { placed.box.gap_to(scheme.press.printable(), direction) } else { trim }
  min(@job.bleed, room)
}

// In the order head, foot, face. Creep only adds room at the face, so it's enough to look at the
// outermost signature of each size.
pub fn Plan.reduced_bleeds(self) -> List<ReducedBleed> {
  claim every reduced in result {
    reduced.least < @job.bleed and @some_page_gets(reduced) and @is_lower_bound(reduced, @setups)
  }

  claim every edge: TrimmedEdge {
    @job.bleed == 0
      or result.any(reduced => reduced.edge == edge)
      or @is_lower_bound(ReducedBleed { edge, least: @job.bleed }, @setups)
  }

  if @job.bleed == 0 { return [] }
  var edges = TrimmedEdge.all.map(edge => ReducedBleed { edge, least: @job.bleed })
  for done, setup in @setups {
    invariant @is_tally(edges, @setups[..done])

    (first, _) = @book.ranges_of(setup.scheme.leaf_count())[0]
    proof setup_is_used(self, setup)

    // Said outright, this spares the prover a long search.
    prove first - 1 == @outermost(setup)
      and 2 * @book.size_of(first - 1) == setup.scheme.page_count()
    for at, placed in @placements(first - 1) {
      invariant @is_tally(edges, @setups[..done])
      invariant every each in edges { @all_get(first - 1, at, each) }

      for edit each in edges {
        prove @allowance(nth_slot(first - 1, at), each.edge) == @bleed_at(setup, placed, each.edge)
        each.least = min(each.least, @bleed_at(setup, placed, each.edge))
      }
    }

    proof one_more_setup(self, edges, done)
  }

  edges.filter(each => each.least < @job.bleed)
}

// Every narrow trim is widened, even at an edge that's whole, since widening another one can use up
// the waste that its bleed runs into.
pub fn Plan.bleed_advice(self) -> BleedAdvice {
  spec wider = Job { ..@job, trims: result.trims }
  claim never panics
  claim every edge: TrimmedEdge {
    result.trims.at(edge) == max(@job.trims.at(edge), @job.bleed)
  }

  claim result.misfits.map(misfit => misfit.scheme)
    == wider.used_schemes().filter(scheme => is_misfit(wider, scheme))
  claim every misfit in result.misfits {
    press.is_shortfall(misfit.shortfall, misfit.scheme.press, wider.form_extent(misfit.scheme))
  }

  trims = Trims {
    head: max(@job.trims.head, @job.bleed),
    foot: max(@job.trims.foot, @job.bleed),
    face: max(@job.trims.face, @job.bleed),
  }

  BleedAdvice { trims, misfits: Fit(Job { ..@job, trims }).misfits }
}

// The area to print for one of a signature's pages: what's left after clipping, with its bleed.
pub fn Plan.area(self, signature: Int, placed: Placement) -> Rect {
  require 0 <= signature < @book.signature_count()

  setup = @setup_of(signature)
  placed.clip()
    .with_strip(placed.direction_of(:head), @bleed_at(setup, placed, :head))
    .with_strip(placed.direction_of(:foot), @bleed_at(setup, placed, :foot))
    .with_strip(placed.direction_of(:face), @bleed_at(setup, placed, :face))
}

// Each page's area to print, the edges where its bleed is cut short, and how to make room for it.
part of plan

// An edge where some page has no room for the whole bleed, and the least that any page gets there.
pub data ReducedBleed { edge: TrimmedEdge, least: Int }

// Trims that hold all of the bleed, and each size that's used and would then need a larger sheet.
pub data BleedAdvice { trims: Trims, misfits: List<Misfit> }

// Which way an edge of the page points on its plate.
fn Placement.direction_of(self, edge: TrimmedEdge) -> Edge {
  match edge {
    :head => @head
    :foot => @head.opposite()
    :face => @spine().opposite()
  }
}

// How much bleed a page gets at one edge. Past its trim there's either another leaf, which it must
// not print on, or waste, which it may use as far as the margin or the gripper.
fn Plan.bleed_at(self, setup: Setup, placed: Placement, edge: TrimmedEdge) -> Int {
  trim = @job.trims.at(edge) + if edge == :face { placed.creep } else { 0 }
  Setup { scheme, form } = setup
  direction = placed.direction_of(edge)
  is_by_waste = placed.box.gap_to(scheme.press.outline(form, placed.plate), direction) == trim
  room = if is_by_waste { placed.box.gap_to(scheme.press.printable(), direction) } else { trim }
  min(@job.bleed, room)
}

// The area to print for one of a signature's pages: what's left after clipping, with its bleed.
pub fn Plan.area(self, signature: Int, placed: Placement) -> Rect {
  require 0 <= signature < @book.signature_count()

  setup = @setup_of(signature)
  placed.clip()
    .with_strip(placed.direction_of(:head), @bleed_at(setup, placed, :head))
    .with_strip(placed.direction_of(:foot), @bleed_at(setup, placed, :foot))
    .with_strip(placed.direction_of(:face), @bleed_at(setup, placed, :face))
}

// In the order head, foot, face. Creep only adds room at the face, so it's enough to look at the
// outermost signature of each size.
pub fn Plan.reduced_bleeds(self) -> List<ReducedBleed> {
  claim every reduced in result {
    reduced.least < @job.bleed and @some_page_gets(reduced) and @is_lower_bound(reduced, @setups)
  }

  claim every edge: TrimmedEdge {
    @job.bleed == 0
      or result.any(reduced => reduced.edge == edge)
      or @is_lower_bound(ReducedBleed { edge, least: @job.bleed }, @setups)
  }

  if @job.bleed == 0 { return [] }
  var edges = TrimmedEdge.all.map(edge => ReducedBleed { edge, least: @job.bleed })
  for done, setup in @setups {
    invariant @is_tally(edges, @setups[..done])

    (first, _) = @book.ranges_of(setup.scheme.leaf_count())[0]
    proof setup_is_used(self, setup)

    // Said outright, this spares the prover a long search.
    prove first - 1 == @outermost(setup)
      and 2 * @book.size_of(first - 1) == setup.scheme.page_count()
    for at, placed in @placements(first - 1) {
      invariant @is_tally(edges, @setups[..done])
      invariant every each in edges { @all_get(first - 1, at, each) }

      for edit each in edges {
        prove @allowance(nth_slot(first - 1, at), each.edge) == @bleed_at(setup, placed, each.edge)
        each.least = min(each.least, @bleed_at(setup, placed, each.edge))
      }
    }

    proof one_more_setup(self, edges, done)
  }

  edges.filter(each => each.least < @job.bleed)
}

// Every narrow trim is widened, even at an edge that's whole, since widening another one can use up
// the waste that its bleed runs into.
pub fn Plan.bleed_advice(self) -> BleedAdvice {
  spec wider = Job { ..@job, trims: result.trims }
  claim never panics
  claim every edge: TrimmedEdge {
    result.trims.at(edge) == max(@job.trims.at(edge), @job.bleed)
  }

  claim result.misfits.map(misfit => misfit.scheme)
    == wider.used_schemes().filter(scheme => is_misfit(wider, scheme))
  claim every misfit in result.misfits {
    press.is_shortfall(misfit.shortfall, misfit.scheme.press, wider.form_extent(misfit.scheme))
  }

  trims = Trims {
    head: max(@job.trims.head, @job.bleed),
    foot: max(@job.trims.foot, @job.bleed),
    face: max(@job.trims.face, @job.bleed),
  }

  BleedAdvice { trims, misfits: Fit(Job { ..@job, trims }).misfits }
}

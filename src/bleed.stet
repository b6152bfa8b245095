// Each page's area to print, the edges where its bleed is cut short, and how to make room for it.
part of plan

// An edge where some page has no room for the whole bleed, and the least that any page gets there.
pub data ReducedBleed { edge: TrimmedEdge, least: Int }

// Trims that hold all of the bleed, and each size that's used and would then need a larger sheet.
pub data BleedAdvice { trims: Trims, misfits: List<Misfit> }

// Which way an edge of the page points on its plate.
fn Placement.direction_of(self, edge: TrimmedEdge) -> Edge {
  match edge {
    :head => @head
    :foot => @head.opposite()
    :face => @spine().opposite()
  }
}

// How much bleed a page gets at one edge. Past its trim there's either another leaf, which it must
// not print on, or waste, which it may use as far as the margin or the gripper.
fn Plan.bleed_at(self, setup: Setup, placed: Placement, edge: TrimmedEdge) -> Int {
  trim = @job.trims.at(edge) + if edge == :face { placed.creep } else { 0 }
  Setup { scheme, form } = setup
  direction = placed.direction_of(edge)
  is_by_waste = placed.box.gap_to(scheme.press.outline(form, placed.plate), direction) == trim
  room = if is_by_waste { placed.box.gap_to(scheme.press.printable(), direction) } else { trim }
  min(@job.bleed, room)
}

// The area to print for one of a signature's pages: what's left after clipping, with its bleed.
pub fn Plan.area(self, signature: Int, placed: Placement) -> Rect {
  require 0 <= signature < @book.signature_count()

  setup = @setup_of(signature)
  placed.clip()
    .with_strip(placed.direction_of(:head), @bleed_at(setup, placed, :head))
    .with_strip(placed.direction_of(:foot), @bleed_at(setup, placed, :foot))
    .with_strip(placed.direction_of(:face), @bleed_at(setup, placed, :face))
}

// An amount of bleed for each edge.
data Bleeds { head: Int, foot: Int, face: Int }

fn Bleeds.at(self, edge: TrimmedEdge) -> Int {
  match edge {
    :head => @head
    :foot => @foot
    :face => @face
  }
}

fn least_of(a: Bleeds, b: Bleeds) -> Bleeds {
  Bleeds { head: min(a.head, b.head), foot: min(a.foot, b.foot), face: min(a.face, b.face) }
}

fn Plan.whole_bleeds(self) -> Bleeds {
  Bleeds { head: @job.bleed, foot: @job.bleed, face: @job.bleed }
}

fn Plan.bleeds_of(self, setup: Setup, placed: Placement) -> Bleeds {
  Bleeds {
    head: @bleed_at(setup, placed, :head),
    foot: @bleed_at(setup, placed, :foot),
    face: @bleed_at(setup, placed, :face),
  }
}

// The least that any page of one signature gets at each edge.
fn Plan.least_bleeds_in(self, signature: Int) -> Bleeds {
  proved require 0 <= signature < @book.signature_count()
  claim @is_reached(result) and @all_get(result, signature, @book.size_of(signature))

  setup = @setup_of(signature)
  var least = @whole_bleeds()
  for layer in 0..@book.size_of(signature) {
    front = Slot { signature, layer, side: :front }
    recto = @bleeds_of(setup, @place(front))
    verso = @bleeds_of(setup, @place(Slot { ..front, side: :back }))
    proof one_more_leaf(self, least, front, recto, verso)
    least = least_of(least, least_of(recto, verso))
  }

  least
}

// The same for the whole book. Creep only adds room at the face, so it's enough to look at the
// outermost signature of each size.
fn Plan.least_bleeds(self) -> Bleeds {
  claim @is_reached(result) and @is_lower_bound(result, @setups)

  var least = @whole_bleeds()
  for done, setup in @setups {
    invariant @is_reached(least) and @is_lower_bound(least, @setups[..done])

    proof setup_is_used(self, setup)
    outermost = @book.first_of_size(setup.scheme.leaf_count())
    least = least_of(least, @least_bleeds_in(outermost))
  }

  least
}

// In the order head, foot, face.
pub fn Plan.reduced_bleeds(self) -> List<ReducedBleed> {
  claim every reduced in result {
    reduced.least < @job.bleed and @some_page_gets(reduced.edge, reduced.least)
  }

  if @job.bleed == 0 { return [] }
  least = @least_bleeds()
  TrimmedEdge.all
    .filter(edge => least.at(edge) < @job.bleed)
    .map(edge => ReducedBleed { edge, least: least.at(edge) })
}

// Every narrow trim is widened, even at an edge that's whole, since widening another one can use up
// the waste that its bleed runs into.
pub fn Plan.bleed_advice(self) -> BleedAdvice {
  spec wider = Job { ..@job, trims: result.trims }
  claim never panics
  claim every edge: TrimmedEdge {
    result.trims.at(edge) == max(@job.trims.at(edge), @job.bleed)
  }

  claim result.misfits.map(misfit => misfit.scheme)
    == wider.used_schemes().filter(scheme => is_misfit(wider, scheme))
  claim every misfit in result.misfits {
    press.is_shortfall(misfit.shortfall, misfit.scheme.press, wider.form_extent(misfit.scheme))
  }

  trims = Trims {
    head: max(@job.trims.head, @job.bleed),
    foot: max(@job.trims.foot, @job.bleed),
    face: max(@job.trims.face, @job.bleed),
  }

  BleedAdvice { trims, misfits: Fit(Job { ..@job, trims }).misfits }
}

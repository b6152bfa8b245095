// What the user ordered, and the sizes of paper that follow from it.
import ./binding { Binding, Book, LeafCount, PageCount }
import ./folding { Folds }
import ./geometry { BoundedExtent, Edge, Extent, Length, Rect }
import ./press { Press }

pub type TrimmedEdge = head | foot | face

// The paper that's cut off each edge of a leaf after binding. The face is opposite the spine.
pub data Trims { head: Length, foot: Length, face: Length }

pub fn Trims.at(self, edge: TrimmedEdge) -> Length {
  match edge {
    :head => @head
    :foot => @foot
    :face => @face
  }
}

// One size of signature: how it's folded, and how it's printed.
pub data Scheme { folds: Folds, press: Press }

pub fn Scheme.leaf_count(self) -> LeafCount { folding.leaf_count(@folds) }

pub fn Scheme.page_count(self) -> Int { 2 * @leaf_count() }

// Where the heads of the pages are when the last fold has been made, given that it's the spine, and
// that the spine is to the left of the first page.
pub fn Scheme.folded_head(self) -> Edge { @folds[@folds.size - 1].clockwise() }

// The sizes that a book may use: the full one, and then any short ones from the largest down.
pub type Schemes = List<Scheme>
  where it.size >= 1
    and every a in 0..it.size, b in a + 1..it.size { it[b].folds.size < it[a].folds.size }

// `page` is the trimmed size, and `inner_margin` is the blank part of it beside the spine. `bleed`
// is how far the artwork runs past its head, foot and face.
pub data Job {
  pages: PageCount,
  page: BoundedExtent,
  inner_margin: Length,
  trims: Trims,
  bleed: Length,
  thickness: Length,
  binding: Binding,
  schemes: Schemes,
} where inner_margin < page.width

pub fn Job.sizes(self) -> List<LeafCount> {
  claim never panics
  claim binding.are_sizes(result)

  @schemes.map(scheme => scheme.leaf_count())
}

pub fn Job.book(self) -> Book { Book(@binding, @pages, @sizes()) }

pub spec fn Job.used_schemes(self) -> [Scheme] {
  @schemes.filter(scheme => @book().uses(scheme.leaf_count()))
}

// The size of a leaf before it's trimmed, held upright.
pub fn Job.leaf(self) -> Extent {
  Extent { width: @page.width + @trims.face, height: @trims.foot + @page.height + @trims.head }
}

pub fn Job.folded_extent(self, scheme: Scheme) -> Extent { @leaf().rotated(scheme.folded_head()) }

pub fn Job.form_extent(self, scheme: Scheme) -> Extent {
  folding.flat_extent(@folded_extent(scheme), scheme.folds)
}

// Whether paper of this size folds down to one untrimmed leaf.
pub spec fn Job.is_form(self, scheme: Scheme, area: Rect) -> Bool {
  flat = Extent { width: area.width, height: area.height }
  folding.folds_down_to(flat, scheme.folds, @folded_extent(scheme))
}

// Whether leaves are still joined along this edge after trimming, so that they have to be slit
// apart.
pub fn Job.is_left_closed(self, scheme: Scheme, edge: TrimmedEdge) -> Bool {
  head = scheme.folded_head()
  folded_edge = match edge {
    :head => head
    :foot => head.opposite()
    :face => head.clockwise()
  }

  @trims.at(edge) == 0 and folding.has_crease_at(scheme.folds, folded_edge)
}

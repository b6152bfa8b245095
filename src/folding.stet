// Finds where a page of a folded signature lies on the flat paper, by undoing the folds.
//
// A fold is named by an edge: the half at that edge goes behind the other half, which leaves the
// crease at that edge. Everything is seen from the front, looking through the paper where needed.
import ./geometry { Edge, Extent, Flip, Rect }
import ./paper { Paper }

// More than any paper can take. It keeps a signature small enough to hold in memory.
pub const max_folds = 16

// The folds in the order they're made. The last one is the spine.
pub type Folds = List<Edge> where 1 <= it.size <= max_folds

pub type Side = front | back

// A page on one side of some paper.
pub data Face { box: Rect, head: Edge, side: Side }

pub fn Face.flipped(self, flip: Flip, extent: Extent) -> Face {
  Face {
    box: @box.flipped(flip, extent),
    head: @head.flipped(flip),
    side: if @side == :front { :back } else { :front },
  }
}

// The page's size, whichever way up it is.
pub spec fn Face.page_size(self) -> (Int, Int) {
  if @head is :top | :bottom { (@box.width, @box.height) } else { (@box.height, @box.width) }
}

// Folded paper, with the one page that's being followed. Layer 0 is in front.
pub data Packet { extent: Extent, layers: Int, layer: Int, face: Face }

// Where one dot of the page's artwork is. From the front, a page on the back is seen mirrored.
pub spec fn Packet.dot(self, across: Int, up: Int) -> Paper {
  (page_width, _) = @face.page_size()
  is_on_front = @face.side == :front
  seen_across = if is_on_front { across } else { page_width - 1 - across }
  (x, y) = paper.artwork_dot(@face.box, @face.head, seen_across, up)
  Paper {
    width: @extent.width,
    height: @extent.height,
    layers: @layers,
    x,
    y,
    layer: @layer,
    is_on_front,
  }
}

// The longest side of a leaf, which is a page and two trims.
const max_leaf = 3 * geometry.max_length

// Whether paper is no larger than a leaf that's been unfolded this many times. That's what rules
// out overflow.
pub spec fn is_in_range(extent: Extent, unfoldings: Int) -> Bool {
  0 < extent.width <= max_leaf << unfoldings and 0 < extent.height <= max_leaf << unfoldings
}

// Whether the page is on its paper, or hangs over the edge by no more than creep can make it.
pub spec fn Packet.is_page_in_range(self) -> Bool {
  box = @face.box
  overhang = geometry.max_length
  -overhang <= box.x < box.x + box.width <= @extent.width + overhang
    and -overhang <= box.y < box.y + box.height <= @extent.height + overhang
}

pub fn leaf_count(folds: Folds) -> Int { 1 << folds.size }

// Whether the folded paper's layers are joined along this edge. A fold leaves its crease at its own
// edge, and the next one from that edge carries the crease to the opposite one.
pub fn has_crease_at(folds: Folds, edge: Edge) -> Bool {
  folds.has(edge) or folds.count(fold => fold == edge.opposite()) >= 2
}

// How many panels lie side by side when folds of this kind have been undone.
pub spec fn panels(folds: [Edge], flip: Flip) -> Int {
  claim result >= 1

  if folds.size == 0 { return 1 }
  if folds[0].flip() == flip { 2 * panels(folds[1..], flip) } else { panels(folds[1..], flip) }
}

pub spec fn folds_down_to(flat: Extent, folds: [Edge], closed: Extent) -> Bool {
  flat.width == closed.width * panels(folds, :sideways)
    and flat.height == closed.height * panels(folds, :end_over_end)
}

// The size of the paper that folds down to `closed`.
pub fn flat_extent(closed: Extent, folds: Folds) -> Extent {
  proved require is_in_range(closed, 0)
  claim never panics
  claim folds_down_to(result, folds, closed) and is_in_range(result, max_folds)

  var extent = closed
  for at, fold in reverse folds {
    invariant folds_down_to(extent, folds[at..], closed) and is_in_range(extent, folds.size - at)

    extent = extent.doubled(fold.flip())
  }

  extent
}

// Undoes the latest fold. The front layers stay, and the back ones swing out past the crease.
fn Packet.opened(self, fold: Edge) -> Packet {
  proved require @layers % 2 == 0
  claim result.layers * 2 == @layers and result.face.page_size() == @face.page_size()
  claim every across: Int, up: Int {
    if @dot(across, up).has_dot() {
      result.dot(across, up).has_dot() and result.dot(across, up).folded(fold) == @dot(across, up)
    }
  }

  extent = @extent.doubled(fold.flip())
  layers = @layers / 2
  box = match fold {
    :left => @face.box.moved(@extent.width, 0)
    :bottom => @face.box.moved(0, @extent.height)
    :right | :top => @face.box
  }

  face = Face { ..@face, box }
  if @layer < layers { return Packet { extent, layers, layer: @layer, face } }
  Packet { extent, layers, layer: @layers - 1 - @layer, face: face.flipped(fold.flip(), extent) }
}

// Folding `flat` puts each dot of its page where it is in `closed`. That leaves out only the dots
// that hang over the edge of `closed`.
pub spec fn folds_into(flat: Packet, folds: [Edge], closed: Packet) -> Bool {
  every across: Int, up: Int {
    if closed.dot(across, up).has_dot() {
      flat.dot(across, up).has_dot()
        and paper.after_folds(flat.dot(across, up), folds) == closed.dot(across, up)
    }
  }
}

// Which way a page's head points once the paper is flat. It's the same for both sides of a layer.
pub spec fn flat_head(head: Edge, layer: Int, layers: Int, folds: [Edge]) -> Edge {
  fold = folds.last() else return head
  earlier = folds[..folds.size - 1]
  if layer < layers / 2 { return flat_head(head, layer, layers / 2, earlier) }
  flat_head(head.flipped(fold.flip()), layers - 1 - layer, layers / 2, earlier)
}

// The flat paper, once every fold has been undone.
pub fn unfold(closed: Packet, folds: Folds) -> Packet {
  proved require closed.layers == 1 << folds.size
  proved require is_in_range(closed.extent, 0)
    and closed.is_page_in_range()
    and 0 <= closed.layer < closed.layers
  claim never panics
  claim is_in_range(result.extent, max_folds) and result.is_page_in_range()
  claim result.layers == 1 and folds_down_to(result.extent, folds, closed.extent)
  claim folds_into(result, folds, closed) and result.face.page_size() == closed.face.page_size()
  claim result.face.head == flat_head(closed.face.head, closed.layer, closed.layers, folds)

  var packet = closed
  for at, fold in reverse folds {
    invariant packet.layers == 1 << at and packet.face.page_size() == closed.face.page_size()
    invariant is_in_range(packet.extent, folds.size - at) and packet.is_page_in_range()
    invariant flat_head(packet.face.head, packet.layer, packet.layers, folds[..at])
      == flat_head(closed.face.head, closed.layer, closed.layers, folds)

    // Making the folds that have been undone so far would put the page back where it started.
    invariant folds_into(packet, folds[at..], closed)

    packet = packet.opened(fold)
  }

  packet
}

// Finds where a page of a folded signature lies on the flat paper, by undoing the folds.
//
// A fold is named by an edge: the half at that edge goes behind the other half, which leaves the
// crease at that edge. Everything is seen from the front, looking through the paper where needed.
import ./geometry { Edge, Extent, Flip, Rect }

// More than any paper can take. It keeps a signature small enough to hold in memory.
pub const max_folds = 16

// The folds in the order they're made. The last one is the spine.
pub type Folds = List<Edge> where 1 <= it.size <= max_folds

pub type Side = front | back

// A page on one side of some paper.
pub data Face { box: Rect, head: Edge, side: Side }

pub fn Face.flipped(self, flip: Flip, paper: Extent) -> Face {
  Face {
    box: @box.flipped(flip, paper),
    head: @head.flipped(flip),
    side: if @side == :front { :back } else { :front },
  }
}

// Folded paper, with the one page that's being followed. Layer 0 is in front.
pub data Packet { extent: Extent, layers: Int, layer: Int, face: Face }

pub fn leaf_count(folds: Folds) -> Int { 1 << folds.size }

// The size of the paper that folds down to `closed`.
pub fn flat_extent(closed: Extent, folds: [Edge]) -> Extent {
  var extent = closed
  for fold in reverse folds { extent = extent.doubled(fold.flip()) }
  extent
}

// Undoes the latest fold. The front layers stay, and the back ones swing out past the crease.
fn Packet.opened(self, fold: Edge) -> Packet {
  extent = @extent.doubled(fold.flip())
  layers = @layers / 2
  box = match fold {
    :left => @face.box.moved(@extent.width, 0)
    :bottom => @face.box.moved(0, @extent.height)
    :right | :top => @face.box
  }

  face = Face { ..@face, box }
  if @layer < layers { return Packet { extent, layers, layer: @layer, face } }
  Packet { extent, layers, layer: @layers - 1 - @layer, face: face.flipped(fold.flip(), extent) }
}

// Where the page is once every fold has been undone.
pub fn unfold(closed: Packet, folds: Folds) -> Face {
  var packet = closed
  for fold in reverse folds { packet = packet.opened(fold) }
  packet.face
}

// For proofs only: what happens to one dot of ink as its paper is turned, cut and folded. It works
// forward, as the shop does, and calls nothing of the planner's, which works backward.
import ./geometry { Edge, Extent, Flip, Rect }

// A stack of paper as it's held, with a dot on one square micron of it. Layer 0 is in front.
pub spec data Paper {
  width: Int,
  height: Int,
  layers: Int,
  x: Int,
  y: Int,
  layer: Int,
  is_on_front: Bool,
}

// Where a dot of a page's artwork is, once the page has been rotated and put in `box`. `across` and
// `up` count from the bottom left of the upright page.
pub spec fn artwork_dot(box: Rect, head: Edge, across: Int, up: Int) -> (Int, Int) {
  match head {
    :top => (box.x + across, box.y + up)
    :right => (box.x + up, box.y + box.height - 1 - across)
    :bottom => (box.x + box.width - 1 - across, box.y + box.height - 1 - up)
    :left => (box.x + box.width - 1 - up, box.y + across)
  }
}

// Rotates the paper clockwise by a quarter turn at a time.
spec fn Paper.rotated(self, degrees: Int) -> Paper {
  if degrees <= 0 { return self }
  Paper { ..self, width: @height, height: @width, x: @y, y: @width - 1 - @x }.rotated(degrees - 90)
}

// The proofs go by the edge that a page's head is at, and the shop by its rotation. They agree.
pub proof fn degrees_bring_the_head_round(upright: Paper, box: Rect, head: Edge) {
  spec rotated = upright.rotated(head.degrees)

  require box.width == rotated.width, box.height == rotated.height

  claim head.degrees % 90 == 0
  claim artwork_dot(box, head, upright.x, upright.y) == (box.x + rotated.x, box.y + rotated.y)
}

pub spec fn Paper.has_dot(self) -> Bool {
  0 <= @x < @width and 0 <= @y < @height and 0 <= @layer < @layers
}

// Folds the half at `edge` behind the other half.
pub spec fn Paper.folded(self, edge: Edge) -> Paper {
  (width, height) = match edge {
    :left | :right => (@width / 2, @height)
    :top | :bottom => (@width, @height / 2)
  }

  stays = Paper { ..self, width, height, layers: 2 * @layers }
  moves = Paper { ..stays, layer: 2 * @layers - 1 - @layer, is_on_front: not @is_on_front }
  match edge {
    :left if @x < width => Paper { ..moves, x: width - 1 - @x }
    :left => Paper { ..stays, x: @x - width }
    :right if @x >= width => Paper { ..moves, x: @width - 1 - @x }
    :bottom if @y < height => Paper { ..moves, y: height - 1 - @y }
    :bottom => Paper { ..stays, y: @y - height }
    :top if @y >= height => Paper { ..moves, y: @height - 1 - @y }
    :right | :top => stays
  }
}

pub spec fn after_folds(paper: Paper, folds: [Edge]) -> Paper {
  if folds.size == 0 { paper } else { after_folds(paper.folded(folds[0]), folds[1..]) }
}

// A sheet as it comes off the press, with the dot that's just been printed at x and y.
pub spec fn printed(sheet: Extent, x: Int, y: Int) -> Paper {
  Paper { width: sheet.width, height: sheet.height, layers: 1, x, y, layer: 0, is_on_front: true }
}

// Turns a flat sheet over.
pub spec fn Paper.turned(self, flip: Flip) -> Paper {
  match flip {
    :sideways => Paper { ..self, x: @width - 1 - @x, is_on_front: not @is_on_front }
    :end_over_end => Paper { ..self, y: @height - 1 - @y, is_on_front: not @is_on_front }
  }
}

pub spec fn Paper.cut_to(self, area: Rect) -> Paper {
  Paper { ..self, width: area.width, height: area.height, x: @x - area.x, y: @y - area.y }
}

// Rotates the paper to bring `edge` to the left.
pub spec fn Paper.with_on_left(self, edge: Edge) -> Paper {
  match edge {
    :left => self
    :top => Paper { ..self, width: @height, height: @width, x: @height - 1 - @y, y: @x }
    :right => Paper { ..self, x: @width - 1 - @x, y: @height - 1 - @y }
    :bottom => Paper { ..self, width: @height, height: @width, x: @y, y: @width - 1 - @x }
  }
}

// The dots are at the same point of the same layer, on opposite sides.
pub spec fn Paper.is_behind(self, other: Paper) -> Bool {
  self == Paper { ..other, is_on_front: not other.is_on_front }
}

// Only dots that began behind each other end up so.
pub proof fn folds_keep_dots_apart(a: Paper, b: Paper, folds: [Edge]) {
  require a.width == b.width, a.height == b.height, a.layers == b.layers
  require 0 <= a.layer < a.layers, 0 <= b.layer < b.layers
  claim if after_folds(a, folds).is_behind(after_folds(b, folds)) { a.is_behind(b) }

  if folds.size > 0 {
    folds_keep_dots_apart(a.folded(folds[0]), b.folded(folds[0]), folds[1..])
  }
}

// Two dots never end up at the same spot.
pub proof fn folds_never_merge_dots(a: Paper, b: Paper, folds: [Edge]) {
  require a.width == b.width, a.height == b.height, a.layers == b.layers
  require 0 <= a.layer < a.layers, 0 <= b.layer < b.layers
  claim if after_folds(a, folds) == after_folds(b, folds) { a == b }

  if folds.size > 0 {
    folds_never_merge_dots(a.folded(folds[0]), b.folded(folds[0]), folds[1..])
  }
}

// For proofs only: what happens to one dot of ink as its paper is turned, cut and folded. It works
// forward, as the shop does, and calls nothing of the planner's, which works backward.
import ./geometry { Edge, Flip, Rect }

// A stack of paper as it's held, with a dot on one square micron of it. Layer 0 is in front.
pub spec data Paper {
  width: Int,
  height: Int,
  layers: Int,
  x: Int,
  y: Int,
  layer: Int,
  is_on_front: Bool,
}

// Where a dot of a page's artwork is, once the page has been rotated and put in `box`. `across` and
// `up` count from the bottom left of the upright page.
pub spec fn artwork_dot(box: Rect, head: Edge, across: Int, up: Int) -> (Int, Int) {
  match head {
    :top => (box.x + across, box.y + up)
    :right => (box.x + up, box.y + box.height - 1 - across)
    :bottom => (box.x + box.width - 1 - across, box.y + box.height - 1 - up)
    :left => (box.x + box.width - 1 - up, box.y + across)
  }
}

pub spec fn Paper.has_dot(self) -> Bool {
  0 <= @x < @width and 0 <= @y < @height and 0 <= @layer < @layers
}

// Folds the half at `edge` behind the other half.
pub spec fn Paper.folded(self, edge: Edge) -> Paper {
  (width, height) = match edge {
    :left | :right => (@width / 2, @height)
    :top | :bottom => (@width, @height / 2)
  }

  stays = Paper { ..self, width, height, layers: 2 * @layers }
  moves = Paper { ..stays, layer: 2 * @layers - 1 - @layer, is_on_front: not @is_on_front }
  match edge {
    :left if @x < width => Paper { ..moves, x: width - 1 - @x }
    :left => Paper { ..stays, x: @x - width }
    :right if @x >= width => Paper { ..moves, x: @width - 1 - @x }
    :bottom if @y < height => Paper { ..moves, y: height - 1 - @y }
    :bottom => Paper { ..stays, y: @y - height }
    :top if @y >= height => Paper { ..moves, y: @height - 1 - @y }
    :right | :top => stays
  }
}

pub spec fn after_folds(paper: Paper, folds: [Edge]) -> Paper {
  if folds.size == 0 { paper } else { after_folds(paper.folded(folds[0]), folds[1..]) }
}

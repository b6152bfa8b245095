// Rectangles on paper. Every length is a whole number of microns, so that mirroring is exact. The
// origin is at the bottom left, x runs to the right, and y runs up.

// A kilometer. It only keeps the arithmetic far from overflow.
pub const max_length = 1_000_000_000

// A length that the user gave.
pub type Length = Int where 0 <= it <= max_length

// How lengths are read and written. Its `units` are microns.
pub type Millimeters = Decimal(3)

pub data Extent { width: Int, height: Int }
pub data Rect { x: Int, y: Int, width: Int, height: Int }

// The size of a sheet or a page, within the limit on lengths.
pub type BoundedExtent = Extent where 0 < it.width <= max_length and 0 < it.height <= max_length

// The two ways to turn paper over.
pub type Flip = sideways | end_over_end

// `degrees` is how far an upright page turns clockwise to bring its head to this edge.
pub table Edge | degrees: Int {
  top          | 0
  right        | 90
  bottom       | 180
  left         | 270
}

pub table Edge.clockwise(self) -> Edge {
  :top    => :right
  :right  => :bottom
  :bottom => :left
  :left   => :top
}

pub fn Edge.opposite(self) -> Edge { @clockwise().clockwise() }

// The flip that carries this edge to the opposite one.
pub table Edge.flip(self) -> Flip {
  :left or :right => :sideways
  :top or :bottom => :end_over_end
}

pub fn Edge.flipped(self, flip: Flip) -> Edge {
  if @flip() == flip { @opposite() } else { self }
}

// The room that this takes together with its mirror image.
pub fn Extent.doubled(self, flip: Flip) -> Extent {
  match flip {
    :sideways => Extent { ..self, width: @width * 2 }
    :end_over_end => Extent { ..self, height: @height * 2 }
  }
}

pub fn Rect.moved(self, right: Int, up: Int) -> Rect { Rect { ..self, x: @x + right, y: @y + up } }

// Where this rectangle is once the paper that it's on has been turned over.
pub fn Rect.flipped(self, flip: Flip, paper: Extent) -> Rect {
  match flip {
    :sideways => Rect { ..self, x: paper.width - @x - @width }
    :end_over_end => Rect { ..self, y: paper.height - @y - @height }
  }
}

// The size of upright paper once it's been rotated to bring its top to `head`.
pub fn Extent.rotated(self, head: Edge) -> Extent {
  match head {
    :top | :bottom => self
    :right | :left => Extent { width: @height, height: @width }
  }
}

// Where this rectangle is once the upright paper that it's on has been rotated in the same way.
pub fn Rect.rotated(self, head: Edge, paper: Extent) -> Rect {
  from_right = paper.width - @x - @width
  from_top = paper.height - @y - @height
  match head {
    :top => self
    :right => Rect { x: @y, y: from_right, width: @height, height: @width }
    :bottom => Rect { ..self, x: from_right, y: from_top }
    :left => Rect { x: from_top, y: @x, width: @height, height: @width }
  }
}

// This rectangle without a strip along one edge.
pub fn Rect.without_strip(self, edge: Edge, size: Int) -> Rect {
  match edge {
    :top => Rect { ..self, height: @height - size }
    :right => Rect { ..self, width: @width - size }
    :bottom => Rect { ..self, y: @y + size, height: @height - size }
    :left => Rect { ..self, x: @x + size, width: @width - size }
  }
}

// This rectangle with a strip added along one edge.
pub fn Rect.with_strip(self, edge: Edge, size: Int) -> Rect { @without_strip(edge, -size) }

// The smallest rectangle that covers both.
pub fn Rect.joined(self, other: Rect) -> Rect {
  x = min(@x, other.x)
  y = min(@y, other.y)
  right = max(@x + @width, other.x + other.width)
  top = max(@y + @height, other.y + other.height)
  Rect { x, y, width: right - x, height: top - y }
}

// How far it is from one edge of this rectangle out to the same edge of `outer`.
pub fn Rect.gap_to(self, outer: Rect, edge: Edge) -> Int {
  match edge {
    :top => outer.y + outer.height - @y - @height
    :right => outer.x + outer.width - @x - @width
    :bottom => @y - outer.y
    :left => @x - outer.x
  }
}

test "turning paper over mirrors what's on it" {
  paper = Extent { width: 100, height: 50 }
  box = Rect { x: 10, y: 5, width: 30, height: 20 }
  expect box.flipped(:sideways, paper) == Rect { ..box, x: 60 }
  expect box.flipped(:end_over_end, paper) == Rect { ..box, y: 25 }
  expect Edge.top.flipped(:sideways) == :top
  expect Edge.top.flipped(:end_over_end) == :bottom
}

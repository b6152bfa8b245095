// How signatures make up a book: which page is on which leaf, and how deeply that leaf is nested.

// It only keeps the arithmetic far from overflow.
pub const max_pages = 1_000_000_000

pub type PageCount = Int where 1 <= it <= max_pages

pub type Binding =
  | gathered  // stacked one after another, as in a sewn book
  | nested    // one inside another, as in a stapled booklet

// The fold at the spine joins a signature's leaves in pairs.
pub type LeafCount = Int where 2 <= it <= max_pages and it % 2 == 0
type SignatureCount = Int where 1 <= it <= max_pages

// Some signatures of one size, which is how many leaves each has.
pub data Run { size: LeafCount, count: SignatureCount }

// The signatures that hold `pages` with the fewest blanks, and then in the fewest signatures, from
// the largest to the smallest. Each size has to divide those before it, which is why it's best to
// take as many as possible of each in turn.
pub fn best_mix(pages: PageCount, sizes: [LeafCount]) -> List<Run> {
  var leaves = pages.ceil_div(2).round_up(sizes[sizes.size - 1])
  var runs = List<Run>()
  for size in sizes {
    if leaves >= size { runs.push(Run { size, count: leaves / size }) }
    leaves %= size
  }

  runs
}

pub data Book { binding: Binding, signatures: SignatureCount, leaves_per_signature: LeafCount }

// The smallest book of whole signatures that holds `pages`.
pub fn Book.new(binding: Binding, pages: PageCount, leaves_per_signature: LeafCount) -> Book {
  claim result.binding == binding and result.leaves_per_signature == leaves_per_signature

  // There's room for every page, and no signature is wholly blank.
  claim pages <= result.page_count() < pages + 2 * leaves_per_signature

  Book { binding, signatures: pages.ceil_div(2 * leaves_per_signature), leaves_per_signature }
}

pub fn Book.leaf_count(self) -> Int { @signatures * @leaves_per_signature }

// This includes the blanks.
pub fn Book.page_count(self) -> Int { 2 * @leaf_count() }

// Which leaf of the book a signature's layer becomes. All three count from 0, and signature 0 is
// the first or the outermost.
pub fn Book.leaf_at(self, signature: Int, layer: Int) -> Int {
  half = @leaves_per_signature / 2
  match @binding {
    :gathered => signature * @leaves_per_signature + layer
    :nested if layer < half => signature * half + layer
    :nested => @leaf_count() - signature * half - (@leaves_per_signature - layer)
  }
}

// How many thicknesses of paper are wrapped around this leaf at the spine.
pub fn Book.depth_at(self, signature: Int, layer: Int) -> Int {
  within_signature = min(layer, @leaves_per_signature - 1 - layer)
  match @binding {
    :gathered => within_signature
    :nested => signature * (@leaves_per_signature / 2) + within_signature
  }
}

// The depth of the innermost leaves.
pub fn Book.max_depth(self) -> Int { @depth_at(@signatures - 1, @leaves_per_signature / 2) }

pub spec fn Book.has_layer(self, signature: Int, layer: Int) -> Bool {
  0 <= signature < @signatures and 0 <= layer < @leaves_per_signature
}

// `max_depth` is the worst case, so it's enough to check creep there.
pub proof fn no_leaf_is_deeper(book: Book, signature: Int, layer: Int) {
  require book.has_layer(signature, layer)
  claim 0 <= book.depth_at(signature, layer) <= book.max_depth()
}

// Each layer is a leaf of the book, and no two are the same leaf. There are as many layers as
// leaves, so none is missing.
pub proof fn each_leaf_is_there_once(
  book: Book,
  signature: Int,
  layer: Int,
  other_signature: Int,
  other_layer: Int,
) {
  require book.has_layer(signature, layer), book.has_layer(other_signature, other_layer)
  claim 0 <= book.leaf_at(signature, layer) < book.signatures * book.leaves_per_signature
  claim if book.leaf_at(signature, layer) == book.leaf_at(other_signature, other_layer) {
    signature == other_signature and layer == other_layer
  }
}

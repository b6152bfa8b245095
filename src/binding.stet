// How signatures make up a book: which page is on which leaf, and how deeply that leaf is nested.

// It only keeps the arithmetic far from overflow.
pub const max_pages = 1_000_000_000

pub type PageCount = Int where 1 <= it <= max_pages

pub type Binding =
  | gathered  // stacked one after another, as in a sewn book
  | nested    // one inside another, as in a stapled booklet

// The fold at the spine joins a signature's leaves in pairs.
pub type LeafCount = Int where 2 <= it <= max_pages and it % 2 == 0
type SignatureCount = Int where 1 <= it <= max_pages

// Some signatures of one size, which is how many leaves each has.
pub data Run { size: LeafCount, count: SignatureCount }

// The signatures that hold `pages` with the fewest blanks, and then in the fewest signatures, from
// the largest to the smallest. Each size has to divide those before it, which is why it's best to
// take as many as possible of each in turn.
pub fn best_mix(pages: PageCount, sizes: [LeafCount]) -> List<Run> {
  var leaves = pages.ceil_div(2).round_up(sizes[sizes.size - 1])
  var runs = List<Run>()
  for size in sizes {
    if leaves >= size { runs.push(Run { size, count: leaves / size }) }
    leaves %= size
  }

  runs
}

// Short signatures are too weak for the ends of a gathered book, so the second largest goes last.
// `runs` go from the largest size to the smallest.
fn with_strong_ends(take runs: List<Run>) -> List<Run> {
  at = if runs[0].count > 1 { 0 } else { 1 }
  if at >= runs.size - 1 { return runs }
  Run { size, count } = runs[at]
  if count == 1 { _ = runs.remove(at) } else { runs[at] = Run { size, count: count - 1 } }
  runs + [Run { size, count: 1 }]
}

// `runs` go from the first or outermost signature to the last, and neighbors differ in size. A long
// book has no more of them than a short one.
pub type Book { pub readonly binding: Binding, pub readonly runs: List<Run> }

// `leaves_before` is how many leaves the signatures with lower numbers have.
data Signature { size: LeafCount, leaves_before: Int }

// The smallest book of whole signatures that holds `pages`. `sizes` are as for `best_mix`.
pub fn Book.new(binding: Binding, pages: PageCount, sizes: [LeafCount]) -> Book {
  claim result.binding == binding

  // There's room for every page, and there are fewer blanks than the smallest signature has pages.
  claim pages <= result.page_count() < pages + 2 * sizes[sizes.size - 1]

  mix = best_mix(pages, sizes)
  runs = match binding {
    :gathered => with_strong_ends(mix)
    :nested => mix.reversed()
  }

  Book { binding, runs }
}

pub fn Book.signature_count(self) -> Int { @runs.sum(run => run.count) }

pub fn Book.uses(self, size: Int) -> Bool { @runs.any(run => run.size == size) }

pub fn Book.leaf_count(self) -> Int { @runs.sum(run => run.size * run.count) }

// This includes the blanks.
pub fn Book.page_count(self) -> Int { 2 * @leaf_count() }

// Signature 0 is the first or the outermost.
fn Book.find(self, signature: Int) -> Signature {
  var to_skip = signature, leaves = 0
  for run in @runs {
    if to_skip < run.count {
      return Signature { size: run.size, leaves_before: leaves + to_skip * run.size }
    }

    to_skip -= run.count
    leaves += run.size * run.count
  }

  panic("the book has no signature {signature}")
}

// The numbers of the first and last signature in each run of this size, counting from 1.
pub fn Book.ranges_of(self, size: Int) -> List<(Int, Int)> {
  var ranges = List<(Int, Int)>(), before = 0
  for run in @runs {
    if run.size == size { ranges.push((before + 1, before + run.count)) }
    before += run.count
  }

  ranges
}

pub fn Book.size_of(self, signature: Int) -> LeafCount { @find(signature).size }

// Which leaf of the book a signature's layer becomes. All three count from 0.
pub fn Book.leaf_at(self, signature: Int, layer: Int) -> Int {
  Signature { size, leaves_before } = @find(signature)
  match @binding {
    :gathered => leaves_before + layer
    :nested if layer < size / 2 => leaves_before / 2 + layer
    :nested => @leaf_count() - leaves_before / 2 - (size - layer)
  }
}

// How many thicknesses of paper are wrapped around this leaf at the spine.
pub fn Book.depth_at(self, signature: Int, layer: Int) -> Int {
  Signature { size, leaves_before } = @find(signature)
  within_signature = min(layer, size - 1 - layer)
  match @binding {
    :gathered => within_signature
    :nested => leaves_before / 2 + within_signature
  }
}

// The depth of the innermost leaves. A gathered book begins with its largest signature.
pub fn Book.max_depth(self) -> Int {
  deepest = if @binding == :gathered { 0 } else { @signature_count() - 1 }
  @depth_at(deepest, @size_of(deepest) / 2)
}

pub spec fn Book.has_layer(self, signature: Int, layer: Int) -> Bool {
  0 <= signature < @signature_count() and 0 <= layer < @size_of(signature)
}

// `max_depth` is the worst case, so it's enough to check creep there.
pub proof fn no_leaf_is_deeper(book: Book, signature: Int, layer: Int) {
  require book.has_layer(signature, layer)
  claim 0 <= book.depth_at(signature, layer) <= book.max_depth()
}

// Each layer is a leaf of the book, and no two are the same leaf. There are as many layers as
// leaves, so none is missing.
pub proof fn each_leaf_is_there_once(
  book: Book,
  signature: Int,
  layer: Int,
  other_signature: Int,
  other_layer: Int,
) {
  require book.has_layer(signature, layer), book.has_layer(other_signature, other_layer)
  claim 0 <= book.leaf_at(signature, layer) < book.leaf_count()
  claim if book.leaf_at(signature, layer) == book.leaf_at(other_signature, other_layer) {
    signature == other_signature and layer == other_layer
  }
}

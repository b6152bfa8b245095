// How signatures make up a book: which page is on which leaf, and how deeply that leaf is nested.
part binding_proofs

// It only keeps the arithmetic far from overflow.
pub const max_pages = 1_000_000_000

// Blanks can take a book past `max_pages`.
const max_leaves = 2 * max_pages

pub type PageCount = Int where 1 <= it <= max_pages

pub type Binding =
  | gathered  // stacked one after another, as in a sewn book
  | nested    // one inside another, as in a stapled booklet

// The fold at the spine joins a signature's leaves in pairs.
pub type LeafCount = Int where 2 <= it <= max_pages and it % 2 == 0
type SignatureCount = Int where 1 <= it <= max_pages

// Some signatures of one size, which is how many leaves each has.
pub data Run { size: LeafCount, count: SignatureCount }

pub spec fn signatures_in(runs: [Run]) -> Int { runs.sum(run => run.count) }

pub spec fn leaves_in(runs: [Run]) -> Int { runs.sum(run => run.size * run.count) }

// There's at least one size, and each divides those before it.
pub spec fn are_sizes(sizes: [LeafCount]) -> Bool {
  sizes.size >= 1 and every a in 0..sizes.size, b in a..sizes.size { sizes[a] % sizes[b] == 0 }
}

// The signatures that hold `pages` with the fewest blanks, and then in the fewest signatures, from
// the largest to the smallest. Since each size divides those before it, it's best to take as many
// as possible of each in turn.
pub fn best_mix(pages: PageCount, sizes: [LeafCount]) -> List<Run> {
  proved require are_sizes(sizes)
  claim never panics
  claim leaves_in(result) % sizes[sizes.size - 1] == 0
  claim pages <= 2 * leaves_in(result) < pages + 2 * sizes[sizes.size - 1]
  claim signatures_in(result) == greedy_count(leaves_in(result), sizes)
  claim every run in result { sizes.has(run.size) and run.size <= result[0].size }

  total = pages.ceil_div(2).round_up(sizes[sizes.size - 1])
  var runs = List<Run>(), leaves = total
  for at, size in sizes {
    invariant leaves >= 0 and leaves <= total and leaves_in(runs) + leaves == total
    invariant leaves % sizes[sizes.size - 1] == 0 and (at == 0 or leaves < sizes[at - 1])
    invariant signatures_in(runs) + greedy_count(leaves, sizes[at..]) == greedy_count(total, sizes)
    invariant every run in runs { sizes.has(run.size) and run.size <= runs[0].size }
    invariant runs.size <= at and (runs.size == 0 or sizes[at - 1] <= runs[0].size)

    proof remainder_is_multiple(leaves, size, sizes[sizes.size - 1])
    if leaves >= size { runs.push(Run { size, count: leaves / size }) }
    leaves %= size
  }

  runs
}

// Short signatures are too weak for the ends of a gathered book, so the second largest goes last.
// `runs` go from the largest size to the smallest.
fn with_strong_ends(take runs: List<Run>) -> List<Run> {
  spec before = old runs
  proved require runs.size >= 1 and leaves_in(runs) <= max_leaves
  claim never panics
  claim leaves_in(result) == leaves_in(before) and signatures_in(result) == signatures_in(before)
  claim result.size >= 1 and result[0].size == before[0].size
  claim every run in result {
    any other in before { other.size == run.size }
  }

  at = if runs[0].count > 1 { 0 } else { 1 }
  if at >= runs.size - 1 { return runs }
  Run { size, count } = runs[at]
  if count == 1 { _ = runs.remove(at) } else { runs[at] = Run { size, count: count - 1 } }
  runs + [Run { size, count: 1 }]
}

// `runs` go from the first or outermost signature to the last, and neighbors differ in size. A
// thick book has no more of them than a thin one.
pub type Book { pub readonly binding: Binding, pub readonly runs: List<Run> }
  claim @runs.size >= 1 and signatures_in(@runs) <= leaves_in(@runs) <= max_leaves
  claim @binding == :nested or every run in @runs { run.size <= @runs[0].size }

// `leaves_before` is how many leaves the signatures with lower numbers have.
data Signature { size: LeafCount, leaves_before: Int }

// The smallest book of whole signatures that holds `pages`. `sizes` are as for `best_mix`.
pub fn Book.new(binding: Binding, pages: PageCount, sizes: [LeafCount]) -> Book {
  proved require are_sizes(sizes)
  claim never panics
  claim result.binding == binding
  claim every run in result.runs { sizes.has(run.size) }

  // There's room for every page, and there are fewer blanks than the smallest signature has pages.
  claim pages <= 2 * leaves_in(result.runs) < pages + 2 * sizes[sizes.size - 1]

  // `greedy_is_fewest` shows that these are the fewest leaves and signatures.
  claim leaves_in(result.runs) % sizes[sizes.size - 1] == 0
  claim signatures_in(result.runs) == greedy_count(leaves_in(result.runs), sizes)

  mix = best_mix(pages, sizes)
  runs = match binding {
    :gathered => with_strong_ends(mix)
    :nested => mix.reversed()
  }

  proof totals_are_in_range(runs)
  Book { binding, runs }
}

pub fn Book.signature_count(self) -> Int {
  claim result == signatures_in(@runs) and 1 <= result <= max_leaves

  @runs.sum(run => run.count)
}

pub fn Book.uses(self, size: Int) -> Bool { @runs.any(run => run.size == size) }

pub fn Book.leaf_count(self) -> Int {
  claim never panics
  claim terminates
  claim result == leaves_in(@runs)

  @runs.sum(run => run.size * run.count)
}

// This includes the blanks.
pub fn Book.page_count(self) -> Int { 2 * @leaf_count() }

// The size of a signature, counting from 0 through the runs.
pub spec fn size_in(runs: [Run], signature: Int) -> Int {
  claim 0 <= result <= max_pages and result % 2 == 0

  first = runs.first() else return 0
  if signature < first.count { first.size } else { size_in(runs[1..], signature - first.count) }
}

// How many leaves the first `signatures` have, added up one by one.
pub spec fn leaves_in_first(runs: [Run], signatures: Int) -> Int {
  claim result >= 0 and result % 2 == 0

  if signatures <= 0 { return 0 }
  leaves_in_first(runs, signatures - 1) + size_in(runs, signatures - 1)
}

// Signature 0 is the first or the outermost.
fn Book.find(self, signature: Int) -> Signature {
  proved require 0 <= signature < signatures_in(@runs)
  claim never panics
  claim result.size == size_in(@runs, signature)
  claim result.leaves_before == leaves_in_first(@runs, signature)
  claim result.leaves_before + result.size <= leaves_in(@runs)
  claim any run in @runs { run.size == result.size }

  proof skipping_runs_adds_up(@runs, signature)
  var to_skip = signature, leaves = 0
  for at, run in @runs {
    invariant 0 <= to_skip < signatures_in(@runs[at..])
    invariant 0 <= leaves and leaves + leaves_in(@runs[at..]) == leaves_in(@runs)
    invariant size_in(@runs[at..], to_skip) == size_in(@runs, signature)
    invariant leaves + by_runs(@runs[at..], to_skip) == by_runs(@runs, signature)

    proof totals_are_in_range(@runs[at + 1..])
    if to_skip < run.count {
      return Signature { size: run.size, leaves_before: leaves + to_skip * run.size }
    }

    to_skip -= run.count
    leaves += run.size * run.count
  }

  panic("the book has no signature {signature}")
}

// How many signatures come before the first one of this size.
pub spec fn first_with(runs: [Run], size: Int) -> Int {
  claim result >= 0

  first = runs.first() else return 0
  if first.size == size { 0 } else { first.count + first_with(runs[1..], size) }
}

// The first or outermost signature of a size that the book uses, counting from 0.
pub fn Book.first_of_size(self, size: Int) -> Int {
  claim result == first_with(@runs, size)

  var before = 0
  for at, run in @runs {
    invariant before + first_with(@runs[at..], size) == first_with(@runs, size)

    if run.size == size { break }
    before += run.count
  }

  before
}

// The numbers of the first and last signature in each run of this size, counting from 1.
pub fn Book.ranges_of(self, size: Int) -> List<(Int, Int)> {
  claim if @uses(size) {
    result.size > 0 and result[0].0 == first_with(@runs, size) + 1
  }

  var ranges = List<(Int, Int)>(), before = 0
  for at, run in @runs {
    invariant if ranges.size == 0 {
      before + first_with(@runs[at..], size) == first_with(@runs, size)
        and every earlier in @runs[..at] { earlier.size != size }
    } else {
      ranges[0].0 == first_with(@runs, size) + 1
    }

    if run.size == size { ranges.push((before + 1, before + run.count)) }
    before += run.count
  }

  ranges
}

pub fn Book.size_of(self, signature: Int) -> LeafCount {
  proved require 0 <= signature < signatures_in(@runs)

  @find(signature).size
}

// Which leaf of the book a signature's layer becomes. All three count from 0.
pub fn Book.leaf_at(self, signature: Int, layer: Int) -> Int {
  proved require @has_layer(signature, layer)

  Signature { size, leaves_before } = @find(signature)
  match @binding {
    :gathered => leaves_before + layer
    :nested if layer < size / 2 => leaves_before / 2 + layer
    :nested => @leaf_count() - leaves_before / 2 - (size - layer)
  }
}

// How many thicknesses of paper are wrapped around this leaf at the spine.
pub fn Book.depth_at(self, signature: Int, layer: Int) -> Int {
  proved require @has_layer(signature, layer)

  Signature { size, leaves_before } = @find(signature)
  within_signature = min(layer, size - 1 - layer)
  match @binding {
    :gathered => within_signature
    :nested => leaves_before / 2 + within_signature
  }
}

// The depth of the innermost leaves. A gathered book begins with its largest signature.
pub fn Book.max_depth(self) -> Int {
  deepest = if @binding == :gathered { 0 } else { @signature_count() - 1 }
  @depth_at(deepest, @size_of(deepest) / 2)
}

pub spec fn Book.has_layer(self, signature: Int, layer: Int) -> Bool {
  0 <= signature < signatures_in(@runs) and 0 <= layer < size_in(@runs, signature)
}

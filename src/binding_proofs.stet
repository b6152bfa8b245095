// Why a book's mix of sizes is the best one, and why its leaves are each there once.
part of binding

// How many signatures it takes to make `leaves`, with as many as possible of each size in turn.
pub spec fn greedy_count(leaves: Int, sizes: [LeafCount]) -> Int {
  largest = sizes.first() else return 0
  leaves / largest + greedy_count(leaves % largest, sizes[1..])
}

proof fn remainder_is_multiple(leaves: Int, size: Int, unit: Int) {
  require leaves >= 0, size > 0, unit > 0, leaves % unit == 0, size % unit == 0
  claim leaves % size % unit == 0
}

proof fn adding_multiple(leaves: Int, more: Int, size: Int) {
  require leaves >= 0, more >= 0, size > 0, more % size == 0
  claim (leaves + more) / size == leaves / size + more / size
  claim (leaves + more) % size == leaves % size
}

// The leaves of one more signature never cost more than one more signature.
proof fn one_more_signature(leaves: Int, size: LeafCount, sizes: [LeafCount]) {
  require leaves >= 0, are_sizes(sizes), sizes.has(size)
  claim greedy_count(leaves + size, sizes) <= greedy_count(leaves, sizes) + 1

  largest = sizes[0]
  rest = leaves % largest
  if size != largest {
    one_more_signature(rest, size, sizes[1..])
    adding_multiple(rest + size, leaves - rest, largest)
    if rest + size >= largest {
      // The short signatures now fill a large one, which stands for at least one of them.
      adding_multiple(rest + size - largest, largest, sizes[1])
      adding_multiple(rest + size - largest, largest, largest)
    }
  }
}

// `mix` has the size of each signature in some other book.
pub proof fn greedy_is_fewest(mix: [LeafCount], sizes: [LeafCount]) {
  require are_sizes(sizes), every size in mix { sizes.has(size) }
  claim mix.sum() >= 0 and mix.sum() % sizes[sizes.size - 1] == 0
  claim greedy_count(mix.sum(), sizes) <= mix.size

  if mix.size == 0 {
    none_for_nothing(sizes)
  } else {
    greedy_is_fewest(mix[1..], sizes)
    one_more_signature(mix[1..].sum(), mix[0], sizes)
  }
}

proof fn none_for_nothing(sizes: [LeafCount]) { claim greedy_count(0, sizes) == 0 }

proof fn totals_are_in_range(runs: [Run]) {
  claim runs.size <= signatures_in(runs) <= leaves_in(runs)

  if runs.size > 0 { totals_are_in_range(runs[1..]) }
}

// `leaves_in_first`, worked out a whole run at a time.
spec fn by_runs(runs: [Run], signatures: Int) -> Int {
  first = runs.first() else return 0
  if signatures < first.count { return signatures * first.size }
  first.size * first.count + by_runs(runs[1..], signatures - first.count)
}

proof fn by_runs_steps(runs: [Run], signature: Int) {
  require signature >= 0
  claim by_runs(runs, signature + 1) == by_runs(runs, signature) + size_in(runs, signature)

  if runs.size > 0 and signature >= runs[0].count {
    by_runs_steps(runs[1..], signature - runs[0].count)
  }
}

proof fn skipping_runs_adds_up(runs: [Run], signatures: Int) {
  require signatures >= 0
  claim by_runs(runs, signatures) == leaves_in_first(runs, signatures)

  if signatures > 0 {
    skipping_runs_adds_up(runs, signatures - 1)
    by_runs_steps(runs, signatures - 1)
  }
}

proof fn by_all_runs(runs: [Run]) {
  claim by_runs(runs, signatures_in(runs)) == leaves_in(runs)

  if runs.size > 0 { by_all_runs(runs[1..]) }
}

// A book's leaves are those of its signatures.
pub proof fn signatures_add_up(book: Book) {
  claim leaves_in_first(book.runs, book.signature_count()) == book.leaf_count()

  by_all_runs(book.runs)
  skipping_runs_adds_up(book.runs, book.signature_count())
}

// A size counts as used just if one of the book's signatures has it.
pub proof fn uses_only_its_own_sizes(book: Book, size: Int) {
  claim book.uses(size)
    == any signature in 0..book.signature_count() { book.size_of(signature) == size }

  if book.runs.find_where(run => run.size == size) is some(at) {
    run_has_a_signature(book.runs, at)
    prove book.size_of(signatures_in(book.runs[..at])) == size
  }
}

proof fn run_has_a_signature(runs: [Run], at: Int) {
  require 0 <= at < runs.size

  spec first = signatures_in(runs[..at])
  claim 0 <= first < signatures_in(runs) and size_in(runs, first) == runs[at].size

  if at > 0 { run_has_a_signature(runs[1..], at - 1) }
}

// A size that's used has a first signature, and no other comes before it.
pub proof fn first_with_is_first(runs: [Run], size: Int, signature: Int) {
  require any run in runs { run.size == size }

  spec first = first_with(runs, size)
  claim first < signatures_in(runs) and size_in(runs, first) == size
  claim if 0 <= signature < first { size_in(runs, signature) != size }

  if runs[0].size != size {
    first_with_is_first(runs[1..], size, signature - runs[0].count)
  }
}

pub proof fn later_signatures_start_later(runs: [Run], a: Int, b: Int) {
  require 0 <= a
  claim if a < b {
    leaves_in_first(runs, a) + size_in(runs, a) <= leaves_in_first(runs, b)
  }
}

// `max_depth` is the worst case, so it's enough to check creep there.
pub proof fn no_leaf_is_deeper(book: Book, signature: Int, layer: Int) {
  require book.has_layer(signature, layer)
  claim 0 <= book.depth_at(signature, layer) <= book.max_depth()

  later_signatures_start_later(book.runs, signature, book.signature_count() - 1)
}

// Each layer is a leaf of the book, and no two are the same leaf. There are as many layers as
// leaves, so none is missing.
pub proof fn each_leaf_is_there_once(
  book: Book,
  signature: Int,
  layer: Int,
  other_signature: Int,
  other_layer: Int,
) {
  require book.has_layer(signature, layer), book.has_layer(other_signature, other_layer)
  claim 0 <= book.leaf_at(signature, layer) < book.leaf_count()
  claim if book.leaf_at(signature, layer) == book.leaf_at(other_signature, other_layer) {
    signature == other_signature and layer == other_layer
  }

  later_signatures_start_later(book.runs, signature, other_signature)
  later_signatures_start_later(book.runs, other_signature, signature)
}

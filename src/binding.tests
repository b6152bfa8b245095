// What `measure` gives for each layer of each signature.
fn Book.each_layer(self, measure: fn(Int, Int) -> Int) -> List<List<Int>> {
  List.filled_by(
    @signature_count(),
    signature => List.filled_by(@size_of(signature), layer => measure(signature, layer)),
  )
}

test "blanks fill the last signature" {
  expect Book(:gathered, 1, [8]).page_count() == 16
  expect Book(:gathered, 16, [8]).page_count() == 16
  expect Book(:gathered, 17, [8]).page_count() == 32
}

test "gathered signatures follow each other, and depth starts again in each" {
  book = Book(:gathered, 16, [4])
  expect book.each_layer((at, layer) => book.leaf_at(at, layer)) == [[0, 1, 2, 3], [4, 5, 6, 7]]
  expect book.each_layer((at, layer) => book.depth_at(at, layer)) == [[0, 1, 1, 0], [0, 1, 1, 0]]
  expect book.max_depth() == 1
}

test "nested signatures wrap each other, and depth runs through the book" {
  book = Book(:nested, 16, [4])
  expect book.each_layer((at, layer) => book.leaf_at(at, layer)) == [[0, 1, 6, 7], [2, 3, 4, 5]]
  expect book.each_layer((at, layer) => book.depth_at(at, layer)) == [[0, 1, 1, 0], [2, 3, 3, 2]]
  expect book.max_depth() == 3
}

test "short signatures take the place of blanks" {
  expect best_mix(36, [8, 4, 2]) == [Run { size: 8, count: 2 }, Run { size: 2, count: 1 }]
  expect best_mix(26, [8, 2]) == [Run { size: 8, count: 1 }, Run { size: 2, count: 3 }]
}

test "a size is left out if it saves nothing, even the full one" {
  expect best_mix(29, [8, 4, 2]) == [Run { size: 8, count: 2 }]
  expect best_mix(7, [16, 4, 2]) == [Run { size: 4, count: 1 }]
}

// The fewest leaves that hold `pages`, and the fewest signatures that make those. It tries every
// mix, by adding one signature at a time.
fn best_by_search(pages: Int, sizes: [LeafCount]) -> (Int, Int) {
  var fewest = Map.of_pairs([(0, 0)]), leaves = 0
  loop {
    if fewest.get(leaves) is some(signatures) {
      if 2 * leaves >= pages { return (leaves, signatures) }
      for size in sizes {
        edit known = fewest.get_or_insert(leaves + size, signatures + 1)
        known = min(known, signatures + 1)
      }
    }

    leaves += 1
  }
}

// Each choice of sizes with up to five folds.
fn each_offer() -> List<LeafCount> {
  all: List<LeafCount> = [32, 16, 8, 4, 2]
  chosen = each(1..32)
  all.filter(size => (2 * chosen) & size != 0)
}

test "no other mix has fewer blanks, or as few in fewer signatures" {
  sizes = each_offer()
  for pages in 1..=200 {
    runs = best_mix(pages, sizes)
    expect runs.all(run => sizes.has(run.size))
    expect (runs.sum(run => run.size * run.count), runs.sum(run => run.count))
      == best_by_search(pages, sizes)
  }
}

// How many pages each signature has.
fn Book.page_counts(self) -> List<Int> {
  List.filled_by(@signature_count(), signature => 2 * @size_of(signature))
}

test "short signatures go outside a nested book, and inside a gathered one" {
  expect Book(:nested, 44, [8, 4, 2]).page_counts() == [4, 8, 16, 16]
  expect Book(:gathered, 44, [8, 4, 2]).page_counts() == [16, 8, 4, 16]
  expect Book(:gathered, 28, [8, 4, 2]).page_counts() == [16, 4, 8]
  expect Book(:gathered, 52, [16, 4, 2]).page_counts() == [32, 8, 4, 8]
}

test "a size's first signature is found, even if it's used again later" {
  book = Book(:gathered, 60, [8, 4, 2])
  expect book.page_counts() == [16, 16, 8, 4, 16]
  expect [8, 4, 2].map(size => book.first_of_size(size)) == [0, 2, 3]
}

test "any mix is put in order, in as few runs as can be" {
  sizes = each_offer()
  for pages in 1..=200 {
    falling = best_mix(pages, sizes).flat_map(run => List.filled(run.count, 2 * run.size))
    expect Book(:nested, pages, sizes).page_counts() == falling.reversed()
    gathered = Book(:gathered, pages, sizes)
    expect gathered.page_counts()
      == if falling.size == 1 { falling } else { falling[..1] + falling[2..] + falling[1..2] }
    expect gathered.runs.chunks_by(run => run.size).size == gathered.runs.size
  }
}

test "leaves and depth run on through signatures of different sizes" {
  nested = Book(:nested, 12, [4, 2])
  expect nested.each_layer((at, layer) => nested.leaf_at(at, layer)) == [[0, 5], [1, 2, 3, 4]]
  expect nested.each_layer((at, layer) => nested.depth_at(at, layer)) == [[0, 0], [1, 2, 2, 1]]
  expect nested.max_depth() == 2

  gathered = Book(:gathered, 12, [4, 2])
  expect gathered.each_layer((at, layer) => gathered.leaf_at(at, layer)) == [[0, 1, 2, 3], [4, 5]]
  expect gathered.each_layer((at, layer) => gathered.depth_at(at, layer)) == [[0, 1, 1, 0], [0, 0]]
  expect gathered.max_depth() == 1
}

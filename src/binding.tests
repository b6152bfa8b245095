// What `measure` gives for each layer of each signature.
fn Book.each_layer(self, measure: fn(Int, Int) -> Int) -> List<List<Int>> {
  List.filled_by(
    @signatures,
    signature => List.filled_by(@leaves_per_signature, layer => measure(signature, layer)),
  )
}

test "blanks fill the last signature" {
  expect Book(:gathered, 1, 8).page_count() == 16
  expect Book(:gathered, 16, 8).page_count() == 16
  expect Book(:gathered, 17, 8).page_count() == 32
}

test "gathered signatures follow each other, and depth starts again in each" {
  book = Book(:gathered, 16, 4)
  expect book.each_layer((at, layer) => book.leaf_at(at, layer)) == [[0, 1, 2, 3], [4, 5, 6, 7]]
  expect book.each_layer((at, layer) => book.depth_at(at, layer)) == [[0, 1, 1, 0], [0, 1, 1, 0]]
  expect book.max_depth() == 1
}

test "nested signatures wrap each other, and depth runs through the book" {
  book = Book(:nested, 16, 4)
  expect book.each_layer((at, layer) => book.leaf_at(at, layer)) == [[0, 1, 6, 7], [2, 3, 4, 5]]
  expect book.each_layer((at, layer) => book.depth_at(at, layer)) == [[0, 1, 1, 0], [2, 3, 3, 2]]
  expect book.max_depth() == 3
}

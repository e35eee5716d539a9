import ./forecast { Width }

// With 64,000 keys, each bit per key is 1,000 words.
fn shapes_for(bits_per_key: Int, widths: [Width]) -> List<Shape> {
  shapes(bits_per_key * 1000, Workload(widths, 64_000))
}

test "queries of single keys get an ordinary Bloom filter" {
  expect shapes_for(10, [1, 1]) == [Shape { shift: 0, word_count: 10_000, hash_count: 7 }]
}

test "wide queries get scales near their own width" {
  shift = each(12, 30, 62)
  chosen = shapes_for(20, [1 << shift])
  expect chosen.size >= 2 and chosen.all(shape => shift - 8 <= shape.shift <= shift)
}

test "the commoner kind of query gets more of the bits" {
  few = shapes_for(20, [1, 1 << 30, 1 << 30, 1 << 30, 1 << 30])
  many = shapes_for(20, [1, 1, 1, 1, 1 << 30])
  expect few.last()?.shift == 0 and many.last()?.shift == 0
  expect few[few.size - 1].word_count + 2000 < many[many.size - 1].word_count
}

test "spare bits go to finer scales" {
  expect shapes_for(12, [1000]).last()?.shift != 0
  expect shapes_for(32, [1000]).last()?.shift == 0
}

test "every word is given to some scale" (words: WordCount, a: Width, b: Width, keys: Width) {
  chosen = shapes(words, Workload([a, b], keys))
  expect chosen.sum(shape => shape.word_count) == words
  expect every at in 1..chosen.size { chosen[at - 1].shift > chosen[at].shift }
}

test "spare bits fill a long step between scales, and scarce ones don't" {
  widths: List<Width> = [1, 86_400_000]
  expect shapes_for(32, widths).map(shape => shape.shift) == [24, 22, 20, 0]

  // Here a bridge would cost a little more than the 0.05% of false hits that it's allowed.
  expect shapes_for(64, widths).map(shape => shape.shift) == [25, 22, 19, 14, 0]
  expect shapes_for(128, widths).map(shape => shape.shift) == [25, 21, 14, 7, 0]
}

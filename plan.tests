// Checks how the planner divides the bits. tests/capacity.tests has its choice of the number of
// keys.
import ./forecast { Width }
import ./rangefilter { Filter, with_shapes }
import ./tests/false_hits { Placement, in_gaps }
import ./tests/fixtures { planned_for }
import ./tests/streams

// With 64,000 keys, each bit per key is 1,000 words.
fn shapes_for(bits_per_key: Int, widths: [Width]) -> List<Shape> {
  shapes(bits_per_key * 1000, Workload(widths, 64_000))
}

test "queries of single keys get an ordinary Bloom filter" {
  expect shapes_for(10, [1, 1]) == [Shape { shift: 0, word_count: 10_000, hash_count: 7 }]
}

test "wide queries get scales near their own width" {
  shift = each(12, 30, 62)
  chosen = shapes_for(20, [1 << shift])
  expect chosen.size >= 2 and chosen.all(shape => shift - 8 <= shape.shift <= shift)
}

test "the commoner kind of query gets more of the bits" {
  few = shapes_for(20, [1, 1 << 30, 1 << 30, 1 << 30, 1 << 30])
  many = shapes_for(20, [1, 1, 1, 1, 1 << 30])
  expect few.last()?.shift == 0 and many.last()?.shift == 0
  expect few[few.size - 1].word_count + 2000 < many[many.size - 1].word_count
}

test "spare bits go to finer scales" {
  expect shapes_for(12, [1000]).last()?.shift != 0
  expect shapes_for(32, [1000]).last()?.shift == 0
}

test "every word is given to some scale" (words: WordCount, a: Width, b: Width, keys: Width) {
  chosen = shapes(words, Workload([a, b], keys))
  expect chosen.sum(shape => shape.word_count) == words
  expect every at in 1..chosen.size { chosen[at - 1].shift > chosen[at].shift }
}

test "spare bits fill a long step between scales, and scarce ones don't" {
  widths: List<Width> = [1, 86_400_000]
  expect shapes_for(32, widths).map(shape => shape.shift) == [24, 22, 20, 0]

  // Here a bridge would cost a little more than the 0.05% of false hits that it's allowed.
  expect shapes_for(64, widths).map(shape => shape.shift) == [25, 22, 19, 14, 0]
  expect shapes_for(128, widths).map(shape => shape.shift) == [25, 21, 14, 7, 0]
}

// The obvious rival to a plan gives the same bits to each scale that's no wider than the queries.
fn evenly_divided(keys: [Int], bits_per_key: Int, width: Int) -> Filter {
  count = width.bit_width()
  word_count = bits_per_key * keys.size / scale.word_bits / count
  hash_count = Workload([width], keys.size).hash_count(word_count)
  var filter = with_shapes(List.filled_by(count, at => Shape {
    shift: count - 1 - at,
    word_count,
    hash_count,
  }))

  filter.add_all(keys)
  filter
}

test "a plan has under half the false hits of an even division" {
  singles = List.filled_by(2000, n => 1000 * n + n * n % 500)
  runs = streams.calendar(50_000)

  // With 24 bits, both have too few false hits to compare, except right beside a key.
  (keys, bits_per_key, placement) = each(
    (singles, 12, Placement.anywhere),
    (singles, 24, Placement.right_after),
    (runs, 16, Placement.anywhere),
    (runs, 24, Placement.right_before),
  )

  ranges = in_gaps(keys, 60, placement)
  planned = false_hits.percent(planned_for(keys, bits_per_key, [60]), ranges)
  expect planned < false_hits.percent(evenly_divided(keys, bits_per_key, 60), ranges) / 2.0
}

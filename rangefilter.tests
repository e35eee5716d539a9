// Checks queries, mostly on scales made by hand, and compares them with plain versions.
// Other tests at this level import its `pub` helpers.
import ./tests/fixtures { filter_a, with_unknown_bounds }

const lowest = Int.min_value()
const highest = Int.max_value()

// Returns an empty filter with exactly these scales, whatever the planner would choose.
pub fn with_shapes(shapes: [Shape]) -> Filter {
  require shapes.size >= 1, every at in 1..shapes.size { shapes[at - 1].shift > shapes[at].shift }

  Filter.of_shapes(shapes, shapes.sum(shape => shape.word_count) * word_bits, expected_keys: 1)
}

// Its scales are so large that a few keys leave no false hits. It doesn't know its lowest and
// highest key, so a query walks the whole of its range.
fn roomy_filter(shifts: [scale.Shift], keys: [Int]) -> Filter {
  var filter = with_shapes(shifts.map(shift => Shape { shift, word_count: 256, hash_count: 4 }))
  for key in keys { filter.add(key) }
  with_unknown_bounds(filter)
}

// Its scales are so small that false hits are common. Bit n of `shifts` asks for a shift of n.
pub fn cramped_filter(shifts: u8, keys: [Int]) -> Filter {
  var shapes = List<Shape>()
  for shift in reverse 0..8 {
    if (shifts >> shift) & 1 == 1 or shifts == 0 {
      shapes.push(Shape { shift, word_count: 1, hash_count: 1 + shift % 3 })
    }
  }

  var filter = with_shapes(shapes)
  for key in keys { filter.add(key) }
  filter
}

test "a range is empty unless it holds a key, and both ends count" {
  filter = roomy_filter([6, 3, 0], [-70, 100])
  expect filter.query(-69, 99) == :empty
  expect filter.query(-70, 99) == :possibly_occupied(:matched(-70))
  expect filter.query(-69, 100) == :possibly_occupied(:matched(100))
  expect filter.query(100, 100) == :possibly_occupied(:matched(100))
  expect filter.query(101, 101) == :empty
}

test "a hit is checked at finer scales, and a miss skips its whole block" {
  filter = roomy_filter([4, 2, 0], [21])

  // 0..15 misses, 16..31 hits, 16..19 misses, 20..23 hits and 20 misses.
  expect filter.search(0, 20) == Search { answer: :empty, probes: 5 }

  // 16..31 and 20..23 hit, and then 22, 23, 24..27, 28..31 and 32..47 miss.
  expect filter.search(22, 47) == Search { answer: :empty, probes: 7 }
}

test "keys that share a block of the finest scale can't be told apart" {
  filter = roomy_filter([4], [21])
  expect filter.query(22, 40) == :possibly_occupied(:matched(22))
  expect filter.query(32, 40) == :empty
}

test "a query that runs out of probes says so, and how far it got" {
  filter = roomy_filter([4, 2, 0], [21])
  expect filter.query(0, 20, max_probes: 5) == :empty
  expect filter.query(0, 20, max_probes: 4) == :possibly_occupied(:out_of_probes(20))
  expect filter.query(0, 20, max_probes: 0) == :possibly_occupied(:out_of_probes(0))
  expect filter.query(lowest, highest) == :possibly_occupied(:out_of_probes(lowest + 16 * 1024))
}

test "a query gets exactly the probes that it's allowed" {
  // Each probe rules out one block of 16 keys, so the answer shows how many were made.
  filter = roomy_filter([4], [-1])
  for allowed in List.filled_by(300, n => n + 1) + [1023, 1024, 1025, 9000] {
    end = 16 * allowed
    expect filter.query(0, end - 1, allowed) == :empty
    expect filter.query(0, end, allowed) == :possibly_occupied(:out_of_probes(end))
  }
}

test "the largest Size is as good as no limit on probes" {
  var filter = Filter(32_000, [1], expected_keys: 1000)
  filter.add_all([0, 1_000_000])
  expect filter.search(1, 999_999, Size.largest()) == Search { answer: :empty, probes: 999_999 }
  expect filter.query(1, 999_999) == :possibly_occupied(:out_of_probes(1025))
}

test "with fewer probes than scales, a query can run out where it began" {
  filter = filter_a()
  expect filter.scales().size == 4
  expect filter.query(30_000, 31_000, max_probes: 3) == :possibly_occupied(:out_of_probes(30_000))
  expect filter.query(30_000, 31_000, max_probes: 4) == :possibly_occupied(:matched(30_000))
}

test "the lowest and highest integers are keys like any other" {
  // Only its finer scale has bits set, so each of the four widest blocks misses.
  keyed = roomy_filter([62, 0], [0])
  hollow = Filter { ..keyed, scales: [Scale(keyed.scales[0].shape), keyed.scales[1]] }
  expect hollow.search(lowest, highest) == Search { answer: :empty, probes: 4 }

  filter = roomy_filter([62, 54, 46, 38, 30, 22, 14, 7, 0], [lowest, highest])
  expect filter.query(lowest, highest) == :possibly_occupied(:matched(lowest))
  expect filter.query(lowest + 1, highest - 1, max_probes: 5000) == :empty
  expect filter.query(0, highest, max_probes: 5000) == :possibly_occupied(:matched(highest))
}

test "a range whose ends are swapped is refused" {
  expect roomy_filter([0], [5]).query(9, 1) fails ReversedRange { low: 9, high: 1 }
}

// The part of a range from the lowest key to the highest. It ends before it starts if there's none.
fn plain_cut(keys: [Int], low: Int, high: Int) -> (Int, Int) {
  sorted = keys.sorted()
  if sorted.is_empty() { (1, 0) } else { (max(low, sorted[0]), min(high, sorted[keys.size - 1])) }
}

// The plain version of a query, which tries each key of the range at every scale.
fn plain_query(filter: Filter, low: Int, high: Int) -> Answer {
  for key in low..=high {
    if filter.scales.all(scale => scale.has(key)) { return :possibly_occupied(:matched(key)) }
  }

  :empty
}

test "a query agrees with trying each key" (shifts: u8, offsets: [i8], a: i8, b: i8) {
  center = each(0, 1000, lowest + 128, highest - 127)
  keys = offsets.map(offset => center + Int(offset))
  (low, high) = (center + Int(min(a, b)), center + Int(max(a, b)))
  filter = cramped_filter(shifts, keys)
  answer = filter.query(low, high)
  (start, end) = plain_cut(keys, low, high)
  expect answer == plain_query(filter, start, end)

  uncut_answer = with_unknown_bounds(filter).query(low, high)
  expect uncut_answer == plain_query(filter, low, high)
  if keys.any(key => low <= key <= high) { expect answer != :empty and uncut_answer != :empty }
}

// The plain version of a search, which pays a probe for each block as it first steps into it.
fn plain_search(filter: Filter, low: Int, high: Int, max_probes: Size) -> Search {
  var probes = 0
  for key in low..=high {
    first_miss = filter.scales.find_where(scale => not scale.has(key))
    for depth in 0..=(first_miss else filter.scales.size - 1) {
      if key > low and key % (1 << filter.scales[depth].shape.shift) != 0 { continue }
      if probes == max_probes {
        return Search { answer: :possibly_occupied(:out_of_probes(key)), probes }
      }

      probes += 1
    }

    if first_miss is none {
      return Search { answer: :possibly_occupied(:matched(key)), probes }
    }
  }

  Search { answer: :empty, probes }
}

test "at each probe budget, a search agrees with the plain one" (
  shifts: u8,
  offsets: [i8],
  a: i8,
  b: i8,
) {
  keys = offsets.map(offset => Int(offset))
  (low, high) = (Int(min(a, b)), Int(max(a, b)))
  var filter = cramped_filter(shifts, keys), part = plain_cut(keys, low, high)
  if each(false, true) and not keys.is_empty() {
    (filter, part) = (with_unknown_bounds(filter), (low, high))
  }

  for allowed in 0..=filter.search(low, high).probes + 1 {
    expected = plain_search(filter, part.0, part.1, allowed)
    expect filter.search(low, high, allowed) == expected
    expect filter.query(low, high, allowed) == expected.answer
  }
}

test "a query can be carried on from where it ran out" (shifts: u8, offsets: [i8], a: i8, b: i8) {
  keys = offsets.map(offset => Int(offset))
  filter = cramped_filter(shifts, keys)
  (low, high) = (Int(min(a, b)), Int(max(a, b)))

  // With a probe for each scale, a query always gets past its first key.
  var answer = filter.query(low, high, filter.scales.size)
  while answer is :possibly_occupied(:out_of_probes(next)) {
    answer = filter.query(next, high, filter.scales.size)
  }

  (start, end) = plain_cut(keys, low, high)
  expect answer == plain_query(filter, start, end)
}

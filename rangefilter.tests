import ./tests/false_hits { Placement, in_gaps, near }
import ./tests/fixtures { planned_for, with_unknown_bounds }
import ./tests/streams

const lowest = Int.min_value()
const highest = Int.max_value()

fn filter_of(shapes: [Shape]) -> Filter {
  require shapes.size >= 1, every at in 1..shapes.size { shapes[at - 1].shift > shapes[at].shift }

  Filter.of_shapes(shapes, shapes.sum(shape => shape.word_count) * word_bits, expected_keys: 1)
}

// Its scales are so large that a few keys leave no false hits. It doesn't know its lowest and
// highest key, so a query walks the whole of its range.
fn roomy_filter(shifts: [scale.Shift], keys: [Int]) -> Filter {
  var filter = filter_of(shifts.map(shift => Shape { shift, word_count: 256, hash_count: 4 }))
  for key in keys { filter.add(key) }
  with_unknown_bounds(filter)
}

test "a range is empty unless it holds a key, and both ends count" {
  filter = roomy_filter([6, 3, 0], [-70, 100])
  expect filter.query(-69, 99) == :empty
  expect filter.query(-70, 99) == :possibly_occupied(:matched(-70))
  expect filter.query(-69, 100) == :possibly_occupied(:matched(100))
  expect filter.query(100, 100) == :possibly_occupied(:matched(100))
  expect filter.query(101, 101) == :empty
}

test "a hit is checked at finer scales, and a miss skips its whole block" {
  filter = roomy_filter([4, 2, 0], [21])

  // 0..15 misses, 16..31 hits, 16..19 misses, 20..23 hits and 20 misses.
  expect filter.search(0, 20) == Search { answer: :empty, probes: 5 }

  // 16..31 and 20..23 hit, and then 22, 23, 24..27, 28..31 and 32..47 miss.
  expect filter.search(22, 47) == Search { answer: :empty, probes: 7 }
}

test "keys that share a block of the finest scale can't be told apart" {
  filter = roomy_filter([4], [21])
  expect filter.query(22, 40) == :possibly_occupied(:matched(22))
  expect filter.query(32, 40) == :empty
}

test "a query that runs out of probes says so, and how far it got" {
  filter = roomy_filter([4, 2, 0], [21])
  expect filter.query(0, 20, max_probes: 5) == :empty
  expect filter.query(0, 20, max_probes: 4) == :possibly_occupied(:out_of_probes(20))
  expect filter.query(0, 20, max_probes: 0) == :possibly_occupied(:out_of_probes(0))
  expect filter.query(lowest, highest) == :possibly_occupied(:out_of_probes(lowest + 16 * 1024))
}

test "a query gets exactly the probes that it's allowed" {
  // Each probe rules out one block of 16 keys, so the answer shows how many were made.
  filter = roomy_filter([4], [-1])
  for allowed in List.filled_by(300, n => n + 1) + [1023, 1024, 1025, 9000] {
    end = 16 * allowed
    expect filter.query(0, end - 1, allowed) == :empty
    expect filter.query(0, end, allowed) == :possibly_occupied(:out_of_probes(end))
  }
}

test "the lowest and highest integers are keys like any other" {
  // Only its finer scale has bits set, so each of the four widest blocks misses.
  keyed = roomy_filter([62, 0], [0])
  hollow = Filter { ..keyed, layers: [Scale(keyed.layers[0].shape), keyed.layers[1]] }
  expect hollow.search(lowest, highest) == Search { answer: :empty, probes: 4 }

  filter = roomy_filter([62, 54, 46, 38, 30, 22, 14, 7, 0], [lowest, highest])
  expect filter.query(lowest, highest) == :possibly_occupied(:matched(lowest))
  expect filter.query(lowest + 1, highest - 1, max_probes: 5000) == :empty
  expect filter.query(0, highest, max_probes: 5000) == :possibly_occupied(:matched(highest))
}

test "a range whose ends are swapped is refused" {
  expect roomy_filter([0], [5]).query(9, 1) fails ReversedRange { low: 9, high: 1 }
}

// Its scales are so small that false hits are common. Bit n of `shifts` asks for a shift of n.
fn cramped_filter(shifts: u8, keys: [Int]) -> Filter {
  var shapes = List<Shape>()
  for shift in reverse 0..8 {
    if (shifts >> shift) & 1 == 1 or shifts == 0 {
      shapes.push(Shape { shift, word_count: 1, hash_count: 1 + shift % 3 })
    }
  }

  var filter = filter_of(shapes)
  for key in keys { filter.add(key) }
  filter
}

// The part of a range from the lowest key to the highest. It ends before it starts if there's none.
fn plain_cut(keys: [Int], low: Int, high: Int) -> (Int, Int) {
  sorted = keys.sorted()
  if sorted.is_empty() { (1, 0) } else { (max(low, sorted[0]), min(high, sorted[keys.size - 1])) }
}

// The plain version of a query, which tries each key of the range at every scale.
fn plain_query(filter: Filter, low: Int, high: Int) -> Answer {
  for key in low..=high {
    if filter.layers.all(layer => layer.has(key)) { return :possibly_occupied(:matched(key)) }
  }

  :empty
}

test "a query agrees with trying each key" (shifts: u8, offsets: [i8], a: i8, b: i8) {
  center = each(0, 1000, lowest + 128, highest - 127)
  keys = offsets.map(offset => center + Int(offset))
  (low, high) = (center + Int(min(a, b)), center + Int(max(a, b)))
  filter = cramped_filter(shifts, keys)
  answer = filter.query(low, high)
  (start, end) = plain_cut(keys, low, high)
  expect answer == plain_query(filter, start, end)

  uncut_answer = with_unknown_bounds(filter).query(low, high)
  expect uncut_answer == plain_query(filter, low, high)
  if keys.any(key => low <= key <= high) { expect answer != :empty and uncut_answer != :empty }
}

// The plain version of a search, which pays a probe for each block as it first steps into it.
fn plain_search(filter: Filter, low: Int, high: Int, max_probes: Size) -> Search {
  var probes = 0
  for key in low..=high {
    first_miss = filter.layers.find_where(layer => not layer.has(key))
    for depth in 0..=(first_miss else filter.layers.size - 1) {
      if key > low and key % (1 << filter.layers[depth].shape.shift) != 0 { continue }
      if probes == max_probes {
        return Search { answer: :possibly_occupied(:out_of_probes(key)), probes }
      }

      probes += 1
    }

    if first_miss is none {
      return Search { answer: :possibly_occupied(:matched(key)), probes }
    }
  }

  Search { answer: :empty, probes }
}

test "at each probe budget, a search agrees with the plain one" (
  shifts: u8,
  offsets: [i8],
  a: i8,
  b: i8,
) {
  keys = offsets.map(offset => Int(offset))
  (low, high) = (Int(min(a, b)), Int(max(a, b)))
  var filter = cramped_filter(shifts, keys), part = plain_cut(keys, low, high)
  if each(false, true) and not keys.is_empty() {
    (filter, part) = (with_unknown_bounds(filter), (low, high))
  }

  for allowed in 0..=filter.search(low, high).probes + 1 {
    expected = plain_search(filter, part.0, part.1, allowed)
    expect filter.search(low, high, allowed) == expected
    expect filter.query(low, high, allowed) == expected.answer
  }
}

test "a query can be carried on from where it ran out" (shifts: u8, offsets: [i8], a: i8, b: i8) {
  keys = offsets.map(offset => Int(offset))
  filter = cramped_filter(shifts, keys)
  (low, high) = (Int(min(a, b)), Int(max(a, b)))

  // With a probe for each scale, a query always gets past its first key.
  var answer = filter.query(low, high, filter.layers.size)
  while answer is :possibly_occupied(:out_of_probes(next)) {
    answer = filter.query(next, high, filter.layers.size)
  }

  (start, end) = plain_cut(keys, low, high)
  expect answer == plain_query(filter, start, end)
}

test "adding keys together is the same as adding each" (shifts: u8, first: [Int], later: [i8]) {
  keys = later.map(key => Int(key))
  var filter = cramped_filter(shifts, first)
  filter.add_all(keys)
  expect filter == cramped_filter(shifts, first + keys)
}

test "merging gives the filter that adding all the keys would" (shifts: u8, a: [Int], b: [Int]) {
  var merged = cramped_filter(shifts, a)
  merged.merge(cramped_filter(shifts, b))
  expect merged == cramped_filter(shifts, a + b)
  for key in a + b {
    expect merged.query(key, key) == :possibly_occupied(:matched(key))
  }
}

test "a merge with different scales is refused, and changes nothing" {
  coarse = Shape { shift: 4, word_count: 2, hash_count: 1 }
  fine = Shape { shift: 0, word_count: 2, hash_count: 3 }
  var other = filter_of(
    each(
      List.filled(1, coarse),
      [coarse, Shape { ..fine, shift: 1 }],
      [coarse, Shape { ..fine, word_count: 3 }],
      [coarse, Shape { ..fine, hash_count: 2 }],
    )
  )

  other.add(500)
  var filter = filter_of([coarse, fine])
  filter.add(7)
  before = filter
  expect filter.merge(other) fails DifferentScales {}
  expect filter == before
}

test "filters made from other arguments merge if their scales agree, and keep their own figures" {
  var filter = Filter(640, [1], expected_keys: 64), other = Filter(700, [1, 1], expected_keys: 65)
  other.add(5)
  filter.merge(other)
  expect filter.query(5, 5) == :possibly_occupied(:matched(5))
  expect filter.budget_bits == 640 and filter.expected_keys == 64
}

test "an empty filter like another has its figures and scales, and none of its keys" {
  var filter = Filter(1000, [1, 60], expected_keys: 20)
  filter.add(5)
  expect filter.empty_like() == Filter(1000, [1, 60], expected_keys: 20)
}

test "an empty filter like another merges with it, whatever its scales" (
  shifts: u8,
  a: [Int],
  b: [Int],
) {
  var filter = cramped_filter(shifts, a)
  var other = filter.empty_like()
  expect other == cramped_filter(shifts, [])
  other.add_all(b)
  filter.merge(other)
  expect filter == cramped_filter(shifts, a + b)
}

test "a filter that can't be planned is refused, with the reason" {
  expect Filter(63, [1]) fails :budget_out_of_range(63)
  expect Filter(-1, [1]) fails :budget_out_of_range(-1)
  expect Filter(highest, [1]) fails :budget_out_of_range(highest)
  expect Filter(64, []) fails :no_widths
  expect Filter(64, [5, 0, 7]) fails :width_below_one(0)
  expect Filter(64, [1], expected_keys: 0) fails :keys_below_one(0)
  expect Filter(64, [1], expected_keys: -3) fails :keys_below_one(-3)
}

test "each failure has a message" {
  expect "{BadPlan.budget_out_of_range(63)}"
    == "the budget must be from 64 to 18014398509481984 bits, but it's 63"
  expect "{BadPlan.no_widths}" == "at least one sample width is needed"
  expect "{BadPlan.width_below_one(0)}" == "a sample width must be at least 1, but one is 0"
  expect "{BadPlan.keys_below_one(0)}" == "expected_keys must be at least 1, but it's 0"
  expect "{ReversedRange { low: 9, high: 1 }}" == "the range from 9 to 1 ends before it starts"
  expect "{DifferentScales {}}" == "filters with different scales can't be merged"
}

test "the smallest budget is one word, and part of a word goes unused" {
  expect Filter(each(64, 127), [1], expected_keys: 6).scales()
    == [ScaleInfo { block_width: 1, bits: 64, hash_count: 7 }]
}

test "each sample counts, however many there are and wherever it's listed" {
  (singles, wides) = (List.filled(400, 1), List.filled(100, 1 << 30))
  expected_keys: Int? = each(some(2000), none)
  planned = Filter(48_000, [1, 1, 1, 1, 1 << 30], expected_keys)
  expect Filter(48_000, singles + wides, expected_keys) == planned
  expect Filter(48_000, wides + singles, expected_keys) == planned
  expect Filter(48_000, [1, 1 << 30], expected_keys).scales() != planned.scales()
}

test "filters merge if their samples are the same, even huge ones in another order" {
  year_in_nanoseconds = 365 * 86_400 * 1_000_000_000
  widths = List.filled_by(3, n => year_in_nanoseconds + n * 1_000_000_007)
  var filter = Filter(204_800, widths, expected_keys: 100)
  var other = Filter(204_800, widths.reversed(), expected_keys: 100)
  other.add(5)
  filter.merge(other)
  expect filter.query(5, 5) == :possibly_occupied(:matched(5))
}

test "a large filter is planned for all of its keys" {
  filter = Filter(20_000_000, [1], expected_keys: 2_000_000)
  expect filter.scales() == [ScaleInfo { block_width: 1, bits: 20_000_000, hash_count: 7 }]
}

// The obvious rival to a plan gives the same bits to each scale that's no wider than the queries.
fn evenly_divided(keys: [Int], bits_per_key: Int, width: Int) -> Filter {
  count = width.bit_width()
  word_count = bits_per_key * keys.size / word_bits / count
  hash_count = Workload([width], keys.size).hash_count(word_count)
  var filter =
    filter_of(List.filled_by(count, at => Shape { shift: count - 1 - at, word_count, hash_count }))
  filter.add_all(keys)
  filter
}

test "a plan has under half the false hits of an even division" {
  singles = List.filled_by(2000, n => 1000 * n + n * n % 500)
  runs = streams.calendar(50_000)

  // With 24 bits, both have too few false hits to compare, except right beside a key.
  (keys, bits_per_key, placement) = each(
    (singles, 12, Placement.anywhere),
    (singles, 24, Placement.right_after),
    (runs, 16, Placement.anywhere),
    (runs, 24, Placement.right_before),
  )

  ranges = in_gaps(keys, 60, placement)
  planned = false_hits.percent(planned_for(keys, bits_per_key, [60]), ranges)
  expect planned < false_hits.percent(evenly_divided(keys, bits_per_key, 60), ranges) / 2.0
}

// The forecast is meant to be cautious, so it has more room to be high than low.
test "the forecast is close to what queries near a key really cost" {
  // Each case needs enough keys for some dozens of false hits, or chance would decide.
  (width, key_count) = each((1, 200_000), (31, 8000), (64, 8000), (1000, 8000))
  bits_per_key = each(10, 16)
  keys = streams.scattered(key_count)
  filter = planned_for(keys, bits_per_key, [width])
  var division: forecast.Division = [0; scale.max_shift + 1]
  for shape in filter.shapes() { division[shape.shift] = shape.word_count }

  ranges = near(keys, [width])
  probes = ranges.sum(range => filter.search(range.low, range.high).probes)
  cost = false_hits.percent(filter, ranges) / 100.0 + F64(probes) / F64(ranges.size) / 8192.0
  expect 0.5 < cost / Workload([width], keys.size).cost(division) < 1.25
}

test "the forecast for one width is close to how often it really runs out of probes" {
  // A false hit at the coarse scale costs 512 probes, so it takes two to run out.
  width = each(8000, 16_000, 32_000)
  keys = streams.scattered(6400)
  var division: forecast.Division = [0; scale.max_shift + 1], shapes = List<Shape>()
  workload = Workload([width], keys.size)
  for (shift, word_count) in [(9, 800), (0, 4000)] {
    division[shift] = word_count
    shapes.push(Shape { shift, word_count, hash_count: workload.hash_count(word_count) })
  }

  var filter = filter_of(shapes)
  filter.add_all(keys)
  ranges = near(keys, [width])
  measured = false_hits.percent(filter, ranges) / 100.0
  expect 0.5 < measured / workload.worst_false_hit_chance(division) < 1.25
}

test "filters made alike keep their budget, and merge with no key lost" (
  extra_bits: u16,
  width: Width,
  expected_keys: Width?,
  keys: [Int],
  reach: u32,
) {
  budget_bits = 64 + Int(extra_bits)
  var left = Filter(budget_bits, [1, width], expected_keys)
  var right = Filter(budget_bits, [width, 1], expected_keys)
  for at, key in keys {
    if at % 2 == 0 { left.add(key) } else { right.add(key) }
  }

  left.merge(right)
  expect budget_bits - 64 < left.scales().sum(info => info.bits) <= budget_bits
  for key in keys {
    expect left.query(key, key) == :possibly_occupied(:matched(key))
    expect left.query(key.saturating_sub(reach), key.saturating_add(reach)) != :empty
  }
}

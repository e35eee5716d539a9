// Checks adding in batches, merging and `empty_like`.
import ./forecast { Width }
import ./rangefilter { DifferentScales, Filter, cramped_filter, with_shapes }
import ./scale { Shape }
import ./tests/fixtures { filter_a }

test "adding keys together is the same as adding each" (shifts: u8, first: [Int], later: [i8]) {
  keys = later.map(key => Int(key))
  var filter = cramped_filter(shifts, first)
  filter.add_all(keys)
  expect filter == cramped_filter(shifts, first + keys)
}

test "merging gives the filter that adding all the keys would" (shifts: u8, a: [Int], b: [Int]) {
  var merged = cramped_filter(shifts, a)
  merged.merge(cramped_filter(shifts, b))
  expect merged == cramped_filter(shifts, a + b)
  for key in a + b {
    expect merged.query(key, key) == :possibly_occupied(:matched(key))
  }
}

test "a filter that's merged with a copy of itself saves the same bytes as before" {
  var filter = filter_a()
  before = filter.save()
  filter.merge(filter_a())
  expect before.size == 4116 and filter.save() == before
}

test "a merge with different scales is refused, and changes nothing" {
  coarse = Shape { shift: 4, word_count: 2, hash_count: 1 }
  fine = Shape { shift: 0, word_count: 2, hash_count: 3 }
  var other = with_shapes(
    each(
      List.filled(1, coarse),
      [coarse, Shape { ..fine, shift: 1 }],
      [coarse, Shape { ..fine, word_count: 3 }],
      [coarse, Shape { ..fine, hash_count: 2 }],
    )
  )

  other.add(500)
  var filter = with_shapes([coarse, fine])
  filter.add(7)
  before = filter
  expect filter.merge(other) fails DifferentScales {}
  expect filter == before
}

test "filters made from other arguments merge if their scales agree, and keep their own figures" {
  var filter = Filter(640, [1], expected_keys: 64), other = Filter(700, [1, 1], expected_keys: 65)
  other.add(5)
  filter.merge(other)
  expect filter.query(5, 5) == :possibly_occupied(:matched(5))
  expect filter.budget_bits == 640 and filter.expected_keys == 64
}

test "an empty filter like another has its figures and scales, and none of its keys" {
  var filter = Filter(1000, [1, 60], expected_keys: 20)
  filter.add(5)
  expect filter.empty_like() == Filter(1000, [1, 60], expected_keys: 20)
}

test "an empty filter like another merges with it, whatever its scales" (
  shifts: u8,
  a: [Int],
  b: [Int],
) {
  var filter = cramped_filter(shifts, a)
  var other = filter.empty_like()
  expect other == cramped_filter(shifts, [])
  other.add_all(b)
  filter.merge(other)
  expect filter == cramped_filter(shifts, a + b)
}

test "filters merge if their samples are the same, even huge ones in another order" {
  year_in_nanoseconds = 365 * 86_400 * 1_000_000_000
  widths = List.filled_by(3, n => year_in_nanoseconds + n * 1_000_000_007)
  var filter = Filter(204_800, widths, expected_keys: 100)
  var other = Filter(204_800, widths.reversed(), expected_keys: 100)
  other.add(5)
  filter.merge(other)
  expect filter.query(5, 5) == :possibly_occupied(:matched(5))
}

test "filters made alike keep their budget, and merge with no key lost" (
  extra_bits: u16,
  width: Width,
  expected_keys: Width?,
  keys: [Int],
  reach: u32,
) {
  budget_bits = 64 + Int(extra_bits)
  var left = Filter(budget_bits, [1, width], expected_keys)
  var right = Filter(budget_bits, [width, 1], expected_keys)
  for at, key in keys {
    if at % 2 == 0 { left.add(key) } else { right.add(key) }
  }

  left.merge(right)
  expect budget_bits - 64 < left.scales().sum(info => info.bits) <= budget_bits
  for key in keys {
    expect left.query(key, key) == :possibly_occupied(:matched(key))
    expect left.query(key.saturating_sub(reach), key.saturating_add(reach)) != :empty
  }
}

// Measures false hits as a user would see them. The seeds are fixed, so the counts never vary.
import random
import rangefilter { Filter }
import ./fixtures { with_unknown_bounds }

const key_count = 2000
const spacing = 1 << 40

// One key falls in the first half of each stretch of `spacing` integers.
fn some_keys() -> List<Int> {
  var rng = random.new(1)
  List.filled_by(key_count, n => (n - key_count / 2) * spacing + rng.below(spacing / 2))
}

fn filled_filter(bits_per_key: Int, widths: [Int]) -> Filter {
  var filter = Filter(bits_per_key * key_count, widths, expected_keys: key_count)
  for key in some_keys() { filter.add(key) }
  filter
}

// Queries an empty range that starts at most `reach` after each key.
fn false_hit_percent(filter: Filter, width: Int, reach: Int) -> F64 {
  var rng = random.new(2), hits = 0
  for key in some_keys() {
    low = key + 1 + rng.below(reach)
    hits += Int(filter.query(low, low + width - 1) is not :empty)
  }

  100.0 * F64(hits) / F64(key_count)
}

test "24 bits a key rule out 99% of empty ranges of the sample's width, even near a key" {
  width = each(1, 16, 1000, 1_000_000, 1 << 32)
  expect false_hit_percent(filled_filter(24, [width]), width, 4 * width) < 1.0
}

test "a filter does far better on its own width than one that was planned for another" {
  (width, other) = each((1, 100_000), (100_000, 1), (1000, 1 << 30), (1 << 30, 1000))
  expect false_hit_percent(filled_filter(20, [width]), width, 4 * width) < 3.0
  expect false_hit_percent(filled_filter(20, [other]), width, 4 * width) > 90.0
}

test "a mix of widths is served by one filter, even right next to a key" {
  filter = filled_filter(32, [1, 60, 3600])
  for width in [1, 60, 3600] { expect false_hit_percent(filter, width, 1) < 1.0 }
}

test "widths that are far apart are both served" {
  filter = filled_filter(32, [1, 1 << 30])
  for width in [1, 1 << 30] { expect false_hit_percent(filter, width, 4 * width) < 2.0 }
}

test "more bits give fewer false hits" {
  rates = [8, 12, 16, 24].map(bits => false_hit_percent(filled_filter(bits, [1000]), 1000, 4000))
  expect every at in 1..rates.size { rates[at] < rates[at - 1] / 1.5 }
}

test "without expected_keys, a large enough budget serves every sample width" {
  widths = [1, 16, 256, 4096, 65_536, 1 << 20]
  var filter = Filter(50 * key_count, widths)
  expect filter.expected_keys >= key_count
  filter.add_all(some_keys())
  for width in widths { expect false_hit_percent(filter, width, 4 * width) < 2.0 }
}

// The keys are milliseconds, and the questions are about one of them or a whole day.
test "with enough bits, widths that are far apart are both served beside a key" {
  day = 86_400_000
  filter = filled_filter(128, [1, day])
  expect false_hit_percent(filter, day, 1) < 1.0
  for key in some_keys() {
    expect filter.query(key - day + 1, key) is :possibly_occupied(:matched(_))
  }
}

test "with enough bits, a width that's rare among the samples is served too" {
  filter = filled_filter(128, List.filled(10_000, 1) + [1_000_000])
  for width in [1, 1_000_000] { expect false_hit_percent(filter, width, 4 * width) < 1.0 }
}

// Its 32 words would each be a scale, nearly all for the commoner width.
test "a filter for one key serves far-apart widths too" {
  var filter = Filter(2048, [1 << 52] + List.filled(128, 1 << 28), expected_keys: 1)
  filter.add(12_345)

  // If it knew its highest key, these wouldn't reach the scales.
  filter = with_unknown_bounds(filter)
  for width in [1 << 28, 1 << 52] { expect filter.query(12_346, 12_345 + width) == :empty }
}

// 64 keys leave room for ranges of up to 2^55 between them.
type FewKeys = Int where 1 <= it <= 64
type SampleShift = Int where 0 <= it <= 54
type Copies = Int where 0 <= it <= 15

// A width from 2^shift to just under twice that, which is listed 2^copies times.
data Sample { shift: SampleShift, extra: u64, copies: Copies }

fn Sample.width(self) -> Int { (1 << @shift) + Int(@extra % u64(1 << @shift)) }

test "with plenty of bits, every sample width is served, and none runs out of probes" (
  first: Sample,
  others: [Sample],
  count: FewKeys,
) {
  samples = [first] + others.first_items(3)
  widths = samples.flat_map(sample => List.filled(1 << sample.copies, sample.width()))
  var rng = random.new(1), filter = Filter(2048 * count, widths, expected_keys: count)
  keys = List.filled_by(count, n => ((n - 32) << 57) + rng.below(1 << 55))
  filter.add_all(keys)

  // Without its lowest and highest key, the ranges beyond those reach the scales too.
  if each(false, true) { filter = with_unknown_bounds(filter) }
  for sample in samples {
    width = sample.width()
    for key in keys {
      expect filter.query(key + width, key + 2 * width - 1) == :empty

      // These end beside the key, end at it, lie around it, start at it and start beside it.
      for low in [key - width, key - width + 1, key - width / 2, key, key + 1] {
        expect filter.query(low, low + width - 1) is not :possibly_occupied(:out_of_probes(_))
      }
    }
  }
}

// A filter that chooses its own number of keys has to serve each of its sample widths.
import random
import rangefilter { Filter }

// Returns keys that are far apart, even for ranges of 2^40.
fn scattered_keys(count: Size) -> List<Int> {
  var rng = random.new(1)
  List.filled_by(count, n => (n << 46) + rng.below(1 << 44))
}

// Queries empty ranges that start within four widths after a key.
fn false_hit_percent(filter: Filter, keys: [Int], width: Int) -> F64 {
  var rng = random.new(2), hits = 0
  for at in 0..4000 {
    low = keys[at % keys.size] + 1 + rng.below(4 * width)
    hits += Int(filter.query(low, low + width - 1) is not :empty)
  }

  F64(hits) / 40.0
}

test "a large budget serves a rare width, right after each key" {
  var filter = Filter(each(1_000_000_000, 1_000_000), List.filled(99, 1) + [3600])
  keys = List.filled_by(1000, n => n * 10_000)
  filter.add_all(keys)
  for key in keys { expect filter.query(key + 1, key + 3600) == :empty }
  expect filter.query(29_000, 31_000) == :possibly_occupied(:matched(30_000))
}

// The common width is listed this many times, and the rare one once.
data Lopsided { copies: Size, common: Int, rare: Int }

const lopsided_samples: List<Lopsided> = [
  Lopsided { copies: 99, common: 1, rare: 3600 },
  Lopsided { copies: 999, common: 1, rare: 60 },
  Lopsided { copies: 10_000, common: 1, rare: 500 },
  Lopsided { copies: 10_000, common: 1, rare: 1_000_000 },
  Lopsided { copies: 99, common: 1_000_000, rare: 1 },
]

test "a full filter serves a rare width as well as a common one" {
  samples = each(lopsided_samples)
  var filter = Filter(320_000, List.filled(samples.copies, samples.common) + [samples.rare])
  expect filter.expected_keys >= 4000
  keys = scattered_keys(filter.expected_keys)
  filter.add_all(keys)
  for width in [samples.common, samples.rare] {
    expect false_hit_percent(filter, keys, width) < 3.0
  }
}

test "a rare width counts the same, whether it's listed first or last" {
  samples = each(lopsided_samples)
  common = List.filled(samples.copies, samples.common)
  var first = Filter(320_000, [samples.rare] + common)
  last = Filter(320_000, common + [samples.rare])
  expect first.expected_keys == last.expected_keys
  first.merge(last)
}

test "single keys get 10 bits each, and a budget that serves no key is planned for one" {
  expect Filter(320_000, [1]).expected_keys == 32_000
  expect Filter(64, [1, 1 << 30, 1 << 60]).expected_keys == 1
}

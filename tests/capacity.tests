// Leaves out the expected keys. The filter then chooses its own number, and has to serve each of
// its sample widths.
import random
import rangefilter { Filter }
import ./false_hits { Placement, in_gaps, near }
import ./fixtures { keys_of_a, with_unknown_bounds }
import ./streams { day_in_minutes }

// Gives the filter as many scattered keys as it planned for, and measures false hits near them.
fn percent_when_full(blank: Filter, width: Int) -> F64 {
  var hits = 0, queries = 0

  // A few keys are lucky or unlucky as a whole, so a small filter is filled many times.
  for seed in 0..2000.ceil_div(blank.expected_keys) {
    keys = streams.scattered(blank.expected_keys, seed)
    var filter = copy blank
    filter.add_all(keys)

    // If it knew its highest key, the ranges after that one wouldn't reach the scales.
    ranges = near(keys.first_items(4000), [width, width])
    hits += false_hits.count(with_unknown_bounds(filter), ranges)
    queries += ranges.size
  }

  100.0 * F64(hits) / F64(queries)
}

test "single keys get 10 bits each, just as if that number of keys were given" {
  budget_bits = each(16_000, 64_000, 320_000, 20_000_000)
  filter = Filter(budget_bits, [1])
  expect filter.expected_keys == budget_bits / 10
  expect filter == Filter(budget_bits, [1], expected_keys: budget_bits / 10)
}

test "a budget serves fewer keys when the widths are more varied" {
  single = Filter(64_000, [1]).expected_keys
  mixed = Filter(64_000, [1, 60, 3600]).expected_keys
  every_width = Filter(64_000, List.filled_by(63, shift => 1 << shift)).expected_keys
  expect single > 2 * mixed and mixed > 2 * every_width and every_width > 400
}

test "a budget that can serve no key well is planned for one" {
  expect Filter(64, [1, 1 << 30, 1 << 60]).expected_keys == 1
}

test "these samples give exactly these plans" {
  expect_plan(List.filled(99, 1) + [3600], 10_485, [(256, 99_968), (1, 220_032)])
  expect_plan(List.filled(10_000, 1) + [500], 13_107, [(1, 320_000)])
  expect_plan(List.filled(10_000, 1) + [1_000_000], 5368, [
    (32_768, 64_448),
    (1024, 64_448),
    (32, 64_448),
    (1, 126_656),
  ])
  expect_plan([1000], 16_384, [(128, 70_016), (32, 89_984), (8, 160_000)])
}

// Each scale is given as its block width and its bits.
fn expect_plan(widths: [Int], key_count: Int, scales: [(Int, Int)]) {
  filter = Filter(320_000, widths)
  expect filter.expected_keys == key_count
  expect filter.scales().map(info => (info.block_width, Int(info.bits))) == scales
}

test "a large enough budget serves every sample width" {
  keys = streams.scattered(2000)
  widths = [1, 16, 256, 4096, 65_536, 1 << 20]
  var filter = Filter(50 * keys.size, widths)
  expect filter.expected_keys >= keys.size
  filter.add_all(keys)
  for width in widths { expect false_hits.percent(filter, near(keys, [width])) < 2.0 }
}

test "a calendar that fills the filter gets under 2% of false hits" {
  var filter = Filter(2_000_000, [1, 30, 60, day_in_minutes])
  keys = streams.calendar(filter.expected_keys)
  filter.add_all(keys)
  for width in [1, 30, 60] {
    for placement in Placement.all {
      expect false_hits.percent(filter, in_gaps(keys, width, placement)) < 2.0
    }
  }
}

test "a large budget serves a rare width, right after each key" {
  var filter = Filter(each(1_000_000_000, 1_000_000), List.filled(99, 1) + [3600])
  keys = keys_of_a()
  filter.add_all(keys)
  for key in keys { expect filter.query(key + 1, key + 3600) == :empty }
  expect filter.query(29_000, 31_000) == :possibly_occupied(:matched(30_000))
}

// The common width is listed this many times, and the rare one once.
data Lopsided { copies: Size, common: Int, rare: Int }

const lopsided_samples: List<Lopsided> = [
  Lopsided { copies: 99, common: 1, rare: 3600 },
  Lopsided { copies: 999, common: 1, rare: 60 },
  Lopsided { copies: 10_000, common: 1, rare: 500 },
  Lopsided { copies: 10_000, common: 1, rare: 1_000_000 },
  Lopsided { copies: 99, common: 1_000_000, rare: 1 },
]

test "a full filter serves a rare width as well as a common one" {
  samples = each(lopsided_samples)
  filter = Filter(320_000, List.filled(samples.copies, samples.common) + [samples.rare])
  expect filter.expected_keys >= 4000
  for width in [samples.common, samples.rare] { expect percent_when_full(filter, width) < 3.0 }
}

test "a rare width counts the same, whether it's listed first or last" {
  samples = each(lopsided_samples)
  common = List.filled(samples.copies, samples.common)
  var first = Filter(320_000, [samples.rare] + common)
  last = Filter(320_000, common + [samples.rare])
  expect first.expected_keys == last.expected_keys
  first.merge(last)
}

test "a filter that chose its number of keys is the same as one that's given that number" {
  samples = each(lopsided_samples)
  widths = List.filled(samples.copies, samples.common) + [samples.rare]
  filter = Filter(320_000, widths)
  expect filter == Filter(320_000, widths, filter.expected_keys)
}

// A width, and how many times it's listed.
type Sample = (Int, Size)

fn expect_each_served(budget_bits: Int, samples: [Sample]) {
  filter = Filter(budget_bits, samples.flat_map(((width, copies)) => List.filled(copies, width)))

  // Planning for hardly any keys would serve them too.
  expect filter.expected_keys >= budget_bits / 320
  for (width, _) in samples { expect percent_when_full(filter, width) < 3.0 }
}

test "whatever the budget and the samples, a full filter serves each width" {
  set_time_limit(120s)
  var rng = random.new(u64(each(0..200))), samples = List<Sample>()
  shifts = rng.between(8, 40)
  for _ in 0..rng.between(1, 4) {
    shift = rng.below(shifts)
    samples.push(((1 << shift) + rng.below(1 << shift), 10.pow(rng.below(5))))
  }

  expect_each_served(640 << rng.below(10), samples)
}

test "a width is served even if a commoner one is just over half as wide" {
  shift = each(4, 6, 8, 9)
  expect_each_served(320_000, [(1, 100_000), (1 << shift, 1000), ((2 << shift) - 1, 1)])
}

// With some more keys, each rare width here averages under 1,024 probes, and yet often runs out.
test "a width isn't served if its probes only fit on average" {
  mixes: List<List<Sample>> = [
    [(13, 10_000), (3, 3), (7674, 3)],
    [(2154, 100_000), (1_987_559, 10)],
    [(1, 10_000), (23_512, 3)],
    [(18, 10_000), (427_260_108, 1)],
  ]
  expect_each_served(320_000, each(mixes))
}

test "a filter of a few words serves each width, though its bits fill unevenly" {
  expect_each_served(64, [(1497, 100), (7304, 1)])
  expect_each_served(256, [(1, 100_000), (6, 10), (774, 1000), (10_851, 1)])
}

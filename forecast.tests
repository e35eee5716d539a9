import random
import ./rangefilter { with_shapes }
import ./scale { Shape }
import ./tests/false_hits { near }
import ./tests/fixtures { planned_for }
import ./tests/streams

// With 64 keys, a scale's words are also its bits per key.
fn division_of(scales: [(Shift, Size)]) -> Division {
  var division: Division = [0; max_shift + 1]
  for (shift, bits_per_key) in scales { division[shift] = bits_per_key }
  division
}

fn cost_of(widths: [Width], scales: [(Shift, Size)]) -> F64 {
  Workload(widths, 64).cost(division_of(scales))
}

fn worst_of(widths: [Width], scales: [(Shift, Size)]) -> F64 {
  Workload(widths, 64).worst_false_hit_chance(division_of(scales))
}

test "a query of one key costs a probe and a Bloom filter's textbook rate of false hits" {
  expect Workload([1], 64).hash_count(10) == 7
  expect (cost_of([1], [(0, 10)]) - (0.008194 + 1.0 / 8192.0)).abs() < 0.000001
}

test "with no scale as fine as the query, nothing is ruled out" {
  expect cost_of([1, 100], []) == 1.0
  expect cost_of([100], [(20, 10)]) > 1.0
}

test "a wide query is better served by coarse scales" {
  expect cost_of([1 << 20], [(0, 16)]) > 1.0
  expect cost_of([1 << 20], [(15, 10), (17, 3), (19, 3)]) < 0.1
}

test "a search that would outrun the probe budget counts as a false hit" {
  expect cost_of([512], [(0, 100)]) < 0.1
  expect cost_of([4096], [(0, 100)]) > 1.0
}

test "each sample counts equally, in any order" {
  scales: List<(Shift, Size)> = [(0, 8), (3, 2), (6, 2)]
  expected = (cost_of([1], scales) + 3.0 * cost_of([100], scales)) / 4.0
  expect (cost_of([100, 1, 100, 100], scales) - expected).abs() < 0.000001
}

test "a cost is never negative, huge or NaN" (width: Width, scales: [(Shift, Size)]) {
  expect 0.0 <= cost_of([width], scales) < 2.0
}

test "a query that takes all its probes isn't a false hit, and one that needs another is" {
  expect worst_of([1024], [(0, 100)]) < 0.000001
  expect worst_of([1025], [(0, 100)]) == 1.0
  expect worst_of([1024], [(20, 100), (0, 100)]) == 1.0
}

test "the worst width is the one that would fare worst alone, however rare it is" {
  scales: List<(Shift, Size)> = [(3, 8), (6, 4)]
  rare: Width = each(1, 127, 5000)
  expect worst_of(List.filled(1000, Width(64)) + [rare], scales) == worst_of([rare], scales)
  expect worst_of([rare], scales) > worst_of([64], scales)
}

// The planner sees the samples only through a Workload, and the least difference can tip a tie.
test "the order of the samples makes no difference at all" (shift: Shift, count: u8, seed: u64) {
  var rng = random.new(seed), widths = List<Width>()
  for _ in 0..=count { widths.push(1 + rng.below(1 << shift)) }
  listed = Workload(widths, 64)
  rng.shuffle(edit widths)
  expect Workload(widths, 64) == listed
}

// The forecast is meant to be cautious, so it has more room to be high than low.
test "the forecast is close to what queries near a key really cost" {
  // Each case needs enough keys for some dozens of false hits, or chance would decide.
  (width, key_count) = each((1, 200_000), (31, 8000), (64, 8000), (1000, 8000))
  bits_per_key = each(10, 16)
  keys = streams.scattered(key_count)
  filter = planned_for(keys, bits_per_key, [width])
  var division: Division = [0; max_shift + 1]
  for info in filter.scales() {
    division[info.block_width.bit_width() - 1] = info.bits / word_bits
  }

  ranges = near(keys, [width])
  probes = ranges.sum(range => filter.search(range.low, range.high).probes)
  cost = false_hits.percent(filter, ranges) / 100.0 + F64(probes) / F64(ranges.size) / 8192.0
  expect 0.5 < cost / Workload([width], keys.size).cost(division) < 1.25
}

test "the forecast for one width is close to how often it really runs out of probes" {
  // A false hit at the coarse scale costs 512 probes, so it takes two to run out.
  width = each(8000, 16_000, 32_000)
  keys = streams.scattered(6400)
  var division: Division = [0; max_shift + 1], shapes = List<Shape>()
  workload = Workload([width], keys.size)
  for (shift, word_count) in [(9, 800), (0, 4000)] {
    division[shift] = word_count
    shapes.push(Shape { shift, word_count, hash_count: workload.hash_count(word_count) })
  }

  var filter = with_shapes(shapes)
  filter.add_all(keys)
  ranges = near(keys, [width])
  measured = false_hits.percent(filter, ranges) / 100.0
  expect 0.5 < measured / workload.worst_false_hit_chance(division) < 1.25
}

// Follows the advice in README.md on choosing a budget. If a figure changes here, change it there.
import random
import rangefilter { Filter }
import ./fixtures { with_unknown_bounds }
import ./streams

const day = 86_400_000

data Advice { widths: List<Int>, bits_per_key: Int }

const far_apart = Advice { widths: [1, day], bits_per_key: 80 }
const in_steps = Advice { widths: [1, 100, 10_000, 1_000_000, day], bits_per_key: 64 }

fn Advice.bits(self, count: Int) -> Int { max(@bits_per_key * count, 2560) }

fn keys_days_apart(count: Size) -> List<Int> { List.filled_by(count, n => 12_345 + n * 10 * day) }

test "ten keys with the advised budget rule out an empty day beside a key" {
  var filter = Filter(far_apart.bits(10), far_apart.widths, expected_keys: 10)
  filter.add_all(keys_days_apart(10))
  expect filter.query(777_612_345, 864_012_344) == :empty
}

test "with the advised budget, no day that holds or touches a key runs out of probes" {
  advice = each(far_apart, in_steps)
  count = each(List.filled_by(100, n => n + 1) + [1000, 10_000])
  keys = keys_days_apart(count)
  var filter = Filter(advice.bits(count), advice.widths, expected_keys: count)
  filter.add_all(keys)

  // Without its lowest and highest key, the ranges beyond those reach the scales too.
  for asked in [filter, with_unknown_bounds(filter)] {
    for key in keys {
      // These end beside the key, end at it, lie around it, start at it and start beside it.
      for low in [key - day, key - day + 1, key - day / 2, key, key + 1] {
        expect asked.query(low, low + day - 1) is not :possibly_occupied(:out_of_probes(_))
      }
    }
  }
}

// The two mixes that README.md gives as tight.
const four_widths: List<Int> = [1, 60, 3600, 86_400]
const eleven_widths: List<Int> = [3, 32, 32, 32, 32, 32, 87, 87, 2360, 3261, 3261]

fn scattered_keys() -> List<Int> {
  var rng = random.new(2)
  List.filled_by(2000, n => 10 * n * day + rng.below(day))
}

// Queries empty ranges that start within four widths after a key.
fn false_hit_percent(take filter: Filter, keys: [Int], widths: [Int]) -> F64 {
  filter.add_all(keys)
  var rng = random.new(1), total = 0.0
  for width in widths {
    total += streams.hit_percent(filter, keys.map(key => key + 1 + rng.below(4 * width)), width)
  }

  total / F64(widths.size)
}

test "on a tight budget, more bits or truer samples can do worse" {
  keys = scattered_keys()
  at_16 = false_hit_percent(Filter(16 * 2000, four_widths, 2000), keys, [86_400])
  at_24 = false_hit_percent(Filter(24 * 2000, four_widths, 2000), keys, [86_400])
  expect 19.0 < at_16 < 25.0 and 30.0 < at_24 < 36.0

  with_all = false_hit_percent(Filter(16 * 2000, eleven_widths, 2000), keys, eleven_widths)
  without_3 = false_hit_percent(Filter(16 * 2000, eleven_widths[1..], 2000), keys, eleven_widths)
  expect 12.0 < with_all < 16.0 and 7.0 < without_3 < 11.0
}

test "leaving out the expected keys tells a tight budget from one that's enough" {
  widths = each(four_widths, eleven_widths)
  for bits_per_key in [16, 24] {
    expect Filter(bits_per_key * 2000, widths).expected_keys < 2000
  }

  roomy = Filter(40 * 2000, widths)
  expect roomy.expected_keys >= 2000
  for width in widths {
    expect false_hit_percent(roomy, scattered_keys(), [width]) < 2.0
  }
}

// Follows the advice in README.md on choosing a budget. If a figure changes here, change it there.
import rangefilter { Filter }
import ./false_hits { near }
import ./fixtures { planned_for, with_unknown_bounds }
import ./streams { day_in_ms }

data Advice { widths: List<Int>, bits_per_key: Int }

const far_apart = Advice { widths: [1, day_in_ms], bits_per_key: 80 }
const in_steps = Advice { widths: [1, 100, 10_000, 1_000_000, day_in_ms], bits_per_key: 64 }

fn Advice.bits(self, count: Int) -> Int { max(@bits_per_key * count, 2560) }

fn keys_days_apart(count: Size) -> List<Int> {
  List.filled_by(count, n => 12_345 + n * 10 * day_in_ms)
}

test "ten keys with the advised budget rule out an empty day beside a key" {
  var filter = Filter(far_apart.bits(10), far_apart.widths, expected_keys: 10)
  filter.add_all(keys_days_apart(10))
  expect filter.query(777_612_345, 864_012_344) == :empty
}

test "with the advised budget, no day that holds or touches a key runs out of probes" {
  advice = each(far_apart, in_steps)
  count = each(List.filled_by(100, n => n + 1) + [1000, 10_000])
  keys = keys_days_apart(count)
  var filter = Filter(advice.bits(count), advice.widths, expected_keys: count)
  filter.add_all(keys)

  // Without its lowest and highest key, the ranges beyond those reach the scales too.
  for asked in [filter, with_unknown_bounds(filter)] {
    for key in keys {
      // These end beside the key, end at it, lie around it, start at it and start beside it.
      for low in [key - day_in_ms, key - day_in_ms + 1, key - day_in_ms / 2, key, key + 1] {
        expect asked.query(low, low + day_in_ms - 1) is not :possibly_occupied(:out_of_probes(_))
      }
    }
  }
}

// The two mixes that README.md gives as tight.
const four_widths: List<Int> = [1, 60, 3600, 86_400]
const eleven_widths: List<Int> = [3, 32, 32, 32, 32, 32, 87, 87, 2360, 3261, 3261]

test "on a tight budget, more bits or truer samples can do worse" {
  keys = streams.scattered(2000)
  at_16 = false_hits.percent(planned_for(keys, 16, four_widths), near(keys, [86_400]))
  at_24 = false_hits.percent(planned_for(keys, 24, four_widths), near(keys, [86_400]))
  expect 19.0 < at_16 < 25.0 and 30.0 < at_24 < 36.0

  with_all = false_hits.percent(planned_for(keys, 16, eleven_widths), near(keys, eleven_widths))
  without_3 =
    false_hits.percent(planned_for(keys, 16, eleven_widths[1..]), near(keys, eleven_widths))
  expect 12.0 < with_all < 16.0 and 7.0 < without_3 < 11.0
}

test "leaving out the expected keys tells a tight budget from one that's enough" {
  widths = each(four_widths, eleven_widths)
  for bits_per_key in [16, 24] {
    expect Filter(bits_per_key * 2000, widths).expected_keys < 2000
  }

  var roomy = Filter(40 * 2000, widths)
  expect roomy.expected_keys >= 2000
  keys = streams.scattered(2000)
  roomy.add_all(keys)
  for width in widths { expect false_hits.percent(roomy, near(keys, [width])) < 2.0 }
}

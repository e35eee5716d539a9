// Follows the advice in README.md on choosing a budget. If a figure changes here, change it there.
import rangefilter { Filter }
import ./old_release

const day = 86_400_000

data Advice { widths: List<Int>, bits_per_key: Int }

const far_apart = Advice { widths: [1, day], bits_per_key: 80 }
const in_steps = Advice { widths: [1, 100, 10_000, 1_000_000, day], bits_per_key: 64 }

fn Advice.bits(self, count: Int) -> Int { max(@bits_per_key * count, 2560) }

fn keys_days_apart(count: Size) -> List<Int> { List.filled_by(count, n => 12_345 + n * 10 * day) }

test "ten keys with the advised budget rule out an empty day beside a key" {
  var filter = Filter(far_apart.bits(10), far_apart.widths, expected_keys: 10)
  filter.add_all(keys_days_apart(10))
  expect filter.query(777_612_345, 864_012_344) == :empty
}

test "with the advised budget, no day that holds or touches a key runs out of probes" {
  advice = each(far_apart, in_steps)
  count = each(List.filled_by(100, n => n + 1) + [1000, 10_000])
  keys = keys_days_apart(count)
  var filter = Filter(advice.bits(count), advice.widths, expected_keys: count)
  filter.add_all(keys)

  // Without its lowest and highest key, the ranges beyond those reach the scales too.
  for asked in [filter, old_release.reloaded(filter)] {
    for key in keys {
      // These end beside the key, end at it, lie around it, start at it and start beside it.
      for low in [key - day, key - day + 1, key - day / 2, key, key + 1] {
        expect asked.query(low, low + day - 1) is not :possibly_occupied(:out_of_probes(_))
      }
    }
  }
}

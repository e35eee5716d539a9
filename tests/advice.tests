// Follows the advice in README.md on choosing a budget. If a figure changes here, change it there.
import rangefilter { Filter }

const day = 86_400_000

fn advised_bits(count: Int) -> Int { 80 * count }

fn keys_days_apart(count: Size) -> List<Int> { List.filled_by(count, n => 12_345 + n * 10 * day) }

test "ten keys with the advised budget rule out an empty day beside a key" {
  var filter = Filter(max(advised_bits(10), 1000), [1, day], expected_keys: 10)
  filter.add_all(keys_days_apart(10))
  expect filter.query(777_612_345, 864_012_344) == :empty
}

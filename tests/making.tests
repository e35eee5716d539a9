// Checks what a new filter makes of its arguments, and which ones it refuses.
import rangefilter { BadPlan, DifferentScales, Filter, ReversedRange, ScaleInfo }
import ./fixtures { blank_a, filter_a }

test "a filter that can't be planned is refused, with the reason" {
  expect Filter(63, [1]) fails :budget_out_of_range(63)
  expect Filter(-1, [1]) fails :budget_out_of_range(-1)
  expect Filter(Int.max_value(), [1]) fails :budget_out_of_range(Int.max_value())
  expect Filter(64, []) fails :no_widths
  expect Filter(64, [5, 0, 7]) fails :width_below_one(0)
  expect Filter(64, [1], expected_keys: 0) fails :keys_below_one(0)
  expect Filter(64, [1], expected_keys: -3) fails :keys_below_one(-3)
}

test "of several wrong arguments, the budget is reported first, then the widths, then the keys" {
  expect Filter(63, [], expected_keys: 0) fails :budget_out_of_range(63)
  expect Filter(64, [], expected_keys: 0) fails :no_widths
  expect Filter(64, [5, 0, -2], expected_keys: 0) fails :width_below_one(0)
}

test "each failure has a message" {
  expect "{BadPlan.budget_out_of_range(63)}"
    == "the budget must be from 64 to 18014398509481984 bits, but it's 63"
  expect "{BadPlan.no_widths}" == "at least one sample width is needed"
  expect "{BadPlan.width_below_one(0)}" == "a sample width must be at least 1, but one is 0"
  expect "{BadPlan.keys_below_one(0)}" == "expected_keys must be at least 1, but it's 0"
  expect "{ReversedRange { low: 9, high: 1 }}" == "the range from 9 to 1 ends before it starts"
  expect "{DifferentScales {}}" == "filters with different scales can't be merged"
}

test "the smallest budget is one word, and part of a word goes unused" {
  expect Filter(each(64, 127), [1], expected_keys: 6).scales()
    == [ScaleInfo { block_width: 1, bits: 64, hash_count: 7 }]
}

test "each sample counts, however many there are and wherever it's listed" {
  (singles, wides) = (List.filled(400, 1), List.filled(100, 1 << 30))
  expected_keys: Int? = each(some(2000), none)
  planned = Filter(48_000, [1, 1, 1, 1, 1 << 30], expected_keys)
  expect Filter(48_000, singles + wides, expected_keys) == planned
  expect Filter(48_000, wides + singles, expected_keys) == planned
  expect Filter(48_000, [1, 1 << 30], expected_keys).scales() != planned.scales()
}

test "a large filter is planned for all of its keys" {
  filter = Filter(20_000_000, [1], expected_keys: 2_000_000)
  expect filter.scales() == [ScaleInfo { block_width: 1, bits: 20_000_000, hash_count: 7 }]
}

test "a hundred times the expected keys leave the plan as it was, and none is lost" {
  keys = List.filled_by(100_000, n => n * 10_000)
  var filter = blank_a()
  filter.add_all(keys)
  expect filter.scales() == filter_a().scales() and filter.expected_keys == 1000
  expect filter.save().size == 4116
  expect filter.bounds == :exact(0, 999_990_000)
  for key in keys {
    expect filter.query(key, key) == :possibly_occupied(:matched(key))
  }
}

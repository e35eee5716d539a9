// Checks a filter's lowest and highest key, as a user would see them.
import rangefilter { Bounds, DifferentScales, Filter, ReversedRange, Search }
import ./fixtures { blank_a, filter_a, reloaded, with_unknown_bounds }

const lowest = Int.min_value()
const highest = Int.max_value()

fn empty_after(probes: Size) -> Search { Search { answer: :empty, probes } }

fn match_after(probes: Size, key: Int) -> Search {
  Search { answer: :possibly_occupied(:matched(key)), probes }
}

test "a filter knows its lowest and highest key, and so does a loaded one" {
  filter = each(filter_a(), reloaded(filter_a()))
  expect filter.bounds == :exact(0, 9_990_000)
}

test "a range beyond the keys is empty after no probes, even if none are allowed" {
  filter = each(filter_a(), reloaded(filter_a()))
  expect filter.search(10_000_000, 900_000_000) == empty_after(0)
  expect filter.search(9_990_001, highest, max_probes: 0) == empty_after(0)
  expect filter.search(lowest, -1, max_probes: 0) == empty_after(0)
  expect filter.query(9_990_000, 9_990_000, max_probes: 0)
    == :possibly_occupied(:out_of_probes(9_990_000))
}

test "a range whose ends are swapped is refused, wherever it lies" {
  filter = each(filter_a(), reloaded(filter_a()), blank_a())
  (low, high) = each((900_000_000, 10_000_000), (-1, -2), (highest, lowest))
  expect filter.query(low, high) fails ReversedRange { .. }
}

test "any other range is cut down to its part from the lowest key to the highest" {
  filter = each(filter_a(), reloaded(filter_a()))
  expect filter.search(-900_000_000, 5) == match_after(4, key: 0)
  expect filter.search(lowest, highest) == match_after(4, key: 0)
  expect filter.search(9_985_000, 900_000_000) == match_after(95, key: 9_990_000)
  expect filter.search(20_001, 23_600) == empty_after(49)
  expect filter.search(29_000, 31_000) == match_after(29, key: 30_000)
  expect filter.query(lowest, 5, max_probes: 0) == :possibly_occupied(:out_of_probes(0))
}

test "a filter with no keys says so, and calls every range empty after no probes" {
  var filter = each(blank_a(), filter_a().empty_like())
  if each(false, true) { filter.add_all([]) }
  if each(false, true) { filter = reloaded(filter) }
  expect filter.bounds == :no_keys
  expect filter.search(lowest, highest, max_probes: each(0, 1024)) == empty_after(0)
}

test "merging takes in the other filter's lowest and highest key, if it has any" {
  var first = blank_a(), second = blank_a(), third = blank_a()
  first.add(200)
  first.add(100)
  second.add_all([150, -5000])
  first.merge(third)
  expect first.bounds == :exact(100, 200)

  first.merge(second)
  third.merge(first)
  expect first.save() == third.save()
  for filter in [first, third] {
    expect filter.bounds == :exact(-5000, 200)
    expect filter.search(201, highest) == empty_after(0)
    expect filter.search(lowest, highest) == match_after(4, key: -5000)
  }
}

test "a refused merge leaves the lowest and highest key alone" {
  var filter = filter_a(), other = Filter(64_000, [1, 60, 60, 3600], expected_keys: 1000)
  other.add(20_000_000)
  expect filter.merge(other) fails DifferentScales {}
  expect filter.bounds == :exact(0, 9_990_000)
}

test "a loaded filter keeps its highest key up to date" {
  var filter = reloaded(filter_a())
  filter.add(20_000_000)
  filter = reloaded(filter)
  expect filter.bounds == :exact(0, 20_000_000)
  expect filter.search(19_999_000, 900_000_000) == match_after(24, key: 20_000_000)
  expect filter.search(20_000_001, 900_000_000) == empty_after(0)
}

test "the lowest and highest key aren't rounded to a block" {
  var filter = Filter(24_000, [1_000_000], expected_keys: 1000)
  filter.add_all([5_000_000_123, 7_000_000_456])
  expect filter.scales().last()?.block_width == 4096
  expect filter.bounds == :exact(5_000_000_123, 7_000_000_456)
  expect filter.search(4_999_000_123, 5_000_000_122) == empty_after(0)
  expect filter.search(7_000_000_457, 7_001_000_456) == empty_after(0)
  expect filter.search(4_999_500_000, 5_000_499_999) == match_after(5, key: 5_000_000_123)
}

test "the lowest and highest integers can be the lowest and highest key" {
  var filter = Filter(127, [1], expected_keys: 3)
  filter.add(highest)
  expect filter.bounds == :exact(highest, highest)
  expect filter.search(lowest, highest - 1) == empty_after(0)
  expect filter.search(lowest, highest) == match_after(1, key: highest)

  filter.add(lowest)
  filter = reloaded(filter)
  expect filter.bounds == :exact(lowest, highest)
  for key in [lowest, highest] {
    expect filter.query(key, key) == :possibly_occupied(:matched(key))
  }
}

type Step =
  | add(Int)
  | add_all(List<Int>)
  | merge(List<Int>)
  | merge_into(List<Int>)
  | merge_old(List<Int>)
  | reload

test "after any steps, a filter agrees with a plain list of its keys" (steps: [Step]) {
  blank = Filter(2000, [1, 60], expected_keys: 50)
  var filter = copy blank, keys = List<Int>(), has_old_keys = false
  for step in steps {
    match step {
      :add(key) => {
        filter.add(key)
        keys.push(key)
      }
      :add_all(batch) => {
        filter.add_all(batch)
        keys.extend(batch)
      }
      :merge(batch) | :merge_into(batch) | :merge_old(batch) => {
        var other = copy blank
        other.add_all(batch)
        if step is :merge_into(_) { swap(edit filter, edit other) }
        if step is :merge_old(_) and not batch.is_empty() { has_old_keys = true }
        filter.merge(if step is :merge_old(_) { with_unknown_bounds(other) } else { other })
        keys.extend(batch)
      }
      :reload => filter = reloaded(filter)
    }

    keys.sort()
    expected: Bounds = if keys.is_empty() {
      :no_keys
    } else if has_old_keys {
      :unknown
    } else {
      :exact(keys[0], keys[keys.size - 1])
    }

    expect filter.bounds == expected
  }

  for key in keys {
    expect filter.query(key, key) == :possibly_occupied(:matched(key))
  }
}

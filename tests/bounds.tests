// Checks a filter's lowest and highest key, as a user would see them.
import rangefilter { Bounds, DifferentScales, Filter }
import ./old_release

const lowest = Int.min_value()
const highest = Int.max_value()

// This is "filter A" of the ticket's cases, before and after it gets its keys.
fn blank_a() -> Filter { Filter(32_000, [1, 60, 60, 3600], expected_keys: 1000) }

fn filter_a() -> Filter {
  var filter = blank_a()
  filter.add_all(List.filled_by(1000, n => n * 10_000))
  filter
}

fn reloaded(filter: Filter) -> Filter { Filter.load(filter.save()) }

test "a filter knows its lowest and highest key, and so does a loaded one" {
  filter = each(filter_a(), reloaded(filter_a()))
  expect filter.bounds == :exact(0, 9_990_000)
}

test "a filter with no keys says so" {
  var filter = each(blank_a(), filter_a().empty_like())
  if each(false, true) { filter.add_all([]) }
  if each(false, true) { filter = reloaded(filter) }
  expect filter.bounds == :no_keys
}

test "merging takes in the other filter's lowest and highest key, if it has any" {
  var first = blank_a(), second = blank_a(), third = blank_a()
  first.add(200)
  first.add(100)
  second.add_all([150, -5000])
  first.merge(third)
  expect first.bounds == :exact(100, 200)

  first.merge(second)
  third.merge(first)
  expect first.save() == third.save()
  for filter in [first, third] { expect filter.bounds == :exact(-5000, 200) }
}

test "a refused merge leaves the lowest and highest key alone" {
  var filter = filter_a(), other = Filter(64_000, [1, 60, 60, 3600], expected_keys: 1000)
  other.add(20_000_000)
  expect filter.merge(other) fails DifferentScales {}
  expect filter.bounds == :exact(0, 9_990_000)
}

test "a loaded filter keeps its highest key up to date" {
  var filter = reloaded(filter_a())
  filter.add(20_000_000)
  filter = reloaded(filter)
  expect filter.bounds == :exact(0, 20_000_000)
}

test "the lowest and highest key aren't rounded to a block" {
  var filter = Filter(24_000, [1_000_000], expected_keys: 1000)
  filter.add_all([5_000_000_123, 7_000_000_456])
  expect filter.scales().last()?.block_width == 4096
  expect filter.bounds == :exact(5_000_000_123, 7_000_000_456)
}

test "the lowest and highest integers can be the lowest and highest key" {
  var filter = Filter(127, [1], expected_keys: 3)
  filter.add(highest)
  expect filter.bounds == :exact(highest, highest)

  filter.add(lowest)
  filter = reloaded(filter)
  expect filter.bounds == :exact(lowest, highest)
  for key in [lowest, highest] {
    expect filter.query(key, key) == :possibly_occupied(:matched(key))
  }
}

type Step =
  | add(Int)
  | add_all(List<Int>)
  | merge(List<Int>)
  | merge_into(List<Int>)
  | merge_old(List<Int>)
  | reload

test "after any steps, a filter agrees with a plain list of its keys" (steps: [Step]) {
  blank = Filter(2000, [1, 60], expected_keys: 50)
  var filter = copy blank, keys = List<Int>(), has_old_keys = false
  for step in steps {
    match step {
      :add(key) => {
        filter.add(key)
        keys.push(key)
      }
      :add_all(batch) => {
        filter.add_all(batch)
        keys.extend(batch)
      }
      :merge(batch) | :merge_into(batch) | :merge_old(batch) => {
        var other = copy blank
        other.add_all(batch)
        if step is :merge_into(_) { swap(edit filter, edit other) }
        if step is :merge_old(_) and not batch.is_empty() { has_old_keys = true }
        filter.merge(if step is :merge_old(_) { old_release.reloaded(other) } else { other })
        keys.extend(batch)
      }
      :reload => filter = reloaded(filter)
    }

    keys.sort()
    expected: Bounds = if keys.is_empty() {
      :no_keys
    } else if has_old_keys {
      :unknown
    } else {
      :exact(keys[0], keys[keys.size - 1])
    }

    expect filter.bounds == expected
  }

  for key in keys {
    expect filter.query(key, key) == :possibly_occupied(:matched(key))
  }
}

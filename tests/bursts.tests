// Measures false hits on keys that come in runs and bursts, where ranges often touch a key.
import rangefilter { Filter }
import ./false_hits { Placement, in_gaps }
import ./fixtures { planned_for }
import ./streams

// These are for the logs, whose keys are milliseconds.
const second = 1000
const minute = 60 * second

// These have over a thousand gaps each.
fn busy_minutes() -> List<Int> { streams.calendar(80_000) }
fn quiet_log() -> List<Int> { streams.log(30_000, longest_pause: 10 * minute) }
fn busy_log() -> List<Int> { streams.log(50_000, longest_pause: 2 * second) }

fn worst_percent(filter: Filter, keys: [Int], width: Int) -> F64 {
  var worst = 0.0
  for placement in Placement.all {
    worst = max(worst, false_hits.percent(filter, in_gaps(keys, width, placement)))
  }

  worst
}

test "a calendar's free slots are ruled out, even those that touch a meeting" {
  (bits_per_key, limit) = each((16, 2.0), (24, 0.5))
  keys = busy_minutes()
  filter = planned_for(keys, bits_per_key, [30, 60])
  for width in [30, 60] { expect worst_percent(filter, keys, width) < limit }
}

test "a log's quiet seconds and minutes are ruled out" {
  keys = quiet_log()
  filter = planned_for(keys, 24, [second, minute])
  for width in [second, minute] {
    expect false_hits.percent(filter, in_gaps(keys, width, :anywhere)) < 0.5
  }
}

test "a range that overlaps a run by one key is matched, at that key or before" {
  (keys, width) = each((busy_minutes(), 60), (busy_log(), second))
  filter = planned_for(keys, 24, [1, width])
  for range in in_gaps(keys, width, :right_after) {
    expect filter.query(range.low - 1, range.high - 1)
      == :possibly_occupied(:matched(range.low - 1))
  }

  for range in in_gaps(keys, width, :right_before) {
    expect filter.query(range.low + 1, range.high + 1) is :possibly_occupied(:matched(_))
  }
}

test "on runs too, a filter does far better on its own width than one planned for another" {
  keys = quiet_log()
  (width, other) = each((1, minute), (minute, 1))
  expect false_hits.percent(planned_for(keys, 20, [width]), in_gaps(keys, width, :anywhere)) < 1.0
  expect false_hits.percent(planned_for(keys, 20, [other]), in_gaps(keys, width, :anywhere)) > 90.0
}

test "short pauses bring more false hits, from ranges that share a finest block with a key" {
  keys = busy_log()
  filter = planned_for(keys, 24, [second])
  ranges = in_gaps(keys, second, :anywhere)
  expect false_hits.percent(filter, ranges) < 3.0

  block = filter.scales().last()?.block_width else panic("a filter has a scale")
  occupied = Set.of(keys.map(key => key / block))
  clear = ranges.filter(
    range => not occupied.has(range.low / block) and not occupied.has(range.high / block)
  )
  expect false_hits.percent(filter, clear) < 0.5
}

test "a sample width of 1, or more bits, serves the ranges that touch a burst" {
  keys = busy_log()
  expect worst_percent(planned_for(keys, 24, [1, second]), keys, second) < 2.0
  expect worst_percent(planned_for(keys, 32, [second]), keys, second) < 1.0
}

test "keys that tick like a clock get no more false hits than irregular ones" {
  period = each(second, 1024, minute, 1 << 16)
  keys = List.filled_by(4000, tick => 1_800_000_000_000 + tick * period)
  expect worst_percent(planned_for(keys, 24, [1, 100]), keys, 100) < 1.0
}

// Measures speed and false hits on random keys. Its one argument is the number of keys.
import random
import rangefilter { Filter }

const query_count = 200_000

// Keys are this far apart on average, so nearly all the ranges that are tried are empty.
const mean_gap = 1 << 32

// Where a query starts: anywhere, a few of its widths after a key, or right after one.
type Placement = anywhere | nearby | adjacent

fn main() -> u8 {
  [argument] = Env.args() else return usage()
  key_count = argument.to_int() else return usage()
  if not (4 <= key_count <= 1 << 30) { return usage() }

  var rng = random.new(1)
  keys = List.filled_by(key_count, _ => rng.below(key_count * mean_gap))
  sorted_keys = keys.sorted()
  workloads: List<(Int, List<Int>)> = [
    (10, [1]),
    (16, [16]),
    (24, [1000]),
    (24, [1_000_000]),
    (32, [1, 60, 3600]),
  ]
  for (bits_per_key, widths) in workloads {
    var filter = Filter(bits_per_key * key_count + 64, widths, expected_keys: key_count)
    start = Clock.monotonic()
    filter.add_all(keys)
    Console.print(
      "{bits_per_key} bits a key, widths {widths}: {time_each(start, key_count)} to add"
    )
    if keys.any(key => filter.query(key, key) is :empty) { panic("an added key was missed") }
    for placement in Placement.all {
      measure(filter, placement, empty_ranges(sorted_keys, widths, placement))
    }
  }

  0
}

fn usage() -> u8 {
  Log.line("usage: bench KEY_COUNT, from 4 to 2^30")
  2
}

fn empty_ranges(sorted_keys: [Int], widths: [Int], placement: Placement) -> List<(Int, Int)> {
  var rng = random.new(2), ranges = List<(Int, Int)>()
  while ranges.size < query_count {
    width = widths[rng.below(widths.size)]
    at = rng.below(sorted_keys.size - 1)
    low = sorted_keys[at] + 1 + match placement {
      :anywhere => rng.below(mean_gap)
      :nearby => rng.below(4 * width)
      :adjacent => 0
    }

    if low + width <= sorted_keys[at + 1] { ranges.push((low, low + width - 1)) }
  }

  ranges
}

fn measure(filter: Filter, placement: Placement, ranges: [(Int, Int)]) {
  var hits = 0, probes = 0
  start = Clock.monotonic()
  for (low, high) in ranges {
    search = filter.search(low, high)
    hits += Int(search.answer is not :empty)
    probes += search.probes
  }

  time = time_each(start, ranges.size)
  percent = (100.0 * F64(hits) / F64(ranges.size)).to_fixed(2)
  mean_probes = (F64(probes) / F64(ranges.size)).to_fixed(1)
  Console.print("  {placement.name}: {percent}% false hits, {mean_probes} probes, {time}")
}

fn time_each(start: MonotonicTime, count: Int) -> Text {
  "{(Clock.monotonic() - start).micros() * 1000 / count} ns"
}

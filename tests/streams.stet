// Keys that come in runs and bursts, and the empty ranges among them. Each list of keys is sorted,
// and the seeds are fixed, so the counts never vary.
import random
import rangefilter { Filter }

pub const day = 24 * 60

// Returns the busy minutes of a calendar, whose meetings keep to quarter hours from 8:00 to 18:00.
pub fn calendar(key_count: Size) -> List<Int> {
  var rng = random.new(1), minutes = List<Int>(), midnight = 20_000 * day
  while minutes.size < key_count {
    var start = midnight + 8 * 60 + 15 * rng.below(8)
    while start < midnight + 18 * 60 {
      end = min(start + 15 * rng.between(1, 6), midnight + 18 * 60)
      for minute in start..end { minutes.push(minute) }
      start = end + 15 * rng.below(10)
    }

    midnight += day
  }

  minutes.truncate(key_count)
  minutes
}

// Returns a log's times in milliseconds. A burst has up to 40 lines, at most 20 ms apart and some
// in the same millisecond, and is followed by a pause of at most `longest_pause`.
pub fn log(key_count: Size, longest_pause: Int) -> List<Int> {
  var rng = random.new(1), times = List<Int>(), now = 1_800_000_000_000
  while times.size < key_count {
    for _ in 0..rng.between(1, 40) {
      times.push(now)
      now += rng.between(0, 20)
    }

    now += rng.below(longest_pause)
  }

  times.truncate(key_count)
  times
}

pub fn filter_of(keys: [Int], bits_per_key: Int, widths: [Int]) -> Filter {
  var filter = Filter(bits_per_key * keys.size, widths, expected_keys: keys.size)
  filter.add_all(keys)
  filter
}

// Where an empty range lies in a gap between two keys.
pub type Placement = anywhere | right_after | right_before

// Returns the start of one empty range in each gap that has room for it.
pub fn empty_starts(keys: [Int], width: Int, placement: Placement) -> List<Int> {
  var rng = random.new(2), starts = List<Int>()
  for at in 1..keys.size {
    (first, last) = (keys[at - 1] + 1, keys[at] - width)
    if first > last { continue }
    starts.push(match placement {
      :anywhere => rng.between(first, last)
      :right_after => first
      :right_before => last
    })
  }

  starts
}

pub fn hit_percent(filter: Filter, starts: [Int], width: Int) -> F64 {
  // With fewer ranges, one false hit would be more than a fifth of a percent.
  require starts.size >= 500

  var hits = 0
  for low in starts {
    hits += Int(filter.query(low, low + width - 1) is not :empty)
  }

  100.0 * F64(hits) / F64(starts.size)
}

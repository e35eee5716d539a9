// Keys to fill filters with. Each list is sorted, and the seeds are fixed, so it never varies.
import random

// A calendar's keys are minutes, and a log's are milliseconds.
pub const day_in_minutes = 24 * 60
pub const day_in_ms = day_in_minutes * 60_000

// Returns random keys on both sides of zero, which are nearly as far apart as that many can be.
// Even 200,000 of them are more than 2^44 apart.
pub fn scattered(key_count: Size, seed: Int = 1) -> List<Int> {
  spacing = Int.max_value() / key_count
  var rng = random.new(u64(seed))
  List.filled_by(key_count, n => (n - key_count / 2) * spacing + rng.below(spacing / 4))
}

// Returns the busy minutes of a calendar, whose meetings keep to quarter hours from 8:00 to 18:00.
pub fn calendar(key_count: Size) -> List<Int> {
  var rng = random.new(1), minutes = List<Int>(), midnight = 20_000 * day_in_minutes
  while minutes.size < key_count {
    var start = midnight + 8 * 60 + 15 * rng.below(8)
    while start < midnight + 18 * 60 {
      end = min(start + 15 * rng.between(1, 6), midnight + 18 * 60)
      for minute in start..end { minutes.push(minute) }
      start = end + 15 * rng.below(10)
    }

    midnight += day_in_minutes
  }

  minutes.truncate(key_count)
  minutes
}

// Returns a log's times in milliseconds. A burst has up to 40 lines, at most 20 ms apart and some
// in the same millisecond, and is followed by a pause of at most `longest_pause`.
pub fn log(key_count: Size, longest_pause: Int) -> List<Int> {
  var rng = random.new(1), times = List<Int>(), now = 1_800_000_000_000
  while times.size < key_count {
    for _ in 0..rng.between(1, 40) {
      times.push(now)
      now += rng.between(0, 20)
    }

    now += rng.below(longest_pause)
  }

  times.truncate(key_count)
  times
}

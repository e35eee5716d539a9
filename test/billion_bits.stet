// Saves and loads a filter of a billion bits. It prints how long each took, and fails if either
// was too slow or a key is missed.
import rangefilter { Filter }

const time_limit = 2s

fn main() {
  keys = List.filled_by(1_000_000, n => n * 1_000_003)
  bytes = saved(keys)
  if bytes.size > 125_000_096 { panic("too many bytes") }

  start = Clock.monotonic()
  loaded = Filter.load(bytes)
  check_time("loading", start)
  if loaded.bounds != :exact(0, 999_999 * 1_000_003) { panic("the wrong lowest or highest key") }
  for key in keys {
    if loaded.query(key, key) != :possibly_occupied(:matched(key)) { panic("a key was missed") }
  }
}

fn saved(keys: [Int]) -> List<u8> {
  var filter = Filter(1_000_000_000, [1, 1000], expected_keys: 50_000_000)
  filter.add_all(keys)
  start = Clock.monotonic()
  bytes = filter.save()
  check_time("saving {bytes.size} bytes", start)
  if bytes.size != filter.saved_size() { panic("not the size that it said") }
  bytes
}

fn check_time(job: Str, start: MonotonicTime) {
  taken = Clock.monotonic() - start
  Console.print("{job} took {taken.ms()} ms")
  if taken >= time_limit { panic("too slow") }
}

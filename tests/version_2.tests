// The files in version_2/ were saved by the first release that knew a filter's lowest and highest
// key. Users have such files, so never make these again.
import rangefilter { Filter }

// They have the same scales and keys as those in version_1/.
const filter_a: [u8] = embed "version_2/filter_a.bin"
const limits: [u8] = embed "version_2/limits.bin"

fn expect_holds_exactly(bytes: [u8], sorted_keys: [Int]) {
  loaded = Filter.load(bytes)
  expect loaded.bounds == :exact(sorted_keys[0], sorted_keys[sorted_keys.size - 1])
  for key in sorted_keys {
    expect loaded.query(key, key) == :possibly_occupied(:matched(key))
  }

  // This starts from the saved scales, so that the planner is free to change.
  var rebuilt = loaded.empty_like()
  rebuilt.add_all(sorted_keys)
  expect rebuilt == loaded
  expect rebuilt.save() == bytes
}

test "a planned filter from version 2 loads with all of its keys" {
  expect_holds_exactly(filter_a, List.filled_by(1000, n => n * 10_000))
}

test "a filter at the limits of version 2 loads with all of its keys" {
  keys = [Int.min_value(), -1_234_567_890_123_456_789, -1, 0, 1_800_000_000_000, Int.max_value()]
  expect_holds_exactly(limits, keys)
}

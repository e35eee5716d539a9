// The files in version_1/ were saved by the first release that could save. Users have such files,
// so never make these again: if a test here fails, the change would lose their keys.
import rangefilter { Filter, ScaleInfo, Search }
import ./fixtures { saved_in_version_1, with_unknown_bounds }

const filter_a: [u8] = embed "version_1/filter_a.bin"
const no_keys: [u8] = embed "version_1/no_keys.bin"

// It has every shift and every number of hashes, and the largest budget and expected keys.
const limits: [u8] = embed "version_1/limits.bin"

fn expect_holds_exactly(bytes: [u8], keys: [Int]) {
  loaded = Filter.load(bytes)
  for key in keys {
    expect loaded.query(key, key) == :possibly_occupied(:matched(key))
  }

  // This starts from the saved scales, so that the planner is free to change.
  var rebuilt = loaded.empty_like()
  rebuilt.add_all(keys)
  expect with_unknown_bounds(rebuilt) == loaded
  expect saved_in_version_1(rebuilt) == bytes
  expect loaded.save() == bytes
}

test "a planned filter from version 1 loads with all of its keys" {
  expect_holds_exactly(filter_a, List.filled_by(1000, n => n * 10_000))
}

test "a filter from version 1 gives the answers that it gave then" {
  loaded = Filter.load(filter_a)
  expect loaded.search(20_001, 23_600) == Search { answer: :empty, probes: 49 }
  expect loaded.search(29_000, 31_000)
    == Search { answer: :possibly_occupied(:matched(30_000)), probes: 29 }
  expect loaded.query(10_000_000, 900_000_000) == :possibly_occupied(:out_of_probes(10_188_624))
}

test "a filter from version 1 never guesses its lowest and highest key, and loses none" {
  var loaded = Filter.load(filter_a)
  var fresh = loaded.empty_like()
  expect loaded.bounds == :unknown and fresh.bounds == :no_keys

  fresh.add(22_000)
  fresh.merge(loaded)
  loaded.add(22_000)
  expect fresh == loaded
  again = Filter.load(loaded.save())
  expect again.bounds == :unknown
  for key in [0, 22_000, 9_990_000] {
    expect again.query(key, key) == :possibly_occupied(:matched(key))
  }
}

test "an empty filter from version 1 loads as one" {
  expect Filter.load(no_keys).bounds == :no_keys
  expect Filter.load(no_keys).search(0, 900_000_000) == Search { answer: :empty, probes: 0 }
  expect_holds_exactly(no_keys, [])
  expect Filter.load(no_keys) == Filter.load(filter_a).empty_like()
}

test "a filter at the limits of version 1 loads with all of its keys" {
  keys = [Int.min_value(), -1_234_567_890_123_456_789, -1, 0, 1_800_000_000_000, Int.max_value()]
  expect_holds_exactly(limits, keys)

  loaded = Filter.load(limits)
  expect loaded.budget_bits == 1 << 54 and loaded.expected_keys == Int.max_value()
  expect loaded.scales().reversed() == List.filled_by(63, shift => ScaleInfo {
    block_width: 1 << shift,
    bits: 64 * (2 + shift % 5),
    hash_count: 1 + shift % 16,
  })
}

// The files in version_1/ and version_2/ were saved by the first release that wrote each version.
// Users have such files, so never make these again: if a test here fails, the change would lose
// their keys.
import rangefilter { Filter, ScaleInfo, Search }
import ./fixtures { keys_of_a, saved_in_version_1, with_unknown_bounds }

// Files of the same name have the same scales and keys.
const filter_a_1: [u8] = embed "version_1/filter_a.bin"
const filter_a_2: [u8] = embed "version_2/filter_a.bin"
const no_keys_1: [u8] = embed "version_1/no_keys.bin"

// These have every shift and every number of hashes, and the largest budget and expected keys.
const limits_1: [u8] = embed "version_1/limits.bin"
const limits_2: [u8] = embed "version_2/limits.bin"

fn expect_holds_exactly(bytes: [u8], sorted_keys: [Int], version: Int) {
  loaded = Filter.load(bytes)
  expect loaded.save() == bytes
  for key in sorted_keys {
    expect loaded.query(key, key) == :possibly_occupied(:matched(key))
  }

  // This starts from the saved scales, so that it checks the format and the hash alone. The
  // planner's choices are pinned in given_keys.tests.
  var rebuilt = loaded.empty_like()
  rebuilt.add_all(sorted_keys)
  if version == 1 {
    expect with_unknown_bounds(rebuilt) == loaded and saved_in_version_1(rebuilt) == bytes
  } else {
    expect loaded.bounds == :exact(sorted_keys[0], sorted_keys[sorted_keys.size - 1])
    expect rebuilt == loaded and rebuilt.save() == bytes
  }
}

test "a planned filter from either version loads with all of its keys" {
  (version, bytes) = each((1, filter_a_1), (2, filter_a_2))
  expect_holds_exactly(bytes, keys_of_a(), version)
}

test "a filter at the limits of either version loads with all of its keys" {
  (version, bytes) = each((1, limits_1), (2, limits_2))
  keys = [Int.min_value(), -1_234_567_890_123_456_789, -1, 0, 1_800_000_000_000, Int.max_value()]
  expect_holds_exactly(bytes, keys, version)

  loaded = Filter.load(bytes)
  expect loaded.budget_bits == 1 << 54 and loaded.expected_keys == Int.max_value()
  expect loaded.scales().reversed() == List.filled_by(63, shift => ScaleInfo {
    block_width: 1 << shift,
    bits: 64 * (2 + shift % 5),
    hash_count: 1 + shift % 16,
  })
}

test "a filter from version 1 gives the answers that it gave then" {
  loaded = Filter.load(filter_a_1)
  expect loaded.search(20_001, 23_600) == Search { answer: :empty, probes: 49 }
  expect loaded.search(29_000, 31_000)
    == Search { answer: :possibly_occupied(:matched(30_000)), probes: 29 }
  expect loaded.query(10_000_000, 900_000_000) == :possibly_occupied(:out_of_probes(10_188_624))
}

test "a filter from version 1 never guesses its lowest and highest key, and loses none" {
  var loaded = Filter.load(filter_a_1)
  var fresh = loaded.empty_like()
  expect loaded.bounds == :unknown and fresh.bounds == :no_keys

  fresh.add(22_000)
  fresh.merge(loaded)
  loaded.add(22_000)
  expect fresh == loaded
  again = Filter.load(loaded.save())
  expect again.bounds == :unknown
  for key in [0, 22_000, 9_990_000] {
    expect again.query(key, key) == :possibly_occupied(:matched(key))
  }
}

test "an empty filter from version 1 loads as one" {
  expect Filter.load(no_keys_1).bounds == :no_keys
  expect Filter.load(no_keys_1).search(0, 900_000_000) == Search { answer: :empty, probes: 0 }
  expect_holds_exactly(no_keys_1, [], version: 1)
  expect Filter.load(no_keys_1) == Filter.load(filter_a_1).empty_like()
}

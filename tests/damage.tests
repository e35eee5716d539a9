// Loads bytes that aren't as they were saved. The offsets are those of FORMAT.md, for filter A.
import rangefilter { BadBytes, Filter }
import ./fixtures { filter_a, saved_in_version_1, with_checksum }

const version_at = 8
const scale_count_at = 12
const budget_at = 16
const expected_keys_at = 24
const shift_at = 32
const hash_count_at = 36
const word_count_at = 40
const second_shift_at = 48 + 6784 / 8
const lowest_at = 4096
const highest_at = 4104

fn saved(version: Int) -> List<u8> {
  if version == 1 { saved_in_version_1(filter_a()) } else { filter_a().save() }
}

// Overwrites a field of `size` bytes, and makes the checksum right again.
fn edited(take bytes: List<u8>, at: Size, size: Size, value: Int) -> List<u8> {
  bytes[at..at + size].copy_from(u64.wrap(value).le_bytes()[..size])
  with_checksum(bytes[..bytes.size - 4])
}

test "bytes without the marker aren't a saved filter" {
  expect Filter.load([]) fails :not_a_filter
  expect Filter.load("hello, this is not a filter") fails :not_a_filter
  expect Filter.load(List.filled(4096, u8(0))) fails :not_a_filter
}

test "an unknown version is refused with its number, whatever follows it" {
  var bytes = saved(each(1, 2))
  bytes[version_at] = 200
  expect Filter.load(bytes) fails :unknown_version(200)
  expect Filter.load(bytes[..12]) fails :unknown_version(200)
  expect Filter.load(bytes[..11]) fails :damaged
  for version in [0, 3, 200, 0xffff_ffff] {
    expect Filter.load(edited(bytes, version_at, 4, version)) fails :unknown_version(number)
      and number == version
  }
}

test "one version's bytes can't pass for the other's, even with a checksum that's right" {
  expect Filter.load(edited(saved(1), version_at, 4, 2)) fails :damaged
  expect Filter.load(edited(saved(2), version_at, 4, 1)) fails :damaged
}

test "each flipped bit is refused, for the first reason that applies" {
  var bytes = saved(each(1, 2))
  for at in 0..bytes.size {
    for bit in 0..8 {
      bytes[at] ^= u8(1) << bit
      if at < version_at {
        expect Filter.load(bytes) fails :not_a_filter
      } else if at < scale_count_at {
        expect Filter.load(bytes) fails :unknown_version(_)
      } else {
        expect Filter.load(bytes) fails :damaged
      }

      bytes[at] ^= u8(1) << bit
    }
  }
}

test "each shorter prefix is refused, even with a checksum that's right for it" {
  bytes = saved(each(1, 2))
  for size in 0..8 { expect Filter.load(bytes[..size]) fails :not_a_filter }
  for size in 8..bytes.size { expect Filter.load(bytes[..size]) fails :damaged }
  for size in 12..bytes.size - 4 {
    expect Filter.load(with_checksum(bytes[..size])) fails :damaged
  }
}

test "extra bytes are refused, even with a checksum that's right for them" {
  bytes = saved(each(1, 2))
  expect Filter.load(bytes + [0]) fails :damaged
  expect Filter.load(bytes + bytes) fails :damaged
  expect Filter.load(with_checksum(bytes)) fails :damaged
}

test "a filter that breaks the package's rules is damaged, though its checksum is right" {
  (at, size, value) = each(
    (budget_at, 8, 31_999),
    (budget_at, 8, (1 << 54) + 1),
    (budget_at, 8, -1),
    (expected_keys_at, 8, 0),
    (expected_keys_at, 8, Int.min_value()),
    (scale_count_at, 4, 0),
    (scale_count_at, 4, 3),
    (scale_count_at, 4, 5),
    (scale_count_at, 4, 0xffff_ffff),
    (hash_count_at, 4, 0),
    (hash_count_at, 4, 17),
    (shift_at, 4, 63),
    (second_shift_at, 4, 9),
    (second_shift_at, 4, 10),
    (word_count_at, 8, 0),
    (word_count_at, 8, -1),
    // Eight times this wraps around to the true size.
    (word_count_at, 8, (1 << 61) + 6784 / 64),
  )

  expect Filter.load(edited(saved(each(1, 2)), at, size, value)) fails :damaged
}

test "a lowest or highest key that's out of order, or that the scales rule out, is damaged" {
  (low, high) = each((9_990_000, 0), (10_000, 0), (-1, 9_990_000), (0, 9_990_001))
  bytes = edited(edited(saved(2), lowest_at, 8, low), highest_at, 8, high)
  expect Filter.load(bytes) fails :damaged
}

test "a filter with no scales, or a scale with no words, is damaged even if its size fits" {
  bytes = saved(each(1, 2))
  bounds = bytes[lowest_at..bytes.size - 4]
  header = with_checksum(bytes[..32] + bounds)
  expect Filter.load(edited(header, scale_count_at, 4, 0)) fails :damaged

  one_shape = edited(with_checksum(bytes[..48] + bounds), scale_count_at, 4, 1)
  expect Filter.load(edited(one_shape, word_count_at, 8, 0)) fails :damaged
}

test "a scale that claims 2^53 bits is refused without taking that memory" {
  roomy = edited(saved(each(1, 2)), budget_at, 8, 1 << 54)
  expect Filter.load(edited(roomy, word_count_at, 8, (1 << 53) / 64)) fails :damaged
}

test "the saved scales are kept, though the package would divide that budget differently" {
  (at, size, value) = each((expected_keys_at, 8, 1), (budget_at, 8, 1 << 54))
  original = saved(each(1, 2))
  bytes = edited(original, at, size, value)
  loaded = Filter.load(bytes)
  expect loaded.scales() == Filter.load(original).scales()
  expect loaded.empty_like().scales() == loaded.scales()
  expect loaded.save() == bytes
}

test "whatever gets past the checksum keeps within both budgets" (
  edits: [(u8, u8)],
  low: i32,
  max_probes: u8,
) {
  // It's so small that most of its bytes describe it, and few are its bits.
  var filter = Filter(256, [1, 60], expected_keys: 4)
  if each(false, true) { filter.add_all([Int.min_value(), Int.max_value()]) }
  var body = each(filter.save(), saved_in_version_1(filter))
  body.truncate(body.size - 4)
  for (at, byte) in edits.first_items(2) { body[Int(at) % body.size] = byte }
  loaded = Filter.load(with_checksum(body)) catch _ { return }
  expect loaded.scales().sum(info => info.bits) <= loaded.budget_bits
  expect loaded.search(low, Int.max_value(), max_probes).probes <= max_probes
  expect loaded.save() == with_checksum(body)
}

test "each refusal has a message" {
  expect "{BadBytes.not_a_filter}" == "the bytes aren't a saved filter"
  expect "{BadBytes.unknown_version(200)}"
    == "the filter was saved in format version 200, which this release doesn't know"
  expect "{BadBytes.damaged}" == "the saved filter is damaged"
}

// Filters that several tests share, and ways to save them and load them again.
import crc
import rangefilter { Filter }

// Filter A is the one in README.md's examples and in the saved samples named filter_a.bin.
// Its scales have shifts of 9, 4, 3 and 0.
pub fn filter_a() -> Filter {
  var filter = blank_a()
  filter.add_all(keys_of_a())
  filter
}

pub fn blank_a() -> Filter { Filter(32_000, [1, 60, 60, 3600], expected_keys: 1000) }

pub fn keys_of_a() -> List<Int> { List.filled_by(1000, n => n * 10_000) }

// Returns a filter that's planned for exactly these keys, and holds them.
pub fn planned_for(keys: [Int], bits_per_key: Int, widths: [Int]) -> Filter {
  var filter = Filter(bits_per_key * keys.size, widths, expected_keys: keys.size)
  filter.add_all(keys)
  filter
}

pub fn reloaded(filter: Filter) -> Filter { Filter.load(filter.save()) }

// Makes a filter forget its lowest and highest key, so that a query walks the whole of its range.
// One with no keys still knows that it has none.
pub fn with_unknown_bounds(filter: Filter) -> Filter { Filter.load(saved_in_version_1(filter)) }

// Returns the bytes that a release which only knew version 1 would have saved.
pub fn saved_in_version_1(filter: Filter) -> List<u8> {
  var body = filter.save()
  body.truncate(32 + filter.scales().sum(info => 16 + info.bits / 8))
  body[8] = 1
  with_checksum(body)
}

pub fn with_checksum(body: [u8]) -> List<u8> { concat([body, crc.crc32(0, body).le_bytes()]) }

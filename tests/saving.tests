// Saves filters as a user would.
import codec
import rangefilter { Filter }

const lowest = Int.min_value()
const highest = Int.max_value()

// This is "filter A" of the ticket's cases, before and after it gets its keys.
fn blank_a() -> Filter { Filter(32_000, [1, 60, 60, 3600], expected_keys: 1000) }

fn keys_of_a() -> List<Int> { List.filled_by(1000, n => n * 10_000) }

fn filter_a() -> Filter {
  var filter = blank_a()
  filter.add_all(keys_of_a())
  filter
}

fn one_word_filter() -> Filter {
  var filter = Filter(127, [1], expected_keys: 3)
  filter.add_all([lowest, -1, highest])
  filter
}

test "a filter of one word, field by field" {
  fields = [
    "52414e4745464c54",  // the marker
    "01000000",          // version 1
    "01000000",          // one scale
    "7f00000000000000",  // a budget of 127 bits
    "0300000000000000",  // 3 expected keys
    "00000000",          // a shift of 0
    "0f000000",          // 15 hashes
    "0100000000000000",  // one word
    "84b269eedde64cf4",  // that word
    "f0cbc429",          // the checksum
  ]
  expect codec.hex(one_word_filter().save()) == fields.join("")
}

test "a filter says beforehand how many bytes it saves to" {
  filter = filter_a()
  expect filter.saved_size() == 4100
  expect filter.save().size == 4100
}

test "the bytes number at most the bits over 8, plus 64, plus 16 a scale" (
  extra_bits: u16,
  width: u32,
) {
  filter = Filter(64 + Int(extra_bits), [1, 1 + Int(width)], expected_keys: 20)
  expect filter.save().size == filter.saved_size()
  expect filter.saved_size() <= 64 + filter.scales().sum(info => info.bits / 8 + 16)
}

test "the same keys give the same bytes, however they were ordered, repeated or merged in" (
  first: [Int],
  second: [Int],
) {
  var plain = Filter(2000, [1, 60], expected_keys: 50)
  var mixed = plain.empty_like(), other = plain.empty_like()
  plain.add_all((first + second).sorted())
  for key in reverse second { mixed.add(key) }
  other.add_all(first + first)
  mixed.merge(other)
  mixed.add_all(second)
  expect mixed.save() == plain.save()
}

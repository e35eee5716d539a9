// Saves and loads filters as a user would.
import codec
import rangefilter { Filter, ScaleInfo, Search }
import ./fixtures { blank_a, filter_a, keys_of_a }

const lowest = Int.min_value()
const highest = Int.max_value()

fn one_word_filter() -> Filter {
  var filter = Filter(127, [1], expected_keys: 3)
  filter.add_all([lowest, -1, highest])
  filter
}

test "a filter of one word, field by field" {
  fields = [
    "52414e4745464c54",  // the marker
    "02000000",          // version 2
    "01000000",          // one scale
    "7f00000000000000",  // a budget of 127 bits
    "0300000000000000",  // 3 expected keys
    "00000000",          // a shift of 0
    "0f000000",          // 15 hashes
    "0100000000000000",  // one word
    "84b269eedde64cf4",  // that word
    "0000000000000080",  // the lowest key
    "ffffffffffffff7f",  // the highest key
    "711d805f",          // the checksum
  ]
  expect codec.hex(one_word_filter().save()) == fields.join("")
}

test "a filter says beforehand how many bytes it saves to" {
  filter = filter_a()
  expect filter.saved_size() == 4116
  expect filter.save().size == 4116
  expect blank_a().saved_size() == 4100
}

test "the bytes number at most the bits over 8, plus 64, plus 16 a scale" (
  extra_bits: u16,
  width: u32,
  keys: [Int],
) {
  var filter = Filter(64 + Int(extra_bits), [1, 1 + Int(width)], expected_keys: 20)
  filter.add_all(keys)
  expect filter.save().size == filter.saved_size()
  expect filter.saved_size() <= 64 + filter.scales().sum(info => info.bits / 8 + 16)
}

test "the same keys give the same bytes, however they were ordered, repeated or merged in" (
  first: [Int],
  second: [Int],
) {
  var plain = Filter(2000, [1, 60], expected_keys: 50)
  var mixed = plain.empty_like(), other = plain.empty_like()
  plain.add_all((first + second).sorted())
  for key in reverse second { mixed.add(key) }
  other.add_all(first + first)
  mixed.merge(other)
  mixed.add_all(second)
  expect mixed.save() == plain.save()
}

test "a loaded filter has the same figures, scales, answers and bytes" {
  bytes = filter_a().save()
  loaded = Filter.load(bytes)
  expect loaded.budget_bits == 32_000 and loaded.expected_keys == 1000
  expect loaded.scales() == filter_a().scales()
  expect loaded.scales().map(info => (info.block_width, info.bits))
    == [(512, 6784), (16, 5760), (8, 2816), (1, 16_640)]
  expect loaded.search(20_001, 23_600) == Search { answer: :empty, probes: 49 }
  expect loaded.search(29_000, 31_000)
    == Search { answer: :possibly_occupied(:matched(30_000)), probes: 29 }
  expect loaded.search(10_000_000, 900_000_000) == Search { answer: :empty, probes: 0 }
  expect loaded.save() == bytes
}

test "two halves that are saved, loaded and merged give the bytes of the whole" {
  var first = blank_a(), second = blank_a()
  for key in reverse keys_of_a()[..500] {
    first.add(key)
    first.add(key)
  }

  second.add_all(keys_of_a()[500..])
  var merged = Filter.load(first.save())
  merged.merge(Filter.load(second.save()))
  expect merged.save() == filter_a().save()
}

test "a program that has only the bytes can make a filter to merge in" {
  var loaded = Filter.load(filter_a().save())
  var fresh = loaded.empty_like()
  expect fresh.save() == blank_a().save()
  expect fresh.query(29_000, 31_000) == :empty

  fresh.add(22_000)
  loaded.merge(fresh)
  var again = Filter.load(loaded.save())
  expect again.query(20_001, 23_600) == :possibly_occupied(:matched(22_000))
  expect again.query(29_000, 31_000) == :possibly_occupied(:matched(30_000))
  expect again.merge(
    Filter(64_000, [1, 60, 60, 3600], expected_keys: 1000)
  ) fails rangefilter.DifferentScales {}
}

test "a budget that isn't whole words survives, and so do the lowest and highest keys" {
  loaded = Filter.load(one_word_filter().save())
  expect loaded.budget_bits == 127
  expect loaded.scales() == [ScaleInfo { block_width: 1, bits: 64, hash_count: 15 }]
  for key in [lowest, -1, highest] {
    expect loaded.query(key, key) == :possibly_occupied(:matched(key))
  }

  expect loaded.query(0, 0) == :empty
}

type Step = add(Int) | merge(List<Int>) | reload
type Positive = Int where it >= 1

test "saving and loading between any steps changes nothing, and loses no key" (
  extra_bits: u16,
  width: Positive,
  expected_keys: Positive,
  steps: [Step],
) {
  var filter = Filter(64 + Int(extra_bits), [1, width], expected_keys)
  var never_saved = copy filter, keys = List<Int>()
  for step in steps {
    match step {
      :add(key) => {
        filter.add(key)
        keys.push(key)
      }
      :merge(others) => {
        var other = filter.empty_like()
        other.add_all(others)
        filter.merge(Filter.load(other.save()))
        keys.extend(others)
      }
      :reload => filter = Filter.load(filter.save())
    }
  }

  never_saved.add_all(keys)
  expect filter == never_saved
  for key in keys {
    expect filter.query(key, key) == :possibly_occupied(:matched(key))
  }
}

// A filter that's given its expected keys has to divide its bits as every release has, or it
// wouldn't merge with theirs. The checksums come from the release that chose its number of keys by
// the average over the samples, so never make them again.
import crc
import random
import rangefilter { Filter, Search }
import ./fixtures { filter_a, keys_of_a }

// A saved filter ends with its own checksum, which would make this the same for all of one size.
fn checksum(before: u32, filter: Filter) -> u32 {
  bytes = filter.save()
  crc.crc32(before, bytes[..bytes.size - 4])
}

test "given its keys, a mix of widths keeps its scales and its probes" {
  filter = filter_a()
  expect filter.scales().map(info => (info.block_width, info.bits))
    == [(512, 6784), (16, 5760), (8, 2816), (1, 16_640)]
  expect filter.search(20_001, 23_600) == Search { answer: :empty, probes: 49 }
}

test "given too many keys for a rare width, a filter still gives up on it" {
  widths = List.filled(99, 1) + [3600]
  var filter = Filter(32_000, widths, expected_keys: 3200)
  expect filter.scales().map(info => info.block_width) == [1]

  // That release saved these same bytes when the expected keys were left out.
  expect checksum(0, filter) == 0x4c53_08a9
  filter.add_all(keys_of_a())
  expect checksum(0, filter) == 0xe3f0_0b7e

  var loaded = Filter.load(filter.save())
  expect loaded.expected_keys == 3200 and loaded.scales() == filter.scales()
  loaded.merge(loaded.empty_like())
  loaded.merge(Filter(32_000, widths, expected_keys: 3200))
  expect loaded == filter
}

test "given their keys, filters of many budgets and samples save the same bytes as ever" {
  var rng = random.new(1), all = u32(0)
  for _ in 0..200 {
    var widths = List<Int>()
    for _ in 0..rng.between(1, 4) {
      widths.grow_by(1 << rng.below(12), 1 + rng.below(1 << rng.below(40)))
    }

    count = 1 + rng.below(1 << rng.below(10))
    var filter = Filter(64 + count * rng.below(1 << rng.between(4, 8)), widths, count)
    filter.add_all(List.filled_by(count, n => n * n * 1_000_003))
    all = checksum(all, filter)
  }

  expect all == 0xa27c_145a
}

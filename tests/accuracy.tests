// Measures false hits on scattered keys, as a user would see them.
import rangefilter { Filter }
import ./false_hits { in_gaps, near }
import ./fixtures { planned_for, with_unknown_bounds }
import ./streams { day_in_ms }

const keys: List<Int> = streams.scattered(2000)

test "24 bits a key rule out 99% of empty ranges of the sample's width, even near a key" {
  width = each(1, 16, 1000, 1_000_000, 1 << 32)
  expect false_hits.percent(planned_for(keys, 24, [width]), near(keys, [width])) < 1.0
}

test "a filter does far better on its own width than one that was planned for another" {
  (width, other) = each((1, 100_000), (100_000, 1), (1000, 1 << 30), (1 << 30, 1000))
  expect false_hits.percent(planned_for(keys, 20, [width]), near(keys, [width])) < 3.0
  expect false_hits.percent(planned_for(keys, 20, [other]), near(keys, [width])) > 90.0
}

test "a mix of widths is served by one filter, even right next to a key" {
  filter = planned_for(keys, 32, [1, 60, 3600])
  for width in [1, 60, 3600] {
    expect false_hits.percent(filter, in_gaps(keys, width, :right_after)) < 1.0
  }
}

test "widths that are far apart are both served" {
  filter = planned_for(keys, 32, [1, 1 << 30])
  for width in [1, 1 << 30] { expect false_hits.percent(filter, near(keys, [width])) < 2.0 }
}

test "more bits give fewer false hits" {
  ranges = near(keys, [1000])
  rates = [8, 12, 16, 24].map(bits => false_hits.percent(planned_for(keys, bits, [1000]), ranges))
  expect every at in 1..rates.size { rates[at] < rates[at - 1] / 1.5 }
}

// The keys are milliseconds, and the questions are about one of them or a whole day.
test "with enough bits, widths that are far apart are both served beside a key" {
  filter = planned_for(keys, 128, [1, day_in_ms])
  expect false_hits.percent(filter, in_gaps(keys, day_in_ms, :right_after)) < 1.0
  for key in keys {
    expect filter.query(key - day_in_ms + 1, key) is :possibly_occupied(:matched(_))
  }
}

test "with enough bits, a width that's rare among the samples is served too" {
  filter = planned_for(keys, 128, List.filled(10_000, 1) + [1_000_000])
  for width in [1, 1_000_000] { expect false_hits.percent(filter, near(keys, [width])) < 1.0 }
}

// Its 32 words would each be a scale, nearly all for the commoner width.
test "a filter for one key serves far-apart widths too" {
  var filter = Filter(2048, [1 << 52] + List.filled(128, 1 << 28), expected_keys: 1)
  filter.add(12_345)

  // If it knew its highest key, these wouldn't reach the scales.
  filter = with_unknown_bounds(filter)
  for width in [1 << 28, 1 << 52] { expect filter.query(12_346, 12_345 + width) == :empty }
}

// 64 keys leave room for ranges of up to 2^55 between them.
type FewKeys = Int where 1 <= it <= 64
type SampleShift = Int where 0 <= it <= 54
type Copies = Int where 0 <= it <= 15

// A width from 2^shift to just under twice that, which is listed 2^copies times.
data Sample { shift: SampleShift, extra: u64, copies: Copies }

fn Sample.width(self) -> Int { (1 << @shift) + Int(@extra % u64(1 << @shift)) }

test "with plenty of bits, every sample width is served, and none runs out of probes" (
  first: Sample,
  others: [Sample],
  count: FewKeys,
) {
  samples = [first] + others.first_items(3)
  widths = samples.flat_map(sample => List.filled(1 << sample.copies, sample.width()))
  few_keys = streams.scattered(count)
  var filter = planned_for(few_keys, 2048, widths)

  // Without its lowest and highest key, the ranges beyond those reach the scales too.
  if each(false, true) { filter = with_unknown_bounds(filter) }
  for sample in samples {
    width = sample.width()
    for key in few_keys {
      expect filter.query(key + width, key + 2 * width - 1) == :empty

      // These end beside the key, end at it, lie around it, start at it and start beside it.
      for low in [key - width, key - width + 1, key - width / 2, key, key + 1] {
        expect filter.query(low, low + width - 1) is not :possibly_occupied(:out_of_probes(_))
      }
    }
  }
}

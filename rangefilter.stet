// An approximate membership filter for ranges of integer keys. It answers "is there anything
// between these two keys?" with "empty", which is always right, or "possibly occupied".

pub module

must not panic

import crc
import ./bounds
import ./forecast { Width, Workload }
import ./plan
import ./scale { Scale, Shape, is_coarsest_first, shapes_of, word_bits }

part saving, saving_lemmas

// The bits are divided so that queries of the sample widths seldom need this many probes.
pub const default_max_probes = forecast.default_max_probes

// Bits are handed out in 64-bit words, so a budget has to cover one word, and no more words than a
// List can hold.
pub const min_budget_bits = word_bits
pub const max_budget_bits = scale.max_words * word_bits

pub type Bounds = bounds.Bounds

pub type Answer = empty | possibly_occupied(Reason)

// Why a range couldn't be called empty. Each case holds the first key of the range that wasn't
// ruled out, so a search of the real data can start there.
pub type Reason =
  // The key passed every scale. It may be a false hit, or only share a block with an added key.
  | matched(Int)
  // The probe budget was spent. A query that starts at this key carries on from there, if it's
  // allowed at least one probe for each scale.
  | out_of_probes(Int)

// An answer, and how many probes it took.
pub data Search { answer: Answer, probes: Size }

// One scale of a filter, which records the aligned blocks of `block_width` keys that hold a key.
pub data ScaleInfo { block_width: Int, bits: Size, hash_count: Size }

// Why a filter couldn't be made.
pub type BadPlan = budget_out_of_range(Int) | no_widths | width_below_one(Int) | keys_below_one(Int)

BadPlan is Shown {
  fn text(self) -> Text {
    match self {
      :budget_out_of_range(bits) =>
        "the budget must be from {min_budget_bits} to {max_budget_bits} bits, but it's {bits}"
      :no_widths => "at least one sample width is needed"
      :width_below_one(width) => "a sample width must be at least 1, but one is {width}"
      :keys_below_one(count) => "expected_keys must be at least 1, but it's {count}"
    }
  }
}

pub data ReversedRange { low: Int, high: Int }

ReversedRange is Shown {
  fn text(self) -> Text { "the range from {@low} to {@high} ends before it starts" }
}

// Two filters can't be merged, because they divided their bits differently.
pub data DifferentScales {}

DifferentScales is Shown {
  fn text(self) -> Text { "filters with different scales can't be merged" }
}

pub type Filter {
  // From the coarsest to the finest. Callers get a description of them from `scales()`.
  scales: List<Scale>,
  pub readonly budget_bits: Size,
  // How many keys the bits were divided for.
  pub readonly expected_keys: Int,
  // The lowest and the highest key.
  pub readonly bounds: Bounds,
}
  claim @stored_bits() <= @budget_bits
  claim @budget_bits <= max_budget_bits and @expected_keys >= 1
  claim every method {
    @budget_bits == old @budget_bits and @expected_keys == old @expected_keys
  }
  claim every method { @has_scales_of(old self) }
  claim every method {
    every key: Int {
      if (old self).admits(key) { @admits(key) }
    }
  }
  claim match @bounds {
    :no_keys => @is_blank()
    :exact(lowest, highest) => lowest <= highest and @passes(lowest) and @passes(highest)
    :unknown => not @is_blank()
  }
  claim @scales.size >= 1 and is_coarsest_first(shapes_of(@scales))

// Makes an empty filter, and divides `budget_bits` among its scales to suit queries like the
// samples. A query's width is how many keys it covers, and a width that's listed twice counts
// twice. More than `expected_keys` may be added, at the price of more false hits. If it's left
// out, the filter plans for about the most keys at which each sample width, however rare, gets at
// most about 2% of false hits.
pub fn Filter.new(budget_bits: Int, widths: [Int], expected_keys: Int? = none) -> Filter
    fails BadPlan {
  claim succeeds
    == (64 <= budget_bits <= 1 << 54
      and widths.size >= 1
      and widths.all(width => width >= 1)
      and (expected_keys else 1) >= 1)

  claim terminates
  claim if succeeds { result.budget_bits == budget_bits }
  claim if succeeds and expected_keys is some(count) { result.expected_keys == count }
  claim if succeeds { budget_bits - 64 < result.stored_bits() <= budget_bits }
  claim if succeeds { result.has_no_keys() }

  if not (min_budget_bits <= budget_bits <= max_budget_bits) {
    fail :budget_out_of_range(budget_bits)
  }

  if widths.is_empty() { fail :no_widths }
  var samples = List<Width>()
  for width in widths {
    samples.push(Width.of(width) else fail :width_below_one(width))
  }

  word_count = budget_bits / word_bits
  key_count = expected_keys else plan.capacity(word_count, samples)
  if key_count < 1 { fail :keys_below_one(key_count) }

  Filter.of_shapes(plan.shapes(word_count, Workload(samples, key_count)), budget_bits, key_count)
}

fn Filter.of_shapes(shapes: [Shape], budget_bits: Size, expected_keys: Int) -> Filter {
  proved require shapes.size >= 1 and is_coarsest_first(shapes)
  proved require shapes.sum(shape => shape.word_count) * word_bits <= budget_bits
  proved require budget_bits <= max_budget_bits and expected_keys >= 1
  claim result.budget_bits == budget_bits and result.expected_keys == expected_keys
  claim result.stored_bits() == shapes.sum(shape => shape.word_count) * word_bits
  claim result.has_no_keys()

  Filter { scales: shapes.map(shape => Scale(shape)), budget_bits, expected_keys, bounds: :no_keys }
}

// Makes a filter with the same budget, expected keys and scales as this one, and no keys. The two
// can always be merged.
pub fn Filter.empty_like(self) -> Filter {
  claim result.budget_bits == @budget_bits and result.expected_keys == @expected_keys
  claim result.has_scales_of(self)
  claim result.has_no_keys()

  Filter.of_shapes(@shapes(), @budget_bits, @expected_keys)
}

// Says how the budget was divided, from the coarsest scale to the finest.
pub fn Filter.scales(self) -> List<ScaleInfo> {
  claim result.sum(info => info.bits) == @stored_bits() <= @budget_bits
  claim result.size == @scales.size and every at, info in result {
    shape = @scales[at].shape
    info.block_width == 1 << shape.shift
      and info.bits == shape.word_count * 64
      and info.hash_count == shape.hash_count
  }

  @scales.map(scale => ScaleInfo {
    block_width: 1 << scale.shape.shift,
    bits: scale.words.size * word_bits,
    hash_count: scale.shape.hash_count,
  })
}

pub fn Filter.add(edit self, key: Int) {
  claim @admits(key) and @gained_only(old self, [key])
  claim @bounds_follow(old self, [key])

  for edit scale in @scales { scale.add(key) }
  @bounds = @bounds.joined(:exact(key, key))
}

// The same as adding each key, but faster for many, since it fills one scale at a time.
pub fn Filter.add_all(edit self, keys: [Int]) {
  claim every key in keys { @admits(key) }
  claim @gained_only(old self, keys)
  claim @bounds_follow(old self, keys)

  for edit scale in @scales { scale.add_all(keys) }
  @bounds = @bounds.joined(Bounds.of(keys))
}

// Adds all of another filter's keys. The two must have the same scales, as they do if they were
// made from the same arguments.
pub fn Filter.merge(edit self, other: Filter) fails DifferentScales {
  claim succeeds == (old self).has_scales_of(other)
  claim if fails { identical(self, old self) }
  claim if succeeds { @is_union(old self, other) }
  claim if succeeds {
    every key: Int {
      if (old self).admits(key) or other.admits(key) { @admits(key) }
    }
  }

  claim if succeeds {
    every keys: List<Int> {
      if other.bounds.are_of(keys) { @bounds_follow(old self, keys) }
    }
  }

  claim if succeeds and other.bounds is :unknown { @bounds is :unknown }

  if @shapes() != other.shapes() { fail DifferentScales {} }
  for at in 0..@scales.size { @scales[at].merge(other.scales[at]) }
  @bounds = @bounds.joined(other.bounds)
}

fn Filter.shapes(self) -> List<Shape> { @scales.map(scale => scale.shape) }

// Says whether any added key may lie from `low` to `high`, both included. A probe is one lookup of
// one block at one scale. None is spent on keys below the lowest or above the highest, unless
// those are unknown.
pub fn Filter.query(self, low: Int, high: Int, max_probes: Size = default_max_probes) -> Answer
    fails ReversedRange {
  claim fails == (low > high)
  claim if succeeds { @is_right(result, low, high) }
  claim if succeeds { result == @search(low, high, max_probes).answer }
  claim terminates
  claim Scale.has.calls.size <= max_probes
  claim if succeeds and result is :possibly_occupied(:out_of_probes(_)) {
    Scale.has.calls.size == max_probes
  }

  @search(low, high, max_probes).answer
}

// The same as `query`, but also counts the probes, which helps in choosing `max_probes`.
pub fn Filter.search(self, low: Int, high: Int, max_probes: Size = default_max_probes) -> Search
    fails ReversedRange {
  claim fails == (low > high)
  claim if succeeds {
    @is_right(result.answer, low, high) and result.probes <= max_probes
  }

  claim if succeeds and result.answer is :possibly_occupied(:out_of_probes(_)) {
    result.probes == max_probes
  }

  claim terminates
  claim Scale.has.calls.size <= max_probes
  claim if succeeds { Scale.has.calls.size == result.probes }

  // Only the part of the range from the lowest key to the highest costs any probes.
  claim before Scale.has(_, key) { low <= key <= high and @bounds.allow(key) }
  claim if succeeds and result.answer is :possibly_occupied(:out_of_probes(key)) {
    @bounds.allow(key)
  }

  claim if succeeds and (every key: Int { not (low <= key <= high and @bounds.allow(key)) }) {
    result.answer == :empty and result.probes == 0
  }

  // It can't stall: a probe for each scale gets it past a key, so a query that runs out can resume.
  claim if succeeds and result.answer is :possibly_occupied(:out_of_probes(key)) {
    max_probes < (key - low + 1) * @scales.size
  }

  // No block is probed twice.
  claim before Scale.has(scale, key) {
    every Scale.has(earlier_scale, earlier_key) returned _ {
      earlier_scale.shape.shift != scale.shape.shift
        or earlier_scale.shape.block_end(earlier_key) < key
    }
  }

  // Ends that were swapped by mistake would otherwise hide the keys between them.
  if low > high { fail ReversedRange { low, high } }

  (start, end) = @bounds.cut(low, high) else return Search { answer: :empty, probes: 0 }

  // This walks the aligned blocks that overlap that part, depth first and from left to right.
  var at = start, depth = 0
  for spent in 0..max_probes {
    invariant start <= at <= end and 0 <= depth < @scales.size
    invariant spent <= (at - start) * @scales.size + depth

    // `at` is the first key that isn't ruled out.
    invariant every key in low..at { not @admits(key) }

    // It has passed the scales that come before `depth`.
    invariant every coarser in 0..depth { @scales[coarser].holds(at) }

    // Each block that was probed is either coarser than this one, or lies wholly behind it.
    invariant every Scale.has(scale, key) returned _ {
      key <= at
        and (scale.shape.shift > @scales[depth].shape.shift or scale.shape.block_end(key) < at)
    }

    if @scales[depth].has(at) {
      depth += 1
      if depth == @scales.size {
        return Search { answer: :possibly_occupied(:matched(at)), probes: spent + 1 }
      }
    } else {
      last = @scales[depth].shape.block_end(at)
      proof scale.block_is_uniform(@scales[depth], at)
      if last >= end { return Search { answer: :empty, probes: spent + 1 } }

      // A coarser block that ends here is finished too, and its neighbor needs a probe of its own.
      while depth > 0 and @scales[depth - 1].shape.block_end(at) == last {
        invariant 0 <= depth < @scales.size and @scales[depth].shape.block_end(at) == last
        invariant every coarser in 0..depth { @scales[coarser].holds(at) }

        depth -= 1
      }

      prove every coarser in 0..depth { @scales[coarser].holds(last + 1) } by {
        scale.blocks_nest(@scales[depth - 1].shape, @scales[depth].shape, at)
        scale.blocks_nest(@scales[coarser].shape, @scales[depth - 1].shape, at)
        scale.block_is_uniform(@scales[coarser], at)
      }

      proof scale.earlier_blocks_end_first(@scales[depth].shape, at)
      at = last + 1
    }
  }

  Search { answer: :possibly_occupied(:out_of_probes(at)), probes: max_probes }
}

pub spec fn Filter.stored_bits(self) -> Int { @scales.sum(scale => scale.words.size) * 64 }

pub spec fn Filter.has_scales_of(self, other: Filter) -> Bool {
  @scales.size == other.scales.size
    and every at, scale in @scales { scale.shape == other.scales[at].shape }
}

// Whether a key is within the bounds and passes every scale, as each added key does.
pub spec fn Filter.admits(self, key: Int) -> Bool { @bounds.allow(key) and @passes(key) }

pub spec fn Filter.passes(self, key: Int) -> Bool {
  every scale in @scales { scale.holds(key) }
}

// Whether no bit is set, no key passes, and the filter says so.
pub spec fn Filter.has_no_keys(self) -> Bool {
  @is_blank() and @bounds == :no_keys and every key: Int { not @passes(key) }
}

// Whether bounds that were exact before these keys came are exact now, and unknown ones still are.
pub spec fn Filter.bounds_follow(self, before: Filter, keys: [Int]) -> Bool {
  if before.bounds is :unknown { return @bounds is :unknown }
  every earlier: List<Int> {
    if before.bounds.are_of(earlier) { @bounds.are_of(earlier + keys) }
  }
}

// These three rule out stray bits. A filter with all its bits set would never miss a key either.
pub spec fn Filter.is_blank(self) -> Bool {
  every scale in @scales { scale.is_blank() }
}

pub spec fn Filter.gained_only(self, before: Filter, keys: [Int]) -> Bool {
  @has_scales_of(before)
    and every at, scale in @scales { scale.gained_only(before.scales[at], keys) }
}

pub spec fn Filter.is_union(self, left: Filter, right: Filter) -> Bool {
  @has_scales_of(left)
    and @has_scales_of(right)
    and every at, scale in @scales { scale.is_union(left.scales[at], right.scales[at]) }
}

// What each answer promises about the range.
pub spec fn Filter.is_right(self, answer: Answer, low: Int, high: Int) -> Bool {
  match answer {
    :empty => @rules_out(low, high)
    :possibly_occupied(:matched(key)) =>
      low <= key <= high and @rules_out(low, key - 1) and @admits(key)
    :possibly_occupied(:out_of_probes(key)) => low <= key <= high and @rules_out(low, key - 1)
  }
}

pub spec fn Filter.rules_out(self, low: Int, high: Int) -> Bool {
  every key: Int {
    if low <= key <= high { not @admits(key) }
  }
}

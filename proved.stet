// The package's promises that span several calls. This file is only here for its proofs.
import ./rangefilter { Bounds, Filter, Search }
import ./scale { Scale }

pub type Change = add(Int) | add_all(List<Int>) | merge(Filter) | save_and_load

// Once a key is added, no range around it is called empty, whatever changes follow.
pub fn finds_added_key(take filter: Filter, key: Int, changes: [Change], query: Query) -> Bool {
  require query.low <= key <= query.high
  claim succeeds and result

  filter.add(key)
  apply(edit filter, changes)
  filter.query(query.low, query.high, query.max_probes) is not :empty
}

// The same holds in any filter that takes the key in by a merge.
pub fn finds_merged_key(
  take source: Filter,
  take target: Filter,
  key: Int,
  before_merge: [Change],
  after_merge: [Change],
  query: Query,
) -> Bool {
  require query.low <= key <= query.high
  claim succeeds and result

  source.add(key)
  apply(edit source, before_merge)
  target.merge(source) catch _ { return true }
  apply(edit target, after_merge)
  target.query(query.low, query.high, query.max_probes) is not :empty
}

// A range that's beyond all of a filter's keys is empty after no probes, whatever was allowed.
pub fn beyond_keys_is_free(filter: Filter, keys: [Int], query: Query) -> Search {
  proved require filter.bounds.are_of(keys) and query.low <= query.high
  proved require (every key in keys { key < query.low }) or every key in keys { key > query.high }
  claim succeeds and result == Search { answer: :empty, probes: 0 }

  filter.search(query.low, query.high, query.max_probes)
}

// Each call keeps the bounds exact for the keys so far, and only the set of keys decides them.
pub proof fn bounds_ignore_order(left: Bounds, left_keys: [Int], right: Bounds, right_keys: [Int]) {
  require left.are_of(left_keys), right.are_of(right_keys)
  require every key: Int { left_keys.has(key) == right_keys.has(key) }
  claim left == right
}

// Filters that were made from the same arguments can be merged, whatever each has taken in since.
pub fn merges_if_made_alike(
  budget_bits: Int,
  widths: [Int],
  expected_keys: Int?,
  target_changes: [Change],
  source_changes: [Change],
) -> Bool {
  claim succeeds and result

  var target = Filter(budget_bits, widths, expected_keys) catch _ { return true }
  var source = Filter(budget_bits, widths, expected_keys) catch _ { return false }
  prove target.has_scales_of(source)
  apply(edit target, target_changes)
  apply(edit source, source_changes)
  target.merge(source) catch _ { return false }
  true
}

// So can a filter and an empty one that was made like it.
pub fn merges_if_made_like(
  take target: Filter,
  target_changes: [Change],
  source_changes: [Change],
) -> Bool {
  claim succeeds and result

  var source = target.empty_like()
  apply(edit target, target_changes)
  apply(edit source, source_changes)
  target.merge(source) catch _ { return false }
  true
}

// What was saved always loads, and nothing can tell it from the original.
pub proof fn loads_as_saved(filter: Filter) { claim identical(Filter.load(filter.save()), filter) }

pub fn refuses_changed_byte(filter: Filter, at: Size, byte: u8) -> Bool {
  claim result

  var bytes = filter.save()
  if at >= bytes.size or bytes[at] == byte { return true }
  proof rangefilter.one_byte_is_not_enough(filter, bytes, at, byte)
  bytes[at] = byte
  is_refused(bytes)
}

pub fn refuses_cut(filter: Filter, size: Size) -> Bool {
  claim result

  bytes = filter.save()
  if size >= bytes.size { return true }
  proof rangefilter.size_is_fixed(filter, bytes, bytes[..size])
  is_refused(bytes[..size])
}

pub fn refuses_extra_bytes(filter: Filter, extra: [u8]) -> Bool {
  require extra.size >= 1
  claim result

  bytes = filter.save()
  proof rangefilter.size_is_fixed(filter, bytes, bytes + extra)
  is_refused(bytes + extra)
}

fn is_refused(bytes: [u8]) -> Bool {
  _ = Filter.load(bytes) catch _ { return true }
  false
}

// A probe looks at the bits that FORMAT.md names, in a scale of any size. Samples can't show that.
pub proof fn probes_follow_format(scale: Scale, key: Int) {
  claim scale.has(key) == every round in 0..scale.shape.hash_count {
    hash = format_hash(key, scale.shape.shift, round)
    word = scale.words[Int(hash.mul_high(u64(scale.words.size)))]
    word & (u64(1) << Int(hash & 63)) != 0
  }
}

// This repeats the package's hash on purpose. Saved filters of both versions depend on it, so it
// must never change.
spec fn format_hash(key: Int, shift: scale.Shift, round: Int) -> u64 {
  var x = u64.wrap(key >> shift) *% 0x9e37_79b9_7f4a_7c15
    +% u64.wrap(16 * shift + round + 1) *% 0xd1b5_4a32_d192_ed03
  x = (x ^ (x >> 30)) *% 0xbf58_476d_1ce4_e5b9
  x = (x ^ (x >> 27)) *% 0x94d0_49bb_1331_11eb
  x ^ (x >> 31)
}

pub data Query { low: Int, high: Int, max_probes: Size }

fn apply(edit filter: Filter, changes: [Change]) {
  claim succeeds
  claim filter.has_scales_of(old filter)
  claim every key: Int {
    if (old filter).admits(key) { filter.admits(key) }
  }

  for change in changes {
    match change {
      :add(key) => filter.add(key)
      :add_all(keys) => filter.add_all(keys)
      :merge(other) => filter.merge(other) catch _ {}
      :save_and_load => filter = Filter.load(filter.save())
    }
  }
}

// The package's main promise, which spans several calls. This file is only here for its proofs.
import ./rangefilter { Filter }

pub type Change = add(Int) | add_all(List<Int>) | merge(Filter)

// Once a key is added, no range around it is called empty, whatever is added or merged in later.
pub fn finds_added_key(take filter: Filter, key: Int, changes: [Change], query: Query) -> Bool {
  require query.low <= key <= query.high
  claim succeeds and result

  filter.add(key)
  apply(edit filter, changes)
  filter.query(query.low, query.high, query.max_probes) is not :empty
}

// The same holds in any filter that takes the key in by a merge.
pub fn finds_merged_key(
  take source: Filter,
  take target: Filter,
  key: Int,
  before_merge: [Change],
  after_merge: [Change],
  query: Query,
) -> Bool {
  require query.low <= key <= query.high
  claim succeeds and result

  source.add(key)
  apply(edit source, before_merge)
  target.merge(source) catch _ { return true }
  apply(edit target, after_merge)
  target.query(query.low, query.high, query.max_probes) is not :empty
}

pub data Query { low: Int, high: Int, max_probes: Size }

fn apply(edit filter: Filter, changes: [Change]) {
  claim every key: Int {
    if (old filter).admits(key) { filter.admits(key) }
  }

  for change in changes {
    match change {
      :add(key) => filter.add(key)
      :add_all(keys) => filter.add_all(keys)
      :merge(other) => filter.merge(other) catch _ {}
    }
  }
}

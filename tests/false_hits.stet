// The tests' one measure of false hits. What differs from test to test is where the empty ranges
// lie: `near` keys that are far apart, or `in_gaps` between any keys. The seeds are fixed, so the
// counts never vary.
import random
import rangefilter { Filter }

pub data Range { low: Int, high: Int }

fn Range.at(low: Int, width: Int) -> Range { Range { low, high: low + width - 1 } }

// For each width and each key, returns a range that starts within four widths after the key. These
// are the ranges that the planner expects. They're empty if the keys are over five widths apart.
pub fn near(keys: [Int], widths: [Int]) -> List<Range> {
  // Each set of keys gets offsets of its own.
  var rng = random.new(u64.wrap(keys[0])), ranges = List<Range>()
  for width in widths {
    for key in keys { ranges.push(Range.at(key + 1 + rng.below(4 * width), width)) }
  }

  ranges
}

// Where an empty range lies in a gap between two keys.
pub type Placement = anywhere | right_after | right_before

// Returns one empty range in each gap that has room for it.
pub fn in_gaps(sorted_keys: [Int], width: Int, placement: Placement) -> List<Range> {
  var rng = random.new(2), ranges = List<Range>()
  for at in 1..sorted_keys.size {
    (first, last) = (sorted_keys[at - 1] + 1, sorted_keys[at] - width)
    if first > last { continue }
    low = match placement {
      :anywhere => rng.between(first, last)
      :right_after => first
      :right_before => last
    }

    ranges.push(Range.at(low, width))
  }

  ranges
}

pub fn count(filter: Filter, ranges: [Range]) -> Int {
  ranges.count(range => filter.query(range.low, range.high) is not :empty)
}

pub fn percent(filter: Filter, ranges: [Range]) -> F64 {
  // With fewer ranges, one false hit would be more than a fifth of a percent.
  require ranges.size >= 500

  100.0 * F64(count(filter, ranges)) / F64(ranges.size)
}

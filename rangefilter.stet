// An approximate membership filter for ranges of integer keys. It answers "is there anything
// between these two keys?" with "empty", which is always right, or "possibly occupied".

pub module

import ./scale { Scale, Shape }

pub const default_max_probes = 1024

pub type Answer = empty | possibly_occupied(Reason)

// Why a range couldn't be called empty. Each case holds the first key of the range that wasn't
// ruled out, so a search of the real data can start there.
pub type Reason =
  // The key passed every scale. It may be a false hit, or only share a block with an added key.
  | matched(Int)
  // The probe budget was spent. A query that starts at this key carries on from there.
  | out_of_probes(Int)

// An answer, and how many probes it took.
pub data Search { answer: Answer, probes: Size }

pub data ReversedRange { low: Int, high: Int }

// Two filters can't be merged, because they divided their bits differently.
pub data DifferentScales {}

// The scales run from the coarsest to the finest.
pub type Filter { layers: List<Scale> }
  claim @layers.size >= 1
  claim every finer in 0..@layers.size {
    every coarser in 0..finer { @layers[coarser].shape.shift > @layers[finer].shape.shift }
  }

fn Filter.of_shapes(shapes: [Shape]) -> Filter {
  require shapes.size >= 1
  require every finer in 0..shapes.size {
    every coarser in 0..finer { shapes[coarser].shift > shapes[finer].shift }
  }

  claim every key: Int { not result.admits(key) }

  Filter { layers: shapes.map(shape => Scale(shape)) }
}

pub fn Filter.add(edit self, key: Int) {
  claim @admits(key)
  claim every other: Int {
    if (old self).admits(other) { @admits(other) }
  }

  for edit layer in @layers { layer.add(key) }
}

// Adds all of another filter's keys. The two must have the same scales, as they do if they were
// made from the same arguments.
pub fn Filter.merge(edit self, other: Filter) fails DifferentScales {
  claim fails == ((old self).shapes() != other.shapes())
  claim if fails { identical(self, old self) }
  claim if succeeds {
    every key: Int {
      if (old self).admits(key) or other.admits(key) { @admits(key) }
    }
  }

  if @shapes() != other.shapes() { fail DifferentScales {} }
  for at in 0..@layers.size { @layers[at].merge(other.layers[at]) }
}

fn Filter.shapes(self) -> List<Shape> { @layers.map(layer => layer.shape) }

// Says whether any added key may lie from `low` to `high`, both included. A probe is one lookup of
// one block at one scale.
pub fn Filter.query(self, low: Int, high: Int, max_probes: Size = default_max_probes) -> Answer
    fails ReversedRange {
  claim fails == (low > high)
  claim if succeeds { @is_right(result, low, high) }

  @search(low, high, max_probes).answer
}

// The same as `query`, but also counts the probes, which helps in choosing `max_probes`.
pub fn Filter.search(self, low: Int, high: Int, max_probes: Size = default_max_probes) -> Search
    fails ReversedRange {
  claim fails == (low > high)
  claim if succeeds {
    @is_right(result.answer, low, high) and result.probes <= max_probes
  }

  claim if succeeds and result.answer is :possibly_occupied(:out_of_probes(_)) {
    result.probes == max_probes
  }

  claim Scale.has.calls.size <= max_probes
  claim if succeeds { Scale.has.calls.size == result.probes }

  // Ends that were swapped by mistake would otherwise hide the keys between them.
  if low > high { fail ReversedRange { low, high } }

  // This walks the blocks that overlap the range, depth first and from left to right. `at` is the
  // first key that isn't ruled out, and it has passed the scales that come before `depth`.
  var at = low, depth = 0
  for spent in 0..max_probes {
    invariant low <= at <= high and 0 <= depth < @layers.size
    invariant every key in low..at { not @admits(key) }
    invariant every coarser in 0..depth { @layers[coarser].holds(at) }

    if @layers[depth].has(at) {
      depth += 1
      if depth == @layers.size {
        return Search { answer: :possibly_occupied(:matched(at)), probes: spent + 1 }
      }
    } else {
      last = @layers[depth].shape.block_end(at)
      proof scale.block_is_uniform(@layers[depth], at)
      prove @rules_out(at, last)
      if last >= high { return Search { answer: :empty, probes: spent + 1 } }

      // A coarser block that ends here is finished too, and its neighbor needs a probe of its own.
      while depth > 0 and @layers[depth - 1].shape.block_end(at) == last {
        invariant 0 <= depth < @layers.size and @layers[depth].shape.block_end(at) == last
        invariant every coarser in 0..depth { @layers[coarser].holds(at) }

        depth -= 1
      }

      prove every coarser in 0..depth { @layers[coarser].holds(last + 1) } by {
        scale.blocks_nest(@layers[depth - 1].shape, @layers[depth].shape, at)
        scale.blocks_nest(@layers[coarser].shape, @layers[depth - 1].shape, at)
        scale.block_is_uniform(@layers[coarser], at)
      }

      at = last + 1
    }
  }

  Search { answer: :possibly_occupied(:out_of_probes(at)), probes: max_probes }
}

// Whether a key passes every scale, as each added key does.
pub spec fn Filter.admits(self, key: Int) -> Bool {
  every layer in @layers { layer.holds(key) }
}

// What each answer promises about the range.
pub spec fn Filter.is_right(self, answer: Answer, low: Int, high: Int) -> Bool {
  match answer {
    :empty => @rules_out(low, high)
    :possibly_occupied(:matched(key)) =>
      low <= key <= high and @rules_out(low, key - 1) and @admits(key)
    :possibly_occupied(:out_of_probes(key)) => low <= key <= high and @rules_out(low, key - 1)
  }
}

pub spec fn Filter.rules_out(self, low: Int, high: Int) -> Bool {
  every key: Int {
    if low <= key <= high { not @admits(key) }
  }
}

// Forecasts how a division of the bits would serve the expected queries. It only guides the
// planner, so a poor forecast can't make a filter miss a key. There are two forecasts, and this
// file has what they share.
// - forecast_cost.stet has the average cost of a query, which guides the division.
// - forecast_worst.stet has the false hits of the width that fares worst, which choose the number
//   of keys if the caller leaves it out.
//
// Both look at queries of empty ranges, and take a cautious view of the keys: each has a prefix of
// its own at every scale, and the nearest ones are only a few query widths away.
//
// tests/given_keys.tests pins the division to the byte, so that filters from different releases
// merge. Any change to the arithmetic here or in forecast_cost.stet can move it, even to its order.

import ./scale { HashCount, Shift, max_hashes, max_shift, word_bits }

part forecast_cost, forecast_worst

pub const default_max_probes = 1024

// The chance of a key in a block that's about as wide as a query and sticks out past its end.
const neighbor_chance = 0.25

pub type Width = Int where it >= 1

// How many words each shift gets. A shift with none isn't stored.
pub type Division = [Size; max_shift + 1]

// The samples whose widest possible block has this shift. `blocks` is how many such blocks one of
// them overlaps on average, from 1 to 3, and `share` is their fraction of all the samples.
data Band { shift: Shift, blocks: F64, share: F64, widest: Width }

// The bands run from the narrowest to the widest.
pub type Workload { bands: List<Band>, key_count: F64, pub readonly widest_shift: Shift }

pub fn Workload.new(widths: [Width], key_count: Int) -> Workload {
  require widths.size >= 1, key_count >= 1

  // These sums are exact, or the order of the samples could change the plan and prevent a merge.
  var counts = [0; max_shift + 1], spans = [i128(0); max_shift + 1]
  var widest: [Width; max_shift + 1] = [1; max_shift + 1]
  for width in widths {
    shift = width.bit_width() - 1
    counts[shift] += 1
    spans[shift] += width - 1
    widest[shift] = max(widest[shift], width)
  }

  var bands = List<Band>(), widest_shift: Shift = 0
  for shift, count in counts {
    if count == 0 { continue }
    blocks = (F64(count) + F64(spans[shift]) / F64(1 << shift)) / F64(count)
    bands.push(Band { shift, blocks, share: F64(count) / F64(widths.size), widest: widest[shift] })
    widest_shift = shift
  }

  Workload { bands, key_count: F64(key_count), widest_shift }
}

// Returns the workload for another number of keys, without going through the samples again.
pub fn Workload.with_keys(self, key_count: Int) -> Workload {
  require key_count >= 1

  Workload { ..self, key_count: F64(key_count) }
}

// A Bloom filter does best with ln 2 hashes for each bit that a key gets.
pub fn Workload.hash_count(self, word_count: Size) -> HashCount {
  (@bits_per_key(word_count) * 0.693).round().to_int_clamped(1, max_hashes)
}

// Returns how many words give each key this many bits, or the most that any budget has.
pub fn Workload.words_for(self, bits_per_key: Size) -> Size {
  (@key_count * F64(bits_per_key) / F64(word_bits)).ceil().to_int_clamped(0, scale.max_words)
}

// Returns the share of a scale's bits that the keys set, on average.
fn Workload.fill(self, word_count: Size) -> F64 {
  1.0 - (-F64(@hash_count(word_count)) / @bits_per_key(word_count)).exp()
}

fn Workload.bits_per_key(self, word_count: Size) -> F64 { F64(word_count * word_bits) / @key_count }

// What to expect from searching some keys, none of which was added.
trait Estimate: Plain {
  // Searches `next` too, unless this search already found a hit.
  then(self, next: Self) -> Self

  // Makes one probe first, and only searches if that hits.
  behind_probe(self, hit_chance: F64) -> Self
  or_by_chance(self, chance: F64, other: Self) -> Self
}

// The estimate for each kind of block of one width, given the scales that are no coarser than it.
data Column<T: Estimate> {
  // The block lies wholly inside the range.
  inner: T,
  // The range ends in the block, and the rest of the block is empty too.
  clear_edge: T,
  // The range ends in the block, and the rest of the block holds a key.
  occupied_edge: T,
}

fn Column.of(block: T) -> Column<T> {
  Column { inner: block, clear_edge: block, occupied_edge: block }
}

// Returns the column for blocks of this shift, each of which is two of this column's blocks.
fn Column.doubled(self, shift: Shift) -> Column<T> {
  // The half in which the range doesn't end is as likely to be inside it as outside.
  clear_edge = @clear_edge.or_by_chance(0.5, @clear_edge.then(@inner))
  occupied_edge = @occupied_edge.or_by_chance(0.5, @occupied_edge.then(@inner))

  // The neighboring key is either in the half where the range ends, or in the one beyond it.
  is_beyond = F64((1 << shift) / 2) / F64((1 << shift) - 1)
  Column {
    inner: @inner.then(@inner),
    clear_edge,
    occupied_edge: occupied_edge.or_by_chance(is_beyond, @clear_edge),
  }
}

// Returns the column as it is when its blocks are stored as a scale.
fn Column.probed(self, false_hit_rate: F64) -> Column<T> {
  Column {
    inner: @inner.behind_probe(false_hit_rate),
    clear_edge: @clear_edge.behind_probe(false_hit_rate),
    occupied_edge: @occupied_edge.behind_probe(1.0),
  }
}

// Estimates what a division of the bits would cost the expected queries, in false hits and probes.
// It only guides the planner, so a poor estimate can't make a filter miss a key.
//
// It looks at queries of empty ranges, and takes a cautious view of the keys: each has a prefix of
// its own at every scale, and the nearest ones are only a few query widths away.

import ./scale { HashCount, Shift, max_hashes, max_shift, word_bits }

pub const default_max_probes = 1024

// A false hit, which may lead to a disk read, is counted as this many probes.
const probes_per_false_hit = 8192.0

// The chance of a key in a block that's about as wide as a query and sticks out past its end.
const neighbor_chance = 0.25

// The share of a scale's bits that its keys set varies by chance. Two standard deviations of it are
// at most this, divided by the square root of the number of bits.
const fill_spread = 0.64

// A smaller chance isn't worth the time that it takes to follow, and counts as a false hit.
const negligible_chance = 1e-12

pub type Width = Int where it >= 1

// How many words each shift gets. A shift with none isn't stored.
pub type Division = [Size; max_shift + 1]

// The samples whose widest possible block has this shift. `blocks` is how many such blocks one of
// them overlaps on average, from 1 to 3, and `share` is their fraction of all the samples.
data Band { shift: Shift, blocks: F64, share: F64, widest: Width }

// The bands run from the narrowest to the widest.
pub type Workload { bands: List<Band>, key_count: F64, pub readonly widest_shift: Shift }

pub fn Workload.new(widths: [Width], key_count: Int) -> Workload {
  require widths.size >= 1, key_count >= 1

  // These sums are exact, or the order of the samples could change the plan and prevent a merge.
  var counts = [0; max_shift + 1], spans = [i128(0); max_shift + 1]
  var widest: [Width; max_shift + 1] = [1; max_shift + 1]
  for width in widths {
    shift = width.bit_width() - 1
    counts[shift] += 1
    spans[shift] += width - 1
    widest[shift] = max(widest[shift], width)
  }

  var bands = List<Band>(), widest_shift: Shift = 0
  for shift, count in counts {
    if count == 0 { continue }
    blocks = (F64(count) + F64(spans[shift]) / F64(1 << shift)) / F64(count)
    bands.push(Band { shift, blocks, share: F64(count) / F64(widths.size), widest: widest[shift] })
    widest_shift = shift
  }

  Workload { bands, key_count: F64(key_count), widest_shift }
}

// Returns the workload for another number of keys, without going through the samples again.
pub fn Workload.with_keys(self, key_count: Int) -> Workload {
  require key_count >= 1

  Workload { ..self, key_count: F64(key_count) }
}

// Returns the average cost of a query, where a false hit costs 1.
pub fn Workload.cost(self, division: Division) -> F64 {
  var column = Column.of(Outlook {}), next_shift = 0, total = 0.0
  for band in @bands {
    while next_shift <= band.shift {
      if next_shift > 0 { column = column.doubled(next_shift) }
      if division[next_shift] > 0 {
        column = column.probed(@false_hit_rate(division[next_shift]))
      }

      next_shift += 1
    }

    // Coarser scales are taken to be occupied, so each costs a probe and rules nothing out.
    outlook = average_query(column, band)
    probes = outlook.probes + F64(division[next_shift..].count(words => words > 0))
    total += band.share * (outlook.passes + probes / probes_per_false_hit)
  }

  total
}

// Returns the chance of a false hit for the sample width that fares worst, however rare it is.
// Running out of probes is a false hit, but only taking many is not.
pub fn Workload.worst_false_hit_chance(self, division: Division) -> F64 {
  // `column` is for the coarsest scale so far, whose shift is `top`.
  var column = Column.of(Odds {}), top: Shift = 0, next_shift = 0, worst = 0.0
  for band in @bands {
    while next_shift <= band.shift {
      if division[next_shift] > 0 {
        for finer in top..next_shift { column = column.doubled(finer + 1) }
        column = column.probed(@unlucky_false_hit_rate(division[next_shift]))
        top = next_shift
      }

      next_shift += 1
    }

    // Coarser scales are taken to be occupied, and a query may overlap two blocks of each.
    probes_left = default_max_probes - 2 * division[next_shift..].count(words => words > 0)
    odds = widest_query(column, top, band)
    worst = max(worst, 1.0 - odds.ruled_out[..probes_left + 1].sum())
  }

  worst
}

// A Bloom filter does best with ln 2 hashes for each bit that a key gets.
pub fn Workload.hash_count(self, word_count: Size) -> HashCount {
  (@bits_per_key(word_count) * 0.693).round().to_int_clamped(1, max_hashes)
}

// Returns how many words give each key this many bits, or the most that any budget has.
pub fn Workload.words_for(self, bits_per_key: Size) -> Size {
  (@key_count * F64(bits_per_key) / F64(word_bits)).ceil().to_int_clamped(0, scale.max_words)
}

fn Workload.false_hit_rate(self, word_count: Size) -> F64 {
  @fill(word_count).powi(@hash_count(word_count))
}

// A scale of a few words can be far fuller than the average one, and let several times more
// through.
fn Workload.unlucky_false_hit_rate(self, word_count: Size) -> F64 {
  fill = @fill(word_count) + fill_spread / F64(word_count * word_bits).sqrt()
  min(fill, 1.0).powi(@hash_count(word_count))
}

// Returns the share of a scale's bits that the keys set, on average.
fn Workload.fill(self, word_count: Size) -> F64 {
  1.0 - (-F64(@hash_count(word_count)) / @bits_per_key(word_count)).exp()
}

fn Workload.bits_per_key(self, word_count: Size) -> F64 { F64(word_count * word_bits) / @key_count }

// What to expect from searching some keys, none of which was added.
trait Estimate: Plain {
  // Searches `next` too, unless this search already found a hit.
  then(self, next: Self) -> Self

  // Makes one probe first, and only searches if that hits.
  behind_probe(self, hit_chance: F64) -> Self
  or_by_chance(self, chance: F64, other: Self) -> Self
}

// The chance of failing to rule the keys out, and the probes that it takes on average. With no
// scales, nothing is ruled out.
data Outlook { passes: F64 = 1.0, probes: F64 = 0.0 }

const nothing_to_search = Outlook { passes: 0.0, probes: 0.0 }

Outlook is Estimate {
  fn then(self, next: Outlook) -> Outlook {
    probes = @probes + (1.0 - @passes) * next.probes
    if probes >= F64(default_max_probes) {
      return Outlook { passes: 1.0, probes: F64(default_max_probes) }
    }

    Outlook { passes: @passes + (1.0 - @passes) * next.passes, probes }
  }

  fn behind_probe(self, hit_chance: F64) -> Outlook {
    Outlook { passes: hit_chance * @passes, probes: 1.0 + hit_chance * @probes }
  }

  fn or_by_chance(self, chance: F64, other: Outlook) -> Outlook {
    Outlook {
      passes: @passes + chance * (other.passes - @passes),
      probes: @probes + chance * (other.probes - @probes),
    }
  }
}

// The chance of ruling the keys out after exactly each number of probes. All the rest is the chance
// of a false hit. This is far slower than an Outlook, but an average can't tell how often the
// probes run out: queries that take 600 on average may never run out, or one in five may.
data Odds { ruled_out: [F64; default_max_probes + 1] = [0.0; default_max_probes + 1] }

Odds is Estimate {
  fn then(self, next: Odds) -> Odds {
    var both = Odds {}
    for spent, chance in @ruled_out {
      if chance < negligible_chance { continue }
      for more in 0..=default_max_probes - spent {
        both.ruled_out[spent + more] += chance * next.ruled_out[more]
      }
    }

    both
  }

  fn behind_probe(self, hit_chance: F64) -> Odds {
    var probed = Odds {}
    probed.ruled_out[1] = 1.0 - hit_chance
    for spent in 0..default_max_probes {
      probed.ruled_out[spent + 1] += hit_chance * @ruled_out[spent]
    }

    probed
  }

  fn or_by_chance(self, chance: F64, other: Odds) -> Odds {
    var either = Odds {}
    for spent, own in @ruled_out {
      either.ruled_out[spent] = own + chance * (other.ruled_out[spent] - own)
    }

    either
  }
}

// Searches `next` this many times too, in batches that double.
fn Odds.then_repeated(self, next: Odds, count: Int) -> Odds {
  require count >= 0

  var total = self, batch = next
  for bit in 0..count.bit_width() {
    if bit > 0 { batch = batch.then(batch) }
    if (count >> bit) & 1 == 1 { total = total.then(batch) }
  }

  total
}

// The estimate for each kind of block of one width, given the scales that are no coarser than it.
data Column<T: Estimate> {
  // The block lies wholly inside the range.
  inner: T,
  // The range ends in the block, and the rest of the block is empty too.
  clear_edge: T,
  // The range ends in the block, and the rest of the block holds a key.
  occupied_edge: T,
}

fn Column.of(block: T) -> Column<T> {
  Column { inner: block, clear_edge: block, occupied_edge: block }
}

// Returns the column for blocks of this shift, each of which is two of this column's blocks.
fn Column.doubled(self, shift: Shift) -> Column<T> {
  // The half in which the range doesn't end is as likely to be inside it as outside.
  clear_edge = @clear_edge.or_by_chance(0.5, @clear_edge.then(@inner))
  occupied_edge = @occupied_edge.or_by_chance(0.5, @occupied_edge.then(@inner))

  // The neighboring key is either in the half where the range ends, or in the one beyond it.
  is_beyond = F64((1 << shift) / 2) / F64((1 << shift) - 1)
  Column {
    inner: @inner.then(@inner),
    clear_edge,
    occupied_edge: occupied_edge.or_by_chance(is_beyond, @clear_edge),
  }
}

// Returns the column as it is when its blocks are stored as a scale.
fn Column.probed(self, false_hit_rate: F64) -> Column<T> {
  Column {
    inner: @inner.behind_probe(false_hit_rate),
    clear_edge: @clear_edge.behind_probe(false_hit_rate),
    occupied_edge: @occupied_edge.behind_probe(1.0),
  }
}

// A query starts in one block, may end in a second, and may cover a third between them.
fn average_query(column: Column<Outlook>, band: Band) -> Outlook {
  // A block of one key can't stick out.
  occupied_chance = neighbor_chance * (1.0 - 1.0 / F64(1 << band.shift))
  edge = column.clear_edge.or_by_chance(occupied_chance, column.occupied_edge)
  middle = nothing_to_search.or_by_chance(max(band.blocks - 2.0, 0.0), column.inner)
  edge.then(middle).then(nothing_to_search.or_by_chance(min(band.blocks - 1.0, 1.0), edge))
}

// The band's widest sample fares worst. Its blocks are counted at the scale that walks them, whose
// column and shift these are, since the ends of wider blocks would blur how many probes it takes.
fn widest_query(column: Column<Odds>, shift: Shift, band: Band) -> Odds {
  block = 1 << shift
  occupied_chance = neighbor_chance * F64(block - 1) / F64(1 << band.shift)
  edge = column.clear_edge.or_by_chance(occupied_chance, column.occupied_edge)

  // It crosses this many borders between blocks, or one more, depending on where it starts.
  borders = (band.widest - 1) / block
  chance_of_more = F64((band.widest - 1) % block) / F64(block)
  if borders == 0 { return edge.or_by_chance(chance_of_more, edge.then(edge)) }

  fewest = edge.then(edge).then_repeated(column.inner, borders - 1)
  fewest.or_by_chance(chance_of_more, fewest.then(column.inner))
}

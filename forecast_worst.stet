// The forecast that chooses the number of keys. The planner asks it about just one division for
// each number that it tries, so it can afford to follow the chance of each number of probes.
part of forecast

// The share of a scale's bits that its keys set varies by chance. Two standard deviations of it are
// at most this, divided by the square root of the number of bits.
const fill_spread = 0.64

// A smaller chance isn't worth the time that it takes to follow, and counts as a false hit.
const negligible_chance = 1e-12

// Returns the chance of a false hit for the sample width that fares worst, however rare it is.
// Running out of probes is a false hit, but only taking many is not.
pub fn Workload.worst_false_hit_chance(self, division: Division) -> F64 {
  // Unlike in `cost`, the column is only doubled as far as the coarsest stored scale so far, whose
  // shift is `top`. Doubling takes a range to end anywhere in the wider block, which is right on
  // average, but would blur whether one width needs just under or just over its probes.
  var column = Column.of(Odds {}), top: Shift = 0, next_shift = 0, worst = 0.0
  for band in @bands {
    while next_shift <= band.shift {
      if division[next_shift] > 0 {
        for finer in top..next_shift { column = column.doubled(finer + 1) }
        column = column.probed(@unlucky_false_hit_rate(division[next_shift]))
        top = next_shift
      }

      next_shift += 1
    }

    // Coarser scales are taken to be occupied, and a query may overlap two blocks of each.
    probes_left = default_max_probes - 2 * division[next_shift..].count(words => words > 0)
    odds = widest_query(column, top, band)
    worst = max(worst, 1.0 - odds.ruled_out[..probes_left + 1].sum())
  }

  worst
}

// A scale of a few words can be far fuller than the average one, and let several times more
// through.
fn Workload.unlucky_false_hit_rate(self, word_count: Size) -> F64 {
  fill = @fill(word_count) + fill_spread / F64(word_count * word_bits).sqrt()
  min(fill, 1.0).powi(@hash_count(word_count))
}

// The band's widest sample fares worst. Its blocks are counted at the scale that walks them, whose
// column and shift these are.
fn widest_query(column: Column<Odds>, shift: Shift, band: Band) -> Odds {
  block = 1 << shift
  occupied_chance = neighbor_chance * F64(block - 1) / F64(1 << band.shift)
  edge = column.clear_edge.or_by_chance(occupied_chance, column.occupied_edge)

  // It crosses this many borders between blocks, or one more, depending on where it starts.
  borders = (band.widest - 1) / block
  chance_of_more = F64((band.widest - 1) % block) / F64(block)
  if borders == 0 { return edge.or_by_chance(chance_of_more, edge.then(edge)) }

  fewest = edge.then(edge).then_repeated(column.inner, borders - 1)
  fewest.or_by_chance(chance_of_more, fewest.then(column.inner))
}

// The chance of ruling the keys out after exactly each number of probes. All the rest is the chance
// of a false hit. This is far slower than an Outlook, but an average can't tell how often the
// probes run out: queries that take 600 on average may never run out, or one in five may.
data Odds { ruled_out: [F64; default_max_probes + 1] = [0.0; default_max_probes + 1] }

Odds is Estimate {
  fn then(self, next: Odds) -> Odds {
    var both = Odds {}
    for spent, chance in @ruled_out {
      if chance < negligible_chance { continue }
      for more in 0..=default_max_probes - spent {
        both.ruled_out[spent + more] += chance * next.ruled_out[more]
      }
    }

    both
  }

  fn behind_probe(self, hit_chance: F64) -> Odds {
    var probed = Odds {}
    probed.ruled_out[1] = 1.0 - hit_chance
    for spent in 0..default_max_probes {
      probed.ruled_out[spent + 1] += hit_chance * @ruled_out[spent]
    }

    probed
  }

  fn or_by_chance(self, chance: F64, other: Odds) -> Odds {
    var either = Odds {}
    for spent, own in @ruled_out {
      either.ruled_out[spent] = own + chance * (other.ruled_out[spent] - own)
    }

    either
  }
}

// Searches `next` this many times too, in batches that double.
fn Odds.then_repeated(self, next: Odds, count: Int) -> Odds {
  require count >= 0

  var total = self, batch = next
  for bit in 0..count.bit_width() {
    if bit > 0 { batch = batch.then(batch) }
    if (count >> bit) & 1 == 1 { total = total.then(batch) }
  }

  total
}

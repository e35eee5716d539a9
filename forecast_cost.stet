// The forecast that guides the division of the bits. The planner asks it about thousands of
// divisions, so it only follows averages. Its results are pinned, as forecast.stet explains.
part of forecast

// A false hit, which may lead to a disk read, is counted as this many probes.
const probes_per_false_hit = 8192.0

// Returns the average cost of a query, where a false hit costs 1.
pub fn Workload.cost(self, division: Division) -> F64 {
  // The column is doubled at every shift, stored or not, so that it ends at the band's own shift,
  // where any query is one to three blocks. `worst_false_hit_chance` says why it stops earlier.
  var column = Column.of(Outlook {}), next_shift = 0, total = 0.0
  for band in @bands {
    while next_shift <= band.shift {
      if next_shift > 0 { column = column.doubled(next_shift) }
      if division[next_shift] > 0 {
        column = column.probed(@false_hit_rate(division[next_shift]))
      }

      next_shift += 1
    }

    // Coarser scales are taken to be occupied, so each costs a probe and rules nothing out.
    outlook = average_query(column, band)
    probes = outlook.probes + F64(division[next_shift..].count(words => words > 0))
    total += band.share * (outlook.passes + probes / probes_per_false_hit)
  }

  total
}

fn Workload.false_hit_rate(self, word_count: Size) -> F64 {
  @fill(word_count).powi(@hash_count(word_count))
}

// A query starts in one block, may end in a second, and may cover a third between them.
fn average_query(column: Column<Outlook>, band: Band) -> Outlook {
  // A block of one key can't stick out.
  occupied_chance = neighbor_chance * (1.0 - 1.0 / F64(1 << band.shift))
  edge = column.clear_edge.or_by_chance(occupied_chance, column.occupied_edge)
  middle = nothing_to_search.or_by_chance(max(band.blocks - 2.0, 0.0), column.inner)
  edge.then(middle).then(nothing_to_search.or_by_chance(min(band.blocks - 1.0, 1.0), edge))
}

// The chance of failing to rule the keys out, and the probes that it takes on average. With no
// scales, nothing is ruled out.
data Outlook { passes: F64 = 1.0, probes: F64 = 0.0 }

const nothing_to_search = Outlook { passes: 0.0, probes: 0.0 }

Outlook is Estimate {
  fn then(self, next: Outlook) -> Outlook {
    probes = @probes + (1.0 - @passes) * next.probes
    if probes >= F64(default_max_probes) {
      return Outlook { passes: 1.0, probes: F64(default_max_probes) }
    }

    Outlook { passes: @passes + (1.0 - @passes) * next.passes, probes }
  }

  fn behind_probe(self, hit_chance: F64) -> Outlook {
    Outlook { passes: hit_chance * @passes, probes: 1.0 + hit_chance * @probes }
  }

  fn or_by_chance(self, chance: F64, other: Outlook) -> Outlook {
    Outlook {
      passes: @passes + chance * (other.passes - @passes),
      probes: @probes + chance * (other.probes - @probes),
    }
  }
}

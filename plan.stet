// Divides a budget of words among the scales. It starts with all of them in one scale, and moves
// ever smaller parcels from scale to scale for as long as the forecast improves.

import ./forecast { Division, Width, Workload }
import ./scale { Shape, Shift, WordCount, max_shift, max_words }

// Cutting the budget any finer makes no difference that a caller would see.
const max_parcels = 256

// How many parcels of one size may be moved. This only ends a long run of tiny gains.
const max_moves = 256

// A budget is said to serve its keys well if the forecast is no worse than 2% of false hits.
const acceptable_cost = 0.02

// Returns about the most keys that the budget can serve well, or 1 if it can't serve any well.
// A fixed number of bits per key wouldn't do, since a wide mix of widths needs ten times as many as
// single keys do, and a plan with too few gives up on some of the widths.
pub fn capacity(word_count: WordCount, widths: [Width]) -> Int {
  require widths.size >= 1
  claim result >= 1

  // No filter of this kind gets to 2% with fewer than 8 bits a key.
  var key_count = word_count * scale.word_bits / 8
  while key_count > 1 {
    workload = Workload(widths, key_count)
    if workload.cost(divide(word_count, workload)) <= acceptable_cost { break }
    key_count = key_count * 4 / 5
  }

  key_count
}

// Returns the scales from the coarsest to the finest.
pub fn shapes(word_count: WordCount, workload: Workload) -> List<Shape> {
  claim result.size >= 1 and scale.is_coarsest_first(result)
  claim result.sum(shape => shape.word_count) == word_count

  division = divide(word_count, workload)
  var chosen = List<Shape>()
  for shift in reverse 0..max_shift + 1 {
    invariant chosen.sum(shape => shape.word_count) == division[shift..].sum()
    invariant scale.is_coarsest_first(chosen) and every shape in chosen { shape.shift >= shift }

    words = division[shift]
    if words > 0 {
      chosen.push(Shape { shift, word_count: words, hash_count: workload.hash_count(words) })
    }
  }

  chosen
}

fn divide(word_count: WordCount, workload: Workload) -> Division {
  claim result.sum() == word_count

  var division: Division = [0; max_shift + 1]
  division[workload.widest_shift] = word_count
  var parcel: Size = word_count
  while parcel > word_count / max_parcels {
    invariant division.sum() == word_count

    for _ in 0..max_moves { division = improved(division, parcel, workload) else break }

    parcel /= 2
  }

  division
}

// Returns the division after the best move of a parcel, or none if no move lowers the cost.
fn improved(division: Division, parcel: Size, workload: Workload) -> Division? {
  proved require division.sum() <= max_words
  claim if result is some(better) { better.sum() == division.sum() }

  var best: Division? = none, lowest_cost = workload.cost(division)
  for from in 0..=workload.widest_shift {
    if division[from] == 0 { continue }
    for to in 0..=workload.widest_shift {
      candidate = moved(division, from, to, min(parcel, division[from]))
      cost = workload.cost(candidate)
      if cost < lowest_cost { (best, lowest_cost) = (candidate, cost) }
    }
  }

  best
}

fn moved(take division: Division, from: Shift, to: Shift, words: Size) -> Division {
  proved require words <= division[from] and division.sum() <= max_words
  claim result.sum() == (old division).sum()

  division[from] -= words
  division[to] += words
  division
}

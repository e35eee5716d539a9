// Divides a budget of words among the scales. It starts with all of them in one scale, and moves
// ever smaller parcels from scale to scale for as long as the forecast improves. Then it spends any
// spare bits on bridges, which are scales that fill the long steps between the others. If the
// caller leaves out the expected keys, `capacity` chooses their number first.
//
// tests/given_keys.tests pins the division to the byte, so that filters from different releases
// merge. Only `capacity` and its three numbers can be tuned without moving it, and
// tests/capacity.tests pins some of their choices too.

import ./forecast { Division, Width, Workload }
import ./scale { Shape, Shift, WordCount, max_shift, max_words }

// Cutting the budget any finer makes no difference that a caller would see.
const max_parcels = 256

// How many parcels of one size may be moved. This only ends a long run of tiny gains.
const max_moves = 256

// Bridges are needed if a walk down to a key could take all of a query's probes. They then cut it
// to under half of them, which leaves the rest for their own false hits.
const long_walk = F64(forecast.default_max_probes)
const bridged_walk = long_walk / 2.0

// A bridge gets enough bits to let only 3 empty blocks in 1,000 through, or this part of the budget
// if that's more.
const bridge_bits_per_key = 12
const bridge_share = 32

// Bits count as spare if each bridge adds no more than 0.05% of false hits to the forecast.
const bridge_cost = 0.0005

// A budget is said to serve its keys well if no sample width is forecast more false hits than this.
const acceptable_false_hits = 0.02

// No filter of this kind gets to that rate with fewer bits a key, so `capacity` starts here.
const fewest_bits_per_key = 8

// Each number of keys that `capacity` tries is this percentage of the one before.
const keys_kept_percent = 80

// Returns about the most keys that the budget can serve well, or 1 if it can't serve any well.
// A fixed number of bits per key wouldn't do, since a wide mix of widths needs ten times as many as
// single keys do, and a plan with too few gives up on some of the widths.
pub fn capacity(word_count: WordCount, widths: [Width]) -> Int {
  require widths.size >= 1
  claim result >= 1

  samples = Workload(widths, key_count: 1)

  // It has to go step by step, since a division for fewer keys can serve a width worse.
  var key_count = word_count * scale.word_bits / fewest_bits_per_key
  while key_count > 1 {
    workload = samples.with_keys(key_count)
    division = divide(word_count, workload)
    if workload.worst_false_hit_chance(division) <= acceptable_false_hits { break }
    key_count = key_count * keys_kept_percent / 100
  }

  key_count
}

// Returns the scales from the coarsest to the finest.
pub fn shapes(word_count: WordCount, workload: Workload) -> List<Shape> {
  claim result.size >= 1 and scale.is_coarsest_first(result)
  claim result.sum(shape => shape.word_count) == word_count

  division = divide(word_count, workload)
  var chosen = List<Shape>()
  for shift in reverse 0..max_shift + 1 {
    invariant chosen.sum(shape => shape.word_count) == division[shift..].sum()
    invariant scale.is_coarsest_first(chosen) and every shape in chosen { shape.shift >= shift }

    words = division[shift]
    if words > 0 {
      chosen.push(Shape { shift, word_count: words, hash_count: workload.hash_count(words) })
    }
  }

  chosen
}

fn divide(word_count: WordCount, workload: Workload) -> Division {
  claim result.sum() == word_count

  var division: Division = [0; max_shift + 1]
  division[workload.widest_shift] = word_count
  var parcel: Size = word_count
  while parcel > word_count / max_parcels {
    invariant division.sum() == word_count

    for _ in 0..max_moves { division = improved(division, parcel, workload) else break }

    parcel /= 2
  }

  bridged(division, workload) else division
}

// Returns the division after the best move of a parcel, or none if no move lowers the cost.
fn improved(division: Division, parcel: Size, workload: Workload) -> Division? {
  proved require division.sum() <= max_words
  claim if result is some(better) { better.sum() == division.sum() }

  var best: Division? = none, lowest_cost = workload.cost(division)
  for from in 0..=workload.widest_shift {
    if division[from] == 0 { continue }
    for to in 0..=workload.widest_shift {
      candidate = moved(division, from, to, min(parcel, division[from]))
      cost = workload.cost(candidate)
      if cost < lowest_cost { (best, lowest_cost) = (candidate, cost) }
    }
  }

  best
}

// Returns the division with the bridges that it needs, or none if it can't spare the bits for all.
// The forecast is for the average empty range, so it wouldn't ask for them: they serve the ranges
// that hold or touch a key, and the widths that are rare among the samples.
fn bridged(division: Division, workload: Workload) -> Division? {
  proved require division.sum() <= max_words
  claim if result is some(filled) { filled.sum() == division.sum() }

  if next_bridge(division, workload.widest_shift, long_walk) is none { return division }

  words = max(workload.words_for(bridge_bits_per_key), division.sum() / bridge_share)
  var filled = division, highest_cost = workload.cost(division)
  for _ in 0..max_shift {
    shift = next_bridge(filled, workload.widest_shift, bridged_walk) else {
      return if workload.cost(filled) <= highest_cost { filled } else { none }
    }

    filled = try with_bridge(filled, shift, words)
    highest_cost += bridge_cost
  }

  // There are too few words to go around, so each bridge has opened another long step.
  none
}

// Returns the middle of the longest step between scales, or none if any walk to a key takes under
// `limit` probes. At each scale, a walk may probe every block of the occupied one above.
fn next_bridge(division: Division, widest_shift: Shift, limit: F64) -> Shift? {
  // The first step is from the widest sample, which is less than two blocks of its own shift.
  var above = widest_shift + 1, walk = 0.0, longest_step = 0, middle: Shift = 0
  for shift in reverse 0..widest_shift + 1 {
    if division[shift] == 0 { continue }
    step = above - shift
    walk += 2.0.powi(step)
    if step > longest_step { (longest_step, middle) = (step, shift + step / 2) }
    above = shift
  }

  if walk < limit { none } else { middle }
}

// Takes a bridge's words from the other scales, an eighth at a time, or returns none if it can't.
fn with_bridge(take division: Division, shift: Shift, words: Size) -> Division? {
  proved require division.sum() <= max_words
  claim if result is some(filled) { filled.sum() == (old division).sum() }

  for part in 0..8 {
    parcel = (words + part) / 8
    largest = division.find_max_by(held => held) else panic("a division is never empty")

    // In a filter for a few keys, each scale may be down to one word, and then one has to go.
    from = if division[largest] > parcel { largest } else { try most_crowded(division) }
    if division[from] < parcel { return none }
    division = moved(division, from, shift, parcel)
  }

  division
}

// Returns the scale whose two neighbors are closest to each other, or none if no scale has two.
fn most_crowded(division: Division) -> Shift? {
  var crowded: Shift? = none, shortest_span = max_shift + 1
  for shift in 1..max_shift {
    if division[shift] == 0 { continue }
    finer = division[..shift].find_last_where(held => held > 0) else continue
    coarser = shift + 1 + (division[shift + 1..].find_where(held => held > 0) else continue)
    if coarser - finer < shortest_span { (crowded, shortest_span) = (shift, coarser - finer) }
  }

  crowded
}

fn moved(take division: Division, from: Shift, to: Shift, words: Size) -> Division {
  proved require words <= division[from] and division.sum() <= max_words
  claim result.sum() == (old division).sum()

  division[from] -= words
  division[to] += words
  division
}

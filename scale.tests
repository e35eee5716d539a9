test "a scale has every key that was added" (shift: Shift, hash_count: HashCount, keys: [Int]) {
  var scale = Scale(Shape { shift, word_count: 3, hash_count })
  expect not keys.any(key => scale.has(key))
  for key in keys { scale.add(key) }
  expect keys.all(key => scale.has(key))
}

test "a key stands for its whole block, on either side of zero" {
  var scale = Scale(Shape { shift: 4, word_count: 64, hash_count: 4 })
  scale.add(37)
  scale.add(-1)
  for key in -100..100 { expect scale.has(key) == (32 <= key < 48 or -16 <= key < 0) }
}

// With 10 bits a key and 7 hashes, a Bloom filter should let 0.82% through.
test "evenly spaced keys get no more false hits than random ones would" {
  stride = each(1, 1000, 1 << 20, 1 << 40)
  var scale = Scale(Shape { shift: 0, word_count: 1000, hash_count: 7 })
  for n in 0..6400 { scale.add(2 * n * stride) }
  var false_hits = 0
  for n in 0..20_000 { false_hits += Int(scale.has((2 * n + 1) * stride)) }
  expect 120 <= false_hits <= 210
}

test "keys in one long run get no more false hits than random ones would" {
  start = each(0, -3200, 1_800_000_000_000, Int.min_value())
  var scale = Scale(Shape { shift: 0, word_count: 1000, hash_count: 7 })
  for key in start..start + 6400 { scale.add(key) }
  var false_hits = 0
  for key in start + 6400..start + 26_400 { false_hits += Int(scale.has(key)) }
  expect 120 <= false_hits <= 210
}

test "each bit of a key's prefix counts, even the sign" (shift: Shift, key: Int) {
  var scale = Scale(Shape { shift, word_count: 256, hash_count: 8 })
  scale.add(key)
  for bit in 0..63 { expect scale.has(key ^ (1 << bit)) == (bit < shift) }
  expect not scale.has(key ^ Int.min_value())
}

// Runs of keys near zero have the same prefixes at several scales.
test "scales of the same size don't share their false hits" {
  shape = Shape { shift: 0, word_count: 100, hash_count: 2 }
  var fine = Scale(shape), coarse = Scale(Shape { ..shape, shift: 1 })
  for prefix in 0..1216 {
    fine.add(prefix)
    coarse.add(2 * prefix)
  }

  // Each lets a tenth of the other prefixes through, so a hundredth should pass both.
  var passed_both = 0
  for prefix in 2000..12_000 {
    passed_both += Int(fine.has(prefix) and coarse.has(2 * prefix))
  }

  expect 60 <= passed_both <= 140
}

// No test could fill such a scale, so this looks at where its bits would go.
test "a huge scale uses all of its words and bits evenly" {
  shape = Shape { shift: 0, word_count: each(1 << 20, 1 << 34, max_words), hash_count: 1 }
  spots = List.filled_by(6400, prefix => shape.spot(prefix, 0))
  for part in 0..64 {
    expect 55 <= spots.count(spot => spot.word * 64 / shape.word_count == part) <= 145
    expect 55 <= spots.count(spot => spot.word % 64 == part) <= 145
    expect 55 <= spots.count(spot => spot.mask == u64(1) << part) <= 145
  }
}

// Saved filters depend on these, even those that are too large to keep as samples.
test "the hash gives the examples in FORMAT.md" {
  (key, shift, round, word_count, word, bit) = each(
    (0, 0, 0, 1, 0, 16),
    (30_000, 9, 4, 106, 66, 28),
    (-1_000, 4, 1, 1_000_003, 141_061, 61),
    (Int.max_value(), 0, 7, (1 << 34) + 1, 1_739_714_107, 63),
    (Int.min_value(), 62, 15, 1 << 48, 201_799_219_034_235, 10),
  )

  shape = Shape { shift, word_count, hash_count: 16 }
  expect shape.spot(key >> shift, round) == Spot { word, mask: u64(1) << bit }
}

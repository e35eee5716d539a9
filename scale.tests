test "a scale has every key that was added" (shift: Shift, hash_count: HashCount, keys: [Int]) {
  var scale = Scale(Shape { shift, word_count: 3, hash_count })
  expect not keys.any(key => scale.has(key))
  for key in keys { scale.add(key) }
  expect keys.all(key => scale.has(key))
}

test "a key stands for its whole block, on either side of zero" {
  var scale = Scale(Shape { shift: 4, word_count: 64, hash_count: 4 })
  scale.add(37)
  scale.add(-1)
  for key in -100..100 { expect scale.has(key) == (32 <= key < 48 or -16 <= key < 0) }
}

// With 10 bits a key and 7 hashes, a Bloom filter should let 0.82% through.
test "evenly spaced keys get no more false hits than random ones would" {
  stride = each(1, 1000, 1 << 20, 1 << 40)
  var scale = Scale(Shape { shift: 0, word_count: 1000, hash_count: 7 })
  for n in 0..6400 { scale.add(2 * n * stride) }
  var false_hits = 0
  for n in 0..20_000 { false_hits += Int(scale.has((2 * n + 1) * stride)) }
  expect 120 <= false_hits <= 210
}

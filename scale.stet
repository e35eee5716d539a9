// One scale of a filter. It cuts the integers into aligned blocks of 2^shift keys, and keeps the
// blocks that hold a key in a Bloom filter. A block is named by its keys' leading bits, its prefix.

pub const word_bits = 64

// 2^62 is the widest block whose width is an Int.
pub const max_shift = 62

// Each hash costs a memory access, and 16 already reach one false hit in 65,000.
pub const max_hashes = 16

// This is the most items that a List can hold.
pub const max_words = 1 << 48

pub type Shift = Int where 0 <= it <= max_shift
pub type HashCount = Int where 1 <= it <= max_hashes
pub type WordCount = Int where 1 <= it <= max_words

// All that decides which bits a key sets.
pub data Shape { shift: Shift, word_count: WordCount, hash_count: HashCount }

pub spec fn is_coarsest_first(shapes: [Shape]) -> Bool {
  every finer in 0..shapes.size {
    every coarser in 0..finer { shapes[coarser].shift > shapes[finer].shift }
  }
}

// Returns the last key of the block that this key is in.
pub fn Shape.block_end(self, key: Int) -> Int {
  claim result >= key
  claim result >> @shift == key >> @shift and (result + 1) >> @shift != key >> @shift

  key | ((1 << @shift) - 1)
}

pub type Scale { pub readonly shape: Shape, pub readonly words: List<u64> }
  where words.size == shape.word_count

pub spec fn shapes_of(scales: [Scale]) -> List<Shape> { scales.map(scale => scale.shape) }

pub fn Scale.new(shape: Shape) -> Scale {
  claim result.shape == shape and result.is_blank()
  claim every key: Int { not result.holds(key) }

  Scale { shape, words: List.filled(shape.word_count, u64(0)) }
}

pub fn Scale.of_words(shape: Shape, take words: List<u64>) -> Scale {
  require words.size == shape.word_count

  Scale { shape, words }
}

// Makes one probe. It's false only if no key was added to the block that this key is in.
pub fn Scale.has(self, key: Int) -> Bool {
  claim result == @holds(key)

  prefix = key >> @shape.shift
  for round in 0..@shape.hash_count {
    spot = @shape.spot(prefix, round)
    if @words[spot.word] & spot.mask == 0 { return false }
  }

  true
}

pub fn Scale.is_empty(self) -> Bool {
  claim result == @is_blank()

  @words.all(word => word == 0)
}

pub fn Scale.add(edit self, key: Int) {
  claim @shape == old @shape
  claim @holds(key) and @gained_only(old self, [key])
  claim every other: Int {
    if (old self).holds(other) { @holds(other) }
  }

  prefix = key >> @shape.shift
  for round in 0..@shape.hash_count { set(edit @words, @shape.spot(prefix, round)) }
}

pub fn Scale.add_all(edit self, keys: [Int]) {
  claim @shape == old @shape
  claim every key in keys { @holds(key) }
  claim @gained_only(old self, keys)
  claim @is_blank() == ((old self).is_blank() and keys.is_empty())
  claim every other: Int {
    if (old self).holds(other) { @holds(other) }
  }

  for at, key in keys {
    // Sorted keys often share a block with the one before.
    if at == 0 or key >> @shape.shift != keys[at - 1] >> @shape.shift { @add(key) }
  }
}

pub fn Scale.merge(edit self, other: Scale) {
  require @shape == other.shape
  claim @shape == old @shape
  claim @is_union(old self, other)
  claim every key: Int {
    if (old self).holds(key) or other.holds(key) { @holds(key) }
  }

  set_all(edit @words, other.words)
}

// Whether all the bits of this key's block are set.
pub spec fn Scale.holds(self, key: Int) -> Bool {
  every round in 0..@shape.hash_count { is_set(@words, @shape.spot(key >> @shape.shift, round)) }
}

pub spec fn Scale.is_blank(self) -> Bool {
  every word in @words { word == 0 }
}

// Whether each bit that's set was set before, or is one that these keys hash to.
pub spec fn Scale.gained_only(self, before: Scale, keys: [Int]) -> Bool {
  every spot: Spot {
    if is_set(@words, spot) {
      is_set(before.words, spot) or any key in keys { @shape.marks(key, spot) }
    }
  }
}

pub spec fn Scale.is_union(self, left: Scale, right: Scale) -> Bool {
  @words.size == left.words.size == right.words.size
    and every at, word in @words { word == left.words[at] | right.words[at] }
}

// A probe of one key speaks for the rest of its block.
pub proof fn block_is_uniform(scale: Scale, key: Int) {
  claim every other: Int {
    if key <= other <= scale.shape.block_end(key) { scale.holds(other) == scale.holds(key) }
  } by {
    block_shares_prefix(scale.shape, key, other)
  }
}

proof fn block_shares_prefix(shape: Shape, key: Int, other: Int) {
  require key <= other <= shape.block_end(key)
  claim other >> shape.shift == key >> shape.shift by bits
}

pub proof fn blocks_nest(coarse: Shape, fine: Shape, key: Int) {
  require coarse.shift >= fine.shift
  claim coarse.block_end(key) >= fine.block_end(key) by bits
}

pub proof fn earlier_blocks_end_first(coarse: Shape, key: Int) {
  claim every fine: Shape, earlier: Int {
    if fine.shift <= coarse.shift and earlier <= key {
      fine.block_end(earlier) <= coarse.block_end(key)
    }
  }
}

// One bit of a scale.
data Spot { word: Size, mask: u64 }

fn set(edit words: [u64], spot: Spot) {
  require spot.word < words.size, spot.mask != 0
  claim is_set(words, spot) and covers(words, old words)
  claim every other: Spot {
    if is_set(words, other) { is_set(old words, other) or spot.overlaps(other) }
  }

  words[spot.word] |= spot.mask
}

fn set_all(edit words: [u64], others: [u64]) {
  require words.size == others.size
  claim covers(words, old words) and covers(words, others)

  for at in 0..words.size { words[at] |= others[at] }
}

spec fn is_set(words: [u64], spot: Spot) -> Bool {
  spot.word < words.size and words[spot.word] & spot.mask != 0
}

spec fn Spot.overlaps(self, other: Spot) -> Bool { @word == other.word and @mask & other.mask != 0 }

spec fn Shape.marks(self, key: Int, spot: Spot) -> Bool {
  any round in 0..@hash_count { @spot(key >> @shift, round).overlaps(spot) }
}

// Whether every bit that's set in `earlier` is set in `words`.
spec fn covers(words: [u64], earlier: [u64]) -> Bool {
  every spot: Spot {
    if is_set(earlier, spot) { is_set(words, spot) }
  }
}

// The shift is hashed too, so that a false hit at one scale says nothing about the next.
// Saved filters depend on every detail of this, even `max_hashes`, so it can't change (FORMAT.md).
fn Shape.spot(self, prefix: Int, round: Int) -> Spot {
  require 0 <= round < max_hashes
  claim result.word < @word_count and result.mask != 0
  claim result.mask.count_ones() == 1

  salt = u64(@shift * max_hashes + round + 1) *% 0xd1b5_4a32_d192_ed03
  hash = mix(u64.wrap(prefix) *% 0x9e37_79b9_7f4a_7c15 +% salt)
  Spot { word: Int(hash.mul_high(u64(@word_count))), mask: u64(1) << Int(hash & 63) }
}

// The finalizer of SplitMix64, in which each bit of the input affects every bit of the result.
fn mix(seed: u64) -> u64 {
  first = (seed ^ (seed >> 30)) *% 0xbf58_476d_1ce4_e5b9
  second = (first ^ (first >> 27)) *% 0x94d0_49bb_1331_11eb
  second ^ (second >> 31)
}

// Saves a filter as bytes, and loads it again. FORMAT.md describes them, and every later release
// has to load them, so a change to the layout needs a new version.
part of rangefilter

const marker = "RANGEFLT"

// Version 2 is version 1 with the lowest and the highest key after the scales. A filter that has no
// keys, or doesn't know those two, is still saved in version 1.
const version_without_bounds = 1
const version_with_bounds = 2

// The header has the marker, the version, the number of scales, the budget and the expected keys.
const header_size = 32

// A scale's words follow its shift, its number of hashes and its number of words.
const shape_size = 16
const word_size = 8
const bounds_size = 16
const checksum_size = 4

// Why bytes couldn't be loaded. The first case that applies is given.
pub type BadBytes =
  // They don't begin with the format's whole marker.
  | not_a_filter
  | unknown_version(Int)
  // Some are missing, added or changed, or they describe a filter that breaks the package's rules.
  | damaged

BadBytes is Shown {
  fn text(self) -> Text {
    match self {
      :not_a_filter => "the bytes aren't a saved filter"
      :unknown_version(version) =>
        "the filter was saved in format version {version}, which this release doesn't know"
      :damaged => "the saved filter is damaged"
    }
  }
}

// Returns how many bytes `save` would give, without making them.
pub fn Filter.saved_size(self) -> Size {
  claim result == @body_end() + 4
  claim result <= @stored_bits() / 8 + 64 + 16 * @scales.size

  proof scales_are_few(@scales)
  words = @scales.sum(scale => scale.words.size)
  size = header_size + shape_size * @scales.size + word_size * words + checksum_size
  if @bounds is :exact(_, _) { size + bounds_size } else { size }
}

// Returns the filter as bytes, which are the same on every machine.
pub fn Filter.save(self) -> List<u8> {
  claim @is_saved_as(result) and result.size == @saved_size()
  claim terminates

  proof scales_are_few(@scales)
  var bytes = List<u8>()
  bytes.reserve_exact(@saved_size())
  bytes.extend(marker)
  bytes.put_le32(if @bounds is :exact(_, _) { version_with_bounds } else { version_without_bounds })
  bytes.put_le32(u32(@scales.size))
  bytes.put_le_i64(@budget_bits)
  bytes.put_le_i64(@expected_keys)
  for done, scale in @scales {
    invariant bytes.size == scales_end(@scales[..done])
    invariant @has_header(bytes) and has_scales(bytes, @scales[..done])

    put_scale(edit bytes, scale)
  }

  if @bounds is :exact(lowest, highest) {
    bytes.put_le_i64(lowest)
    bytes.put_le_i64(highest)
  }

  bytes.put_le32(crc.crc32(0, bytes))
  bytes
}

fn put_scale(edit bytes: List<u8>, scale: Scale) {
  claim bytes.size == old bytes.size + 16 + 8 * scale.words.size
  claim bytes[..old bytes.size] == old bytes and has_scale(bytes, old bytes.size, scale)

  bytes.put_le32(u32(scale.shape.shift))
  bytes.put_le32(u32(scale.shape.hash_count))
  bytes.put_le_i64(scale.shape.word_count)
  bytes.put_le64s(scale.words, word => word)
}

// Returns the filter that was saved as exactly these bytes, with the scales that it had then. It
// refuses bytes that were damaged by accident, but can't tell if they were forged.
pub fn Filter.load(bytes: [u8]) -> Filter fails BadBytes {
  claim if succeeds { result.is_saved_as(bytes) }
  claim every filter: Filter {
    if filter.is_saved_as(bytes) { succeeds and identical(result, filter) }
  }

  claim (fails :not_a_filter) == not bytes.starts_with("RANGEFLT")
  claim (fails :unknown_version(_))
    == (bytes.starts_with("RANGEFLT") and bytes.size >= 12 and bytes.load_le32(8) is not 1 | 2)
  claim if fails :unknown_version(number) { number == bytes.load_le32(8) }
  claim terminates

  if not bytes.starts_with(marker) { fail :not_a_filter }

  // Another version may have another checksum, so this comes first.
  version = bytes.le32(8) else fail :damaged
  if version != version_without_bounds and version != version_with_bounds {
    fail :unknown_version(version)
  }

  has_bounds = version == version_with_bounds
  end_of_scales = bytes.size - checksum_size - if has_bounds { bounds_size } else { 0 }
  if end_of_scales < header_size { fail :damaged }
  body = bytes[..bytes.size - checksum_size]
  if crc.crc32(0, body) != bytes.load_le32(body.size) { fail :damaged }

  budget_bits = Int.wrap(body.load_le64(16))
  expected_keys = Int.wrap(body.load_le64(24))
  if not (min_budget_bits <= budget_bits <= max_budget_bits) or expected_keys < 1 { fail :damaged }

  prove every filter: Filter {
    if filter.is_saved_as(bytes) {
      scales_end(filter.scales) == end_of_scales
        and has_scales(bytes[..end_of_scales], filter.scales)
    }
  }

  scales = read_scales(bytes[..end_of_scales], count: body.load_le32(12)) else fail :damaged
  proof scales_are_few(scales)
  if scales.is_empty() or scales.sum(scale => scale.words.size) * word_bits > budget_bits {
    fail :damaged
  }

  prove every filter: Filter {
    if filter.is_saved_as(bytes) {
      identical(scales, filter.scales) and has_bounds == (filter.bounds is :exact(_, _))
    }
  }

  bounds: Bounds = if has_bounds {
    read_bounds(body, end_of_scales, scales) else fail :damaged
  } else if scales.all(scale => scale.is_empty()) {
    :no_keys
  } else {
    :unknown
  }

  Filter { scales: scales, budget_bits, expected_keys, bounds }
}

// Returns none unless the two keys are in order, and pass every scale as added keys do.
fn read_bounds(body: [u8], at: Size, scales: [Scale]) -> Bounds? {
  proved require at + 16 <= body.size
  spec first = Int.wrap(body.load_le64(at))
  spec second = Int.wrap(body.load_le64(at + 8))
  claim (result is not none)
    == (first <= second and every scale in scales { scale.holds(first) and scale.holds(second) })
  claim if result is some(found) { found == :exact(first, second) }

  (lowest, highest) = (try body.le_i64(at), try body.le_i64(at + 8))
  if lowest > highest { return none }
  if not scales.all(scale => scale.has(lowest) and scale.has(highest)) { return none }
  :exact(lowest, highest)
}

// Returns none unless this many scales, each finer than the last, fill the body after its header.
fn read_scales(body: [u8], count: Size) -> List<Scale>? {
  claim if result is some(scales) {
    scales.size == count
      and is_coarsest_first(shapes_of(scales))
      and scales_end(scales) == body.size
      and has_scales(body, scales)
  }

  claim every saved: List<Scale> {
    if saved.size == count
        and is_coarsest_first(shapes_of(saved))
        and scales_end(saved) == body.size
        and has_scales(body, saved) {
      result is some(scales) and identical(scales, saved)
    }
  }

  var scales = List<Scale>(), at: Size = header_size
  for done in 0..count {
    invariant scales.size == done
      and is_coarsest_first(shapes_of(scales))
      and at == scales_end(scales)
      and has_scales(body, scales)
    invariant every saved: List<Scale> {
      if saved.size == count and has_scales(body, saved) { identical(scales, saved[..done]) }
    }

    prove every saved: List<Scale> {
      if saved.size == count and has_scales(body, saved) { has_scale(body, at, saved[done]) }
    }

    scale = try read_scale(body, at)
    if scales.last() is some(coarser) and coarser.shape.shift <= scale.shape.shift { return none }
    at += shape_size + word_size * scale.words.size
    scales.push(scale)
  }

  if at == body.size { scales } else { none }
}

fn read_scale(body: [u8], at: Size) -> Scale? {
  claim if result is some(scale) { has_scale(body, at, scale) }
  claim every saved: Scale {
    if has_scale(body, at, saved) { result is some(scale) and identical(scale, saved) }
  }

  shape = Shape {
    shift: try scale.Shift.of(try body.le32(at)),
    hash_count: try scale.HashCount.of(try body.le32(at + 4)),
    word_count: try scale.WordCount.of(try body.le_i64(at + 8)),
  }

  // Memory is only taken for words that are really there, whatever the shape says.
  words = try body.slice(at + shape_size, at + shape_size + word_size * shape.word_count)
  Scale.of_words(shape, words.load_le64s(word => word))
}

// The format, as FORMAT.md gives it. Its numbers are written out, and not shared with the code, so
// that a change to the code can't change the format too.
pub spec fn Filter.is_saved_as(self, bytes: [u8]) -> Bool {
  end = @body_end()
  bytes.size == end + 4
    and @has_header(bytes[..end])
    and has_scales(bytes[..scales_end(@scales)], @scales)
    and @has_bounds(bytes[..end])
    and bytes.load_le32(end) == crc.crc32_of(0, bytes[..end])
}

spec fn Filter.has_header(self, bytes: [u8]) -> Bool {
  bytes.size >= 32
    and bytes.starts_with("RANGEFLT")
    and bytes.load_le32(8) == (if @bounds is :exact(_, _) { 2 } else { 1 })
    and bytes.load_le32(12) == @scales.size
    and bytes.load_le64(16) == @budget_bits
    and bytes.load_le64(24) == @expected_keys
}

spec fn Filter.has_bounds(self, bytes: [u8]) -> Bool {
  start = scales_end(@scales)
  if @bounds is :exact(lowest, highest) {
    start + 16 == bytes.size
      and Int.wrap(bytes.load_le64(start)) == lowest
      and Int.wrap(bytes.load_le64(start + 8)) == highest
  } else {
    true
  }
}

// The offset of the checksum.
spec fn Filter.body_end(self) -> Int {
  scales_end(@scales) + if @bounds is :exact(_, _) { 16 } else { 0 }
}

spec fn has_scales(bytes: [u8], scales: [Scale]) -> Bool {
  every at, scale in scales { has_scale(bytes, scales_end(scales[..at]), scale) }
}

spec fn has_scale(bytes: [u8], start: Int, scale: Scale) -> Bool {
  0 <= start <= bytes.size - 16 - 8 * scale.words.size
    and bytes.load_le32(start) == scale.shape.shift
    and bytes.load_le32(start + 4) == scale.shape.hash_count
    and bytes.load_le64(start + 8) == scale.shape.word_count
    and every at, word in scale.words { bytes.load_le64(start + 16 + 8 * at) == word }
}

// The offset that comes after the header and these scales.
spec fn scales_end(scales: [Scale]) -> Int {
  32 + 16 * scales.size + 8 * scales.sum(scale => scale.words.size)
}

proof fn scales_are_few(scales: [Scale]) {
  require is_coarsest_first(shapes_of(scales))
  claim scales.size <= 63

  prove every at in 0..scales.size { scales[at].shape.shift <= 62 - at }
}

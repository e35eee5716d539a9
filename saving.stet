// Saves a filter as bytes, and loads it again. FORMAT.md describes them, and every later release
// has to load them, so a change to the layout needs a new version.
part of rangefilter

const marker = "RANGEFLT"

// Version 2 is version 1 with the lowest and the highest key after the scales. A filter that has no
// keys, or doesn't know those two, is still saved in version 1.
const version_without_bounds = 1
const version_with_bounds = 2

// The header's fields follow the marker, at these offsets.
const version_at = 8
const scale_count_at = 12
const budget_bits_at = 16
const expected_keys_at = 24
const header_size = 32

// A scale's words follow its shift, its number of hashes and its number of words.
const shape_size = 16
const word_size = 8
const bounds_size = 16
const checksum_size = 4

// Why bytes couldn't be loaded. The first case that applies is given.
pub type BadBytes =
  // They don't begin with the format's whole marker.
  | not_a_filter
  | unknown_version(Int)
  // Some are missing, added or changed, or they describe a filter that breaks the package's rules.
  | damaged

BadBytes is Shown {
  fn text(self) -> Text {
    match self {
      :not_a_filter => "the bytes aren't a saved filter"
      :unknown_version(version) =>
        "the filter was saved in format version {version}, which this release doesn't know"
      :damaged => "the saved filter is damaged"
    }
  }
}

// Returns how many bytes `save` would give, without making them.
pub fn Filter.saved_size(self) -> Size {
  claim result == @body_end() + 4
  claim result <= @stored_bits() / 8 + 64 + 16 * @scales.size

  proof scales_are_few(@scales)
  words = @scales.sum(scale => scale.words.size)
  size = header_size + shape_size * @scales.size + word_size * words + checksum_size
  if @bounds is :exact(_, _) { size + bounds_size } else { size }
}

// Returns the filter as bytes, which are the same on every machine.
pub fn Filter.save(self) -> List<u8> {
  claim @is_saved_as(result) and result.size == @saved_size()
  claim terminates

  proof scales_are_few(@scales)
  var bytes = List<u8>()
  bytes.reserve_exact(@saved_size())
  bytes.extend(marker)
  bytes.put_le32(if @bounds is :exact(_, _) { version_with_bounds } else { version_without_bounds })
  bytes.put_le32(u32(@scales.size))
  bytes.put_le_i64(@budget_bits)
  bytes.put_le_i64(@expected_keys)
  for done, scale in @scales {
    invariant bytes.size == scales_end(@scales[..done])
    invariant @has_header(bytes) and has_scales(bytes, @scales[..done])

    put_scale(edit bytes, scale)
  }

  if @bounds is :exact(lowest, highest) {
    bytes.put_le_i64(lowest)
    bytes.put_le_i64(highest)
  }

  bytes.put_le32(crc.crc32(0, bytes))
  bytes
}

fn put_scale(edit bytes: List<u8>, scale: Scale) {
  claim bytes.size == old bytes.size + 16 + 8 * scale.words.size
  claim bytes[..old bytes.size] == old bytes and has_scale(bytes, old bytes.size, scale)

  bytes.put_le32(u32(scale.shape.shift))
  bytes.put_le32(u32(scale.shape.hash_count))
  bytes.put_le_i64(scale.shape.word_count)
  bytes.put_le64s(scale.words, word => word)
}

// Returns the filter that was saved as exactly these bytes, with the scales that it had then. It
// refuses bytes that were damaged by accident, but can't tell if they were forged.
pub fn Filter.load(bytes: [u8]) -> Filter fails BadBytes {
  claim if succeeds { result.is_saved_as(bytes) }
  claim every filter: Filter {
    if filter.is_saved_as(bytes) { succeeds and identical(result, filter) }
  }

  claim (fails :not_a_filter) == not bytes.starts_with("RANGEFLT")
  claim (fails :unknown_version(_))
    == (bytes.starts_with("RANGEFLT") and bytes.size >= 12 and bytes.load_le32(8) is not 1 | 2)
  claim if fails :unknown_version(number) { number == bytes.load_le32(8) }
  claim terminates

  // Another version may have another checksum, so the version comes first.
  version = read_version(bytes)
  body = checked_body(bytes) else fail :damaged
  read_filter(body, has_bounds: version == version_with_bounds) else fail :damaged
}

// Fails unless the bytes begin with the marker and a version that this release knows.
fn read_version(bytes: [u8]) -> Int fails BadBytes {
  if not bytes.starts_with(marker) { fail :not_a_filter }
  version = bytes.le32(version_at) else fail :damaged
  if version != version_without_bounds and version != version_with_bounds {
    fail :unknown_version(version)
  }

  version
}

// Returns the bytes that come before the checksum, or none if it's wrong.
fn checked_body(bytes: [u8]) -> [u8]? {
  body = try bytes.slice(0, bytes.size - checksum_size)
  if crc.crc32(0, body) == bytes.load_le32(body.size) { body } else { none }
}

// Returns none unless the body lays out exactly one filter, which keeps the package's rules.
// Without `inline`, small filters take about a tenth longer to load.
inline fn read_filter(body: [u8], has_bounds: Bool) -> Filter? {
  // The marker and the version have been read already.
  proved require if body.size >= 32 {
    body.starts_with("RANGEFLT") and body.load_le32(8) == if has_bounds { 2 } else { 1 }
  }

  claim if result is some(filter) { filter.has_body(body) }
  claim every saved: Filter {
    if saved.has_body(body) { result is some(filter) and identical(filter, saved) }
  }

  end_of_scales = body.size - if has_bounds { bounds_size } else { 0 }
  if end_of_scales < header_size { return none }
  Header { scale_count, budget_bits, expected_keys } = try read_header(body)

  scales = try read_scales(body[..end_of_scales], scale_count)
  proof scales_are_few(scales)
  if scales.sum(scale => scale.words.size) * word_bits > budget_bits { return none }

  bounds = if has_bounds {
    try read_bounds(body, end_of_scales, scales)
  } else {
    unsaved_bounds(scales)
  }

  Filter { scales, budget_bits, expected_keys, bounds }
}

data Header { scale_count: Size, budget_bits: Size, expected_keys: Int }

// Returns none if a field has a value that no filter has.
fn read_header(body: [u8]) -> Header? {
  scale_count = try body.le32(scale_count_at)
  budget_bits = try body.le_i64(budget_bits_at)
  expected_keys = try body.le_i64(expected_keys_at)
  if scale_count < 1 or expected_keys < 1 { return none }
  if not (min_budget_bits <= budget_bits <= max_budget_bits) { return none }
  Header { scale_count, budget_bits, expected_keys }
}

// Version 1 doesn't have the lowest and highest key, so its bits only show whether there are any.
fn unsaved_bounds(scales: [Scale]) -> Bounds {
  if scales.all(scale => scale.is_empty()) { :no_keys } else { :unknown }
}

// Returns none unless the two keys are in order, and pass every scale as added keys do.
fn read_bounds(body: [u8], at: Size, scales: [Scale]) -> Bounds? {
  proved require at + 16 <= body.size
  spec first = Int.wrap(body.load_le64(at))
  spec second = Int.wrap(body.load_le64(at + 8))
  claim (result is not none)
    == (first <= second and every scale in scales { scale.holds(first) and scale.holds(second) })
  claim if result is some(found) { found == :exact(first, second) }

  (lowest, highest) = (try body.le_i64(at), try body.le_i64(at + 8))
  if lowest > highest { return none }
  if not scales.all(scale => scale.has(lowest) and scale.has(highest)) { return none }
  :exact(lowest, highest)
}

// Returns none unless this many scales, each finer than the last, fill the body after its header.
fn read_scales(body: [u8], count: Size) -> List<Scale>? {
  claim if result is some(scales) {
    scales.size == count
      and is_coarsest_first(shapes_of(scales))
      and scales_end(scales) == body.size
      and has_scales(body, scales)
  }

  claim every saved: List<Scale> {
    if saved.size == count
        and is_coarsest_first(shapes_of(saved))
        and scales_end(saved) == body.size
        and has_scales(body, saved) {
      result is some(scales) and identical(scales, saved)
    }
  }

  var scales = List<Scale>(), at: Size = header_size
  for done in 0..count {
    invariant scales.size == done
      and is_coarsest_first(shapes_of(scales))
      and at == scales_end(scales)
      and has_scales(body, scales)
    invariant every saved: List<Scale> {
      if saved.size == count and has_scales(body, saved) { identical(scales, saved[..done]) }
    }

    prove every saved: List<Scale> {
      if saved.size == count and has_scales(body, saved) { has_scale(body, at, saved[done]) }
    }

    scale = try read_scale(body, at)
    if scales.last() is some(coarser) and coarser.shape.shift <= scale.shape.shift { return none }
    at += shape_size + word_size * scale.words.size
    scales.push(scale)
  }

  if at == body.size { scales } else { none }
}

fn read_scale(body: [u8], at: Size) -> Scale? {
  claim if result is some(scale) { has_scale(body, at, scale) }
  claim every saved: Scale {
    if has_scale(body, at, saved) { result is some(scale) and identical(scale, saved) }
  }

  shape = Shape {
    shift: try scale.Shift.of(try body.le32(at)),
    hash_count: try scale.HashCount.of(try body.le32(at + 4)),
    word_count: try scale.WordCount.of(try body.le_i64(at + 8)),
  }

  // Memory is only taken for words that are really there, whatever the shape says.
  words = try body.slice(at + shape_size, at + shape_size + word_size * shape.word_count)
  Scale.of_words(shape, words.load_le64s(word => word))
}

// The format, as FORMAT.md gives it. Its numbers are written out, and not shared with the code, so
// that a change to the code can't change the format too.
pub spec fn Filter.is_saved_as(self, bytes: [u8]) -> Bool {
  end = @body_end()
  bytes.size == end + 4
    and @has_body(bytes[..end])
    and bytes.load_le32(end) == crc.crc32_of(0, bytes[..end])
}

spec fn Filter.has_body(self, body: [u8]) -> Bool {
  body.size == @body_end()
    and @has_header(body)
    and has_scales(body[..scales_end(@scales)], @scales)
    and @has_bounds(body)
}

spec fn Filter.has_header(self, bytes: [u8]) -> Bool {
  bytes.size >= 32
    and bytes.starts_with("RANGEFLT")
    and bytes.load_le32(8) == (if @bounds is :exact(_, _) { 2 } else { 1 })
    and bytes.load_le32(12) == @scales.size
    and bytes.load_le64(16) == @budget_bits
    and bytes.load_le64(24) == @expected_keys
}

spec fn Filter.has_bounds(self, bytes: [u8]) -> Bool {
  start = scales_end(@scales)
  if @bounds is :exact(lowest, highest) {
    start + 16 == bytes.size
      and Int.wrap(bytes.load_le64(start)) == lowest
      and Int.wrap(bytes.load_le64(start + 8)) == highest
  } else {
    true
  }
}

// The offset of the checksum.
spec fn Filter.body_end(self) -> Int {
  scales_end(@scales) + if @bounds is :exact(_, _) { 16 } else { 0 }
}

spec fn has_scales(bytes: [u8], scales: [Scale]) -> Bool {
  every at, scale in scales { has_scale(bytes, scales_end(scales[..at]), scale) }
}

spec fn has_scale(bytes: [u8], start: Int, scale: Scale) -> Bool {
  0 <= start <= bytes.size - 16 - 8 * scale.words.size
    and bytes.load_le32(start) == scale.shape.shift
    and bytes.load_le32(start + 4) == scale.shape.hash_count
    and bytes.load_le64(start + 8) == scale.shape.word_count
    and every at, word in scale.words { bytes.load_le64(start + 16 + 8 * at) == word }
}

// The offset that comes after the header and these scales.
spec fn scales_end(scales: [Scale]) -> Int {
  32 + 16 * scales.size + 8 * scales.sum(scale => scale.words.size)
}

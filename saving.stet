// Saves a filter as bytes, and loads it again. FORMAT.md describes them, and every later release
// has to load them, so a change to the layout needs a new version.
part of rangefilter

const marker = "RANGEFLT"
const format_version = 1

// The header has the marker, the version, the number of scales, the budget and the expected keys.
const header_size = 32

// A scale's words follow its shift, its number of hashes and its number of words.
const shape_size = 16
const word_size = 8
const checksum_size = 4

// Why bytes couldn't be loaded. The first case that applies is given.
pub type BadBytes =
  // They don't begin with the format's whole marker.
  | not_a_filter
  | unknown_version(Int)
  // Some are missing, added or changed, or they describe a filter that breaks the package's rules.
  | damaged

BadBytes is Shown {
  fn text(self) -> Text {
    match self {
      :not_a_filter => "the bytes aren't a saved filter"
      :unknown_version(version) =>
        "the filter was saved in format version {version}, which this release doesn't know"
      :damaged => "the saved filter is damaged"
    }
  }
}

// Returns how many bytes `save` would give, without making them.
pub fn Filter.saved_size(self) -> Size {
  words = @layers.sum(layer => layer.words.size)
  header_size + shape_size * @layers.size + word_size * words + checksum_size
}

// Returns the filter as bytes, which are the same on every machine.
pub fn Filter.save(self) -> List<u8> {
  var bytes = List<u8>()
  bytes.reserve_exact(@saved_size())
  bytes.extend(marker)
  bytes.put_le32(format_version)
  bytes.put_le32(u32(@layers.size))
  bytes.put_le_i64(@budget_bits)
  bytes.put_le_i64(@expected_keys)
  for layer in @layers { put_scale(edit bytes, layer) }
  bytes.put_le32(crc.crc32(0, bytes))
  bytes
}

fn put_scale(edit bytes: List<u8>, layer: Scale) {
  bytes.put_le32(u32(layer.shape.shift))
  bytes.put_le32(u32(layer.shape.hash_count))
  bytes.put_le_i64(layer.shape.word_count)
  bytes.put_le64s(layer.words, word => word)
}

// Returns the filter that was saved as exactly these bytes, with the scales that it had then. It
// refuses bytes that were damaged by accident, but can't tell if they were forged.
pub fn Filter.load(bytes: [u8]) -> Filter fails BadBytes {
  if not bytes.starts_with(marker) { fail :not_a_filter }

  // Another version may have another checksum, so this comes first.
  version = bytes.le32(8) else fail :damaged
  if version != format_version { fail :unknown_version(version) }

  if bytes.size < header_size + checksum_size { fail :damaged }
  body = bytes[..bytes.size - checksum_size]
  if crc.crc32(0, body) != bytes.load_le32(body.size) { fail :damaged }

  budget_bits = Int.wrap(body.load_le64(16))
  expected_keys = Int.wrap(body.load_le64(24))
  if not (min_budget_bits <= budget_bits <= max_budget_bits) or expected_keys < 1 { fail :damaged }

  layers = read_scales(body, count: body.load_le32(12)) else fail :damaged
  if layers.is_empty() or layers.sum(layer => layer.words.size) * word_bits > budget_bits {
    fail :damaged
  }

  Filter { layers, budget_bits, expected_keys }
}

// Returns none unless this many scales, each finer than the last, fill the body after its header.
fn read_scales(body: [u8], count: Size) -> List<Scale>? {
  var layers = List<Scale>(), at: Size = header_size
  for _ in 0..count {
    layer = try read_scale(body, at)
    if layers.last() is some(coarser) and coarser.shape.shift <= layer.shape.shift { return none }
    at += shape_size + word_size * layer.words.size
    layers.push(layer)
  }

  if at == body.size { layers } else { none }
}

fn read_scale(body: [u8], at: Size) -> Scale? {
  shape = Shape {
    shift: try scale.Shift.of(try body.le32(at)),
    hash_count: try scale.HashCount.of(try body.le32(at + 4)),
    word_count: try scale.WordCount.of(try body.le_i64(at + 8)),
  }

  // Memory is only taken for words that are really there, whatever the shape says.
  words = try body.slice(at + shape_size, at + shape_size + word_size * shape.word_count)
  Scale.of_words(shape, words.load_le64s(word => word))
}

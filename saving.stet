// Saves a filter as bytes. FORMAT.md describes them, and every later release has to load them, so
// a change to the layout needs a new version.
part of rangefilter

const marker = "RANGEFLT"
const format_version = 1

// The header has the marker, the version, the number of scales, the budget and the expected keys.
const header_size = 32

// A scale's words follow its shift, its number of hashes and its number of words.
const shape_size = 16
const word_size = 8
const checksum_size = 4

// Returns how many bytes `save` would give, without making them.
pub fn Filter.saved_size(self) -> Size {
  words = @layers.sum(layer => layer.words.size)
  header_size + shape_size * @layers.size + word_size * words + checksum_size
}

// Returns the filter as bytes, which are the same on every machine.
pub fn Filter.save(self) -> List<u8> {
  var bytes = List<u8>()
  bytes.reserve_exact(@saved_size())
  bytes.extend(marker)
  bytes.put_le32(format_version)
  bytes.put_le32(u32(@layers.size))
  bytes.put_le_i64(@budget_bits)
  bytes.put_le_i64(@expected_keys)
  for layer in @layers { put_scale(edit bytes, layer) }
  bytes.put_le32(crc.crc32(0, bytes))
  bytes
}

fn put_scale(edit bytes: List<u8>, layer: Scale) {
  bytes.put_le32(u32(layer.shape.shift))
  bytes.put_le32(u32(layer.shape.hash_count))
  bytes.put_le_i64(layer.shape.word_count)
  bytes.put_le64s(layer.words, word => word)
}

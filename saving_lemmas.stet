// Facts about the saved format that saving.stet and proved.stet rely on.
part of rangefilter

// Each scale has a shift of its own, so their number fits the header's field.
proof fn scales_are_few(scales: [Scale]) {
  require is_coarsest_first(shapes_of(scales))
  claim scales.size <= 63

  prove every at in 0..scales.size { scales[at].shape.shift <= 62 - at }
}

// The checksum tells apart any two saved filters that differ in one byte.
internal proof fn one_byte_is_not_enough(filter: Filter, bytes: [u8], at: Int, byte: u8) {
  require filter.is_saved_as(bytes), 0 <= at < bytes.size, byte != bytes[at]
  claim every other: Filter { not other.is_saved_as(bytes.with_item_at(at, byte)) }

  // A change from `end` on is to the checksum itself, and leaves what it covers as it was.
  spec end = bytes.size - 4
  if at < end { crc.crc32_shows_change(0, bytes[..end], at, byte) }
}

// The counts in a saved filter say where it ends, so none is the start of a longer one.
internal proof fn size_is_fixed(filter: Filter, bytes: [u8], other_bytes: [u8]) {
  require filter.is_saved_as(bytes)
  require bytes.is_prefix_of(other_bytes) or other_bytes.is_prefix_of(bytes)
  claim every other: Filter {
    if other.is_saved_as(other_bytes) { other_bytes.size == bytes.size }
  } by {
    scales_line_up(filter, bytes, other, other_bytes, filter.scales.size)
  }
}

proof fn scales_line_up(filter: Filter, bytes: [u8], other: Filter, other_bytes: [u8], count: Int) {
  require filter.is_saved_as(bytes), other.is_saved_as(other_bytes)
  require bytes.is_prefix_of(other_bytes) or other_bytes.is_prefix_of(bytes)
  require 0 <= count <= filter.scales.size, count <= other.scales.size
  claim scales_end(filter.scales[..count]) == scales_end(other.scales[..count])

  if count > 0 { scales_line_up(filter, bytes, other, other_bytes, count - 1) }
}

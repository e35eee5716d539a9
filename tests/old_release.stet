// Stands in for the release that didn't know a filter's lowest and highest key.
import crc
import rangefilter { Filter }

// Returns the bytes that it would have saved, which are in version 1.
pub fn save(filter: Filter) -> List<u8> {
  var body = filter.save()
  body.truncate(32 + filter.scales().sum(info => 16 + info.bits / 8))
  body[8] = 1
  concat([body, crc.crc32(0, body).le_bytes()])
}

// Returns the filter as it loads from those bytes.
pub fn reloaded(filter: Filter) -> Filter { Filter.load(save(filter)) }

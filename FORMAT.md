# The saved format, version 1
These are the bytes that `Filter.save` gives. Every later release loads them, so nothing on this
page may change. A new layout or a new hash needs a new version, beside this one.

## Layout
Numbers are unsigned and little-endian, and there's no padding. The bytes begin with a header.

| Offset | Bytes | Field | Allowed values |
|-:|-:|-|-|
| 0 | 8 | Marker | `RANGEFLT` in ASCII |
| 8 | 4 | Version | 1 |
| 12 | 4 | Number of scales | 1 to 63 |
| 16 | 8 | Budget, in bits | 64 to 2^54, and at least 64 for each word of all the scales |
| 24 | 8 | Expected keys | 1 to 2^63 - 1 |

The scales follow from offset 32, one after another, from the coarsest to the finest.

| Offset in the scale | Bytes | Field | Allowed values |
|-:|-:|-|-|
| 0 | 4 | `shift`: a block is 2^`shift` keys wide | 0 to 62, and less than that of the scale before |
| 4 | 4 | `hash_count` | 1 to 16 |
| 8 | 8 | `word_count` | 1 to 2^48 |
| 16 | 8 × `word_count` | `words`, of 64 bits each | Any |

Right after the last scale come the last 4 bytes, which are the CRC-32 of all the bytes before them.
It's the CRC of zlib, gzip and PNG: the polynomial is 0x04C11DB7, the input and output are
reflected, and the register starts as 0xFFFFFFFF and is inverted at the end. For the ASCII text
`123456789` it's 0xCBF43926.

So there are 36 bytes, plus 16 for each scale, plus the scales' bits divided by 8.

## Refusals
A reader gives the first of these reasons that applies.
1. **Not a saved filter:** the bytes don't begin with all 8 of the marker.
2. **Unknown version:** all 4 bytes of the version are there, and it isn't one that the reader knows.
   Every version keeps the marker and the version where they are.
3. **Damaged:** the checksum is wrong, a field is missing or has a value that isn't allowed, or the
   last scale doesn't end exactly 4 bytes before the end. Check that a scale's words are there
   before you allocate for them.

# The saved format
These are the bytes that `Filter.save` gives. Every later release loads them, so nothing that this
page says of a version may change. A new layout or a new hash needs a new version, beside these.

A filter that knows its lowest and its highest key is saved in version 2, and any other in
version 1.

# Version 1

## Layout
Numbers are unsigned and little-endian, and there's no padding. The bytes begin with a header.

| Offset | Bytes | Field | Allowed values |
|-:|-:|-|-|
| 0 | 8 | Marker | `RANGEFLT` in ASCII |
| 8 | 4 | Version | 1 |
| 12 | 4 | Number of scales | 1 to 63 |
| 16 | 8 | Budget, in bits | 64 to 2^54, and at least 64 for each word of all the scales |
| 24 | 8 | Expected keys | 1 to 2^63 - 1 |

The scales follow from offset 32, one after another, from the coarsest to the finest.

| Offset in the scale | Bytes | Field | Allowed values |
|-:|-:|-|-|
| 0 | 4 | `shift`: a block is 2^`shift` keys wide | 0 to 62, and less than that of the scale before |
| 4 | 4 | `hash_count` | 1 to 16 |
| 8 | 8 | `word_count` | 1 to 2^48 |
| 16 | 8 × `word_count` | `words`, of 64 bits each | Any |

Right after the last scale come the last 4 bytes, which are the CRC-32 of all the bytes before them.
It's the CRC of zlib, gzip and PNG: the polynomial is 0x04C11DB7, the input and output are
reflected, and the register starts as 0xFFFFFFFF and is inverted at the end. For the ASCII text
`123456789` it's 0xCBF43926.

So there are 36 bytes, plus 16 for each scale, plus the scales' bits divided by 8.

## Refusals
A reader gives the first of these reasons that applies.
1. **Not a saved filter:** the bytes don't begin with all 8 of the marker.
2. **Unknown version:** all 4 bytes of the version are there, and it isn't one that the reader
   knows. Every version keeps the marker and the version where they are.
3. **Damaged:** the checksum is wrong, a field is missing or has a value that isn't allowed, or the
   last scale doesn't end exactly 4 bytes before the end. Check that a scale's words are there
   before you allocate for them.

## Hashing
A key is a signed 64-bit integer. At each scale it has one bit for each `round` from 0 to
`hash_count` - 1, and adding the key sets those bits at every scale. No other bits are set.

    prefix = key >> shift          (keeping the sign, so that it rounds down)

Take `prefix` as an unsigned 64-bit number, by two's complement. In the next four lines, sums and
products wrap at 2^64, `>>` brings in zeros, and `^` is exclusive or.

    x    = prefix * 0x9E3779B97F4A7C15 + (16 * shift + round + 1) * 0xD1B54A32D192ED03
    x    = (x ^ (x >> 30)) * 0xBF58476D1CE4E5B9
    x    = (x ^ (x >> 27)) * 0x94D049BB133111EB
    hash = x ^ (x >> 31)

    word = the high 64 bits of the 128-bit product hash * word_count
    bit  = hash & 63

The key's bit is the one worth 2^`bit` in `words[word]`, counting the words from 0.

| `key` | `shift` | `round` | `word_count` | `hash` | `word` | `bit` |
|-:|-:|-:|-:|-|-:|-:|
| 0 | 0 | 0 | 1 | 0x8209B480FAED1B10 | 0 | 16 |
| 30000 | 9 | 4 | 106 | 0xA1A91C6D0D8FF15C | 66 | 28 |
| -1000 | 4 | 1 | 1000003 | 0x241C8F5F09F0A3FD | 141061 | 61 |
| 9223372036854775807 | 0 | 7 | 17179869185 | 0x19EC7B8EDA409EBF | 1739714107 | 63 |
| -9223372036854775808 | 62 | 15 | 281474976710656 | 0xB7890AC4387B16CA | 201799219034235 | 10 |

## Answering a query
A *probe* of a key at a scale *hits* if all `hash_count` of the key's bits are set there. The key's
block at that scale ends at `key | (2^shift - 1)`. To ask about the keys from `low` to `high`, both
included, start with `key = low` at the first scale, and repeat these steps.
1. If all the allowed probes have been made, the answer is "out of probes" at `key`.
2. Probe `key` at this scale.
3. If it hits at the last scale, the answer is "matched" at `key`. If it hits at another, go on to
   the next scale.
4. If it misses, let `last` be the end of the key's block at this scale. If `last >= high`, the
   answer is "empty". Otherwise go back a scale for as long as there's one before, and the key's
   block there also ends at `last`. Then set `key = last + 1`.

test/other_reader.py does this in Python, on the saved filters in tests/version_1/.

# Version 2
This is version 1 with the filter's lowest and highest key. Its version field is 2, and these 16
bytes come between the last scale and the checksum, which covers them too. Both are **signed**, in
two's complement, and little-endian.

| Offset after the last scale | Bytes | Field | Allowed values |
|-:|-:|-|-|
| 0 | 8 | Lowest key | A key whose probe hits at every scale |
| 8 | 8 | Highest key | The same, and not below the lowest key |

So there are 52 bytes, plus 16 for each scale, plus the scales' bits divided by 8, and the bytes are
damaged unless the last scale ends exactly 20 bytes before the end. The other fields, the refusals
and the hash are as in version 1.

Bytes in version 1 whose words are all 0 are a filter with no keys. If any bit is set, its lowest
and highest key are unknown, and stay so when it takes more keys.

## Answering a query, in either version
1. If the filter has no keys, the answer is "empty", after no probes.
2. In version 2, the same goes if `high` is below the lowest key, or `low` is above the highest.
   Otherwise raise `low` to the lowest key if it's below it, and lower `high` to the highest key if
   it's above it.
3. Follow version 1's steps.

test/other_reader.py does this too, on the saved filters in tests/version_2/.

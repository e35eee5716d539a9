# Reviews
The owner has since decided gaps 2, 4 and 8 to 10. Gap 8 is fixed, and README.md now has figures
that hold for gap 9. Gaps 2, 4 and 10 stay, and README.md warns of them.

## 2027-01-09, at b90a88c
**No bug was found.**

### What was tried
All of it was through callers that aren't committed. Filter A is the one in TICKET.md.
- 225,000 queries of 1,500 random filters, with repeated keys, keys at both ends of Int, budgets
  from 64 bits and 0 to 5,000 probes. No key was missed. Each answer and probe count was what the
  release before the ticket (09c881e) gives for the range as it's cut down. That release's bytes
  loaded, answered as before and saved unchanged.
- The same keys shuffled, repeated, split between filters and merged, even into themselves. They
  gave the same bytes, and the exact lowest and highest key.
- 45,000 saved filters with a changed field or a cut, and the checksum made right again. Each was
  refused, or loaded and could be queried and merged. None panicked.
- The plan, for 150 random mixes of widths at 8 to 2,048 bits a key and without `expected_keys`, and
  for a handful of keys and for even ticks. More bits never made a mix much worse on average.
  Planning took under half a second, even for 63 sizes of width or a million samples.
- Five billion bits, saved and loaded. Timings against 09c881e, whose medians were within 15% on a
  noisy machine. README.md's examples in a program that adds the package, its tables, and the demo.

### Known gaps, for the owner to decide
None is a bug, since README.md or NOTES.md allows each. The one that could hurt most is first.
1. **Forged bytes can hide keys.** In tests/version_2/filter_a.bin, change the highest key to 10,000
   and make the checksum right. It loads, and calls 30,000 empty, though that key was added.
2. **Merging in an earlier release's filter loses the lowest and highest key, with no warning.** A
   filter from A's arguments holds 20,000,000, and calls 30,000,000 to 900,000,000 empty after no
   probes. Merge in tests/version_1/filter_a.bin, and that range runs out of probes. It's an
   exception to both of the ticket's "must hold" rules, and every later merge inherits it.
3. **Carrying on from `out_of_probes` can loop forever.** A has four scales. With `max_probes: 3`,
   30,000 to 31,000 runs out at 30,000, so a caller who carries on from there never moves.
4. **A tight budget can serve one sample width badly, and nothing tells the caller.** With widths 1,
   60, 3,600 and 86,400, ranges of 86,400 far from any key got 21% false hits at 16 bits a key, 31%
   at 24 and under 2% at 32.
5. **More bits can mean running out of probes more often.** With widths 1 and 86,400,000, ranges of
   the wider one that hold a key ran out 1% of the time at 32 bits a key, 91% at 64 and never at 80.
   The answer is still "possibly occupied", but it costs all 1,024 probes.
6. **On a tight budget, runs of keys do worse than with an even division.** A calendar with widths
   30 and 60 and 8 bits a key got 27% false hits on free hours, and 7% with six equal scales. From
   12 bits a key, the plan did better.
7. **`max_probes: Int.max_value()`, meant as no limit, panics in the caller.** The most is 2^56.

## 2027-01-09, a second review, at c69068f
**No bug was found.**

### What was tried
It looked where the review above didn't, through callers that aren't committed.
- Other targets. 3,000 random filters were planned, filled, saved, loaded and queried in native,
  JavaScript and WebAssembly builds. The sizes, checksums, answers and probe counts were the same.
- A writer in Python, made from FORMAT.md, for 3,000 filters in both versions with up to 63 scales
  that no plan would choose. Each loaded and saved unchanged, and `empty_like`, adding and merging
  gave the writer's bytes. 60,000 queries of them agreed with test/other_reader.py and missed no
  key. Carrying on with one probe for each scale reached the same answer as one long query.
- A save that's torn at each byte, over an older save or zeros, one that's doubled or padded, and
  one whose newlines were changed. Each was refused. A filter whose words hold another one loaded.
- 63 patterns of keys, such as strides up to 2^49, the bits of floats, Snowflake ids and multiples
  of the hash's own constant. At 10 bits a key, all got 0.7% to 0.9% of false hits.
- A million keys added to 16 copies of a filter on several cores, then saved, loaded and merged,
  and one filter queried from several cores at once. Bytes and answers were those of one core.
- The plan for 18 single widths at 2 to 128 bits a key, for 400 mixes against plans for other
  samples, and with one stray sample of the highest Int, which added at most 0.4% of false hits.
  Planning took at most half a second for 64 bits to 8 billion, and for any `expected_keys` tried.
- `stet release` of the package, and `stet prove deps` in a program that adds it. Both pass.

### More known gaps, for the owner to decide
None hides a key, and README.md or NOTES.md allows each. The one that could hurt most is first.

8. **Without `expected_keys`, a rare width can go unserved however large the budget is.** Make a
   filter of a billion bits, with 99 samples of 1 and one of 3,600, and add A's 1,000 keys. It plans
   for 100 million keys and stores only blocks of 1, so 20,001 to 23,600 runs out of probes, as did
   all 999 empty ranges of that width that were tried. With `expected_keys: 1000` it's empty, even
   at 32,000 bits. NOTES.md allows this, since its 2% is an average over the samples. But it's the
   symptom that dd54f53 treated as a bug, and README.md's "with plenty of bits, every sample width
   is served" doesn't say that the bits are counted for each expected key.
9. **README.md's "about 80 bits a key" for widths 1 and 86,400,000 is too few for a small filter.**
   With 1,000 bits and `expected_keys: 10`, add 12,345 + n × 864,000,000 for n from 0 to 9. The
   empty day from 777,612,345 to 864,012,344 runs out of probes, and with 1,024 bits it's empty.
   At 80 to 102 bits a key, 70% or more of the days that hold one of ten keys ran out. Two keys need
   192 bits each. The figure held for 29 to 40 keys, and for the larger counts that were tried.
10. **On a tight budget, true samples can give a worse plan than incomplete ones.** Take the widths
    3, 32 (five times), 87 (twice), 2,360 and 3,261 (twice), at 16 bits for each of 20,000 keys.
    Empty ranges in that mix, within 4 widths of a key, got 14.5% of false hits. With the 3 left out
    of the samples, the same mix got 8.6%.

# Reviews

## 2027-01-09, at b90a88c
**No bug was found.**

### What was tried
All of it was through callers that aren't committed. Filter A is the one in TICKET.md.
- 225,000 queries of 1,500 random filters, with repeated keys, keys at both ends of Int, budgets
  from 64 bits and 0 to 5,000 probes. No key was missed. Each answer and probe count was what the
  release before the ticket (09c881e) gives for the range as it's cut down. That release's bytes
  loaded, answered as before and saved unchanged.
- The same keys shuffled, repeated, split between filters and merged, even into themselves. They
  gave the same bytes, and the exact lowest and highest key.
- 45,000 saved filters with a changed field or a cut, and the checksum made right again. Each was
  refused, or loaded and could be queried and merged. None panicked.
- The plan, for 150 random mixes of widths at 8 to 2,048 bits a key and without `expected_keys`, and
  for a handful of keys and for even ticks. More bits never made a mix much worse on average.
  Planning took under half a second, even for 63 sizes of width or a million samples.
- Five billion bits, saved and loaded. Timings against 09c881e, whose medians were within 15% on a
  noisy machine. README.md's examples in a program that adds the package, its tables, and the demo.

### Known gaps, for the owner to decide
None is a bug, since README.md or NOTES.md allows each. The one that could hurt most is first.
1. **Forged bytes can hide keys.** In tests/version_2/filter_a.bin, change the highest key to 10,000
   and make the checksum right. It loads, and calls 30,000 empty, though that key was added.
2. **Merging in an earlier release's filter loses the lowest and highest key, with no warning.** A
   filter from A's arguments holds 20,000,000, and calls 30,000,000 to 900,000,000 empty after no
   probes. Merge in tests/version_1/filter_a.bin, and that range runs out of probes. It's an
   exception to both of the ticket's "must hold" rules, and every later merge inherits it.
3. **Carrying on from `out_of_probes` can loop forever.** A has four scales. With `max_probes: 3`,
   30,000 to 31,000 runs out at 30,000, so a caller who carries on from there never moves.
4. **A tight budget can serve one sample width badly, and nothing tells the caller.** With widths 1,
   60, 3,600 and 86,400, ranges of 86,400 far from any key got 21% false hits at 16 bits a key, 31%
   at 24 and under 2% at 32.
5. **More bits can mean running out of probes more often.** With widths 1 and 86,400,000, ranges of
   the wider one that hold a key ran out 1% of the time at 32 bits a key, 91% at 64 and never at 80.
   The answer is still "possibly occupied", but it costs all 1,024 probes.
6. **On a tight budget, runs of keys do worse than with an even division.** A calendar with widths
   30 and 60 and 8 bits a key got 27% false hits on free hours, and 7% with six equal scales. From
   12 bits a key, the plan did better.
7. **`max_probes: Int.max_value()`, meant as no limit, panics in the caller.** The most is 2^56.

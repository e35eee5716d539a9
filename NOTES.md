# Notes

## Open questions about the spec
- **Does rule 14 cover ranges that touch a key?** I took it to be about the ranges that the ticket
  measures, which start within four widths of a key, and those farther off. With only wide samples,
  ranges right beside a key can still be mostly false hits, as README.md's table shows. Serving
  those too would take a scale of single keys, so every such filter would plan for fewer keys.

## Rules that must always hold
1. A range that holds a key I added is never called empty, through any sequence of adding, merging,
   saving and loading.
2. Merging loses no key of either filter, and a merge that's refused changes nothing.
3. A query never makes more probes than I allowed. If it runs out, it answers "possibly occupied",
   and says that this is why.
4. The scales' bits never add up to more than my budget.
5. A hit at a coarse scale is checked at the finer ones, so "possibly occupied" always has a cause:
   a key of the range that passes every scale, or a probe budget that's spent.
6. The bits go where my sample widths need them.
7. What I saved always loads, as the same filter, on any machine and in every later release.
8. Saved bytes with one byte changed, cut short or with more at the end are always refused. Other
   accidental damage slips through at most about once in four billion times.
9. Whatever the bytes, loading never panics and takes memory only in proportion to their length, and
   a filter that it returns keeps rules 3 and 4.
10. Filters with the same budget, expected keys, scales and set of keys save to the same bytes,
    unless the lowest and highest key of just one of them are unknown (rule 16).
11. An empty filter that's made like another can always be merged with it.
12. A range beyond all my keys is called empty, and costs no probe, unless the lowest and highest
    key are unknown (rule 16).
13. The lowest and highest key are exact, and the same however my keys were ordered, repeated or
    merged in, unless they're unknown (rule 16).
14. If I leave out the expected keys, and add no more scattered keys than the filter plans for,
    every width that I listed is served, unless the budget can't serve even one key.
15. A filter that's given its expected keys answers and saves exactly as in the last release.
16. A filter with keys that was saved in version 1 has an unknown lowest and highest key, since a
    guess could hide a key. That lasts through adding and saving, and passes on by merging. Nothing
    else makes them unknown.

## Other rules
- A width is "served" if it gets at most about 2% of false hits, taken alone. Running out of probes
  on an empty range is a false hit, and only taking many probes is not.
- Without `expected_keys`, a filter starts from 8 bits a key, and takes a fifth off the number of
  keys until the forecast says that each width is served. If no number gets there, it plans for one.
  It's then the same as a filter that was given that number. This takes about a second at most.
- The division is fixed when the filter is made. It and the number of keys assume the default probe
  budget, and that empty ranges lie a few of their own widths from a key.
- The division makes no allowance for keys in runs, which share their coarse blocks. On a tight
  budget, an even division may serve them better.
- If a query of the widest sample could spend the default probes on its way to a key, scales are
  added between the others. That's only done if each adds at most 0.05% to the forecast.
- Adding more than `expected_keys` is allowed, and only brings more false hits.
- A merged filter keeps its own `budget_bits` and `expected_keys`.
- A query with `max_probes: 0` answers that it ran out of probes, at the first key of its range
  that isn't below the lowest key, unless the range is beyond all the keys. If the lowest and
  highest key are unknown (rule 16), it's always at the first key of its range.
- Hashes have no secret seed, so someone who picks the keys can cause false hits, but never a miss.
- The budget covers the scales' bits alone, and not the few words that describe each scale.
- Bytes that have the whole marker but end inside the version are damaged. Once the version is
  whole, an unknown one is reported as that, whatever follows it.
- A saved filter whose scales leave some of its budget unused is loaded.
- A saved filter is damaged if its lowest key is above its highest, or its scales rule either out.

# Notes

## Rules that must always hold
1. A range that holds a key that I added or merged in is never called empty, through any sequence of
   adding, merging, saving and loading.
2. A query never makes more probes than I allowed. A hit at a coarse scale is checked at the finer
   ones, so "possibly occupied" always has a cause, and says which: a key of the range that passes
   every scale, or a probe budget that's spent.
3. The scales' bits never add up to more than my budget.
4. The bits go where my sample widths need them. If I leave out the expected keys, and add no more
   scattered keys than the filter plans for, each width that I listed gets at most about 2% of false
   hits, unless the budget can't do that for even one key. That's for the ranges that start anywhere
   within four widths of a key, taken together, and for those farther off. It promises nothing for
   ranges that touch a key.
5. The lowest and highest key are exact, however my keys were ordered, repeated or merged in, and a
   range beyond them is called empty and costs no probe. The one exception is a filter with keys
   that was saved in version 1, where the two are unknown, since a guess could hide a key. That
   lasts through adding and saving, and passes on by merging.
6. A merge that's refused changes nothing, and a filter can always be merged with an empty one
   that's made like it.
7. What I saved always loads, as the same filter, on any machine and in every later release.
8. Filters with the same budget, expected keys, scales and set of keys save to the same bytes,
   unless the lowest and highest key of just one of them are unknown (rule 5).
9. Saved bytes with one byte changed, cut short or with more at the end are always refused. Other
   accidental damage slips through at most about once in four billion times.
10. Whatever the bytes, loading never panics and takes memory only in proportion to their length,
    and a filter that it returns keeps rules 2 and 3.

## Other rules
- Without `expected_keys`, a filter starts from 8 bits a key, and takes a fifth off the number of
  keys until the forecast meets rule 4. It's then the same as a filter that was given that number.
- The division and the number of keys assume the default probe budget, and that empty ranges lie a
  few of their own widths from a key.
- The division makes no allowance for keys in runs, which share their coarse blocks. On a tight
  budget, an even division may serve them better.
- If a query of the widest sample could spend the default probes on its way to a key, scales are
  added between the others. That's only done if each adds at most 0.05% to the forecast.
- A query with `max_probes: 0` answers that it ran out of probes, at the first key of its range
  that isn't below the lowest key, unless the range is beyond all the keys. If the lowest and
  highest key are unknown (rule 5), it's always at the first key of its range.
- Hashes have no secret seed, so someone who picks the keys can cause false hits, but never a miss.
- Bytes that have the whole marker but end inside the version are damaged. Once the version is
  whole, an unknown one is reported as that, whatever follows it.
- A saved filter whose scales leave some of its budget unused is loaded.
- A saved filter is damaged if its lowest key is above its highest, or its scales rule either out.

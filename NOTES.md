# Notes

## Open questions about the spec
- **How many keys will come?** The spec gives the filter only a budget and sample widths, but the
  best division also depends on the number of keys. So a caller may give `expected_keys`, and
  without it the filter plans for as many keys as the budget can serve well.
- **Should the division allow for keys in runs?** The bits are divided before any key is seen, so
  the plan takes each key to have a block of its own at every scale. Runs share their coarse blocks,
  and on a tight budget an even division would serve them better: a calendar with 12 bits a key and
  samples of 60 gets 15% of false hits, where an even division gets 7%. With 16 bits the plan wins,
  by 0.4% to 4%. To do better, a caller would have to say how its keys cluster.
  The plan may also give up on a width that runs would make cheap: ids in runs of 1,000, with 8 bits
  a key and samples of 1, 1,000 and 1,000,000, get no range of the widest ruled out.
- **Should a modest budget favor ranges that hold or touch a key?** The plan is for empty ranges
  near a key, and only spare bits go to the others. With samples of 1 and 86,400,000 and 64 bits a
  key, 90% of the wide ranges that hold or touch a key run out of probes. With 80 bits none do.
  Serving them sooner would bring more false hits on the other ranges.
- **Should a filter be saved?** The spec doesn't ask for it, so a filter can't be written out or
  read back, and a storage engine has to rebuild it at each start. A format would freeze the hash.
- **Which filters can be merged?** Hashed bits can't be moved to a table of another size, so only
  filters that divided their bits the same way are merged. Others are refused.
- **Does the budget cover bookkeeping?** It's taken to cover the scales' bits, as the spec words it,
  and not the few words that describe each scale.

## Rules that must always hold
1. A range that holds a key I added is never called empty.
2. Merging loses no key of either filter, and a merge that's refused changes nothing.
3. A query never makes more probes than I allowed. If it runs out, it answers "possibly occupied",
   and says that this is why.
4. The scales' bits never add up to more than my budget.
5. A hit at a coarse scale is checked at the finer ones, so "possibly occupied" always has a cause:
   a key of the range that passes every scale, or a probe budget that's spent.
6. The bits go where my sample widths need them.

## Other rules
- A budget "serves its keys well" if the forecast for the sample queries is at most 2% of false
  hits, counting 8,192 probes as one false hit. If no number of keys gets there, it plans for one.
- The division is fixed when the filter is made. It assumes the default probe budget, and that empty
  ranges lie a few of their own widths from a key.
- If a query of the widest sample could spend the default probes on its way to a key, scales are
  added between the others. That's only done if each adds at most 0.05% to the forecast.
- Adding more than `expected_keys` is allowed, and only brings more false hits.
- A merged filter keeps its own `budget_bits` and `expected_keys`.
- A query with `max_probes: 0` always answers that it ran out of probes.
- Hashes have no secret seed, so someone who picks the keys can cause false hits, but never a miss.

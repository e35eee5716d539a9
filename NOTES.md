# Notes

## Open questions about the spec
- **How many keys will come?** The spec gives the filter only a budget and sample widths, but the
  best division also depends on the number of keys. So a caller may give `expected_keys`, and
  without it the filter plans for one key per 16 bits of budget.
- **Which filters can be merged?** Hashed bits can't be moved to a table of another size, so only
  filters that divided their bits the same way are merged. Others are refused.
- **Does the budget cover bookkeeping?** It's taken to cover the scales' bits, as the spec words it,
  and not the few words that describe each scale.

## Rules that must always hold
1. A range that holds a key I added is never called empty.
2. Merging loses no key of either filter, and a merge that's refused changes nothing.
3. A query never makes more probes than I allowed. If it runs out, it answers "possibly occupied",
   and says that this is why.
4. The scales' bits never add up to more than my budget.
5. A hit at a coarse scale is checked at the finer ones, so "possibly occupied" always has a cause:
   a key of the range that passes every scale, or a probe budget that's spent.
6. The bits go where my sample widths need them.

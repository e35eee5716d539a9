# rangefilter

This Stet package tells you whether any of your keys may lie between two given ones, and needs only
a few bytes for each key. It answers "empty", which is always right, or "possibly occupied". Ask it
before you read a file of a storage engine or search a calendar, and skip that work if the range is
empty. Keys are Ints, and any Int will do.

A filter keeps each key's leading bits at several lengths, with a Bloom filter for each of these
*scales*. It divides your memory budget among them to suit the queries that you expect. A query
walks the aligned blocks that overlap its range, and checks each hit at the finer scales. One such
lookup is a *probe*, and an empty range that's called possibly occupied is a *false hit*.

A filter also remembers its lowest and its highest key. A range that lies wholly below or above them
is empty after no probes, and any other is first cut down to its part from the one to the other.

## Using it
Make a tool with `stet new my_tool tool empty`. In its folder, add this package with
`stet add PATH_TO_THIS_FOLDER local/rangefilter`. Then put this in src/main.stet, and run it with
`stet run`.

```stet
import local/rangefilter { Filter }

fn main() {
  // A width is how many keys a query covers. List a common one several times.
  var filter = Filter(budget_bits: 32_000, widths: [1, 60, 60, 3600], expected_keys: 1000)
  for n in 0..1000 { filter.add(n * 10_000) }

  for (low, high) in [(20_001, 23_600), (29_000, 31_000), (10_000_000, 900_000_000)] {
    Console.print(match filter.query(low, high) {
      :empty => "nothing there"
      :possibly_occupied(:matched(key)) => "look, starting at {key}"
      :possibly_occupied(:out_of_probes(key)) => "gave up, so look, starting at {key}"
    })
  }

  if filter.bounds is :exact(lowest, highest) { Console.print("keys from {lowest} to {highest}") }
}
```

This prints "nothing there", "look, starting at 30000", "nothing there" and "keys from 0 to
9990000". The last range is far wider than the samples, but it lies above the highest key, so it
takes no probes. demo/main.stet merges two calendars. Build it with
`stet build demo/main.stet -o tmp/demo`, and run `tmp/demo`.

| Call | What it does |
|-|-|
| `Filter(budget_bits, widths, expected_keys)` | Makes an empty filter, or fails with a `BadPlan`. The budget is from 64 to 2^54 bits, and is allocated at once. Without `expected_keys`, it plans for [about as many keys as the budget serves well](#leaving-out-the-expected-keys), and `filter.expected_keys` says how many that is. |
| `add(key)`, `add_all(keys)` | Adds keys. `add_all` is faster for a large batch. Keys can't be removed. You may add more than `expected_keys`, which only brings more false hits. |
| `query(low, high, max_probes)` | Asks about the keys from `low` to `high`, **both included**, in at most `max_probes` probes. It fails with `ReversedRange` if `low > high`. |
| `search(low, high, max_probes)` | Does the same, and returns the number of probes too. |
| `merge(other)` | Adds another filter's keys. It fails with `DifferentScales` unless both divided their bits alike, as they do if one release made them from the same arguments, with the widths in any order. Set `expected_keys` to the number of keys after merging. |
| `bounds` | This field is `:exact(lowest, highest)` or `:no_keys`. It's `:unknown` only if some keys came from [version 1 of the format](#filters-that-were-saved-in-version-1). |
| `scales()` | Lists each scale's block width, bits and number of hashes. |
| `empty_like()` | Makes a filter with the same budget, expected keys and scales, and no keys. The two can always be merged. |
| `save()`, `saved_size()` | Returns the filter's bytes, or just how many there would be: 36, plus 16 for each scale, plus the scales' bits divided by 8, plus 16 if `bounds` is `:exact`. |
| `Filter.load(bytes)` | Returns the filter that was saved, with the scales and `bounds` that it had then, or fails with a `BadBytes`. |

### Limiting the probes
A query makes at most 1,024 probes, unless you pass another `max_probes`. If it runs out, it answers
`:out_of_probes(key)`, with the first key that it hasn't ruled out.

- **To carry on, query again from that key, and allow at least one probe for each scale.** That's
  `filter.scales().size`. With fewer, a query can run out where it began, and your loop never ends.
- **To ask for no limit, pass `max_probes: Size.largest()`.** A range that's far wider than your
  samples can then take very long.
- `max_probes` is a Size, which goes from 0 to 2^56. So `max_probes: Int.max_value()` doesn't build,
  and an Int that turns out not to be a Size at run time panics in your own code, before the call.

## Saving and loading
The package touches no files, so store the bytes wherever you like. This example keeps them in
table.filter, so **its package.stet has to allow that file.** Run `stet needs --fix` once, which
adds the line `may edit table.filter` to the tool's limits, and then `stet run`.

```stet
import io
import local/rangefilter { Filter }

fn main() {
  var filter = Filter(budget_bits: 32_000, widths: [1, 60, 60, 3600], expected_keys: 1000)
  for n in 0..1000 { filter.add(n * 10_000) }
  io.save("table.filter", filter.save())

  // At the next start, the bytes alone are enough.
  var loaded = Filter.load(io.read("table.filter")) catch rangefilter.BadBytes(reason) {
    Console.print("{reason}, so rebuild it from the table's keys")
    return
  }

  var recent = loaded.empty_like()
  recent.add(22_000)
  loaded.merge(recent)
  Console.print("{loaded.query(20_001, 23_600)}")
}
```

This prints "possibly_occupied(matched(22000))". Loading fails with the first of these that applies.

| `BadBytes` | When |
|-|-|
| `:not_a_filter` | The bytes don't begin with the format's whole marker. |
| `:unknown_version(number)` | This release doesn't know the format's version. |
| `:damaged` | Bytes are missing, added or changed, or they describe a filter that breaks the package's rules or limits. |

A change to one byte, a cut and extra bytes at the end are always refused. Other accidental damage
gets past the CRC-32 about once in four billion times. **Deliberate forgery isn't detected:** anyone
who can write the bytes can clear a key's bits and make the checksum right again. Even so, a loaded
filter keeps within its bit budget and your probe budget.

The bytes are the same on every machine, and every later release will load them. FORMAT.md describes
them and the hash, so that another language can answer queries. A billion bits took about 80 ms to
save and 60 ms to load, and no memory to speak of beyond the filter and its bytes.

## What's proved
The compiler proves each of these for every input.

**Keys**
- A range that holds an added key is never called empty, whatever adding, merging, saving and
  loading follows, and whatever the probe budget. The same goes for a filter that got the key by a
  merge (proved.stet).
- A new filter, or one from `empty_like`, has no bits set and says that it has no keys. Adding sets
  only the bits that the keys hash to, and a merge gives exactly the bits of the two filters.
- The lowest and highest key are exact, however the keys were ordered, repeated or merged in. They
  only become unknown if you load a version 1 filter that has keys, or merge one in.

**Queries**
- `query` and `search` give the same answer, and make at most `max_probes` probes. `search` reports
  how many it made, and probes no block twice.
- Unless `bounds` is `:unknown`, only keys from the lowest to the highest are probed or named in an
  answer. A range beyond them, or any range of a filter with no keys, is empty after no probes.
- `matched` names a key of the range that passes every scale. `out_of_probes` names a key of the
  range too, and only comes once all the probes are spent. Either way, the range holds no added key
  before that one.
- A query that's allowed a probe for each scale never runs out at the first key of its range, so
  you can carry on from where it stopped.

**Budgets and merging**
- The scales' bits never add up to more than the budget, and a new filter uses all but at most 63.
  `scales()` reports each scale as it's stored.
- Adding and merging never change a filter's scales, `budget_bits` or `expected_keys`, and
  `empty_like` keeps all three.
- A merge is refused exactly when the scales differ, and then changes nothing. So a filter can
  always be merged with one from its `empty_like`, or with one made from the same arguments.

**Saving and loading**
- What was saved always loads, as an identical filter.
- The bytes are laid out as FORMAT.md says, and probes use its hash. `load` accepts only bytes that
  lay out a valid filter.
- There are exactly `saved_size()` bytes, which is at most the scales' bits divided by 8, plus 64,
  plus 16 a scale.
- Saved bytes with one byte changed, cut short or with more at the end are refused. A refusal gives
  the first reason that applies, and an unknown version's number.
- Whatever bytes a filter was loaded from, it keeps within its bit budget and your probe budget, and
  never misses a key that you add afterwards.

**Refusals and panics**
- Making a filter fails only for a budget out of range, no widths, or a width or `expected_keys`
  below 1. A query fails only if its ends are swapped.
- Planning, queries, saving and loading end, and no call panics, short of running out of memory.

**What the proofs leave out**
- Forged bytes can hide keys that were added before saving, or give a wrong lowest or highest key,
  and still load.
- The proofs are about one release. Nothing proves that another divides the same arguments alike, so
  use `empty_like` to make a filter that you'll merge with a loaded one.
- Nothing proves that false hits are rare, that the hash is a good one, or that the division of the
  bits suits your samples.
- The budget and its proofs cover the scales' bits, and not the memory around them.

## What's only tested
Tests check these on chosen and generated inputs. [The last section](#where-the-tests-are) says
where they are.

**False hits**
- They're rare on scattered keys, on runs, bursts and even ticks, and on a million keys in runs and
  bursts. The first table below and its timings come from the benchmark, which no test runs.
- The hash spreads keys evenly, and independently at each scale.
- The division suits the samples, though it isn't always the best one. It's compared with plans for
  other widths and with an even division, and its forecast is compared with real queries.
- With plenty of bits for each expected key, every sample width is served, and none runs out of
  probes beside a key.
- Without `expected_keys`, a full filter has under 3% of false hits at each sample width, for some
  200 budgets and mixes. That it plans for about the most keys is only tested as a lower limit on
  their number, and that planning takes about a second is tested with a limit of four.
- The budgets below for widths 1 and 86,400,000 are enough for 1 to 100, 1,000 and 10,000 keys, and
  leaving out `expected_keys` shows that the two tight mixes below are tight.

**Plans, queries and refusals**
- Some 200 filters that are given their `expected_keys` save the same bytes as they did when the
  package [went by the average](#filters-whose-number-of-keys-was-chosen-by-the-average).
- The order of the sample widths makes no difference.
- A query takes exactly as many probes as a plain version does, at each probe budget, on the range
  as it's cut down.
- The default is 1,024 probes, a `BadPlan` gives the right reason, and each refusal has its message.

**Saved bytes**
- The same keys give the same bytes, however they were ordered, repeated or merged in, unless just
  one filter's `bounds` is `:unknown`.
- Samples that the first releases of versions 1 and 2 saved still load with all their keys, and a
  reader in Python gets the same answers from them.
- A billion bits save and load in under two seconds each, and a scale that claims more bits than are
  there is refused without taking that memory. Peak memory was only measured by hand. The one in
  four billion is the usual figure for a 32-bit CRC.

## Choosing a budget
These are false hits on empty ranges, among a million random keys.

| Bits per key | Sample widths | Far from keys | Within 4 widths of a key | Right after a key | Probes, far from keys |
|-:|-|-:|-:|-:|-:|
| 10 | 1 | 0.8% | 0.8% | 0.9% | 1 |
| 16 | 16 | 0.7% | 0.8% | 0.9% | 9 |
| 24 | 1,000 | 0.3% | 0.3% | 76% | 10 |
| 24 | 1,000,000 | 0.2% | 0.3% | 100% | 10 |
| 32 | 1, 60 and 3,600 | 0.02% | 0.04% | 0.2% | 7 |

- Keys in one block of the finest scale can't be told apart, and wide samples get a coarse finest
  scale. If your ranges often end right beside a key, add smaller widths in steps down to 1, and
  more bits.
- With too few bits for its `expected_keys`, the filter gives up on some widths to serve the others.
  Rare ones tend to go first.
- If the samples are far apart, the scales between them are only stored when there are bits to
  spare. Until then, a wide range that holds or touches a key tends to run out of probes. Samples of
  1 and 86,400,000 (a day in milliseconds) need 80 bits a key to avoid that, or 64 if you also
  list 100, 10,000 and 1,000,000. **Either way, give at least 2,560 bits in all,** since each scale
  takes whole words of 64 bits, however few the keys are.

At that size a probe took about 25 ns and adding a key 15 to 65 ns. At 20 million keys, a probe took
about 80 ns. To measure your machine, build with `stet build bench/main.stet -o tmp/bench`, and run
`tmp/bench 1000000`.

### Leaving out the expected keys
The filter then plans for about the most keys at which **each sample width, however rare, gets at
most about 2% of false hits**, or for one key if no number gets there. Running out of the default
1,024 probes on an empty range counts as a false hit, but only taking many doesn't. Planning takes
about a second at most, and a few milliseconds for a few narrow widths.

- **One stray sample can lower the number of keys a lot.** 320,000 bits plan for 32,000 keys if each
  sample is 1, and for 5,368 if just one in 10,000 is 1,000,000. So list only widths that matter.
- The 2% is for scattered keys. It's about the ranges that start anywhere within four widths of a
  key, taken together, and those farther off. It promises nothing for ranges that touch a key, as
  the table shows. A filter of a few words can also do worse, by chance.

### Is my budget tight?
A filter that's given its `expected_keys` takes any budget without a warning, and **on a tight one,
more bits or truer samples can do worse.** With widths 1, 60, 3,600 and 86,400, ranges of the widest
got 22% of false hits at 16 bits a key, and 33% at 24. With another mix at 16 bits, leaving out a
true sample cut the false hits from 14% to 9%.

To tell, leave out `expected_keys`, and see whether the filter plans for as many keys as you have:
`Filter(budget_bits, widths).expected_keys >= key_count`. If it doesn't, give it more bits or fewer
widths. If it does, use that filter, or pass on its number, since another is divided differently.

### Keys in runs and bursts
These are false hits on empty ranges of the widest sample, among a million keys. The calendar's keys
are busy minutes. The logs' are milliseconds, in bursts with pauses of up to 10 minutes (quiet) or
2 seconds (busy). `stet run test/real_size.stet` prints them.

| Keys | Bits per key | Sample widths | Anywhere in a gap | Touching a key |
|-|-:|-|-:|-:|
| Calendar | 12 | 30 and 60 | 7.7% | 50% |
| Calendar | 16 | 30 and 60 | 0.4% | 1.3% |
| Calendar | 24 | 30 and 60 | 0.02% | 0.2% |
| Quiet log | 10 | 1 | 0.7% | 0.7% |
| Quiet log | 24 | 1,000 | 0.01% | 75% |
| Busy log | 24 | 1,000 | 1.8% | 75% |
| Busy log | 24 | 1 and 1,000 | 0.2% | 1.3% |
| Busy log | 32 | 1,000 | 0.02% | 0.6% |

Short gaps bring more false hits, since more of their ranges end in a block of the finest scale that
holds a key. If yours are short, give enough bits that `scales()` ends with a block width of 1.

## Filters from older releases
Two things have changed since the first release, and you can skip this section if you have no
filters from before them.

### Filters that were saved in version 1
The first releases only knew version 1 of the format, which doesn't have the lowest and highest key.
Such bytes load with all their keys, but `bounds` is `:unknown`, unless they have no keys. Queries
then walk their whole range. That lasts through adding and saving, and **a filter that you merge one
into becomes `:unknown` too.** To get the two keys, add all the keys to `loaded.empty_like()`.

A filter that knows them is saved in version 2, which those releases refuse as an unknown version.

### Filters whose number of keys was chosen by the average
If you left out `expected_keys`, the package used to choose a number that served the samples on
average, and it now goes by the width that fares worst. So **a filter that was planned by the
average may not merge with a new one from the same arguments,** since it can have other scales. Its
bytes, in either version, load as they were. To make a filter that merges with it, use
`loaded.empty_like()`. This change didn't affect filters that are given their `expected_keys`.

## Where the tests are
`stet prove` proves the claims, and `stet test --scripts` runs all three kinds of test.
- **The .tests files at the top** use the package's private parts, such as scales made by hand.
- **tests/** has those that use it only as a caller can. Its .stet files are helpers for any test:
  fixtures.stet makes filters, streams.stet makes keys, and false_hits.stet measures false hits.
- **test/** has scripts, which are whole programs that run at real sizes or on the real clock, or
  aren't in Stet. They only run with `--scripts`, which looks for a folder of that name.

| To find the tests of | Look in |
|-|-|
| Answers and probe counts | rangefilter.tests |
| Adding in batches, merging and `empty_like` | merging.tests |
| The lowest and highest key | tests/bounds.tests |
| A new filter's arguments, and their refusals | tests/making.tests |
| Dividing the bits | plan.tests and forecast.tests, and tests/given_keys.tests, which pins the result |
| Leaving out the expected keys | tests/capacity.tests and test/planning_time.stet |
| False hits | tests/accuracy.tests, tests/bursts.tests and test/real_size.stet |
| This page's advice and examples | tests/advice.tests and test/readme_examples.py |
| The hash | scale.tests |
| Saving and loading | tests/saving.tests, tests/damage.tests and test/billion_bits.stet |
| Bytes that users already have | tests/saved_samples.tests and test/other_reader.py |

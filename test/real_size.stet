// Fills filters with a million keys in runs and bursts, by merging two halves. It prints their
// rates of false hits, and fails if one has grown or a key is missed.
import rangefilter { Filter }
import /tests/false_hits { in_gaps }
import /tests/streams

const key_count = 1_000_000

// The limits are percentages of false hits on the last of the widths.
data Case { bits_per_key: Int, widths: List<Int>, anywhere: F64, touching: F64 }

const calendar_cases: List<Case> = [
  Case { bits_per_key: 12, widths: [30, 60], anywhere: 9.0, touching: 55.0 },
  Case { bits_per_key: 16, widths: [30, 60], anywhere: 0.6, touching: 1.6 },
  Case { bits_per_key: 24, widths: [30, 60], anywhere: 0.1, touching: 0.3 },
]

const quiet_log_cases: List<Case> = [
  Case { bits_per_key: 10, widths: [1], anywhere: 0.8, touching: 0.8 },
  Case { bits_per_key: 24, widths: [1000], anywhere: 0.05, touching: 80.0 },
]

const busy_log_cases: List<Case> = [
  Case { bits_per_key: 24, widths: [1000], anywhere: 2.2, touching: 80.0 },
  Case { bits_per_key: 24, widths: [1, 1000], anywhere: 0.3, touching: 1.5 },
  Case { bits_per_key: 32, widths: [1000], anywhere: 0.1, touching: 0.8 },
]

fn main() {
  check("calendar", streams.calendar(key_count), calendar_cases)
  check("quiet log", streams.log(key_count, longest_pause: 600_000), quiet_log_cases)
  check("busy log", streams.log(key_count, longest_pause: 2000), busy_log_cases)
}

fn check(name: Str, keys: [Int], cases: [Case]) {
  for case in cases {
    filter = merged_halves(keys, case)
    if keys.any(key => filter.query(key, key) is :empty) { panic("an added key was missed") }

    width = case.widths[case.widths.size - 1]
    anywhere = false_hits.percent(filter, in_gaps(keys, width, :anywhere))
    touching = max(
      false_hits.percent(filter, in_gaps(keys, width, :right_after)),
      false_hits.percent(filter, in_gaps(keys, width, :right_before)),
    )

    Console.print(
      "{name}, {case.bits_per_key} bits a key, widths {case.widths}: "
        + "{anywhere.to_fixed(2)}% anywhere, {touching.to_fixed(2)}% touching a key"
    )
    if anywhere > case.anywhere or touching > case.touching { panic("too many false hits") }
  }
}

fn merged_halves(keys: [Int], case: Case) -> Filter {
  var first = Filter(case.bits_per_key * keys.size, case.widths, expected_keys: keys.size)
  var second = copy first
  first.add_all(keys[..keys.size / 2])
  for key in keys[keys.size / 2..] { second.add(key) }
  first.merge(second)
  first
}

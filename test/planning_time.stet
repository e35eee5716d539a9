// Has filters choose their number of keys for the slowest samples that are known. It prints how
// long each took, and fails if one was far too slow.
import rangefilter { Filter }

// They take about a second at most, and this leaves room for a slow or busy machine.
const time_limit = 4s

fn main() {
  every_size = List.filled_by(63, shift => Int.max_value() >> shift)
  check("63 sizes of width", every_size)
  check("a million more of the widest", every_size + List.filled(1_000_000, Int.max_value()))
  check("ten million samples", List.filled(10_000_000, Int.max_value()) + [1])
}

fn check(name: Str, widths: [Int]) {
  for budget_bits in [64, 6400, 1_000_000_000] {
    start = Clock.monotonic()
    filter = Filter(budget_bits, widths)
    taken = Clock.monotonic() - start
    Console.print("{name}, {budget_bits} bits: {filter.expected_keys} keys in {taken.ms()} ms")
    if taken >= time_limit { panic("too slow") }
  }
}

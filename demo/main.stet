// Two people's calendars, as filters of the minutes at which they're busy. Merging them tells which
// times are certainly free for both, without reading either calendar.
import rangefilter { Answer, Filter }

const hour = 60
const day = 24 * hour

data Meeting { start: Int, minutes: Int }

// Most questions are about half an hour or an hour, and some about a single minute or a day.
fn calendar(meetings: [Meeting]) -> Filter {
  var busy = Filter(budget_bits: 8192, widths: [1, 30, 30, hour, hour, day], expected_keys: 256)
  for meeting in meetings {
    for minute in meeting.start..meeting.start + meeting.minutes { busy.add(minute) }
  }

  busy
}

fn clock(minute: Int) -> Text {
  "day {minute / day} {(minute % day / hour).zero_pad(2)}:{(minute % hour).zero_pad(2)}"
}

fn describe(answer: Answer) -> Text {
  match answer {
    :empty => "free"
    :possibly_occupied(:matched(minute)) => "may be busy from {clock(minute)}"
    :possibly_occupied(:out_of_probes(minute)) => "may be busy (out of probes at {clock(minute)})"
  }
}

fn main() {
  var busy = calendar([Meeting { start: day + 9 * hour, minutes: 60 }])
  busy.merge(calendar([Meeting { start: day + 11 * hour + 15, minutes: 45 }]))

  for info in busy.scales() {
    Console.print("{info.bits} bits for blocks of {info.block_width.with_noun("minute")}")
  }

  for start in day + 8 * hour..day + 13 * hour by hour {
    Console.print("The hour from {clock(start)}: {describe(busy.query(start, start + hour - 1))}")
  }

  afternoon = busy.query(day + 12 * hour, 2 * day - 1, max_probes: 0)
  Console.print("The rest of day 1, with no probes: {describe(afternoon)}")
  between = busy.query(day + 10 * hour, day + 11 * hour, max_probes: 2)
  Console.print("Between the meetings, with two probes: {describe(between)}")
  Console.print("All of day 2: {describe(busy.query(2 * day, 3 * day - 1))}")
  Console.print("The ten years after: {describe(busy.query(3 * day, 3653 * day, max_probes: 8))}")
}

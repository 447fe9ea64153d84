// Worked cases of reporting what changed between two recording moments.

import bitemporal { BackwardReport, BitemporalMap, Change, LateWrite, Period }
import time { Date }
import ./helpers { Salaries, january, report_lines }

// Ann's pay is corrected at moments 20, 30 and 40, and Cy covers her leave. Bob's never changes.
fn with_corrections() -> Salaries {
  var salaries = Salaries.new()
  salaries.set("Ann", 5000, Period.starting(1), recorded: 10)
  salaries.set("Bob", 4000, Period.starting(1), recorded: 10)
  salaries.set("Ann", 5500, Period.starting(3), recorded: 20)
  leave: List<Change<Text, Int, Int>> = [
    Change { key: "Cy", value: 2000, period: Period.between(7, 8) },
    Change { key: "Ann", value: none, period: Period.between(7, 8) },
  ]

  salaries.write_all(leave, recorded: 30)
  salaries.set("Ann", 5200, Period.between(2, 5), recorded: 40)
  salaries
}

const ann_from_10_to_40: List<Text> = [
  "Ann, from 2 until 5, 5000 (10) to 5200 (40)",
  "Ann, from 5 until 7, 5000 (10) to 5500 (20)",
  "Ann, from 7 until 8, 5000 (10) to no value (30)",
  "Ann, from 8 on, 5000 (10) to 5500 (20)",
]

test "one key's report has what changed for that key" {
  salaries = with_corrections()
  expect report_lines(salaries.revisions_of("Ann", since: 10, known_at: 40)) == ann_from_10_to_40
  expect salaries.revisions_of(each("Bob", "Dee"), since: 10, known_at: 40).is_empty()
}

test "one key's report is cut to a period" {
  salaries = with_corrections()
  expect report_lines(salaries.revisions_of("Ann", since: 10, within: Period.between(4, 6))) == [
    "Ann, from 4 until 5, 5000 (10) to 5200 (40)",
    "Ann, from 5 until 6, 5000 (10) to 5500 (20)",
  ]

  expect salaries.revisions_of("Ann", since: 10, within: Period.between(-5, 2)).is_empty()
}

test "one key's report from none starts with nothing known" {
  salaries = with_corrections()
  expect report_lines(salaries.revisions_of("Cy", since: none))
    == ["Cy, from 7 until 8, no value (no write) to 2000 (30)"]
}

test "one key's report can't run backward, even if the key was never written" {
  salaries = each(with_corrections(), Salaries.new())
  expect salaries.revisions_of(each("Ann", "Dee"), since: 40, known_at: 30) fails BackwardReport {
    since: 40,
    known_at: 30,
  }
}

test "a refused report prints both moments" {
  refusal = BackwardReport { since: 40, known_at: 30 }
  expect "{refusal}" == "a report can't run backward, from 40 to 30"
}

test "a report reaches the very ends of both timelines" {
  (first, last) = (Int.min_value(), Int.max_value())
  var salaries = Salaries.new()
  salaries.set("Ann", 1, Period.between(first, last), recorded: first)
  salaries.set("Ann", 2, Period.starting(last), recorded: last)
  expect report_lines(salaries.revisions_of("Ann", since: none, known_at: first))
    == ["Ann, from {first} until {last}, no value (no write) to 1 ({first})"]
  expect report_lines(salaries.revisions_of("Ann", since: first, known_at: last))
    == ["Ann, from {last} on, no value (no write) to 2 ({last})"]
}

test "a report doesn't take a value of none for a withdrawal" {
  var readings = BitemporalMap<Int, F64?, Int, Int>.new()
  readings.set(1, none, Period.starting(0), recorded: 0)
  expect readings.revisions_of(1, since: none) is [entry]
    and entry.before.value is none
    and entry.after.value is some(reading)
    and reading is none
}

test "a report has the writes after its first moment, up to and including its second" {
  salaries = with_corrections()
  (since, known_at) = each((10, 20), (15, 25))
  expect report_lines(salaries.revisions(since, known_at))
    == ["Ann, from 3 on, 5000 (10) to 5500 (20)"]
  expect salaries.revisions(since: 20, known_at: each(20, 29)).is_empty()
  expect salaries.revisions(since: each(40, 99), known_at: none).is_empty()
}

const cy_is_hired: Text = "Cy, from 7 until 8, no value (no write) to 2000 (30)"

test "the whole map's report is in order of key, and then of time" {
  salaries = with_corrections()
  expect report_lines(salaries.revisions(since: 10, known_at: 40))
    == ann_from_10_to_40 + [cy_is_hired]
}

test "the whole map's report is cut to a period" {
  salaries = with_corrections()
  expect report_lines(salaries.revisions(since: 10, known_at: 40, within: Period.between(4, 9)))
    == [
      "Ann, from 4 until 5, 5000 (10) to 5200 (40)",
      "Ann, from 5 until 7, 5000 (10) to 5500 (20)",
      "Ann, from 7 until 8, 5000 (10) to no value (30)",
      "Ann, from 8 until 9, 5000 (10) to 5500 (20)",
      cy_is_hired,
    ]

  expect salaries.revisions(since: 10, known_at: 40, within: Period.between(1, 2)).is_empty()
  expect report_lines(salaries.revisions(since: 10, known_at: 40, within: Period.starting(8)))
    == ["Ann, from 8 on, 5000 (10) to 5500 (20)"]
}

test "a first moment of none knew nothing" {
  (salaries, empty) = (with_corrections(), Salaries.new())
  expect salaries.revisions(since: none, known_at: 9).is_empty()
  expect empty.revisions(since: none, known_at: none).is_empty()
  expect report_lines(salaries.revisions(since: none, known_at: 20)) == [
    "Ann, from 1 until 3, no value (no write) to 5000 (10)",
    "Ann, from 3 on, no value (no write) to 5500 (20)",
    "Bob, from 1 on, no value (no write) to 4000 (10)",
  ]
}

test "the whole map's report can't run backward, even if the map is empty" {
  salaries = each(with_corrections(), Salaries.new())
  expect salaries.revisions(since: 40, known_at: 30) fails BackwardReport {
    since: 40,
    known_at: 30,
  }
}

test "a value that's written again is listed, and a stretch with no value on either side isn't" {
  var salaries = with_corrections()
  salaries.set("Bob", 4000, Period.between(2, 4), recorded: 50)
  salaries.set("Bob", 4000, Period.between(4, 6), recorded: 50)
  salaries.set("Dee", 100, Period.starting(1), recorded: 50)
  salaries.withdraw("Dee", Period.starting(1), recorded: 50)
  salaries.withdraw("Ann", Period.between(6, 9), recorded: 50)
  expect report_lines(salaries.revisions(since: 40, known_at: 50)) == [
    "Ann, from 6 until 7, 5500 (20) to no value (50)",
    "Ann, from 8 until 9, 5500 (20) to no value (50)",
    "Bob, from 2 until 4, 4000 (10) to 4000 (50)",
    "Bob, from 4 until 6, 4000 (10) to 4000 (50)",
  ]
}

test "one new write gets an entry for each old write that it covers, and for each gap" {
  var salaries = Salaries.new()
  salaries.set("Ann", 5000, Period.between(1, 3), recorded: 10)
  salaries.set("Ann", 5000, Period.between(3, 5), recorded: 10)
  salaries.withdraw("Ann", Period.between(6, 7), recorded: 10)
  salaries.set("Ann", 5500, Period.starting(2), recorded: 20)
  expected: List<Text> = [
    "Ann, from 2 until 3, 5000 (10) to 5500 (20)",
    "Ann, from 3 until 5, 5000 (10) to 5500 (20)",
    "Ann, from 5 until 6, no value (no write) to 5500 (20)",
    "Ann, from 6 until 7, no value (10) to 5500 (20)",
    "Ann, from 7 on, no value (no write) to 5500 (20)",
  ]

  expect report_lines(salaries.revisions_of("Ann", since: 10, known_at: 20)) == expected
  expect report_lines(salaries.revisions(since: 10, known_at: 20)) == expected
}

// The first report has more writes between its moments than the map has keys, and the second
// doesn't, so they find their keys in different ways.
test "a report within a period has just the keys that changed there, between its moments" {
  var salaries = Salaries.new()
  salaries.set("Bob", 4000, Period.starting(1), recorded: 10)
  for n in 1..=4 {
    salaries.set("Cy", n, Period.between(n, n + 1), recorded: 19 + n)
  }

  salaries.set("Dee", 100, Period.starting(4), recorded: 24)
  salaries.set("Ann", 5000, Period.starting(3), recorded: 25)
  salaries.set("Bob", 4100, Period.starting(1), recorded: 30)
  within = Period.between(2, 4)
  expect report_lines(salaries.revisions(since: 10, known_at: 25, within)) == [
    "Ann, from 3 until 4, no value (no write) to 5000 (25)",
    "Cy, from 2 until 3, no value (no write) to 2 (21)",
    "Cy, from 3 until 4, no value (no write) to 3 (22)",
  ]

  expect report_lines(salaries.revisions(since: 21, known_at: 25, within)) == [
    "Ann, from 3 until 4, no value (no write) to 5000 (25)",
    "Cy, from 3 until 4, no value (no write) to 3 (22)",
  ]
}

test "a report up to a closed moment stays the same, and the next one has what came after" {
  var salaries = with_corrections()
  salaries.close_through(45)
  closed: List<Text> = [
    "Ann, from 2 until 3, 5000 (10) to 5200 (40)",
    "Ann, from 3 until 5, 5500 (20) to 5200 (40)",
  ]

  expect report_lines(salaries.revisions(since: 30, known_at: 45)) == closed
  expect salaries.set("Bob", 1, Period.starting(1), recorded: 45) fails LateWrite { .. }
  salaries.set("Ann", 5500, Period.between(7, 8), recorded: 46)
  expect report_lines(salaries.revisions(since: 30, known_at: 45)) == closed
  expect report_lines(salaries.revisions(since: 45))
    == ["Ann, from 7 until 8, no value (30) to 5500 (46)"]
}

unique type Reading { millimeters: F64 }

test "a report lends values that can't be copied or compared" {
  var rain = BitemporalMap<Text, Reading, Date, Date>.new()
  (days, one_day) = (Period.between(january(1), january(4)), Period.between(january(2), january(3)))
  rain.set("roof", Reading { millimeters: 3.5 }, days, recorded: january(4))
  rain.set("roof", Reading { millimeters: 2.0 }, one_day, recorded: january(6))
  expect rain.revisions(since: january(5)) is [entry]
    and entry.key == "roof"
    and entry.period == one_day
    and entry.before.value?.millimeters == 3.5
    and entry.before.recorded == january(4)
    and entry.after.value?.millimeters == 2.0
    and entry.after.recorded == january(6)
}

// Worked cases of reporting what changed between two recording moments.

import bitemporal { BackwardReport, BitemporalMap, Change, Period, Revision, Side }

type Salaries = BitemporalMap<Text, Int, Int, Int>

fn office() -> Salaries {
  var salaries = Salaries.new()
  salaries.set("Ann", 5000, Period.starting(1), recorded: 10)
  salaries.set("Bob", 4000, Period.starting(1), recorded: 10)
  salaries.set("Ann", 5500, Period.starting(3), recorded: 20)
  leave: List<Change<Text, Int, Int>> = [
    Change { key: "Cy", value: 2000, period: Period.between(7, 8) },
    Change { key: "Ann", value: none, period: Period.between(7, 8) },
  ]

  salaries.write_all(leave, recorded: 30)
  salaries.set("Ann", 5200, Period.between(2, 5), recorded: 40)
  salaries
}

fn side_text(side: Side<Int, Int>) -> Text {
  value = side.value.map(value => "{value}") else "no value"
  recorded = side.recorded.map(recorded => "{recorded}") else "no write"
  "{value} ({recorded})"
}

fn lines(report: [Revision<Text, Int, Int, Int>]) -> List<Text> {
  report.map(entry => {
    "{entry.key}, {entry.period}, {side_text(entry.before)} to {side_text(entry.after)}"
  })
}

const ann_from_10_to_40: List<Text> = [
  "Ann, from 2 until 5, 5000 (10) to 5200 (40)",
  "Ann, from 5 until 7, 5000 (10) to 5500 (20)",
  "Ann, from 7 until 8, 5000 (10) to no value (30)",
  "Ann, from 8 on, 5000 (10) to 5500 (20)",
]

test "one key's report has what changed for that key" {
  salaries = office()
  expect lines(salaries.revisions_of("Ann", since: 10, known_at: 40)) == ann_from_10_to_40
  expect salaries.revisions_of(each("Bob", "Dee"), since: 10, known_at: 40).is_empty()
}

test "one key's report is cut to a period" {
  salaries = office()
  expect lines(salaries.revisions_of("Ann", since: 10, within: Period.between(4, 6))) == [
    "Ann, from 4 until 5, 5000 (10) to 5200 (40)",
    "Ann, from 5 until 6, 5000 (10) to 5500 (20)",
  ]

  expect salaries.revisions_of("Ann", since: 10, within: Period.between(-5, 2)).is_empty()
}

test "one key's report from none starts with nothing known" {
  salaries = office()
  expect lines(salaries.revisions_of("Cy", since: none))
    == ["Cy, from 7 until 8, no value (no write) to 2000 (30)"]
}

test "one key's report can't run backward, even if the key was never written" {
  salaries = each(office(), Salaries.new())
  expect salaries.revisions_of(each("Ann", "Dee"), since: 40, known_at: 30) fails BackwardReport {
    since: 40,
    known_at: 30,
  }
}

test "a refused report prints both moments" {
  refusal = BackwardReport { since: 40, known_at: 30 }
  expect "{refusal}" == "a report can't run backward, from 40 to 30"
}

test "a report reaches the very ends of both timelines" {
  (first, last) = (Int.min_value(), Int.max_value())
  var salaries = Salaries.new()
  salaries.set("Ann", 1, Period.between(first, last), recorded: first)
  salaries.set("Ann", 2, Period.starting(last), recorded: last)
  expect lines(salaries.revisions_of("Ann", since: none, known_at: first))
    == ["Ann, from {first} until {last}, no value (no write) to 1 ({first})"]
  expect lines(salaries.revisions_of("Ann", since: first, known_at: last))
    == ["Ann, from {last} on, no value (no write) to 2 ({last})"]
}

test "a report doesn't take a value of none for a withdrawal" {
  var readings = BitemporalMap<Int, F64?, Int, Int>.new()
  readings.set(1, none, Period.starting(0), recorded: 0)
  expect readings.revisions_of(1, since: none) is [entry]
    and entry.before.value is none
    and entry.after.value is some(reading)
    and reading is none
}

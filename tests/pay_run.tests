// README.md's pay run, which people will copy.

import bitemporal { BackwardReport, Period, Revision }
import system { FakeStdout }
import ./helpers { Salaries }

fn run_back_pay<E>(
  edit salaries: Salaries,
  edit last_paid: Int?,  // The moment of the last run that was paid. It starts as none.
  now: Int,
  paid_months: Period<Int>,
  pay: fn([Revision<Text, Int, Int, Int>]) fails E,  // This pays all of the entries, or none.
) fails E | BackwardReport<Int> {
  salaries.close_through(now)
  entries = salaries.revisions(since: last_paid, known_at: now, within: paid_months)
  for entry in entries {
    (was, due) = (entry.before.value else 0, entry.after.value else 0)
    Console.print("{entry.key} is owed {due - was} a month {entry.period}")
  }

  pay(entries)
  last_paid = now  // This comes last, so that a run that wasn't paid can be tried again.
}

const readme: [u8] = embed "../README.md"
const this_file: [u8] = embed "pay_run.tests"

test "the pay run that's tested here is README.md's, word for word" {
  start = readme.find_bytes("fn run_back_pay<E>(") else panic("README.md has the pay run")
  expect this_file.contains(readme[start..].cut_bytes("```").0)
}

type Office { salaries: Salaries, last_paid: Int? = none }
data BankIsDown {}

// Makes a run with months 1 to 4 paid, and returns what it lists. Paying fails unless `is_paid`.
fn Office.run(edit self, now: Int, is_paid: Bool) -> List<Text> {
  var stdout = FakeStdout.new()
  with Console = edit stdout {
    run_back_pay(edit @salaries, edit @last_paid, now, Period.between(1, 5), _ => {
      if not is_paid { fail BankIsDown {} }
    }) catch BankIsDown(_) {}
  }

  stdout.out.utf8_lossy().lines().map(line => "{line}")
}

fn with_unpaid_raise() -> Office {
  var office = Office { salaries: Salaries.new() }
  office.salaries.set("Ann", 5000, Period.starting(1), recorded: 10)
  _ = office.run(15, is_paid: true)
  office.salaries.set("Ann", 5500, Period.starting(3), recorded: 20)
  office
}

const raise: Text = "Ann is owed 500 a month from 3 until 5"

test "a backdated raise is paid by the next run, and only by that one" {
  var office = with_unpaid_raise()
  expect office.run(25, is_paid: true) == [raise]
  expect office.run(35, is_paid: true).is_empty()
}

test "a second try lists the same, after paying failed" {
  var office = with_unpaid_raise()
  expect office.run(25, is_paid: false) == [raise]
  expect office.run(25, is_paid: true) == [raise]
  expect office.run(35, is_paid: true).is_empty()
}

test "a closing between two runs hides nothing" {
  var office = with_unpaid_raise()
  office.salaries.close_through(22)
  expect office.run(25, is_paid: true) == [raise]
  expect office.run(35, is_paid: true).is_empty()
}

test "a run stops at its own moment, though a later one is closed" {
  var office = with_unpaid_raise()
  office.salaries.set("Ann", 5600, Period.starting(3), recorded: 28)
  office.salaries.close_through(30)
  expect office.run(25, is_paid: true) == [raise]
  expect office.run(35, is_paid: true) == ["Ann is owed 100 a month from 3 until 5"]
}

test "a run that was never paid can't be paid after a later one has listed its changes" {
  var office = with_unpaid_raise()
  expect office.run(25, is_paid: false) == [raise]
  expect office.run(35, is_paid: true) == [raise]
  expect office.run(25, is_paid: true) fails BackwardReport { since: 35, known_at: 25 }
  expect office.last_paid == 35
}

test "a backdated cut and unpaid leave are owed as negative amounts" {
  var office = Office { salaries: Salaries.new() }
  office.salaries.set("Ann", 5000, Period.starting(1), recorded: 10)
  _ = office.run(15, is_paid: true)
  office.salaries.set("Ann", 4800, Period.starting(2), recorded: 20)
  office.salaries.withdraw("Ann", Period.between(3, 4), recorded: 20)
  expect office.run(25, is_paid: true) == [
    "Ann is owed -200 a month from 2 until 3",
    "Ann is owed -5000 a month from 3 until 4",
    "Ann is owed -200 a month from 4 until 5",
  ]
}

type Month = Int where 0 <= it <= 5
type Gap = Int where 0 <= it <= 3
data Entry { is_bob: Bool, salary: u8?, start: Month, length: Gap, delay: Gap }

// A run's moment is counted from the last one that was paid, so many runs are second tries.
type Event = enter(Entry) | close(Gap) | try_run(Gap) | pay_run(Gap)

fn Office.first_open_moment(self) -> Int {
  max(@salaries.latest_recorded else 0, (@salaries.latest_closed else 0) + 1)
}

fn Office.enter(edit self, entry: Entry) {
  (start, length) = (Int(entry.start), entry.length)
  key: Text = if entry.is_bob { "Bob" } else { "Ann" }
  period = if length == 0 { Period.starting(start) } else { Period.between(start, start + length) }
  recorded = @first_open_moment() + entry.delay
  match entry.salary {
    some(salary) => @salaries.set(key, salary, period, recorded)
    none => @salaries.withdraw(key, period, recorded)
  }
}

// Adds what a run lists to what each person has had for each month.
fn pay_out(edit received: Map<(Text, Int), Int>, lines: [Text]) {
  for line in lines {
    words = line.words().list()
    [amount, start, end] = words.filter_map(word => word.to_int()) else panic("a line has three")
    for month in start..end { received.get_or_insert(("{words[0]}", month), 0) += amount }
  }
}

test "paid runs add up to what's due, and every try of a run lists the same" (events: List<Event>) {
  var office = Office { salaries: Salaries.new() }, paid_at = 0
  var received = Map<(Text, Int), Int>(), tries = Map<Int, List<Text>>()
  for event in events {
    match event {
      :enter(entry) => office.enter(entry)
      :close(gap) => office.salaries.close_through(office.first_open_moment() + gap)
      :try_run(gap) | :pay_run(gap) => {
        now = paid_at + gap
        lines = office.run(now, is_paid: event is :pay_run(_))
        expect lines == tries.get_or_insert(now, lines)
        if event is :pay_run(_) {
          pay_out(edit received, lines)
          paid_at = now
          tries.clear()
        }
      }
    }

    for name in ["Ann", "Bob"] {
      for month in 1..=4 {
        due = office.salaries.get(name, at: month, known_at: paid_at) else 0
        expect (received.get(("{name}", month)) else 0) == due
      }
    }
  }
}

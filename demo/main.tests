import system { FakeLog, FakeStdout }

test "the demo finds Ann's back pay, refuses to rewrite the past, and repeats a closed pay run" {
  var stdout = FakeStdout.new()
  code = with Console = edit stdout, Log = FakeLog.new() { main() }
  expect code == 0
  expect stdout.out.utf8_lossy().lines() == [
    "The payroll for 2026-01-25:",
    "  Ann: 5000",
    "The payroll for 2026-02-25:",
    "  Ann: 5000",
    "The payroll for 2026-03-25:",
    "  Ann: 5000",
    "The payroll for 2026-04-25:",
    "  Ann: 5500",
    "  Ann's back pay for 2026-02-25: paid 5000, due 5500, owed 500",
    "  Ann's back pay for 2026-03-25: paid 5000, due 5500, owed 500",
    "Not paid: the bank is down",
    "The payroll for 2026-04-25:",
    "  Ann: 5500",
    "  Ann's back pay for 2026-02-25: paid 5000, due 5500, owed 500",
    "  Ann's back pay for 2026-03-25: paid 5000, due 5500, owed 500",
    "Ann's salary, as known on 2026-03-25:",
    "  5000 from 2026-01-01 on",
    "Ann's salary, as known on 2026-05-25:",
    "  5000 from 2026-01-01 until 2026-02-01",
    "  5500 from 2026-02-01 until 2026-07-01",
    "  5500 from 2026-08-01 on",
    "What has changed for Ann since 2026-04-25:",
    "  5500 to 0 from 2026-07-01 until 2026-08-01",
    "Ann has no salary on 2026-07-25.",
    "The corrections behind 2026-07-25:",
    "  on 2026-01-02, set to 5000 from 2026-01-01 on",
    "  on 2026-04-10, set to 5500 from 2026-02-01 on",
    "  on 2026-05-04, withdrawn from 2026-07-01 until 2026-08-01",
    "On file:",
    "  Ann: 3 entries",
    "  Bob: 1 entry",
    "  Cy: 1 entry",
    "Refused: a write recorded at 2026-02-01 can't follow one recorded at 2026-05-04",
    "The payroll for 2026-05-25:",
    "  Ann: 5500",
    "The payroll for 2026-06-25:",
    "  Ann: 5500",
    "The payroll for 2026-07-25:",
    "  Bob: 3000",
    "  Cy: 2000",
    "Refused: a write recorded at 2026-07-22 is late, since the map is closed through 2026-07-25",
    "Taken back: 31000 from 2026-07-01 until 2026-08-01",
    "The payroll for 2026-07-25:",
    "  Bob: 3000",
    "  Cy: 2000",
    "The payroll for 2026-08-25:",
    "  Ann: 5500",
    "  Bob's back pay for 2026-07-25: paid 3000, due 3100, owed 100",
    "Refused: a write recorded at 2026-07-26 can't be taken back, since the map is closed through 2026-08-25",
  ]
}

type Office { salaries: Salaries, months_paid: Int = 0 }

// Makes the next run, and returns what it lists. Paying fails unless `is_paid`.
fn Office.run(edit self, is_paid: Bool) -> List<Text> {
  var stdout = FakeStdout.new()
  with Console = edit stdout {
    run_payroll(edit @salaries, edit @months_paid, is_bank_up: is_paid)
  }

  var lines = stdout.out.utf8_lossy().lines().map(line => "{line}")
  if not is_paid { expect lines.pop() == "Not paid: the bank is down" }
  lines
}

test "April's run lists the same back pay each time it's tried, and May's lists none" {
  var office = Office { salaries: Salaries.new() }
  office.salaries.set("Ann", 5000, Period.starting(date(1, 1)), recorded: date(1, 2))
  for _ in 1..=3 { _ = office.run(is_paid: true) }
  office.salaries.set("Ann", 5500, Period.starting(date(2, 1)), recorded: date(4, 10))
  for is_paid in [false, false, true] {
    expect office.run(is_paid) == [
      "The payroll for 2026-04-25:",
      "  Ann: 5500",
      "  Ann's back pay for 2026-02-25: paid 5000, due 5500, owed 500",
      "  Ann's back pay for 2026-03-25: paid 5000, due 5500, owed 500",
    ]
  }

  expect office.run(is_paid: true) == ["The payroll for 2026-05-25:", "  Ann: 5500"]
}

type Month = Int where 1 <= it <= 6
type Days = Int where 0 <= it <= 20
type Event = set(Month, u8?, Days) | close(Days) | try_run | pay_run
type Events = List<Event> where it.size <= 40

fn after(day: Date, days: Int) -> Date { day.plus_days(days) else panic("the year is in range") }

// What a run pays in all. Every line but its heading ends with an amount.
fn total_of(lines: [Text]) -> Int {
  lines.filter_map(line => line.words().last()?.to_int()).sum()
}

test "paid runs add up to what's due, and every try of a run lists the same" (events: Events) {
  var office = Office { salaries: Salaries.new() }, today = date(1, 1)
  var month = 1, received = 0, first_try: List<Text>? = none
  for event in events {
    if office.salaries.latest_closed is some(closed) { today = max(today, after(closed, 1)) }
    match event {
      :set(start, salary, days) => {
        today = after(today, days)
        match salary {
          some(amount) => office.salaries.set("Ann", amount, Period.starting(date(start, 1)), today)
          none => office.salaries.withdraw("Ann", Period.starting(date(start, 1)), today)
        }
      }
      :close(days) => office.salaries.close_through(after(today, days))
      :try_run | :pay_run => {
        if month > 12 { continue }  // The demo has only one year.
        lines = office.run(is_paid: event is :pay_run)
        expect lines == (first_try else lines)
        first_try = lines
        if event is :pay_run {
          received += total_of(lines)
          dues = List.filled_by(month, at => {
            office.salaries.get("Ann", at: payday(at + 1), known_at: payday(month)) else 0
          })

          expect received == dues.sum()
          month += 1
          first_try = none
        }
      }
    }
  }
}

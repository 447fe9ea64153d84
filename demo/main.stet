// A payroll office pays Ann for March, learns in April of a raise that was due since February, and
// works out what she's owed. It makes every call of the package, so that `stet prove` proves all of
// the package's claims for text and dates too. test/proved_types.py fails if one is left out.

import bitemporal { BitemporalMap, Change, Period }
import time { Date }

// Monthly salaries by name. Both timelines are in days here, though they can have different types.
type Salaries = BitemporalMap<Text, Int, Date, Date>

fn date(month: Int, day: Int) -> Date { Date { year: 2026, month, day } }
fn payday(month: Int) -> Date { date(month, 25) }

fn print_timeline(salaries: Salaries, known_at: Date) {
  Console.print("Ann's salary, as known on {known_at}:")
  for segment in salaries.timeline("Ann", known_at) {
    Console.print("  {segment.value} {segment.period}")
  }
}

// Pays the difference for each payday before this month's, where a salary has changed since the
// previous month's run.
fn print_back_pay(salaries: Salaries, month: Int) {
  previous_run: Date? = if month == 1 { none } else { payday(month - 1) }
  past = Period.between(date(1, 1), payday(month))
  for entry in salaries.revisions(since: previous_run, known_at: payday(month), within: past) {
    // Nothing is paid or due for a month with no salary.
    (paid, due) = (entry.before.value else 0, entry.after.value else 0)
    for earlier in 1..month {
      day = payday(earlier)
      if entry.period.covers(day) {
        Console.print(
          "  {entry.key}'s back pay for {day}: paid {paid}, due {due}, owed {due - paid}"
        )
      }
    }
  }
}

fn print_news(salaries: Salaries, since: Date) {
  Console.print("What has changed for Ann since {since}:")
  for entry in salaries.revisions_of("Ann", since) {
    Console.print("  {entry.before.value else 0} to {entry.after.value else 0} {entry.period}")
  }
}

fn print_audit_trail(salaries: Salaries, at: Date) {
  answer = salaries.get("Ann", at).map(salary => "{salary}") else "no salary"
  Console.print("Ann has {answer} on {at}.")
  Console.print("The corrections behind {at}:")
  for write in salaries.corrections("Ann", at) {
    action = if write.value is some(salary) { "set to {salary}" } else { "withdrawn" }
    Console.print("  on {write.recorded}, {action} {write.period}")
  }
}

fn print_payroll(salaries: Salaries, month: Int) {
  Console.print("The payroll for {payday(month)}:")
  for (name, salary) in salaries.snapshot(payday(month), known_at: payday(month)) {
    Console.print("  {name}: {salary}")
  }
}

// Runs the first month that hasn't been paid. Closing payday first means that every try lists the
// same, and that the next run misses nothing by reporting from it. `latest_closed` can't say what's
// been paid, since a try that fails moves it too.
fn run_payroll(edit salaries: Salaries, edit months_paid: Int, is_bank_up: Bool = true) {
  month = months_paid + 1
  salaries.close_through(payday(month))
  print_payroll(salaries, month)
  print_back_pay(salaries, month)
  if is_bank_up { months_paid = month } else { Console.print("Not paid: the bank is down") }
}

fn print_files(salaries: Salaries) {
  Console.print("On file:")
  for name in salaries.keys() {
    Console.print("  {name}: {salaries.writes(name).size.with_noun("entry", "entries")}")
  }
}

fn main() {
  var salaries = Salaries.new(), months_paid = 0
  salaries.set("Ann", 5000, Period.starting(date(1, 1)), recorded: date(1, 2))
  while months_paid < 3 { run_payroll(edit salaries, edit months_paid) }

  // April's run has to be tried twice.
  salaries.set("Ann", 5500, Period.starting(date(2, 1)), recorded: date(4, 10))
  run_payroll(edit salaries, edit months_paid, is_bank_up: false)
  run_payroll(edit salaries, edit months_paid)

  unpaid_leave = Period.between(date(7, 1), date(8, 1))
  salaries.withdraw("Ann", unpaid_leave, recorded: date(5, 4))

  print_timeline(salaries, known_at: date(3, 25))
  print_timeline(salaries, known_at: date(5, 25))
  print_news(salaries, since: payday(4))
  print_audit_trail(salaries, at: date(7, 25))

  // Two people cover for her, and are entered together.
  cover: List<Change<Text, Int, Date>> = [
    Change { key: "Cy", value: 2000, period: unpaid_leave },
    Change { key: "Bob", value: 3000, period: unpaid_leave },
  ]
  salaries.write_all(cover, recorded: date(5, 4))
  print_files(salaries)

  // Nobody can pretend that the raise was known all along.
  salaries.set("Ann", 5500, Period.starting(date(2, 1)), recorded: date(2, 1)) catch late {
    Console.print("Refused: {late}")
  }

  // Bob's pay turns out to be wrong. The correction has to be recorded after the run, so it doesn't
  // change what that run shows, and the next run pays the difference.
  while months_paid < 7 { run_payroll(edit salaries, edit months_paid) }
  salaries.set("Bob", 3100, unpaid_leave, recorded: date(7, 22)) catch late {
    Console.print("Refused: {late}")
  }

  // The clerk types a zero too many, and sees it at once, so no run ever hears of it.
  salaries.set("Bob", 31000, unpaid_leave, recorded: date(7, 26))
  slip = salaries.take_back("Bob")
  Console.print("Taken back: {slip.value else 0} {slip.period}")
  salaries.set("Bob", 3100, slip.period, slip.recorded)
  print_payroll(salaries, month: 7)
  run_payroll(edit salaries, edit months_paid)

  // What a run has paid can't be taken back.
  _ = salaries.take_back("Bob") catch reason { Console.print("Refused: {reason}") }
}

// A payroll office pays Ann for March, learns in April of a raise that was due since February, and
// works out what she's owed. It makes every call of the package, so that `stet prove` proves all of
// the package's claims for text and dates too.

import bitemporal { BitemporalMap, Change, Period }
import time { Date }

// Monthly salaries by name. Both timelines are in days here, though they can have different types.
type Salaries = BitemporalMap<Text, Int, Date, Date>

fn date(month: Int, day: Int) -> Date { Date { year: 2026, month, day } }

fn print_timeline(salaries: Salaries, known_at: Date) {
  Console.print("Ann's salary, as known on {known_at}:")
  for segment in salaries.timeline("Ann", known_at) {
    Console.print("  {segment.value} {segment.period}")
  }
}

fn print_back_pay(salaries: Salaries, months: [Int]) {
  Console.print("Back pay:")
  for month in months {
    payday = date(month, 25)

    // Nothing is due for a month with no salary.
    paid = salaries.get("Ann", at: payday, known_at: payday) else 0
    due = salaries.get("Ann", at: payday) else 0
    Console.print("  {payday}: paid {paid}, due {due}, owed {due - paid}")
  }
}

fn print_audit_trail(salaries: Salaries, at: Date) {
  Console.print("The corrections behind {at}:")
  for write in salaries.corrections("Ann", at) {
    action = if write.value is some(salary) { "set to {salary}" } else { "withdrawn" }
    Console.print("  on {write.recorded}, {action} {write.period}")
  }
}

fn print_payroll(salaries: Salaries, payday: Date) {
  Console.print("The payroll for {payday}:")
  for (name, salary) in salaries.snapshot(payday, known_at: payday) {
    Console.print("  {name}: {salary}")
  }
}

// Closing payday first means that the run can always be repeated.
fn run_payroll(edit salaries: Salaries, payday: Date) {
  salaries.close_through(payday)
  print_payroll(salaries, payday)
}

fn print_files(salaries: Salaries) {
  Console.print("On file:")
  for name in salaries.keys() {
    Console.print("  {name}: {salaries.writes(name).size.with_noun("entry", "entries")}")
  }
}

fn main() {
  var salaries = Salaries.new()
  salaries.set("Ann", 5000, Period.starting(date(1, 1)), recorded: date(1, 2))
  salaries.set("Ann", 5500, Period.starting(date(2, 1)), recorded: date(4, 10))

  unpaid_leave = Period.between(date(7, 1), date(8, 1))
  salaries.withdraw("Ann", unpaid_leave, recorded: date(5, 4))

  print_timeline(salaries, known_at: date(3, 25))
  print_timeline(salaries, known_at: date(5, 25))
  print_back_pay(salaries, [1, 2, 3, 4])
  print_audit_trail(salaries, at: date(7, 25))

  // Two people cover for her, and are entered together.
  cover: List<Change<Text, Int, Date>> = [
    Change { key: "Cy", value: 2000, period: unpaid_leave },
    Change { key: "Bob", value: 3000, period: unpaid_leave },
  ]
  salaries.write_all(cover, recorded: date(5, 4))
  print_files(salaries)

  // Nobody can pretend that the raise was known all along.
  salaries.set("Ann", 5500, Period.starting(date(2, 1)), recorded: date(2, 1)) catch late {
    Console.print("Refused: {late}")
  }

  // Bob's pay turns out to be wrong. The correction has to be recorded after the run, so it doesn't
  // change what that run shows.
  run_payroll(edit salaries, date(7, 25))
  salaries.set("Bob", 3100, unpaid_leave, recorded: date(7, 22)) catch late {
    Console.print("Refused: {late}")
  }

  salaries.set("Bob", 3100, unpaid_leave, recorded: date(7, 26))
  print_payroll(salaries, date(7, 25))
}

// Times reports within short periods of a very long timeline, and checks their entries. Each is
// asked of the one key, and then of the whole map.

import bitemporal { BitemporalMap, Period }
import ./texts { change_text }
import ./timing { Job }

type Numbers = BitemporalMap<Int, Int, Int, Int>

const sensor = 0

fn new_reading(time: Int, n: Int) -> Text {
  "from {time} until {time + 1}, no value (no write) to {n} ({n})"
}

data Question { since: Int?, within: Period<Int>, lines: List<Text> }

// The reports have to take under a second together.
fn ask(map: Numbers, title: Str, questions: [Question]) {
  for is_whole_map in [false, true] {
    var job = Job.new("{title}, of {if is_whole_map { "the whole map" } else { "one key" }}")
    for done, question in questions {
      Question { since, within, .. } = question
      report = job.time(() => if is_whole_map {
        map.revisions(since, known_at: none, within)
      } else {
        map.revisions_of(sensor, since, known_at: none, within)
      })

      job.check_answer(report.map(entry => change_text(entry)), question.lines)
      job.check_time(1s, done)
    }

    job.print()
  }
}

fn two_years_of_minutes() {
  var map = Numbers.new()
  for n in 0..1_051_200 { map.set(sensor, n, Period.between(n, n + 1), recorded: n) }

  var hours = List<Question>()
  for start in 0..60_000 by 60 {
    lines = List.filled_by(60, minute => new_reading(start + minute, start + minute))
    hours.push(Question { since: none, within: Period.between(start, start + 60), lines })
  }

  ask(map, "1,000 hours", hours)

  map.set(sensor, -1, Period.between(630, 700), recorded: 2_000_000)
  map.withdraw(sensor, Period.between(590, 610), recorded: 2_000_000)
  var lines = List<Text>()
  for n in 600..610 {
    lines.push("from {n} until {n + 1}, {n} ({n}) to no value (2000000)")
  }

  for n in 620..630 { lines.push(new_reading(n, n)) }
  lines.push("from 630 until 660, no value (no write) to -1 (2000000)")
  ask(map, "a corrected hour", [Question { since: 619, within: Period.between(600, 660), lines }])
}

// This many writes leave the index with the most runs, and each run spans the whole timeline.
fn scattered_readings() {
  var map = Numbers.new()
  for n in 0..2_097_151 {
    time = n * 1_000_003 % 4_194_301
    map.set(sensor, n, Period.between(time, time + 1), recorded: n)
  }

  within = Period.between(1_000_003, 1_000_004)
  question = Question { since: none, within, lines: [new_reading(1_000_003, 1)] }
  ask(map, "100 reports of one scattered reading", List.filled(100, question))
}

fn main() {
  two_years_of_minutes()
  scattered_readings()
}

// Times a million writes of each of several shapes, and checks the answers. It's costs.py that
// checks how the costs grow.

import bitemporal { BitemporalMap, Change, Period }
import random
import ./timing { Job, TooSlow, WrongAnswer }

type Numbers = BitemporalMap<Int, Int, Int, Int>

const size = 1_000_000
const report_count = 10_000

fn timed<E>(title: Str, is_right: fn() -> Bool fails E) fails E | WrongAnswer {
  var job = Job.new(title)
  answer = job.time(is_right)
  job.check_answer(answer, true)
  job.print()
}

// Lookups that scanned would take hours, so this gives up if they're some 20 times slower than
// usual. They're timed a thousand at once, since one is too quick for the clock.
fn timed_lookups(title: Str, is_right: fn() -> Bool) {
  var job = Job.new(title)
  for done in 1000..=size by 1000 {
    answer = job.time(() => {
      for _ in 0..1000 {
        if not is_right() { return false }
      }

      true
    })

    job.check_answer(answer, true)
    job.check_time(10s + 200us * done, done)
  }

  job.print()
}

// Small reports that went through the whole map would take many minutes.
fn timed_reports<E>(title: Str, is_right: fn(Int) -> Bool fails E) fails E | WrongAnswer | TooSlow {
  var job = Job.new(title)
  for done in 0..report_count {
    answer = job.time(() => is_right(done))
    job.check_answer(answer, true)
    job.check_time(10s, done)
  }

  job.print()
}

// Write n goes to one key, at moment n, and covers only the time `time_of(n)`.
fn one_sensor(shape: Str, time_of: fn(Int) -> Int) {
  var map = Numbers.new(), rng = random.new(1)
  timed("{shape}, writes", () => {
    for n in 0..size {
      map.set(0, n, Period.between(time_of(n), time_of(n) + 1), recorded: n)
    }

    map.writes(0).size == size
  })

  timed_lookups("{shape}, lookups", () => {
    (n, known_at) = (rng.below(size), rng.below(size))
    (map.get(0, time_of(n), known_at) else -1) == (if n <= known_at { n } else { -1 })
  })

  timed("{shape}, one timeline", () => map.timeline(0).size == size)
  timed("{shape}, a report of all but the first", () => map.revisions(since: 0).size == size - 1)

  // One write replaces every reading, and the next replaces only that write.
  map.withdraw(0, Period.starting(0), recorded: size)
  map.set(0, -1, Period.starting(0), recorded: size + 1)
  timed("{shape}, a report of withdrawing them all", () => {
    map.revisions(since: size - 1, known_at: size).size == size
  })

  timed_reports("{shape}, reports above the hidden readings", _ => {
    map.revisions(since: size).size == 1
  })
}

// Every 100th reading is revised, at a moment of its own, and then each revision is reported.
fn revised_readings(shape: Str, key_of: fn(Int) -> Int) {
  var map = Numbers.new()
  for n in 0..size { map.set(key_of(n), n, Period.between(n, n + 1), recorded: n) }
  for i in 0..report_count {
    map.set(key_of(100 * i), -1, Period.between(100 * i, 100 * i + 1), recorded: size + i)
  }

  timed_reports("{shape}, 10,000 reports of one revision", i => {
    [entry] = map.revisions(since: size - 1 + i, known_at: size + i) else return false
    entry.key == key_of(100 * i)
      and entry.period == Period.between(100 * i, 100 * i + 1)
      and entry.before.value == 100 * i
      and entry.before.recorded == 100 * i
      and entry.after.value == -1
      and entry.after.recorded == size + i
  })

  timed("{shape}, a report from none", () => map.revisions(since: none).size == size)
}

// Each of 10,000 people gets 100 raises, and each raise is backdated further than the last.
fn payroll() {
  people = 10_000
  var map = Numbers.new(), rng = random.new(2)
  timed("payroll, writes", () => {
    for n in 0..size { map.set(n % people, n, Period.starting(-n), recorded: n) }
    map.keys().size == people
  })

  timed_lookups("payroll, lookups", () => {
    n = rng.below(size)
    map.get(n % people, at: 0, known_at: n) == n
  })

  timed("payroll, every audit trail", () => {
    map.keys().all(person => map.corrections(person, at: 0).size == size / people)
  })

  timed("payroll, one snapshot", () => map.snapshot(at: 0).size == people)

  // Each person's last change is a withdrawal just if their number is odd.
  changes = List.filled_by(size, n => Change<Int, Int, Int> {
    key: n % people,
    value: if n % 2 == 0 { n } else { none },
    period: Period.starting(0),
  })

  timed("payroll, one batch of a million", () => {
    map.write_all(changes, recorded: size)
    map.snapshot(at: 0).size == people / 2
      and map.snapshot(at: 0, known_at: size - 1).size == people
      and map.get(0, at: 0) == size - people
  })

  timed("payroll, a report of that batch", () => map.revisions(since: size - 1).size == people)

  timed("payroll, a million closings, each with a refused write", () => {
    var refusals = 0
    for moment in size..2 * size {
      map.close_through(moment)
      map.withdraw(0, Period.starting(0), recorded: moment) catch late {
        if late.is_closed and late.latest == moment { refusals += 1 }
      }
    }

    refusals == size and map.latest_recorded == size and map.get(0, at: 0) == size - people
  })
}

// A million slips at one moment follow one good write. They're taken back in a scattered order of
// keys, so nearly every one lies under other keys' writes.
fn slips(shape: Str, key_count: Int) {
  var map = Numbers.new()
  map.set(0, -1, Period.starting(0), recorded: 0)
  for n in 0..size {
    map.set(n % key_count, n, Period.between(n, n + 1), recorded: 1)
  }

  timed("{shape}, a million writes taken back", () => {
    for done in 0..size {
      key = done * 7919 % key_count
      if map.take_back(key).value != size - (done / key_count + 1) * key_count + key {
        return false
      }
    }

    true
  })

  timed_reports("{shape}, 10,000 reports and snapshots after that", _ => {
    map.revisions(since: 0).is_empty() and map.snapshot(at: 0).size == 1
  })
}

fn main() {
  one_sensor("readings in order", n => n)

  // 7,919 has no factor in common with the size, so no two writes get the same time.
  one_sensor("scattered readings", n => 2 * (n * 7919 % size))
  revised_readings("one key", _ => 0)
  revised_readings("a million keys", n => n)
  payroll()
  slips("one key", 1)
  slips("10,000 keys", 10_000)
  slips("a million keys", size)
}

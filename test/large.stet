// Times a million writes of each of three shapes, and checks the answers. A lookup that scanned a
// key's history, or other keys, would take hours here.

import bitemporal { BitemporalMap, Period }
import random

type Numbers = BitemporalMap<Int, Int, Int, Int>

const size = 1_000_000

data WrongAnswer { job: Text }

fn timed<E>(job: Str, work: fn() -> Bool fails E) fails E | WrongAnswer {
  start = Clock.monotonic()
  if not work() { fail WrongAnswer { job } }
  Console.print("{job}: {(Clock.monotonic() - start).ms()} ms")
}

// Write n goes to one key, at moment n, and covers only the time `time_of(n)`.
fn one_sensor(shape: Str, time_of: fn(Int) -> Int) {
  var map = Numbers.new(), rng = random.new(1)
  timed("{shape}, writes", () => {
    for n in 0..size {
      map.set(0, n, Period.between(time_of(n), time_of(n) + 1), recorded: n)
    }

    map.writes(0).size == size
  })

  timed("{shape}, lookups", () => {
    for _ in 0..size {
      (n, known_at) = (rng.below(size), rng.below(size))
      answer = map.get(0, time_of(n), known_at)
      if (answer else -1) != (if n <= known_at { n } else { -1 }) { return false }
    }

    true
  })

  timed("{shape}, one timeline", () => map.timeline(0).size == size)
}

// Each of 10,000 people gets 100 raises, and each raise is backdated further than the last.
fn payroll() {
  people = 10_000
  var map = Numbers.new(), rng = random.new(2)
  timed("payroll, writes", () => {
    for n in 0..size { map.set(n % people, n, Period.starting(-n), recorded: n) }
    map.keys().size == people
  })

  timed("payroll, lookups", () => {
    for _ in 0..size {
      n = rng.below(size)
      if map.get(n % people, at: 0, known_at: n) != n { return false }
    }

    true
  })

  timed("payroll, every audit trail", () => {
    map.keys().all(person => map.corrections(person, at: 0).size == size / people)
  })

  timed("payroll, one snapshot", () => map.snapshot(at: 0).size == people)
}

fn main() {
  one_sensor("readings in order", n => n)

  // 7,919 has no factor in common with the size, so no two writes get the same time.
  one_sensor("scattered readings", n => 2 * (n * 7919 % size))
  payroll()
}

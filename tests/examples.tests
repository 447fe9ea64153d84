// Worked cases, which use the package as its users do.

import bitemporal { BitemporalMap, Change, LateWrite, Period, Write }
import ./helpers { Salaries, timeline_lines, with_backdated_raise }

test "a backdated raise shows only from the moment it was recorded" {
  salaries = with_backdated_raise()
  expect salaries.get("Ann", at: 4, known_at: 9) is none
  expect salaries.get("Ann", at: 4, known_at: each(10, 19)) == 5000
  expect salaries.get("Ann", at: 4, known_at: 20) == 5500
  expect salaries.get("Ann", at: 4) == 5500
  expect salaries.get("Ann", at: 2) == 5000
  expect salaries.get("Ann", at: 0) is none
  expect salaries.get("Bob", at: 4) is none
}

test "a withdrawal hides older values over just its own period" {
  var salaries = with_backdated_raise()
  salaries.withdraw("Ann", Period.between(2, 4), recorded: 30)
  expect [1, 2, 3, 4].map(at => salaries.get("Ann", at) else -1) == [5000, -1, -1, 5500]
  expect salaries.get("Ann", at: 3, known_at: 29) == 5500
}

test "a withdrawal is kept as a write, even for a key that was never set" {
  var salaries = Salaries.new()
  salaries.withdraw("Dee", Period.between(2, 5), recorded: 10)
  expect salaries.keys() == ["Dee"] and salaries.keys(known_at: 9).is_empty()

  withdrawal = Write<Int, Int, Int> { value: none, period: Period.between(2, 5), recorded: 10 }
  expect salaries.writes("Dee") == [withdrawal]
  expect salaries.corrections("Dee", at: 3) is [only] and only == withdrawal
  expect salaries.corrections("Dee", at: 5).is_empty() and salaries.timeline("Dee").is_empty()
  expect salaries.snapshot(at: 3).is_empty() and salaries.revisions(since: none).is_empty()
  expect salaries.set("Ann", 5000, Period.starting(1), recorded: 9) fails LateWrite(late)
    and "{late}" == "a write recorded at 9 can't follow one recorded at 10"
}

test "a timeline shows what's left of each write" {
  var salaries = with_backdated_raise()
  salaries.withdraw("Ann", Period.between(5, 7), recorded: 30)
  expect salaries.timeline("Ann", known_at: 9).is_empty() and salaries.timeline("Bob").is_empty()
  expect timeline_lines(salaries.timeline("Ann", known_at: 10)) == ["5000, from 1 on (10)"]
  expect timeline_lines(salaries.timeline("Ann", known_at: 20))
    == ["5000, from 1 until 3 (10)", "5500, from 3 on (20)"]
  expect timeline_lines(salaries.timeline("Ann"))
    == ["5000, from 1 until 3 (10)", "5500, from 3 until 5 (20)", "5500, from 7 on (20)"]
}

test "a timeline keeps equal values from different writes apart" {
  var salaries = with_backdated_raise()
  salaries.set("Ann", 5500, Period.starting(6), recorded: 30)
  expect salaries.timeline("Ann").map(segment => segment.recorded) == [10, 20, 30]
}

test "an audit trail has the writes that cover the time, withdrawals included" {
  var salaries = with_backdated_raise()
  salaries.set("Ann", 6000, Period.starting(9), recorded: 30)
  salaries.withdraw("Ann", Period.between(4, 5), recorded: 40)
  trail = salaries.corrections("Ann", at: 4)
  expect trail.map(write => (write.recorded, write.value else -1))
    == [(10, 5000), (20, 5500), (40, -1)]
  expect salaries.corrections("Ann", at: 4, known_at: 39).size == 2
  expect salaries.corrections("Ann", at: 0).is_empty()
  expect salaries.writes("Ann", known_at: 39).map(write => write.recorded) == [10, 20, 30]
}

test "a snapshot is in order of key, and gives no hint of keys that came later" {
  var salaries = with_backdated_raise()
  salaries.set("Abe", 4000, Period.starting(1), recorded: 30)
  salaries.withdraw("Ann", Period.starting(0), recorded: 40)
  expect "{salaries.snapshot(at: 4, known_at: 30)}" == `[("Abe", 4000), ("Ann", 5500)]`
  expect "{salaries.snapshot(at: 4)}" == `[("Abe", 4000)]`
  expect salaries.keys(known_at: 29) == ["Ann"]
  expect salaries.keys() == ["Abe", "Ann"]
}

test "a late write is refused, even to another key" {
  var salaries = with_backdated_raise()
  key = each("Ann", "Bob")
  expect salaries.set(key, 1, Period.starting(0), recorded: 19) fails LateWrite {
    recorded: 19,
    latest: 20,
    is_closed: false,
  }

  expect salaries.withdraw(key, Period.starting(0), recorded: 19) fails LateWrite {
    recorded: 19,
    latest: 20,
    is_closed: false,
  }

  expect salaries.get(key, at: 0) is none and salaries.get("Ann", at: 4) == 5500
  expect salaries.latest_recorded == 20 and salaries.keys() == ["Ann"]
}

test "a refusal names both moments" {
  refusal = LateWrite { recorded: 19, latest: 20 }
  expect "{refusal}" == "a write recorded at 19 can't follow one recorded at 20"
}

test "of two writes at one moment, the second wins" {
  var salaries = with_backdated_raise()
  salaries.set("Ann", 5600, Period.between(4, 5), recorded: 20)
  expect [3, 4, 5].map(at => salaries.get("Ann", at, known_at: 20) else -1) == [5500, 5600, 5500]
}

test "what a moment knew can change until a later moment is recorded" {
  var salaries = with_backdated_raise()
  expect salaries.get("Ann", at: 4, known_at: 25) == 5500
  salaries.set("Ann", 5600, Period.starting(3), recorded: 25)
  expect salaries.get("Ann", at: 4, known_at: 25) == 5600

  salaries.set("Bob", 4000, Period.starting(1), recorded: 26)
  expect salaries.set("Ann", 5700, Period.starting(3), recorded: 25) fails LateWrite { .. }
  expect salaries.get("Ann", at: 4, known_at: 25) == 5600
}

test "an empty map's latest_recorded, used as a known_at, sees every later write" {
  var salaries = Salaries.new()
  bookmark = salaries.latest_recorded
  salaries.set("Ann", 5000, Period.starting(1), recorded: 10)
  expect bookmark is none and salaries.get("Ann", at: 4, known_at: bookmark) == 5000
}

fn reshuffle() -> List<Change<Text, Int, Int>> {
  [
    Change { key: "Bob", value: 4000, period: Period.starting(1) },
    Change { key: "Ann", value: none, period: Period.starting(6) },
    Change { key: "Bob", value: 4200, period: Period.starting(6) },
  ]
}

test "a batch becomes known all at once, and its later changes win" {
  var salaries = with_backdated_raise()
  salaries.write_all(reshuffle(), recorded: 30)
  expect "{salaries.snapshot(at: 6, known_at: 29)}" == `[("Ann", 5500)]`
  expect "{salaries.snapshot(at: 6, known_at: 30)}" == `[("Bob", 4200)]`
  expect salaries.get("Bob", at: 5) == 4000
}

test "a late batch is refused whole" {
  var salaries = with_backdated_raise()
  expect salaries.write_all(each(reshuffle(), []), recorded: 19) fails LateWrite {
    recorded: 19,
    latest: 20,
    is_closed: false,
  }

  expect salaries.keys() == ["Ann"] and salaries.writes("Ann").size == 2
}

test "an empty batch records nothing" {
  var salaries = with_backdated_raise()
  salaries.write_all([], recorded: 30)
  expect salaries.latest_recorded == 20
}

test "times can be at the very ends of their type" {
  (first, last) = (Int.min_value(), Int.max_value())
  var salaries = Salaries.new()
  salaries.set("Ann", 1, Period.between(first, last), recorded: first)
  salaries.set("Ann", 2, Period.starting(last), recorded: last)
  expect salaries.get("Ann", at: first, known_at: first) == 1
  expect salaries.get("Ann", at: last, known_at: last - 1) is none
  expect salaries.get("Ann", at: last, known_at: last) == 2
}

unique type Deed { number: Int }

test "a value needn't be copyable or comparable, and times needn't be numbers" {
  var deeds = BitemporalMap<(Int, Int), Deed, Text, (Int, Text)>.new()
  deeds.set((4, 2), Deed { number: 7 }, Period.between("1990", "2001"), recorded: (1, "a"))
  expect deeds.get((4, 2), at: "1995-06", known_at: (1, "b"))?.number == 7
  expect deeds.get((4, 2), at: "1995-06", known_at: (0, "z")) is none
}

test "a value of none isn't a withdrawal" {
  var readings = BitemporalMap<Int, F64?, Int, Int>.new()
  readings.set(1, none, Period.starting(0), recorded: 0)
  expect readings.get(1, at: 0) is some(reading) and reading is none
}

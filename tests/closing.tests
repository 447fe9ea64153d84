// Worked cases of closing a moment.

import bitemporal { BitemporalMap, Change, LateWrite, Period }
import time { Date }
import ./helpers { Salaries, january, timeline_lines, with_backdated_raise }

// Tries to correct Ann's raise, and returns the refusal if there is one.
fn correct(edit salaries: Salaries, recorded: Int) -> LateWrite<Int>? {
  salaries.set("Ann", 5600, Period.starting(3), recorded) catch late { return late }
  none
}

fn by_closing(recorded: Int, closed: Int) -> LateWrite<Int> {
  LateWrite { recorded, latest: closed, is_closed: true }
}

fn by_write(recorded: Int, latest: Int) -> LateWrite<Int> {
  LateWrite { recorded, latest, is_closed: false }
}

test "a correction has to be recorded after the closed moment" {
  var salaries = with_backdated_raise()
  salaries.close_through(25)
  expect correct(edit salaries, recorded: 22) == by_closing(22, 25)
  expect correct(edit salaries, recorded: 25) == by_closing(25, 25)
  expect correct(edit salaries, recorded: 26) is none
  expect salaries.get("Ann", at: 4) == 5600
  expect salaries.get("Ann", at: 4, known_at: 25) == 5500
}

test "closing is no write" {
  var salaries = with_backdated_raise()
  expect salaries.latest_closed is none
  salaries.close_through(25)
  expect salaries.latest_closed == 25 and salaries.latest_recorded == 20
  expect salaries.keys() == ["Ann"] and salaries.writes("Ann").size == 2
  expect timeline_lines(salaries.timeline("Ann"))
    == ["5000, from 1 until 3 (10)", "5500, from 3 on (20)"]
}

test "closing the latest write's moment refuses every kind of write, and names the closing" {
  var salaries = with_backdated_raise()
  salaries.close_through(20)
  (hired, leave) = (Period.starting(1), Period.between(7, 8))
  both: List<Change<Text, Int, Int>> = [
    Change { key: "Bob", value: 4000, period: hired },
    Change { key: "Ann", value: none, period: leave },
  ]

  refusal = by_closing(20, 20)
  expect salaries.set("Bob", 4000, hired, recorded: 20) fails LateWrite(late) and late == refusal
  expect salaries.withdraw("Ann", leave, recorded: 20) fails LateWrite(late) and late == refusal
  expect salaries.write_all(both, recorded: 20) fails LateWrite(late) and late == refusal
  expect salaries.write_all([], recorded: 20) fails LateWrite(late) and late == refusal
  expect correct(edit salaries, recorded: 15) == by_closing(15, 20)
  expect salaries.keys() == ["Ann"] and salaries.get("Ann", at: 7) == 5500
}

test "closing is never undone" {
  var salaries = with_backdated_raise()
  for moment in [25, 15, 25] {
    salaries.close_through(moment)
    expect salaries.latest_closed == 25
    expect correct(edit salaries, recorded: 22) == by_closing(22, 25)
  }

  salaries.close_through(40)
  expect correct(edit salaries, recorded: 30) == by_closing(30, 40)
}

test "closing a moment before the latest write leaves that write in the way" {
  var salaries = with_backdated_raise()
  salaries.close_through(15)
  expect salaries.latest_closed == 15
  expect correct(edit salaries, recorded: 12) is some(late)
    and late == by_write(12, 20)
    and "{late}" == "a write recorded at 12 can't follow one recorded at 20"
  expect correct(edit salaries, recorded: 20) is none
}

test "a write after the closed moment is in the way, and its own moment stays open" {
  var salaries = with_backdated_raise()
  salaries.close_through(25)
  salaries.set("Bob", 4000, Period.starting(1), recorded: 30)
  expect correct(edit salaries, recorded: 22) == by_write(22, 30)
  expect correct(edit salaries, recorded: 30) is none
  expect salaries.latest_closed == 25
}

test "an empty map can be closed, and its refusal speaks of no other write" {
  var salaries = BitemporalMap<Text, Int, Int, Date>.new()
  salaries.close_through(january(25))
  expect salaries.latest_recorded is none
  expect salaries.set("Ann", 5000, Period.starting(1), recorded: january(25)) fails LateWrite(late)
    and "{late}"
      == "a write recorded at 2027-01-25 is late, since the map is closed through 2027-01-25"
  salaries.set("Ann", 5000, Period.starting(1), recorded: january(26))
  expect salaries.keys(known_at: january(25)).is_empty() and salaries.keys() == ["Ann"]
}

test "closing the last moment of all refuses every write" {
  var salaries = Salaries.new()
  last = Int.max_value()
  salaries.close_through(last)
  recorded = each(last, 0, Int.min_value())
  expect correct(edit salaries, recorded) == by_closing(recorded, last)
}

test "a refusal by a closing prints the write's moment, and then the closed one" {
  expect "{by_closing(22, 25)}"
    == "a write recorded at 22 is late, since the map is closed through 25"
}

test "a latest_closed of none, used as a known_at, sees every later write" {
  var salaries = with_backdated_raise()
  bookmark = salaries.latest_closed
  expect correct(edit salaries, recorded: 30) is none
  expect bookmark is none and salaries.get("Ann", at: 4, known_at: bookmark) == 5600
}

// This is README.md's advice for a value that can't be copied.
test "a caller can tell beforehand whether a write will be accepted" {
  var salaries = each(Salaries.new(), with_backdated_raise())
  if each(none, some(19), some(20), some(21)) is some(moment) { salaries.close_through(moment) }
  recorded = each(18..=22)
  is_in_time = (salaries.latest_recorded is not some(latest) or recorded >= latest)
    and (salaries.latest_closed is not some(closed) or recorded > closed)
  expect (correct(edit salaries, recorded) is none) == is_in_time
}

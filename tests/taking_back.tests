// Worked cases of taking back a key's last write.

import bitemporal { BitemporalMap, Change, LateWrite, Period, Write }
import time { Date }
import ./helpers {
  Salaries, january, report_lines, timeline_lines, with_backdated_raise, write_text,
}

// The latest write is Ann's unpaid leave, at moment 30.
fn with_leave() -> Salaries {
  var salaries = Salaries.new()
  salaries.set("Ann", 5000, Period.starting(1), recorded: 10)
  salaries.set("Bob", 4000, Period.starting(1), recorded: 10)
  salaries.set("Ann", 6000, Period.starting(6), recorded: 20)
  salaries.withdraw("Ann", Period.between(8, 9), recorded: 30)
  salaries
}

fn report_from(salaries: Salaries, since: Int?) -> List<Text> {
  report_lines(salaries.revisions(since))
}

test "a slip is taken back, and entered again" {
  var salaries = with_leave()
  salaries.set("Ann", 52000, Period.starting(2), recorded: 40)
  expect write_text(salaries.take_back("Ann")) == "52000, from 2 on (40)"
  expect salaries.corrections("Ann", at: 7).map(write => write_text(write))
    == ["5000, from 1 on (10)", "6000, from 6 on (20)"]
  expect report_from(salaries, 30).is_empty()
  expect timeline_lines(salaries.timeline("Ann"))
    == ["5000, from 1 until 6 (10)", "6000, from 6 until 8 (20)", "6000, from 9 on (20)"]

  expect salaries.latest_recorded == 40
  expect salaries.set("Ann", 5200, Period.between(2, 6), recorded: 35) fails LateWrite {
    recorded: 35,
    latest: 40,
    is_closed: false,
  }

  salaries.set("Ann", 5200, Period.between(2, 6), recorded: 40)
  expect report_from(salaries, 30) == ["Ann, from 2 until 6, 5000 (10) to 5200 (40)"]
}

test "the last of a key's writes is the one that would go, even if another clerk made it" {
  var salaries = each(Salaries.new(), with_leave())
  salaries.set("Ann", 52000, Period.starting(2), recorded: 40)
  salaries.set("Ann", 6000, Period.starting(9), recorded: 40)
  before = report_from(salaries, none)
  expect salaries.writes("Ann").last() is some(last) and write_text(last) == "6000, from 9 on (40)"
  expect report_from(salaries, none) == before

  expect write_text(salaries.take_back("Ann")) == "6000, from 9 on (40)"
  expect salaries.get("Ann", at: 9) == 52000
}

test "a withdrawal is taken back from under another key's write" {
  var salaries = with_leave()
  salaries.withdraw("Bob", Period.starting(3), recorded: 40)
  salaries.set("Ann", 7000, Period.starting(12), recorded: 40)
  expect write_text(salaries.take_back("Bob")) == "no value, from 3 on (40)"
  expect salaries.get("Ann", at: 12) == 7000 and salaries.get("Bob", at: 12) == 4000
  expect report_from(salaries, 30) == ["Ann, from 12 on, 6000 (20) to 7000 (40)"]
}

test "a batch is taken back a change at a time, until its key is gone" {
  var salaries = with_leave()
  hires: List<Change<Text, Int, Int>> = [
    Change { key: "Cy", value: 2000, period: Period.starting(1) },
    Change { key: "Dee", value: 1000, period: Period.starting(1) },
    Change { key: "Cy", value: 2500, period: Period.starting(4) },
  ]

  salaries.write_all(hires, recorded: 40)
  expect salaries.take_back("Cy").value == 2500
  expect timeline_lines(salaries.timeline("Cy")) == ["2000, from 1 on (40)"]
  expect salaries.take_back("Cy").value == 2000
  expect salaries.keys() == ["Ann", "Bob", "Dee"]
  expect salaries.take_back(each("Cy", "Eve")) fails :no_writes

  salaries.set("Cy", 2100, Period.starting(1), recorded: 50)
  expect report_from(salaries, 30) == [
    "Cy, from 1 on, no value (no write) to 2100 (50)",
    "Dee, from 1 on, no value (no write) to 1000 (40)",
  ]
}

test "a write that ends a long run of the index leaves nothing in it" {
  var map = BitemporalMap<Int, Int, Int, Int>.new()
  for n in 0..=510 { map.set(0, n, Period.between(n, n + 1), recorded: n) }
  map.set(0, -1, Period.starting(0), recorded: 511)
  expect map.take_back(0).value == -1
  map.set(0, -2, Period.between(100, 101), recorded: 511)
  expect map.get(0, at: 99) == 99 and map.get(0, at: 100) == -2 and map.get(0, at: 510) == 510
  expect map.get(0, at: 511) is none
  expect map.writes(0).size == 512 and map.timeline(0).size == 511
}

unique type Reading { degrees: F64 }

test "a value that can't be copied is handed back, and can go to another key" {
  var readings = BitemporalMap<Text, Reading, Date, Date>.new()
  (days, day) = (Period.between(january(1), january(4)), Period.between(january(2), january(3)))
  readings.set("roof", Reading { degrees: 3.5 }, days, recorded: january(4))
  readings.set("roof", Reading { degrees: 20.0 }, day, recorded: january(6))
  Write { value, period, recorded } = readings.take_back("roof")
  reading = take value else panic("a reading was set")
  expect reading.degrees == 20.0 and period == day and recorded == january(6)

  readings.set("cellar", reading, period, recorded)
  expect readings.get("roof", at: january(2))?.degrees == 3.5
  expect readings.get("cellar", at: january(2))?.degrees == 20.0
}

// Tries to take back a write, and returns the reason if it's refused.
fn refusal(edit salaries: Salaries, key: Str) -> Text? {
  _ = salaries.take_back(key) catch reason { return "{reason}" }
  none
}

test "a key with no writes is refused in plain words" {
  var salaries = each(Salaries.new(), with_leave())
  expect refusal(edit salaries, "Eve") == "the key has no write to take back"
}

test "a write at a closed moment can't be taken back" {
  var salaries = with_leave()
  closed = each(30, 35)
  salaries.close_through(closed)
  expect refusal(edit salaries, "Ann")
    == "a write recorded at 30 can't be taken back, since the map is closed through {closed}"
  expect report_from(salaries, none) == report_from(with_leave(), none)
}

test "a write after the closed moment can be taken back" {
  var salaries = with_leave()
  salaries.close_through(29)
  expect write_text(salaries.take_back("Ann")) == "no value, from 8 until 9 (30)"
  expect salaries.latest_closed == 29 and salaries.latest_recorded == 30
}

test "a write can't be taken back once any key has had a later one" {
  var salaries = with_leave()
  expect refusal(edit salaries, "Bob")
    == "a write recorded at 10 can't be taken back, since one was recorded at 30"
  expect report_from(salaries, none) == report_from(with_leave(), none)
}

test "taking back the latest write doesn't reopen the moments before it" {
  var salaries = with_leave()
  _ = salaries.take_back("Ann")
  expect salaries.take_back("Ann") fails :too_late(late)
    and late == LateWrite { recorded: 20, latest: 30 }
  expect salaries.get("Ann", at: 7, known_at: 20) == 6000
}

test "a map that's emptied keeps its latest moment" {
  var salaries = Salaries.new()
  salaries.set("Ann", 5000, Period.starting(1), recorded: 10)
  _ = salaries.take_back("Ann")
  expect salaries.keys().is_empty() and report_from(salaries, none).is_empty()
  expect salaries.latest_recorded == 10
}

test "an empty batch at a later moment doesn't stop a write from being taken back" {
  var salaries = Salaries.new()
  salaries.set("Ann", 5000, Period.starting(1), recorded: 10)
  salaries.write_all([], recorded: 30)
  expect salaries.set("Bob", 4000, Period.starting(1), recorded: 5) fails LateWrite(late)
    and late == LateWrite { recorded: 5, latest: 10 }
  expect write_text(salaries.take_back("Ann")) == "5000, from 1 on (10)"
  expect salaries.keys().is_empty() and salaries.latest_recorded == 10
  expect salaries.set("Bob", 4000, Period.starting(1), recorded: 10) succeeds
}

test "a map and its copy are closed, written and taken back from separately" {
  var original = with_backdated_raise()
  var draft = copy original
  original.close_through(25)
  expect write_text(draft.take_back("Ann")) == "5500, from 3 on (20)"
  draft.set("Bob", 4000, Period.starting(1), recorded: 22)
  expect "{original.snapshot(at: 4)}" == `[("Ann", 5500)]`
  expect "{draft.snapshot(at: 4)}" == `[("Ann", 5000), ("Bob", 4000)]`
  expect draft.latest_closed is none
}

test "a value of none is handed back as a value, and a withdrawal without one" {
  var readings = BitemporalMap<Text, Int?, Int, Int>.new()
  readings.set("roof", none, Period.starting(1), recorded: 10)
  readings.withdraw("roof", Period.between(3, 5), recorded: 10)
  timeline = readings.timeline("roof")
  expect timeline.map(segment => segment.period) == [Period.between(1, 3), Period.starting(5)]
  expect timeline.all(segment => segment.value is none)
  expect readings.take_back("roof").value is none
  expect readings.take_back("roof").value is some(reading) and reading is none
}

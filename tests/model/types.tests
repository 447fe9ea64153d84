// Turns the model's numbers into a map's types, and both their answers into records that compare.

import bitemporal { Change, Period, Revision, Segment, Write }
import time { Date }
import ./plain { Difference, Edit, Row }

// The functions for keys and times keep the numbers' order.
pub data Types<K: Key + Ordered + Copy + Owned, Value: Equal + Copy + Owned, Time: Key + Ordered + Copy + Owned, Known: Key + Ordered + Copy + Owned> {
  key_of: fn(Int) -> K,
  value_of: fn(Int) -> Value,
  time_of: fn(Int) -> Time,
  known_of: fn(Int) -> Known,
}

pub fn numbers() -> Types<Int, Int, Int, Int> {
  Types { key_of: same, value_of: same, time_of: same, known_of: same }
}

pub fn text_and_dates() -> Types<Text, Text, Date, Moment> {
  Types { key_of: text_of, value_of: text_of, time_of: date_of, known_of: moment_of }
}

// Here the keys, the values and both kinds of time all own memory.
pub fn owners() -> Types<(Int, Text), List<F64>, Text, (Int, Text)> {
  Types { key_of: pair_of, value_of: readings_of, time_of: text_of, known_of: pair_of }
}

fn same(n: Int) -> Int { n }
fn text_of(n: Int) -> Text { "no. {(n + 10_000).zero_pad(5)}" }
fn pair_of(n: Int) -> (Int, Text) { (n.floor_div(3), "a".repeat(n.floor_mod(3))) }
fn moment_of(n: Int) -> Moment { Moment.from_ms(n) }
fn readings_of(n: Int) -> List<F64> { List.filled(n % 3, 0.5) + [F64(n)] }

// The year and the month roll over within a few ticks.
fn date_of(n: Int) -> Date {
  Date { year: 2000 + n.floor_div(4), month: 1 + n.floor_mod(4) / 2, day: 1 + n.floor_mod(2) }
}

pub fn Types.moment(self, known_at: Int?) -> Known? { known_at.map(n => @known_of(n)) }

pub fn Types.period(self, start: Int, end: Int?) -> Period<Time> {
  bound = end else return Period.starting(@time_of(start))
  Period.between(@time_of(start), @time_of(bound))
}

pub fn Types.change(self, made: Edit) -> Change<K, Value, Time> {
  Change {
    key: @key_of(made.key),
    value: made.value.map(value => @value_of(value)),
    period: @period(made.start, made.end),
  }
}

// What a write or a segment says, in the map's types.
pub data Fact<Value: Owned, Time: Owned, Known: Owned> {
  value: Value?,
  start: Time,
  end: Time?,
  recorded: Known,
}

pub fn Types.facts(self, rows: [Row]) -> List<Fact<Value, Time, Known>> {
  rows.map(row => Fact {
    value: row.value.map(value => @value_of(value)),
    start: @time_of(row.start),
    end: row.end.map(end => @time_of(end)),
    recorded: @known_of(row.recorded),
  })
}

pub fn fact_of_write<Value: Copy + Owned, Time: Key + Ordered + Copy + Owned, Known: Key + Ordered + Copy + Owned>(
  made: Write<Value, Time, Known>,
) -> Fact<Value, Time, Known> {
  Fact {
    value: made.value,
    start: made.period.start,
    end: made.period.end,
    recorded: made.recorded,
  }
}

pub fn fact_of_segment<Value: Copy + Owned, Time: Key + Ordered + Copy + Owned, Known: Key + Ordered + Copy + Owned>(
  segment: Segment<Value, Time, Known>,
) -> Fact<Value, Time, Known> {
  Period { start, end } = segment.period
  Fact { value: some(segment.value), start, end, recorded: segment.recorded }
}

// What an entry of a report says, in the map's types. Each side is a value and a moment.
pub data Told<K: Owned, Value: Owned, Time: Key + Ordered + Copy + Owned, Known: Owned> {
  key: K,
  period: Period<Time>,
  before: (Value?, Known?),
  after: (Value?, Known?),
}

pub fn told_by<K: Key + Ordered + Copy + Owned, Value: Copy + Owned, Time: Key + Ordered + Copy + Owned, Known: Key + Ordered + Copy + Owned>(
  report: [Revision<K, Value, Time, Known>],
) -> List<Told<K, Value, Time, Known>> {
  report.map(entry => Told<K, Value, Time, Known> {
    key: entry.key,
    period: entry.period,
    before: (entry.before.value.map(value => copy value), entry.before.recorded),
    after: (entry.after.value.map(value => copy value), entry.after.recorded),
  })
}

pub fn Types.told(self, report: [Difference]) -> List<Told<K, Value, Time, Known>> {
  report.map(entry => Told {
    key: @key_of(entry.key),
    period: @period(entry.start, entry.end),
    before: @side(entry.before),
    after: @side(entry.after),
  })
}

fn Types.side(self, row: Row?) -> (Value?, Known?) {
  (row?.value.map(value => @value_of(value)), @moment(row?.recorded))
}

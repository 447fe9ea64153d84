// Compares the package with one plain list of writes, which each query scans from the start.

import bitemporal { BackwardReport, BitemporalMap, Change, LateWrite, Period, Revision, Write }
import random
import time { Date }
import ./model/plain { Edit, Model, Question, Row, plain_timeline }

// A map beside its model. The four functions turn the model's numbers into the map's types, and
// those for keys and times keep their order.
type Trial<K: Key + Ordered + Copy + Owned, Value: Equal + Copy + Owned, Time: Key + Ordered + Copy + Owned, Known: Key + Ordered + Copy + Owned> {
  key_of: fn(Int) -> K,
  value_of: fn(Int) -> Value,
  time_of: fn(Int) -> Time,
  known_of: fn(Int) -> Known,
  map: BitemporalMap<K, Value, Time, Known>,
  model: Model = Model {},
}

fn same(n: Int) -> Int { n }
fn text_of(n: Int) -> Text { "no. {(n + 10_000).zero_pad(5)}" }
fn pair_of(n: Int) -> (Int, Text) { (n.floor_div(3), "a".repeat(n.floor_mod(3))) }
fn moment_of(n: Int) -> Moment { Moment.from_ms(n) }
fn readings_of(n: Int) -> List<F64> { List.filled(n % 3, 0.5) + [F64(n)] }

// The year and the month roll over within a few ticks.
fn date_of(n: Int) -> Date {
  Date { year: 2000 + n.floor_div(4), month: 1 + n.floor_mod(4) / 2, day: 1 + n.floor_mod(2) }
}

fn with_numbers() -> Trial<Int, Int, Int, Int> {
  Trial { key_of: same, value_of: same, time_of: same, known_of: same, map: BitemporalMap.new() }
}

fn with_dates() -> Trial<Text, Text, Date, Moment> {
  Trial {
    key_of: text_of,
    value_of: text_of,
    time_of: date_of,
    known_of: moment_of,
    map: BitemporalMap.new(),
  }
}

// Here the keys, the values and both kinds of time all own memory.
fn with_owners() -> Trial<(Int, Text), List<F64>, Text, (Int, Text)> {
  Trial {
    key_of: pair_of,
    value_of: readings_of,
    time_of: text_of,
    known_of: pair_of,
    map: BitemporalMap.new(),
  }
}

// Makes the same call on both, and expects the map to refuse it just when it's late.
fn Trial.call(edit self, edits: [Edit], recorded: Int, is_batch: Bool) {
  if @model.obstacle(recorded) is some((latest, is_closed)) {
    expect @send(edits, recorded, is_batch) fails LateWrite(late)
      and late.recorded == @known_of(recorded)
      and late.latest == @known_of(latest)
      and late.is_closed == is_closed
  } else {
    @send(edits, recorded, is_batch)
    for made in edits {
      Edit { key, value, start, end } = made
      @model.rows.push(Row { key, value, start, end, recorded })
      @model.moments.push(recorded)
    }
  }

  @compare_latest()
}

// Expects the key's last row back, unless there's none or what its moment knew is final.
fn Trial.take_back(edit self, number: Int) {
  key = @key_of(number)
  if @model.rows.find_last_where(row => row.key == number) is some(position) {
    recorded = @model.rows[position].recorded
    if @model.obstacle(recorded) is some((latest, is_closed)) {
      refusal = LateWrite { recorded: @known_of(recorded), latest: @known_of(latest), is_closed }
      expect @map.take_back(key) fails :too_late(late) and late == refusal
    } else {
      (write, row) = (@map.take_back(key), @model.rows.remove(position))
      expect [fact_of(write)] == @facts([row])
    }
  } else {
    expect @map.take_back(key) fails :no_writes
  }

  @compare_latest()
}

fn Trial.close_through(edit self, moment: Int) {
  @map.close_through(@known_of(moment))
  @model.closings.push(moment)
  @compare_latest()
}

fn Trial.compare_latest(self) {
  expect @map.latest_recorded == @moment(@model.moments.last())
  expect @map.latest_closed == @moment(@model.closings.max())
}

fn Trial.send(edit self, edits: [Edit], recorded: Int, is_batch: Bool) {
  moment = @known_of(recorded)
  changes = edits.map(made => Change {
    key: @key_of(made.key),
    value: made.value.map(value => @value_of(value)),
    period: @period(made.start, made.end),
  })

  if is_batch { return @map.write_all(changes, moment) }

  [change] = changes else panic("only a batch has more or less than one change")
  match change.value {
    some(value) => @map.set(change.key, value, change.period, moment)
    none => @map.withdraw(change.key, change.period, moment)
  }
}

fn Trial.moment(self, known_at: Int?) -> Known? { known_at.map(n => @known_of(n)) }

fn Trial.period(self, start: Int, end: Int?) -> Period<Time> {
  bound = end else return Period.starting(@time_of(start))
  Period.between(@time_of(start), @time_of(bound))
}

// What a write or a segment says, in the map's types.
data Fact<Value: Owned, Time: Owned, Known: Owned> {
  value: Value?,
  start: Time,
  end: Time?,
  recorded: Known,
}

fn Trial.facts(self, rows: [Row]) -> List<Fact<Value, Time, Known>> {
  rows.map(row => Fact {
    value: row.value.map(value => @value_of(value)),
    start: @time_of(row.start),
    end: row.end.map(end => @time_of(end)),
    recorded: @known_of(row.recorded),
  })
}

fn fact_of<Value: Copy + Owned, Time: Key + Ordered + Copy + Owned, Known: Key + Ordered + Copy + Owned>(
  made: Write<Value, Time, Known>,
) -> Fact<Value, Time, Known> {
  Fact {
    value: made.value,
    start: made.period.start,
    end: made.period.end,
    recorded: made.recorded,
  }
}

// Tries every query about one key, at each time from just before 0 to `horizon`.
fn Trial.compare_key(self, number: Int, known_at: Int?, horizon: Int) {
  (key, moment) = (@key_of(number), @moment(known_at))
  known = @model.known(number, known_at)
  expect @map.writes(key, moment).map(made => fact_of(made)) == @facts(known)
  for at in -1..=horizon {
    covering = @facts(known.filter(row => row.covers(at)))
    value = if covering.last() is some(last) { last.value } else { none }
    expect @map.get(key, @time_of(at), moment) == value
    expect @map.corrections(key, @time_of(at), moment).map(made => fact_of(made)) == covering
  }

  timeline = @map.timeline(key, moment).map(segment => {
    Period { start, end } = segment.period
    Fact<Value, Time, Known> { value: some(segment.value), start, end, recorded: segment.recorded }
  })

  expect timeline == @facts(plain_timeline(known, horizon))
}

// Tries every query, given that all the keys are below `key_count`.
fn Trial.compare_all(self, key_count: Int, known_at: Int?) {
  (keys, moment) = (List.filled_by(key_count, key => key), @moment(known_at))
  for key in keys { @compare_key(key, known_at, 10) }
  known = keys.map(key => @model.known(key, known_at))
  expect @map.keys(moment) == keys.filter(key => not known[key].is_empty()).map(key => @key_of(key))
  for at in -1..=10 {
    held = keys.filter_map(key => {
      last = try known[key].last_where(row => row.covers(at))
      (@key_of(key), @value_of(try last.value))
    })

    snapshot: List<(K, Value)> =
      @map.snapshot(@time_of(at), moment).map(((key, value)) => (key, copy value))
    expect snapshot == held
  }
}

// What an entry of a report says, in the map's types. Each side is a value and a moment.
data Told<K: Owned, Value: Owned, Time: Key + Ordered + Copy + Owned, Known: Owned> {
  key: K,
  period: Period<Time>,
  before: (Value?, Known?),
  after: (Value?, Known?),
}

fn told_by<K: Key + Ordered + Copy + Owned, Value: Copy + Owned, Time: Key + Ordered + Copy + Owned, Known: Key + Ordered + Copy + Owned>(
  report: [Revision<K, Value, Time, Known>],
) -> List<Told<K, Value, Time, Known>> {
  report.map(entry => Told<K, Value, Time, Known> {
    key: entry.key,
    period: entry.period,
    before: (entry.before.value.map(value => copy value), entry.before.recorded),
    after: (entry.after.value.map(value => copy value), entry.after.recorded),
  })
}

fn Trial.side(self, row: Row?) -> (Value?, Known?) {
  (row?.value.map(value => @value_of(value)), @moment(row?.recorded))
}

// Tries each key's report and the whole map's, given that all the keys are below `key_count`.
fn Trial.compare_reports(self, key_count: Int, question: Question, horizon: Int) {
  (since, known_at) = (@moment(question.since), @moment(question.known_at))
  within = question.within.map(((start, end)) => @period(start, end))
  if question.since is some(first) and question.known_at is some(second) and first > second {
    refusal = BackwardReport { since: @known_of(first), known_at: @known_of(second) }
    expect @map.revisions(since, known_at, within) fails BackwardReport(e) and e == refusal
    expect @map.revisions_of(@key_of(0), since, known_at, within) fails BackwardReport(e)
      and e == refusal
    return
  }

  var whole = List<Told<K, Value, Time, Known>>()
  for key in 0..key_count {
    expected = @model.report(key, question, horizon).map(entry => Told {
      key: @key_of(entry.key),
      period: @period(entry.start, entry.end),
      before: @side(entry.before),
      after: @side(entry.after),
    })

    expect told_by(@map.revisions_of(@key_of(key), since, known_at, within)) == expected
    whole.append(expected)
  }

  expect told_by(@map.revisions(since, known_at, within)) == whole
}

// Asks for the same report over all time, from some time on, and between two times.
fn Trial.compare_reports_within(
  self,
  key_count: Int,
  since: Int?,
  known_at: Int?,
  horizon: Int,
  edit rng: random.Rng,
) {
  start = rng.below(horizon) - 1
  end = start + 1 + rng.below(horizon - start)
  periods: List<(Int, Int?)?> = [none, some((start, none)), some((start, some(end)))]
  for within in periods {
    @compare_reports(key_count, Question { since, known_at, within }, horizon)
  }
}

// With so few keys and times, writes often overlap, touch and tie.
type Small = Int where 0 <= it <= 5
type Length = Int where 1 <= it <= 4
type Delay = Int where -1 <= it <= 2
data SmallEdit { is_other_key: Bool, value: Small?, start: Small, length: Length? }
type Batch = List<SmallEdit> where it.size <= 10
type Offset = Int where -3 <= it <= 3
type SmallKey = Int where 0 <= it <= 2
type SmallKeys = List<SmallKey> where it.size <= 10
type Call = single(SmallEdit) | batch(Batch) | close(Offset) | take_back(SmallKeys)
data Step { call: Call, delay: Delay }

fn edit_of(small: SmallEdit) -> Edit {
  SmallEdit { value, start, .. } = small
  Edit {
    key: Int(small.is_other_key),
    value,
    start,
    end: small.length.map(length => start + length),
  }
}

fn Trial.try_steps(take self, steps: [Step]) {
  var now = 0
  for step in steps {
    now += step.delay
    match step.call {
      :single(small) => @call([edit_of(small)], now, is_batch: false)
      :batch(batch) => @call(batch.map(small => edit_of(small)), now, is_batch: true)
      :close(offset) => @close_through(now + offset)
      :take_back(keys) => for key in keys { @take_back(key) }
    }
  }

  @compare_all(3, none)
  moments = @model.moments.flat_map(moment => [moment - 1, moment]) + @model.closings
  for known_at in Set.of(moments) { @compare_all(3, known_at) }

  // Each moment ends a report from a random one, which may be later, and starts one that's open.
  var rng = random.new(u64(steps.size))
  ends = Set.of(moments).keys().map(moment => some(moment)) + [none]
  for moment in ends {
    @compare_reports_within(3, since: ends[rng.below(ends.size)], known_at: moment, 10, edit rng)
    @compare_reports(3, Question { since: moment, known_at: none, within: none }, 10)
  }
}

test "every query agrees with a scan, at every moment" (steps: List<Step>) {
  with_numbers().try_steps(steps)
}

test "so it does on a map that's never closed" (steps: List<Step>) {
  with_numbers().try_steps(steps.filter(step => step.call is not :close(_)))
}

test "so it does with text keys, dates and moments" (steps: List<Step>) {
  with_dates().try_steps(steps)
}

test "so it does when all four types own memory" (steps: List<Step>) {
  with_owners().try_steps(steps)
}

// Generated lists are short. Here the longest period sets how much of the past stays in view.
fn Trial.try_long_history(take self, longest: Int) {
  horizon = 300
  var rng = random.new(u64(longest)), now = 0, number = 0
  while number < 1400 {
    // Runs of the index can end in the middle of a batch.
    is_batch = rng.below(50) == 0
    var edits = List<Edit>()
    for _ in 0..(if is_batch { rng.below(20) } else { 1 }) {
      start = rng.below(horizon - longest)
      end: Int? = if rng.below(400) == 0 { none } else { start + 1 + rng.below(longest) }
      value: Int? = if rng.below(6) == 0 { none } else { number }
      edits.push(Edit { key: 0, value, start, end })
      number += 1
    }

    now += rng.below(3)
    recorded = if rng.below(20) == 0 { now - 3 } else { now }
    @call(edits, recorded, is_batch)
  }

  for known_at in 0..=now by 37 { @compare_key(0, known_at, horizon) }
  @compare_key(0, none, horizon)

  // A report's writes can begin and end anywhere in a run of the index.
  for gap in [1, 9, 70, 600] {
    for since in 0..now by 211 {
      @compare_reports_within(1, since, since + gap, horizon, edit rng)
    }
  }

  @compare_reports_within(1, since: none, known_at: none, horizon, edit rng)
}

test "a long history agrees with a scan" { with_numbers().try_long_history(each(1, 6, 150)) }
test "a long history of dates agrees with a scan" { with_dates().try_long_history(6) }

test "a long history of types that own memory agrees with a scan" {
  with_owners().try_long_history(6)
}

// At each moment, some writes are made and taken back in any order. So keys come and go, and the
// busy key 0 crosses the ends of its index's runs in both directions.
fn Trial.try_slips(take self, key_count: Int) {
  var rng = random.new(u64(key_count))
  for now in 0..40 {
    for number in 0..rng.below(40) {
      key = if rng.below(2) == 0 { 0 } else { rng.below(key_count) }
      if rng.below(5) < 2 {
        @take_back(key)
      } else {
        start = rng.below(6)
        value: Int? = if rng.below(6) == 0 { none } else { 100 * now + number }
        @call([Edit { key, value, start, end: start + 1 + rng.below(4) }], now, is_batch: false)
      }

      @compare_reports(key_count, Question { since: now - 1, known_at: none, within: none }, 10)
    }

    @compare_all(key_count, none)
  }

  for now in 0..40 {
    @compare_reports(key_count, Question { since: now - 1, known_at: now, within: none }, 10)
  }
}

test "many slips leave no trace" { with_numbers().try_slips(each(2, 5, 25)) }
test "nor do they when all four types own memory" { with_owners().try_slips(12) }

// The keys are kept in blocks of up to 512, so it takes this many to split some.
test "a map with many keys agrees with a scan" {
  key_count = 1200
  var trial = with_dates(), rng = random.new(1)
  for now in 0..2000 {
    start = rng.below(6)
    value: Int? = if rng.below(6) == 0 { none } else { now }
    made = Edit { key: rng.below(key_count), value, start, end: start + 1 + rng.below(4) }
    trial.call([made], now, is_batch: false)
  }

  known_at = each(some(900), none)
  trial.compare_all(key_count, known_at)
  trial.compare_reports(key_count, Question { since: 500, known_at, within: none }, 10)
}

test "a map that loses most of its keys, and gains others, agrees with a scan" {
  key_count = 1500
  var trial = with_dates(), rng = random.new(2)
  for now in 0..2 {
    var keys = List.filled_by(key_count, key => key)
    rng.shuffle(edit keys)
    trial.call(
      keys.map(key => Edit { key, value: key, start: now, end: none }),
      now,
      is_batch: true,
    )
    rng.shuffle(edit keys)
    for key in keys[100..] { trial.take_back(key) }
  }

  trial.compare_all(key_count, none)
  trial.compare_reports(key_count, Question { since: each(-1, 0), known_at: 1, within: none }, 10)
}

// Compares the package with one plain list of writes, which each query scans from the start.

import bitemporal { BackwardReport, BitemporalMap, LateWrite }
import random
import ./model/plain { Edit, Model, Question, Row, plain_timeline }
import ./model/types {
  Told, Types, fact_of_segment, fact_of_write, numbers, owners, text_and_dates, told_by,
}

// A map beside its model.
type Trial<K: Key + Ordered + Copy + Owned, Value: Equal + Copy + Owned, Time: Key + Ordered + Copy + Owned, Known: Key + Ordered + Copy + Owned> {
  types: Types<K, Value, Time, Known>,
  map: BitemporalMap<K, Value, Time, Known>,
  model: Model,
}

fn Trial.new(take types: Types<K, Value, Time, Known>) -> Trial<K, Value, Time, Known> {
  Trial { types, map: BitemporalMap.new(), model: Model {} }
}

// Makes the same call on both, and expects the map to refuse it just when it's late.
fn Trial.call(edit self, edits: [Edit], recorded: Int, is_batch: Bool) {
  if @model.obstacle(recorded) is some((latest, is_closed)) {
    expect @send(edits, recorded, is_batch) fails LateWrite(late)
      and late.recorded == @types.known_of(recorded)
      and late.latest == @types.known_of(latest)
      and late.is_closed == is_closed
  } else {
    @send(edits, recorded, is_batch)
    for made in edits {
      Edit { key, value, start, end } = made
      @model.rows.push(Row { key, value, start, end, recorded })
      @model.moments.push(recorded)
    }
  }

  @compare_latest()
}

// Expects the key's last row back, unless there's none or what its moment knew is final.
fn Trial.take_back(edit self, number: Int) {
  key = @types.key_of(number)
  if @model.rows.find_last_where(row => row.key == number) is some(position) {
    recorded = @model.rows[position].recorded
    if @model.obstacle(recorded) is some((latest, is_closed)) {
      refusal = LateWrite {
        recorded: @types.known_of(recorded),
        latest: @types.known_of(latest),
        is_closed,
      }

      expect @map.take_back(key) fails :too_late(late) and late == refusal
    } else {
      (write, row) = (@map.take_back(key), @model.rows.remove(position))
      expect [fact_of_write(write)] == @types.facts([row])
    }
  } else {
    expect @map.take_back(key) fails :no_writes
  }

  @compare_latest()
}

fn Trial.close_through(edit self, moment: Int) {
  @map.close_through(@types.known_of(moment))
  @model.closings.push(moment)
  @compare_latest()
}

fn Trial.compare_latest(self) {
  expect @map.latest_recorded == @types.moment(@model.moments.last())
  expect @map.latest_closed == @types.moment(@model.closings.max())
}

fn Trial.send(edit self, edits: [Edit], recorded: Int, is_batch: Bool) {
  moment = @types.known_of(recorded)
  changes = edits.map(made => @types.change(made))
  if is_batch { return @map.write_all(changes, moment) }

  [change] = changes else panic("only a batch has more or less than one change")
  match change.value {
    some(value) => @map.set(change.key, value, change.period, moment)
    none => @map.withdraw(change.key, change.period, moment)
  }
}

// Tries every query about one key, at each time from just before 0 to `horizon`.
fn Trial.compare_key(self, number: Int, known_at: Int?, horizon: Int) {
  (key, moment) = (@types.key_of(number), @types.moment(known_at))
  known = @model.known(number, known_at)
  expect @map.writes(key, moment).map(made => fact_of_write(made)) == @types.facts(known)
  for at in -1..=horizon {
    covering = @types.facts(known.filter(row => row.covers(at)))
    value = if covering.last() is some(last) { last.value } else { none }
    expect @map.get(key, @types.time_of(at), moment) == value
    expect @map.corrections(key, @types.time_of(at), moment).map(made => fact_of_write(made))
      == covering
  }

  timeline = @map.timeline(key, moment).map(segment => fact_of_segment(segment))
  expect timeline == @types.facts(plain_timeline(known, horizon))
}

// Tries every query, given that all the keys are below `key_count`.
fn Trial.compare_all(self, key_count: Int, known_at: Int?) {
  (keys, moment) = (List.filled_by(key_count, key => key), @types.moment(known_at))
  for key in keys { @compare_key(key, known_at, 10) }
  known = keys.map(key => @model.known(key, known_at))
  expect @map.keys(moment)
    == keys.filter(key => not known[key].is_empty()).map(key => @types.key_of(key))
  for at in -1..=10 {
    held = keys.filter_map(key => {
      last = try known[key].last_where(row => row.covers(at))
      (@types.key_of(key), @types.value_of(try last.value))
    })

    snapshot: List<(K, Value)> =
      @map.snapshot(@types.time_of(at), moment).map(((key, value)) => (key, copy value))
    expect snapshot == held
  }
}

// Tries each key's report and the whole map's, given that all the keys are below `key_count`.
fn Trial.compare_reports(self, key_count: Int, question: Question, horizon: Int) {
  (since, known_at) = (@types.moment(question.since), @types.moment(question.known_at))
  within = question.within.map(((start, end)) => @types.period(start, end))
  if question.since is some(first) and question.known_at is some(second) and first > second {
    refusal = BackwardReport { since: @types.known_of(first), known_at: @types.known_of(second) }
    expect @map.revisions(since, known_at, within) fails BackwardReport(e) and e == refusal
    expect @map.revisions_of(@types.key_of(0), since, known_at, within) fails BackwardReport(e)
      and e == refusal
    return
  }

  var whole = List<Told<K, Value, Time, Known>>()
  for key in 0..key_count {
    expected = @types.told(@model.report(key, question, horizon))
    expect told_by(@map.revisions_of(@types.key_of(key), since, known_at, within)) == expected
    whole.append(expected)
  }

  expect told_by(@map.revisions(since, known_at, within)) == whole
}

// Asks for the same report over all time, from some time on, and between two times.
fn Trial.compare_reports_within(
  self,
  key_count: Int,
  since: Int?,
  known_at: Int?,
  horizon: Int,
  edit rng: random.Rng,
) {
  start = rng.below(horizon) - 1
  end = start + 1 + rng.below(horizon - start)
  periods: List<(Int, Int?)?> = [none, some((start, none)), some((start, some(end)))]
  for within in periods {
    @compare_reports(key_count, Question { since, known_at, within }, horizon)
  }
}

// With so few keys and times, writes often overlap, touch and tie.
type Small = Int where 0 <= it <= 5
type Length = Int where 1 <= it <= 4
type Delay = Int where -1 <= it <= 2
data SmallEdit { is_other_key: Bool, value: Small?, start: Small, length: Length? }
type Batch = List<SmallEdit> where it.size <= 10
type Offset = Int where -3 <= it <= 3
type SmallKey = Int where 0 <= it <= 2
type SmallKeys = List<SmallKey> where it.size <= 10
type Call = single(SmallEdit) | batch(Batch) | close(Offset) | take_back(SmallKeys)
data Step { call: Call, delay: Delay }

fn edit_of(small: SmallEdit) -> Edit {
  SmallEdit { value, start, .. } = small
  Edit {
    key: Int(small.is_other_key),
    value,
    start,
    end: small.length.map(length => start + length),
  }
}

fn Trial.try_steps(take self, steps: [Step]) {
  var now = 0
  for step in steps {
    now += step.delay
    match step.call {
      :single(small) => @call([edit_of(small)], now, is_batch: false)
      :batch(batch) => @call(batch.map(small => edit_of(small)), now, is_batch: true)
      :close(offset) => @close_through(now + offset)
      :take_back(keys) => for key in keys { @take_back(key) }
    }
  }

  @compare_all(3, none)
  moments = @model.moments.flat_map(moment => [moment - 1, moment]) + @model.closings
  for known_at in Set.of(moments) { @compare_all(3, known_at) }

  // Each moment ends a report from a random one, which may be later, and starts one that's open.
  var rng = random.new(u64(steps.size))
  ends = Set.of(moments).keys().map(moment => some(moment)) + [none]
  for moment in ends {
    @compare_reports_within(3, since: ends[rng.below(ends.size)], known_at: moment, 10, edit rng)
    @compare_reports(3, Question { since: moment, known_at: none, within: none }, 10)
  }
}

test "every query agrees with a scan, at every moment" (steps: List<Step>) {
  Trial.new(numbers()).try_steps(steps)
}

test "so it does on a map that's never closed" (steps: List<Step>) {
  Trial.new(numbers()).try_steps(steps.filter(step => step.call is not :close(_)))
}

test "so it does with text keys, dates and moments" (steps: List<Step>) {
  Trial.new(text_and_dates()).try_steps(steps)
}

test "so it does when all four types own memory" (steps: List<Step>) {
  Trial.new(owners()).try_steps(steps)
}

// Generated lists are short. Here the longest period sets how much of the past stays in view.
fn Trial.try_long_history(take self, longest: Int) {
  horizon = 300
  var rng = random.new(u64(longest)), now = 0, number = 0
  while number < 1400 {
    // Runs of the index can end in the middle of a batch.
    is_batch = rng.below(50) == 0
    var edits = List<Edit>()
    for _ in 0..(if is_batch { rng.below(20) } else { 1 }) {
      start = rng.below(horizon - longest)
      end: Int? = if rng.below(400) == 0 { none } else { start + 1 + rng.below(longest) }
      value: Int? = if rng.below(6) == 0 { none } else { number }
      edits.push(Edit { key: 0, value, start, end })
      number += 1
    }

    now += rng.below(3)
    recorded = if rng.below(20) == 0 { now - 3 } else { now }
    @call(edits, recorded, is_batch)
  }

  for known_at in 0..=now by 37 { @compare_key(0, known_at, horizon) }
  @compare_key(0, none, horizon)

  // A report's writes can begin and end anywhere in a run of the index.
  for gap in [1, 9, 70, 600] {
    for since in 0..now by 211 {
      @compare_reports_within(1, since, since + gap, horizon, edit rng)
    }
  }

  @compare_reports_within(1, since: none, known_at: none, horizon, edit rng)
}

test "a long history agrees with a scan" { Trial.new(numbers()).try_long_history(each(1, 6, 150)) }

test "a long history of dates agrees with a scan" {
  Trial.new(text_and_dates()).try_long_history(6)
}

test "a long history of types that own memory agrees with a scan" {
  Trial.new(owners()).try_long_history(6)
}

// At each moment, some writes are made and taken back in any order. So keys come and go, and the
// busy key 0 crosses the ends of its index's runs in both directions.
fn Trial.try_slips(take self, key_count: Int) {
  var rng = random.new(u64(key_count))
  for now in 0..40 {
    for number in 0..rng.below(40) {
      key = if rng.below(2) == 0 { 0 } else { rng.below(key_count) }
      if rng.below(5) < 2 {
        @take_back(key)
      } else {
        start = rng.below(6)
        value: Int? = if rng.below(6) == 0 { none } else { 100 * now + number }
        @call([Edit { key, value, start, end: start + 1 + rng.below(4) }], now, is_batch: false)
      }

      @compare_reports(key_count, Question { since: now - 1, known_at: none, within: none }, 10)
    }

    @compare_all(key_count, none)
  }

  for now in 0..40 {
    @compare_reports(key_count, Question { since: now - 1, known_at: now, within: none }, 10)
  }
}

test "many slips leave no trace" { Trial.new(numbers()).try_slips(each(2, 5, 25)) }
test "nor do they when all four types own memory" { Trial.new(owners()).try_slips(12) }

// The keys are kept in blocks of up to 512, so it takes this many to split some.
test "a map with many keys agrees with a scan" {
  key_count = 1200
  var trial = Trial.new(text_and_dates()), rng = random.new(1)
  for now in 0..2000 {
    start = rng.below(6)
    value: Int? = if rng.below(6) == 0 { none } else { now }
    made = Edit { key: rng.below(key_count), value, start, end: start + 1 + rng.below(4) }
    trial.call([made], now, is_batch: false)
  }

  known_at = each(some(900), none)
  trial.compare_all(key_count, known_at)
  trial.compare_reports(key_count, Question { since: 500, known_at, within: none }, 10)
}

test "a map that loses most of its keys, and gains others, agrees with a scan" {
  key_count = 1500
  var trial = Trial.new(text_and_dates()), rng = random.new(2)
  for now in 0..2 {
    var keys = List.filled_by(key_count, key => key)
    rng.shuffle(edit keys)
    trial.call(
      keys.map(key => Edit { key, value: key, start: now, end: none }),
      now,
      is_batch: true,
    )
    rng.shuffle(edit keys)
    for key in keys[100..] { trial.take_back(key) }
  }

  trial.compare_all(key_count, none)
  trial.compare_reports(key_count, Question { since: each(-1, 0), known_at: 1, within: none }, 10)
}

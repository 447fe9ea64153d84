// Keeps a map beside its model, makes each call on both, and compares their answers.

import bitemporal { BackwardReport, BitemporalMap, LateWrite }
import ./plain { Edit, Model, Question, Row, plain_timeline }
import ./types { Told, Types, fact_of_segment, fact_of_write, told_by }

pub type Trial<K: Key + Ordered + Copy + Owned, Value: Equal + Copy + Owned, Time: Key + Ordered + Copy + Owned, Known: Key + Ordered + Copy + Owned> {
  types: Types<K, Value, Time, Known>,
  map: BitemporalMap<K, Value, Time, Known>,
  pub readonly model: Model,
  key_count: Int,  // Every key is from 0 up to this, and not including it.
  horizon: Int,    // No period starts before 0, or has a bound past this.
}

pub fn Trial.new(
  take types: Types<K, Value, Time, Known>,
  key_count: Int,
  horizon: Int,
) -> Trial<K, Value, Time, Known> {
  Trial { types, map: BitemporalMap.new(), model: Model {}, key_count, horizon }
}

// Makes the same call on both, and expects the map to refuse it just when it's late.
pub fn Trial.call(edit self, edits: [Edit], recorded: Int, is_batch: Bool) {
  if @model.obstacle(recorded) is some((latest, is_closed)) {
    expect @send(edits, recorded, is_batch) fails LateWrite(late)
      and late.recorded == @types.known_of(recorded)
      and late.latest == @types.known_of(latest)
      and late.is_closed == is_closed
  } else {
    @send(edits, recorded, is_batch)
    for made in edits {
      Edit { key, value, start, end } = made
      @model.rows.push(Row { key, value, start, end, recorded })
      @model.moments.push(recorded)
    }
  }

  @compare_latest()
}

// Expects the key's last row back, unless there's none or what its moment knew is final.
pub fn Trial.take_back(edit self, number: Int) {
  key = @types.key_of(number)
  if @model.rows.find_last_where(row => row.key == number) is some(position) {
    recorded = @model.rows[position].recorded
    if @model.obstacle(recorded) is some((latest, is_closed)) {
      refusal = LateWrite {
        recorded: @types.known_of(recorded),
        latest: @types.known_of(latest),
        is_closed,
      }

      expect @map.take_back(key) fails :too_late(late) and late == refusal
    } else {
      (write, row) = (@map.take_back(key), @model.rows.remove(position))
      expect [fact_of_write(write)] == @types.facts([row])
    }
  } else {
    expect @map.take_back(key) fails :no_writes
  }

  @compare_latest()
}

pub fn Trial.close_through(edit self, moment: Int) {
  @map.close_through(@types.known_of(moment))
  @model.closings.push(moment)
  @compare_latest()
}

fn Trial.compare_latest(self) {
  expect @map.latest_recorded == @types.moment(@model.moments.last())
  expect @map.latest_closed == @types.moment(@model.closings.max())
}

fn Trial.send(edit self, edits: [Edit], recorded: Int, is_batch: Bool) {
  moment = @types.known_of(recorded)
  changes = edits.map(made => @types.change(made))
  if is_batch { return @map.write_all(changes, moment) }

  [change] = changes else panic("only a batch has more or less than one change")
  match change.value {
    some(value) => @map.set(change.key, value, change.period, moment)
    none => @map.withdraw(change.key, change.period, moment)
  }
}

// Tries one key's writes, timeline, lookups and audit trails, at each time from just before 0 to
// the horizon.
pub fn Trial.compare_key(self, number: Int, known_at: Int?) {
  (key, moment) = (@types.key_of(number), @types.moment(known_at))
  known = @model.known(number, known_at)
  expect @map.writes(key, moment).map(made => fact_of_write(made)) == @types.facts(known)
  for at in -1..=@horizon {
    covering = @types.facts(known.filter(row => row.covers(at)))
    value = if covering.last() is some(last) { last.value } else { none }
    expect @map.get(key, @types.time_of(at), moment) == value
    expect @map.corrections(key, @types.time_of(at), moment).map(made => fact_of_write(made))
      == covering
  }

  timeline = @map.timeline(key, moment).map(segment => fact_of_segment(segment))
  expect timeline == @types.facts(plain_timeline(known, @horizon))
}

// Tries every query but the reports.
pub fn Trial.compare_all(self, known_at: Int?) {
  (keys, moment) = (List.filled_by(@key_count, key => key), @types.moment(known_at))
  for key in keys { @compare_key(key, known_at) }
  known = keys.map(key => @model.known(key, known_at))
  expect @map.keys(moment)
    == keys.filter(key => not known[key].is_empty()).map(key => @types.key_of(key))
  for at in -1..=@horizon {
    held = keys.filter_map(key => {
      last = try known[key].last_where(row => row.covers(at))
      (@types.key_of(key), @types.value_of(try last.value))
    })

    snapshot: List<(K, Value)> =
      @map.snapshot(@types.time_of(at), moment).map(((key, value)) => (key, copy value))
    expect snapshot == held
  }
}

// Tries each key's report and the whole map's.
pub fn Trial.compare_reports(self, question: Question) {
  (since, known_at) = (@types.moment(question.since), @types.moment(question.known_at))
  within = question.within.map(((start, end)) => @types.period(start, end))
  if question.since is some(first) and question.known_at is some(second) and first > second {
    refusal = BackwardReport { since: @types.known_of(first), known_at: @types.known_of(second) }
    expect @map.revisions(since, known_at, within) fails BackwardReport(e) and e == refusal
    expect @map.revisions_of(@types.key_of(0), since, known_at, within) fails BackwardReport(e)
      and e == refusal
    return
  }

  var whole = List<Told<K, Value, Time, Known>>()
  for key in 0..@key_count {
    expected = @types.told(@model.report(key, question, @horizon))
    expect told_by(@map.revisions_of(@types.key_of(key), since, known_at, within)) == expected
    whole.append(expected)
  }

  expect told_by(@map.revisions(since, known_at, within)) == whole
}

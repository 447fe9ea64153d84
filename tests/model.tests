// Compares the package with one plain list of writes, which each query scans from the start.

import bitemporal { BitemporalMap, Change, LateWrite, Period, Write }
import random

type Numbers = BitemporalMap<Int, Int, Int, Int>

data Edit { key: Int, value: Int?, start: Int, end: Int? }
data Row { key: Int, value: Int?, start: Int, end: Int?, recorded: Int }

type Model { rows: List<Row> = [] }

fn Model.known(self, key: Int, known_at: Int?) -> List<Row> {
  @rows.filter(row => row.key == key and row.recorded <= (known_at else Int.max_value()))
}

fn Row.covers(self, at: Int) -> Bool { @start <= at < (@end else Int.max_value()) }

// Builds a timeline one tick at a time. No bound is past `horizon`, so what holds there goes on.
fn plain_timeline(known: [Row], horizon: Int) -> List<Row> {
  var segments = List<Row>(), previous: Int? = none
  for at in 0..=horizon {
    winner = known.find_last_where(row => row.covers(at))
    if winner == previous { continue }
    previous = winner
    if edit segments.last() is some(last) and last.end is none { last.end = at }
    if winner is some(position) and known[position].value is not none {
      segments.push(Row { ..known[position], start: at, end: none })
    }
  }

  segments
}

// Makes the same call on both, and expects the map to refuse it just when it's late.
fn call(edit map: Numbers, edit model: Model, edits: [Edit], recorded: Int, is_batch: Bool) {
  if model.rows.last() is some(last) and recorded < last.recorded {
    expect send(edit map, edits, recorded, is_batch) fails LateWrite(late)
      and late.recorded == recorded
      and late.latest == last.recorded
  } else {
    send(edit map, edits, recorded, is_batch)
    for made in edits {
      Edit { key, value, start, end } = made
      model.rows.push(Row { key, value, start, end, recorded })
    }
  }

  expect map.latest_recorded == model.rows.last()?.recorded
}

fn send(edit map: Numbers, edits: [Edit], recorded: Int, is_batch: Bool) {
  changes = edits.map(made => change_of(made))
  if is_batch { return map.write_all(changes, recorded) }

  [change] = changes else panic("only a batch has more or less than one change")
  match change.value {
    some(value) => map.set(change.key, value, change.period, recorded)
    none => map.withdraw(change.key, change.period, recorded)
  }
}

fn change_of(made: Edit) -> Change<Int, Int, Int> {
  Edit { key, value, start, .. } = made
  period = if made.end is some(end) { Period.between(start, end) } else { Period.starting(start) }
  Change { key, value, period }
}

fn row_of(key: Int, made: Write<Int, Int, Int>) -> Row {
  Row {
    key,
    value: made.value,
    start: made.period.start,
    end: made.period.end,
    recorded: made.recorded,
  }
}

// Tries every query at each time from just before 0 to `horizon`.
fn compare(map: Numbers, model: Model, key: Int, known_at: Int?, horizon: Int) {
  known = model.known(key, known_at)
  expect map.writes(key, known_at).map(made => row_of(key, made)) == known
  for at in -1..=horizon {
    covering = known.filter(row => row.covers(at))
    value = if covering.last() is some(last) { last.value } else { none }
    expect map.get(key, at, known_at) == value
    expect map.corrections(key, at, known_at).map(made => row_of(key, made)) == covering
  }

  timeline = map.timeline(key, known_at).map(segment => {
    Period { start, end } = segment.period
    Row { key, value: some(segment.value), start, end, recorded: segment.recorded }
  })

  expect timeline == plain_timeline(known, horizon)
}

fn compare_all_keys(map: Numbers, model: Model, known_at: Int?) {
  keys = [0, 1, 2]
  for key in keys { compare(map, model, key, known_at, 10) }
  expect map.keys(known_at) == keys.filter(key => not model.known(key, known_at).is_empty())
  for at in -1..=10 {
    held = keys.filter_map(key => {
      last = try model.known(key, known_at).filter(row => row.covers(at)).last()
      (key, try last.value)
    })

    expect map.snapshot(at, known_at).map(((key, value)) => (key, Int(value))) == held
  }
}

// With so few keys and times, writes often overlap, touch and tie.
type Small = Int where 0 <= it <= 5
type Length = Int where 1 <= it <= 4
type Delay = Int where -1 <= it <= 2
data SmallEdit { is_other_key: Bool, value: Small?, start: Small, length: Length? }
type Batch = List<SmallEdit> where it.size <= 10
type Call = single(SmallEdit) | batch(Batch)
data Step { call: Call, delay: Delay }

fn edit_of(small: SmallEdit) -> Edit {
  SmallEdit { value, start, .. } = small
  Edit {
    key: Int(small.is_other_key),
    value,
    start,
    end: small.length.map(length => start + length),
  }
}

test "every query agrees with a scan, at every moment" (steps: List<Step>) {
  var map = Numbers.new(), model = Model {}, now = 0
  for step in steps {
    now += step.delay
    match step.call {
      :single(small) => call(edit map, edit model, [edit_of(small)], now, is_batch: false)
      :batch(batch) =>
        call(edit map, edit model, batch.map(small => edit_of(small)), now, is_batch: true)
    }
  }

  compare_all_keys(map, model, none)
  for known_at in Set.of(model.rows.flat_map(row => [row.recorded - 1, row.recorded])) {
    compare_all_keys(map, model, known_at)
  }
}

// Generated lists are short. Here the longest period sets how much of the past stays in view.
test "a long history agrees with a scan" {
  longest = each(1, 6, 150)
  horizon = 300
  var map = Numbers.new(), model = Model {}, rng = random.new(u64(longest)), now = 0
  var number = 0
  while number < 1400 {
    // A batch can end a run of the index in its middle, or several runs.
    is_batch = rng.below(50) == 0
    var edits = List<Edit>()
    for _ in 0..(if is_batch { rng.below(20) } else { 1 }) {
      start = rng.below(horizon - longest)
      end: Int? = if rng.below(400) == 0 { none } else { start + 1 + rng.below(longest) }
      value: Int? = if rng.below(6) == 0 { none } else { number }
      edits.push(Edit { key: 0, value, start, end })
      number += 1
    }

    now += rng.below(3)
    recorded = if rng.below(20) == 0 { now - 3 } else { now }
    call(edit map, edit model, edits, recorded, is_batch)
  }

  for known_at in 0..=now by 37 { compare(map, model, 0, known_at, horizon) }
  compare(map, model, 0, none, horizon)
}

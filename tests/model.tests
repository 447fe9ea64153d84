// Compares the package with one plain list of writes, which each query scans from the start.

import bitemporal { BitemporalMap, LateWrite, Period, Write }
import random

type Numbers = BitemporalMap<Int, Int, Int, Int>

data Row { key: Int, value: Int?, start: Int, end: Int?, recorded: Int }

type Model { rows: List<Row> = [] }

fn Model.known(self, key: Int, known_at: Int?) -> List<Row> {
  @rows.filter(row => row.key == key and row.recorded <= (known_at else Int.max_value()))
}

fn Row.covers(self, at: Int) -> Bool { @start <= at < (@end else Int.max_value()) }

// Builds a timeline one tick at a time. No bound is past `horizon`, so what holds there goes on.
fn plain_timeline(known: [Row], horizon: Int) -> List<Row> {
  var segments = List<Row>(), previous: Int? = none
  for at in 0..=horizon {
    winner = known.find_last_where(row => row.covers(at))
    if winner == previous { continue }
    previous = winner
    if edit segments.last() is some(last) and last.end is none { last.end = at }
    if winner is some(position) and known[position].value is not none {
      segments.push(Row { ..known[position], start: at, end: none })
    }
  }

  segments
}

// Makes the same write in both, and expects the map to refuse it just when it's late.
fn write(edit map: Numbers, edit model: Model, row: Row) {
  if model.rows.last() is some(last) and row.recorded < last.recorded {
    expect send(edit map, row) fails LateWrite { .. }
  } else {
    send(edit map, row)
    model.rows.push(row)
  }

  expect map.latest_recorded == model.rows.last()?.recorded
}

fn send(edit map: Numbers, row: Row) {
  Row { key, start, recorded, .. } = row
  period = if row.end is some(end) { Period.between(start, end) } else { Period.starting(start) }
  match row.value {
    some(value) => map.set(key, value, period, recorded)
    none => map.withdraw(key, period, recorded)
  }
}

fn row_of(key: Int, made: Write<Int, Int, Int>) -> Row {
  Row {
    key,
    value: made.value,
    start: made.period.start,
    end: made.period.end,
    recorded: made.recorded,
  }
}

// Tries every query at each time from just before 0 to `horizon`.
fn compare(map: Numbers, model: Model, key: Int, known_at: Int?, horizon: Int) {
  known = model.known(key, known_at)
  expect map.writes(key, known_at).map(made => row_of(key, made)) == known
  for at in -1..=horizon {
    covering = known.filter(row => row.covers(at))
    value = if covering.last() is some(last) { last.value } else { none }
    expect map.get(key, at, known_at) == value
    expect map.corrections(key, at, known_at).map(made => row_of(key, made)) == covering
  }

  timeline = map.timeline(key, known_at).map(segment => {
    Period { start, end } = segment.period
    Row { key, value: some(segment.value), start, end, recorded: segment.recorded }
  })

  expect timeline == plain_timeline(known, horizon)
}

fn compare_all_keys(map: Numbers, model: Model, known_at: Int?) {
  keys = [0, 1, 2]
  for key in keys { compare(map, model, key, known_at, 10) }
  expect map.keys(known_at) == keys.filter(key => not model.known(key, known_at).is_empty())
  for at in -1..=10 {
    held = keys.filter_map(key => {
      last = try model.known(key, known_at).filter(row => row.covers(at)).last()
      (key, try last.value)
    })

    expect map.snapshot(at, known_at).map(((key, value)) => (key, Int(value))) == held
  }
}

// With so few keys and times, writes often overlap, touch and tie.
type Small = Int where 0 <= it <= 5
type Length = Int where 1 <= it <= 4
type Delay = Int where -1 <= it <= 2
data Step { is_other_key: Bool, value: Small?, start: Small, length: Length?, delay: Delay }

test "every query agrees with a scan, at every moment" (steps: List<Step>) {
  var map = Numbers.new(), model = Model {}, now = 0
  for step in steps {
    Step { value, start, .. } = step
    end = step.length.map(length => start + length)
    now += step.delay
    write(edit map, edit model, Row {
      key: Int(step.is_other_key),
      value,
      start,
      end,
      recorded: now,
    })
  }

  compare_all_keys(map, model, none)
  for row in model.rows {
    for known_at in [row.recorded - 1, row.recorded] { compare_all_keys(map, model, known_at) }
  }
}

// Generated lists are short. Here the longest period sets how much of the past stays in view.
test "a long history agrees with a scan" {
  longest = each(1, 6, 150)
  horizon = 300
  var map = Numbers.new(), model = Model {}, rng = random.new(u64(longest)), now = 0
  for number in 0..1400 {
    start = rng.below(horizon - longest)
    end: Int? = if rng.below(400) == 0 { none } else { start + 1 + rng.below(longest) }
    value: Int? = if rng.below(6) == 0 { none } else { number }
    now += rng.below(3)
    recorded = if rng.below(20) == 0 { now - 3 } else { now }
    write(edit map, edit model, Row { key: 0, value, start, end, recorded })
  }

  for known_at in 0..=now by 37 { compare(map, model, 0, known_at, horizon) }
  compare(map, model, 0, none, horizon)
}

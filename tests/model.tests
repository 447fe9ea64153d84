// Compares the package with one plain list of writes, which each query scans from the start.

import random
import ./model/plain { Edit, Question }
import ./model/trial { Trial }
import ./model/types { Types, numbers, owners, text_and_dates }

// A test's periods all lie before one of these.
const short_horizon = 10
const long_horizon = 300

// Asks for the same report over all time, from some time on, and between two times.
fn random_questions(
  edit rng: random.Rng,
  since: Int?,
  known_at: Int?,
  horizon: Int,
) -> List<Question> {
  start = rng.below(horizon) - 1
  end = start + 1 + rng.below(horizon - start)
  periods: List<(Int, Int?)?> = [none, some((start, none)), some((start, some(end)))]
  periods.map(within => Question { since, known_at, within })
}

// With so few keys and times, writes often overlap, touch and tie.
type Small = Int where 0 <= it <= 5
type Length = Int where 1 <= it <= 4
type Delay = Int where -1 <= it <= 2
data SmallEdit { is_other_key: Bool, value: Small?, start: Small, length: Length? }
type Batch = List<SmallEdit> where it.size <= 10
type Offset = Int where -3 <= it <= 3
type SmallKey = Int where 0 <= it <= 2
type SmallKeys = List<SmallKey> where it.size <= 10
type Call = single(SmallEdit) | batch(Batch) | close(Offset) | take_back(SmallKeys)
data Step { call: Call, delay: Delay }

fn edit_of(small: SmallEdit) -> Edit {
  SmallEdit { value, start, .. } = small
  Edit {
    key: Int(small.is_other_key),
    value,
    start,
    end: small.length.map(length => start + length),
  }
}

fn try_steps<K: Key + Ordered + Copy + Owned, Value: Equal + Copy + Owned, Time: Key + Ordered + Copy + Owned, Known: Key + Ordered + Copy + Owned>(
  take types: Types<K, Value, Time, Known>,
  steps: [Step],
) {
  var trial = Trial.new(types, key_count: 3, short_horizon), now = 0
  for step in steps {
    now += step.delay
    match step.call {
      :single(small) => trial.call([edit_of(small)], now, is_batch: false)
      :batch(batch) => trial.call(batch.map(small => edit_of(small)), now, is_batch: true)
      :close(offset) => trial.close_through(now + offset)
      :take_back(keys) => for key in keys { trial.take_back(key) }
    }
  }

  trial.compare_all(none)
  moments = trial.model.moments.flat_map(moment => [moment - 1, moment]) + trial.model.closings
  for known_at in Set.of(moments) { trial.compare_all(known_at) }

  // Each moment ends a report from a random one, which may be later, and starts one that's open.
  var rng = random.new(u64(steps.size))
  ends = Set.of(moments).keys().map(moment => some(moment)) + [none]
  for moment in ends {
    since = ends[rng.below(ends.size)]
    for question in random_questions(edit rng, since, known_at: moment, short_horizon) {
      trial.compare_reports(question)
    }

    trial.compare_reports(Question { since: moment, known_at: none, within: none })
  }
}

test "every query agrees with a scan, at every moment" (steps: List<Step>) {
  try_steps(numbers(), steps)
}

test "so it does on a map that's never closed" (steps: List<Step>) {
  try_steps(numbers(), steps.filter(step => step.call is not :close(_)))
}

test "so it does with text keys, dates and moments" (steps: List<Step>) {
  try_steps(text_and_dates(), steps)
}

test "so it does when all four types own memory" (steps: List<Step>) { try_steps(owners(), steps) }

// Generated lists are short. Here the longest period sets how much of the past stays in view.
fn try_long_history<K: Key + Ordered + Copy + Owned, Value: Equal + Copy + Owned, Time: Key + Ordered + Copy + Owned, Known: Key + Ordered + Copy + Owned>(
  take types: Types<K, Value, Time, Known>,
  longest: Int,
) {
  var trial = Trial.new(types, key_count: 1, long_horizon)
  var rng = random.new(u64(longest)), now = 0, number = 0
  while number < 1400 {
    // Runs of the index can end in the middle of a batch.
    is_batch = rng.below(50) == 0
    var edits = List<Edit>()
    for _ in 0..(if is_batch { rng.below(20) } else { 1 }) {
      start = rng.below(long_horizon - longest)
      end: Int? = if rng.below(400) == 0 { none } else { start + 1 + rng.below(longest) }
      value: Int? = if rng.below(6) == 0 { none } else { number }
      edits.push(Edit { key: 0, value, start, end })
      number += 1
    }

    now += rng.below(3)
    recorded = if rng.below(20) == 0 { now - 3 } else { now }
    trial.call(edits, recorded, is_batch)
  }

  for known_at in 0..=now by 37 { trial.compare_key(0, known_at) }
  trial.compare_key(0, none)

  // A report's writes can begin and end anywhere in a run of the index.
  for gap in [1, 9, 70, 600] {
    for since in 0..now by 211 {
      for question in random_questions(edit rng, since, since + gap, long_horizon) {
        trial.compare_reports(question)
      }
    }
  }

  for question in random_questions(edit rng, since: none, known_at: none, long_horizon) {
    trial.compare_reports(question)
  }
}

test "a long history agrees with a scan" { try_long_history(numbers(), each(1, 6, 150)) }

test "a long history of dates agrees with a scan" { try_long_history(text_and_dates(), 6) }

test "a long history of types that own memory agrees with a scan" { try_long_history(owners(), 6) }

// At each moment, some writes are made and taken back in any order. So keys come and go, and the
// busy key 0 crosses the ends of its index's runs in both directions.
fn try_slips<K: Key + Ordered + Copy + Owned, Value: Equal + Copy + Owned, Time: Key + Ordered + Copy + Owned, Known: Key + Ordered + Copy + Owned>(
  take types: Types<K, Value, Time, Known>,
  key_count: Int,
) {
  var trial = Trial.new(types, key_count, short_horizon), rng = random.new(u64(key_count))
  for now in 0..40 {
    for number in 0..rng.below(40) {
      key = if rng.below(2) == 0 { 0 } else { rng.below(key_count) }
      if rng.below(5) < 2 {
        trial.take_back(key)
      } else {
        start = rng.below(6)
        value: Int? = if rng.below(6) == 0 { none } else { 100 * now + number }
        trial.call(
          [Edit { key, value, start, end: start + 1 + rng.below(4) }],
          now,
          is_batch: false,
        )
      }

      trial.compare_reports(Question { since: now - 1, known_at: none, within: none })
    }

    trial.compare_all(none)
  }

  for now in 0..40 {
    trial.compare_reports(Question { since: now - 1, known_at: now, within: none })
  }
}

test "many slips leave no trace" { try_slips(numbers(), each(2, 5, 25)) }
test "nor do they when all four types own memory" { try_slips(owners(), 12) }

// The keys are kept in blocks of up to 512, so it takes this many to split some.
test "a map with many keys agrees with a scan" {
  key_count = 1200
  var trial = Trial.new(text_and_dates(), key_count, short_horizon), rng = random.new(1)
  for now in 0..2000 {
    start = rng.below(6)
    value: Int? = if rng.below(6) == 0 { none } else { now }
    made = Edit { key: rng.below(key_count), value, start, end: start + 1 + rng.below(4) }
    trial.call([made], now, is_batch: false)
  }

  known_at = each(some(900), none)
  trial.compare_all(known_at)
  trial.compare_reports(Question { since: 500, known_at, within: none })
}

test "a map that loses most of its keys, and gains others, agrees with a scan" {
  key_count = 1500
  var trial = Trial.new(text_and_dates(), key_count, short_horizon), rng = random.new(2)
  for now in 0..2 {
    var keys = List.filled_by(key_count, key => key)
    rng.shuffle(edit keys)
    trial.call(
      keys.map(key => Edit { key, value: key, start: now, end: none }),
      now,
      is_batch: true,
    )

    rng.shuffle(edit keys)
    for key in keys[100..] { trial.take_back(key) }
  }

  trial.compare_all(none)
  trial.compare_reports(Question { since: each(-1, 0), known_at: 1, within: none })
}

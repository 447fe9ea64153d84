// Compares the package with one plain list of writes, which each query scans from the start.
// The tests are here. The list, the map's types, the calls that are drawn and the comparing are
// each in a file in model/.

import random
import ./model/draws {
  TimedCall, edit_of, long_horizon, random_edit, random_questions, short_horizon, small_key_count,
}
import ./model/plain { Edit, Question }
import ./model/trial { Trial }
import ./model/types { Types, numbers, owners, text_and_dates }

// Makes the calls, and then asks every query at each moment that could matter.
fn try_calls<K: Key + Ordered + Copy + Owned, Value: Equal + Copy + Owned, Time: Key + Ordered + Copy + Owned, Known: Key + Ordered + Copy + Owned>(
  take types: Types<K, Value, Time, Known>,
  calls: [TimedCall],
) {
  var trial = Trial.new(types, small_key_count, short_horizon), now = 0
  for timed in calls {
    now += timed.delay
    match timed.call {
      :single(small) => trial.call([edit_of(small)], now, is_batch: false)
      :batch(batch) => trial.call(batch.map(small => edit_of(small)), now, is_batch: true)
      :close(offset) => trial.close_through(now + offset)
      :take_back(keys) => for key in keys { trial.take_back(key) }
    }
  }

  trial.compare_all(none)
  moments = trial.model.moments.flat_map(moment => [moment - 1, moment]) + trial.model.closings
  for known_at in Set.of(moments) { trial.compare_all(known_at) }

  // Each moment ends a report from a random one, which may be later, and starts one that's open.
  var rng = random.new(u64(calls.size))
  ends = Set.of(moments).keys().map(moment => some(moment)) + [none]
  for moment in ends {
    since = ends[rng.below(ends.size)]
    for question in random_questions(edit rng, since, known_at: moment, short_horizon) {
      trial.compare_reports(question)
    }

    trial.compare_reports(Question { since: moment, known_at: none, within: none })
  }
}

test "every query agrees with a scan, at every moment" (calls: List<TimedCall>) {
  try_calls(numbers(), calls)
}

test "every query agrees with a scan, on a map that's never closed" (calls: List<TimedCall>) {
  try_calls(numbers(), calls.filter(timed => timed.call is not :close(_)))
}

test "every query agrees with a scan, with text keys, dates and moments" (calls: List<TimedCall>) {
  try_calls(text_and_dates(), calls)
}

test "every query agrees with a scan, when all four types own memory" (calls: List<TimedCall>) {
  try_calls(owners(), calls)
}

// Generated lists are short. Here the longest period sets how much of the past stays in view.
fn try_long_history<K: Key + Ordered + Copy + Owned, Value: Equal + Copy + Owned, Time: Key + Ordered + Copy + Owned, Known: Key + Ordered + Copy + Owned>(
  take types: Types<K, Value, Time, Known>,
  longest: Int,
) {
  var trial = Trial.new(types, key_count: 1, long_horizon)
  var rng = random.new(u64(longest)), now = 0, number = 0
  while number < 1400 {
    // Runs of the index can end in the middle of a batch.
    is_batch = rng.below(50) == 0
    var edits = List<Edit>()
    for _ in 0..(if is_batch { rng.below(20) } else { 1 }) {
      edits.push(random_edit(edit rng, key: 0, value: number, long_horizon, longest))
      number += 1
    }

    now += rng.below(3)
    recorded = if rng.below(20) == 0 { now - 3 } else { now }
    trial.call(edits, recorded, is_batch)
  }

  for known_at in 0..=now by 37 { trial.compare_key(0, known_at) }
  trial.compare_key(0, none)

  // A report's writes can begin and end anywhere in a run of the index.
  for gap in [1, 9, 70, 600] {
    for since in 0..now by 211 {
      for question in random_questions(edit rng, since, since + gap, long_horizon) {
        trial.compare_reports(question)
      }
    }
  }

  for question in random_questions(edit rng, since: none, known_at: none, long_horizon) {
    trial.compare_reports(question)
  }
}

test "a long history agrees with a scan" { try_long_history(numbers(), each(1, 6, 150)) }
test "a long history of dates agrees with a scan" { try_long_history(text_and_dates(), 6) }
test "a long history of types that own memory agrees with a scan" { try_long_history(owners(), 6) }

// At each moment, some writes are made and taken back in any order. So keys come and go, and the
// busy key 0 crosses the ends of its index's runs in both directions.
fn try_slips<K: Key + Ordered + Copy + Owned, Value: Equal + Copy + Owned, Time: Key + Ordered + Copy + Owned, Known: Key + Ordered + Copy + Owned>(
  take types: Types<K, Value, Time, Known>,
  key_count: Int,
) {
  var trial = Trial.new(types, key_count, short_horizon), rng = random.new(u64(key_count))
  for now in 0..40 {
    for number in 0..rng.below(40) {
      key = if rng.below(2) == 0 { 0 } else { rng.below(key_count) }
      if rng.below(5) < 2 {
        trial.take_back(key)
      } else {
        trial.call([random_edit(edit rng, key, value: 100 * now + number)], now, is_batch: false)
      }

      trial.compare_reports(Question { since: now - 1, known_at: none, within: none })
    }

    trial.compare_all(none)
  }

  for now in 0..40 {
    trial.compare_reports(Question { since: now - 1, known_at: now, within: none })
  }
}

test "many slips leave no trace" { try_slips(numbers(), each(2, 5, 25)) }
test "many slips leave no trace, when all four types own memory" { try_slips(owners(), 12) }

// The keys are kept in blocks of up to 512, so it takes this many to split some.
test "a map with many keys agrees with a scan" {
  key_count = 1200
  var trial = Trial.new(text_and_dates(), key_count, short_horizon), rng = random.new(1)
  for now in 0..2000 {
    key = rng.below(key_count)
    trial.call([random_edit(edit rng, key, value: now)], now, is_batch: false)
  }

  known_at = each(some(900), none)
  trial.compare_all(known_at)
  trial.compare_reports(Question { since: 500, known_at, within: none })
}

test "a map that loses most of its keys, and gains others, agrees with a scan" {
  key_count = 1500
  var trial = Trial.new(text_and_dates(), key_count, short_horizon), rng = random.new(2)
  for now in 0..2 {
    var keys = List.filled_by(key_count, key => key)
    rng.shuffle(edit keys)
    edits = keys.map(key => Edit { key, value: key, start: now, end: none })
    trial.call(edits, now, is_batch: true)
    rng.shuffle(edit keys)
    for key in keys[100..] { trial.take_back(key) }
  }

  trial.compare_all(none)
  trial.compare_reports(Question { since: each(-1, 0), known_at: 1, within: none })
}

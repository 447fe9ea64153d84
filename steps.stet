// Flattens overlapping writes into a list of steps, which says who wins at each time.

import ./period { Period, is_asked, is_between }

// From `start` until the next step, the winner is the write at this position in its key's history.
// It's none where no write applies, which is also so before the first step.
pub data Step<Time: Key + Ordered + Copy + Owned> { start: Time, winner: Size? }

// The winner at some time, and the first later time that has another. With no end, there's no such
// time.
pub data Reign<Time: Key + Ordered + Copy + Owned> { winner: Size?, end: Time? }

// Returns the steps of a single write.
pub fn of_period<Time: Key + Ordered + Copy + Owned>(
  period: Period<Time>,
  position: Size,
) -> List<Step<Time>> {
  claim is_ordered(result)
  claim every time: Time {
    winner_of(result, time) == if period.covers(time) { some(position) } else { none }
  }

  first = Step { start: period.start, winner: some(position) }
  if period.end is some(end) { [first, Step { start: end, winner: none }] } else { [first] }
}

pub fn winner_at<Time: Key + Ordered + Copy + Owned>(steps: [Step<Time>], at: Time) -> Size? {
  proved require is_ordered(steps)

  claim result == winner_of(steps, at)

  begun = steps.partition_point(step => step.start <= at)

  // The search and `winner_of` stop at the same step, since every later one starts after `at`.
  proof later_steps_are_ignored(steps, begun, at)
  last_winner(steps[..begun])
}

pub fn reign_at<Time: Key + Ordered + Copy + Owned>(steps: [Step<Time>], at: Time) -> Reign<Time> {
  proved require is_ordered(steps), has_no_repeats(steps)

  claim if result.end is some(end) { at < end and winner_of(steps, end) != result.winner }
  claim every time: Time {
    if is_between(time, at, result.end) { winner_of(steps, time) == result.winner }
  }

  claim winner_of(steps, at) == result.winner

  begun = steps.partition_point(step => step.start <= at)
  proof if begun > 0 { step_holds_until_next(steps, begun - 1) }
  proof if begun < steps.size { step_holds_until_next(steps, begun) }
  prove every time: Time {
    if begun == 0 and is_between(time, at, steps.get(0)?.start) { winner_of(steps, time) is none }
  } by {
    later_steps_are_ignored(steps, 0, time)
  }

  Reign { winner: last_winner(steps[..begun]), end: steps.get(begun)?.start }
}

// This is `reign_at` for a single write, without making its steps.
pub fn reign_in_period<Time: Key + Ordered + Copy + Owned>(
  period: Period<Time>,
  position: Size,
  at: Time,
) -> Reign<Time> {
  if period.covers(at) { return Reign { winner: position, end: period.end } }
  Reign { winner: none, end: if at < period.start { period.start } else { none } }
}

// Lays the part of `older` that's in `within` under `newer`, which is then right only there. If
// that part has no winner, this costs only the searches that find it.
pub fn lay_under<Time: Key + Ordered + Copy + Owned>(
  edit newer: List<Step<Time>>,
  older: [Step<Time>],
  within: Period<Time>?,
) {
  proved require is_ordered(older), is_ordered(newer), has_no_repeats(newer)

  claim is_ordered(newer) and has_no_repeats(newer)
  claim every time: Time {
    if is_asked(time, within) {
      winner_of(newer, time) == (winner_of(old newer, time) else winner_of(older, time))
    }
  }

  shown = during(older, within)
  if shown.all(step => step.winner is none) { return }

  // Each call can leave a step before the period, and those mustn't pile up.
  newer = overlay(shown, during(newer, within))
}

// Returns just the steps that hold at some time in `within`, or all of them if that's none. They
// may name the wrong winner at other times.
fn during<Time: Key + Ordered + Copy + Owned>(
  steps: [Step<Time>],
  within: Period<Time>?,
) -> [Step<Time>] {
  from steps
  proved require is_ordered(steps)

  claim is_ordered(result)
  claim every time: Time {
    if is_asked(time, within) { winner_of(result, time) == winner_of(steps, time) }
  }

  period = within else return steps
  end = steps.partition_point(step => period.end is not some(bound) or step.start < bound)
  begun = steps[..end].partition_point(step => step.start <= period.start)

  // The last step that has begun is the one that holds as the period starts.
  first = max(begun - 1, 0)
  prove every time: Time {
    if period.covers(time) { winner_of(steps[first..end], time) == winner_of(steps, time) }
  } by {
    later_steps_are_ignored(steps, end, time)
    earlier_steps_are_ignored(steps[..end], first, time)
  }

  steps[first..end]
}

// Lays `newer` over `older`, which shows through only where `newer` has no winner. Neighboring
// steps of the result have different winners.
fn overlay<Time: Key + Ordered + Copy + Owned>(
  older: [Step<Time>],
  newer: [Step<Time>],
) -> List<Step<Time>> {
  proved require is_ordered(older), is_ordered(newer)

  claim is_ordered(result) and has_no_repeats(result)
  claim every time: Time {
    winner_of(result, time) == (winner_of(newer, time) else winner_of(older, time))
  }

  var merged = List<Step<Time>>(), older_done = 0, newer_done = 0
  while older_done < older.size or newer_done < newer.size {
    decreases older.size - older_done + newer.size - newer_done
    invariant 0 <= older_done <= older.size and 0 <= newer_done <= newer.size

    // Every step that's done starts before any that's left, so `merged` stays in order.
    invariant is_ordered(merged) and has_no_repeats(merged)
    invariant precedes(merged, older, older_done) and precedes(merged, newer, newer_done)
    invariant precedes(older[..older_done], newer, newer_done)
    invariant precedes(newer[..newer_done], older, older_done)

    // Leaving out a step whose winner is the same as the last one's changes nothing.
    invariant last_winner(merged)
      == (last_winner(newer[..newer_done]) else last_winner(older[..older_done]))
    invariant every time: Time {
      winner_of(merged, time)
        == (winner_of(newer[..newer_done], time) else winner_of(older[..older_done], time))
    }

    is_older_next = newer_done == newer.size
      or (older_done < older.size and older[older_done].start < newer[newer_done].start)
    start = if is_older_next { older[older_done].start } else { newer[newer_done].start }
    if older_done < older.size and older[older_done].start == start { older_done += 1 }
    if not is_older_next { newer_done += 1 }

    winner = last_winner(newer[..newer_done]) else last_winner(older[..older_done])
    if winner != last_winner(merged) { merged.push(Step { start, winner }) }
  }

  merged
}

fn last_winner<Time: Key + Ordered + Copy + Owned>(steps: [Step<Time>]) -> Size? {
  (try steps.last()).winner
}

pub spec fn is_ordered<Time: Key + Ordered + Copy + Owned>(steps: [Step<Time>]) -> Bool {
  every later in 0..steps.size {
    every earlier in 0..later { steps[earlier].start < steps[later].start }
  }
}

// Whether each step changes the winner, which is none before the first.
pub spec fn has_no_repeats<Time: Key + Ordered + Copy + Owned>(steps: [Step<Time>]) -> Bool {
  (steps.size == 0 or steps[0].winner is not none)
    and every later in 1..steps.size { steps[later - 1].winner != steps[later].winner }
}

// What a list of steps means: the winner at a time is that of the last step that has begun.
pub spec fn winner_of<Time: Key + Ordered + Copy + Owned>(steps: [Step<Time>], at: Time) -> Size? {
  last = try steps.last()
  if last.start <= at { last.winner } else { winner_of(steps[..steps.size - 1], at) }
}

// Whether `done` ends before the step at `next` in `other` begins, if there are such steps.
spec fn precedes<Time: Key + Ordered + Copy + Owned>(
  done: [Step<Time>],
  other: [Step<Time>],
  next: Int,
) -> Bool {
  done.size == 0 or not 0 <= next < other.size or done[done.size - 1].start < other[next].start
}

pub proof fn later_steps_are_ignored<Time: Key + Ordered + Copy + Owned>(
  steps: [Step<Time>],
  begun: Int,
  at: Time,
) {
  require 0 <= begun <= steps.size, every later in begun..steps.size { at < steps[later].start }

  claim winner_of(steps, at) == winner_of(steps[..begun], at)

  if begun < steps.size { later_steps_are_ignored(steps[..steps.size - 1], begun, at) }
}

proof fn earlier_steps_are_ignored<Time: Key + Ordered + Copy + Owned>(
  steps: [Step<Time>],
  first: Int,
  at: Time,
) {
  require first == 0 or (0 < first < steps.size and steps[first].start <= at)

  claim winner_of(steps[first..], at) == winner_of(steps, at)

  if 0 < first < steps.size - 1 {
    earlier_steps_are_ignored(steps[..steps.size - 1], first, at)
  }
}

pub proof fn step_holds_until_next<Time: Key + Ordered + Copy + Owned>(
  steps: [Step<Time>],
  at: Int,
) {
  require is_ordered(steps), 0 <= at < steps.size

  claim every time: Time {
    if steps[at].start <= time and (at + 1 == steps.size or time < steps[at + 1].start) {
      winner_of(steps, time) == steps[at].winner
    }
  }
}

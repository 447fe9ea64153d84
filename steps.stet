// Flattens overlapping writes into a list of steps, which says who wins at each time.

import ./period { Period }

// From `start` until the next step, the winner is the write at this position in its key's history.
// It's none where no write applies, which is also so before the first step.
pub data Step<Time: Key + Ordered + Copy + Owned> { start: Time, winner: Size? }

// Returns the steps of a single write.
pub fn of_period<Time: Key + Ordered + Copy + Owned>(
  period: Period<Time>,
  position: Size,
) -> List<Step<Time>> {
  first = Step { start: period.start, winner: some(position) }
  if period.end is some(end) { [first, Step { start: end, winner: none }] } else { [first] }
}

pub fn winner_at<Time: Key + Ordered + Copy + Owned>(steps: [Step<Time>], at: Time) -> Size? {
  last_winner(steps[..steps.partition_point(step => step.start <= at)])
}

// Lays `newer` over `older`, which shows through only where `newer` has no winner. Neighboring
// steps of the result have different winners.
pub fn overlay<Time: Key + Ordered + Copy + Owned>(
  older: [Step<Time>],
  newer: [Step<Time>],
) -> List<Step<Time>> {
  var merged = List<Step<Time>>(), older_done = 0, newer_done = 0
  while older_done < older.size or newer_done < newer.size {
    is_older_next = newer_done == newer.size
      or (older_done < older.size and older[older_done].start < newer[newer_done].start)
    start = if is_older_next { older[older_done].start } else { newer[newer_done].start }
    if older_done < older.size and older[older_done].start == start { older_done += 1 }
    if not is_older_next { newer_done += 1 }

    winner = last_winner(newer[..newer_done]) else last_winner(older[..older_done])
    if winner != last_winner(merged) { merged.push(Step { start, winner }) }
  }

  merged
}

fn last_winner<Time: Key + Ordered + Copy + Owned>(steps: [Step<Time>]) -> Size? {
  (try steps.last()).winner
}

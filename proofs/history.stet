// What the proofs say of the index, and the lemmas that they use.

part of history

// Whether `winner` is the last position in `first..end` whose write covers the time.
pub spec fn is_winner<Value: Owned, Time: Key + Ordered + Copy + Owned, Known: Key + Ordered + Copy + Owned>(
  winner: Int?,
  writes: [Write<Value, Time, Known>],
  first: Int,
  end: Int,
  at: Time,
) -> Bool {
  0 <= first <= end <= writes.size and match winner {
    some(position) => first <= position < end
      and writes[position].period.covers(at)
      and every later in position + 1..end { not writes[later].period.covers(at) }
    none => every position in first..end { not writes[position].period.covers(at) }
  }
}

// Whether `flat` names the right winner at every time in `within`, among the writes in
// `first..end`.
pub spec fn sums_up<Value: Owned, Time: Key + Ordered + Copy + Owned, Known: Key + Ordered + Copy + Owned>(
  flat: [Step<Time>],
  writes: [Write<Value, Time, Known>],
  first: Int,
  end: Int,
  within: Period<Time>?,
) -> Bool {
  every time: Time {
    if is_asked(time, within) {
      is_winner(steps.winner_of(flat, time), writes, first, end, time)
    }
  }
}

// Whether `reign` has the winner among the writes in `first..end` from `at` on, and ends just where
// that changes.
pub spec fn is_reign<Value: Owned, Time: Key + Ordered + Copy + Owned, Known: Key + Ordered + Copy + Owned>(
  reign: Reign<Time>,
  writes: [Write<Value, Time, Known>],
  first: Int,
  end: Int,
  at: Time,
) -> Bool {
  is_winner(reign.winner, writes, first, end, at)
    and (reign.end is not some(stop)
      or (at < stop and not is_winner(reign.winner, writes, first, end, stop)))
    and every time: Time {
      if is_between(time, at, reign.end) { is_winner(reign.winner, writes, first, end, time) }
    }
}

// How many writes are in the run that ends after `count` of them.
spec fn run_ending(count: Int) -> Int {
  claim result >= 1
  claim count <= 0 or result <= count

  if count <= 0 or count % fan_out != 0 { 1 } else { fan_out * run_ending(count / fan_out) }
}

// How many runs the first `count` writes split into, which is the sum of its digits in base 8.
spec fn runs_in(count: Int) -> Int {
  claim result >= 0

  if count <= 0 { 0 } else { count % fan_out + runs_in(count / fan_out) }
}

proof fn runs_are_few(count: Int, size: Int) {
  require count <= size

  claim runs_in(count) <= most_probes(size)

  if count > 0 { runs_are_few(count / fan_out, size / fan_out) }
}

proof fn last_run_counts_once(count: Int) {
  require count > 0

  claim runs_in(count - run_ending(count)) == runs_in(count) - 1

  if count % fan_out == 0 { last_run_counts_once(count / fan_out) }
}

// Whether each summary has the length of its run, and agrees with that run's writes.
spec fn are_summaries_of<Value: Owned, Time: Key + Ordered + Copy + Owned, Known: Key + Ordered + Copy + Owned>(
  summaries: [Summary<Time>],
  writes: [Write<Value, Time, Known>],
) -> Bool {
  every number, summary in summaries {
    summary.length == run_ending((number + 1) * fan_out)
      and sums_up(
        summary.steps,
        writes,
        (number + 1) * fan_out - summary.length,
        (number + 1) * fan_out,
        within: none,
      )
  }
}

// Moving back to the next winner adds just that write to an audit trail.
proof fn trail_gains_winner<Value: Owned, Time: Key + Ordered + Copy + Owned, Known: Key + Ordered + Copy + Owned>(
  writes: [Write<Value, Time, Known>],
  position: Int,
  count: Int,
  at: Time,
  known_at: Known?,
) {
  require is_winner(position, writes, 0, count, at), writes[position].is_known(known_at)

  claim identical(
    writes[position..].filter(write => write.applies(at, known_at)),
    [writes[position]] + writes[count..].filter(write => write.applies(at, known_at)),
  )
}

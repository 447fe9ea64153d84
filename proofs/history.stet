// Why a search of the index finds what a scan would, in few probes.

part of history

// How many writes are in the run that ends after `count` of them.
spec fn run_ending(count: Int) -> Int {
  claim result >= 1
  claim count <= 0 or result <= count

  if count <= 0 or count % fan_out != 0 { 1 } else { fan_out * run_ending(count / fan_out) }
}

// How many runs the first `count` writes split into, which is the sum of its digits in base 8.
spec fn runs_in(count: Int) -> Int {
  claim result >= 0

  if count <= 0 { 0 } else { count % fan_out + runs_in(count / fan_out) }
}

proof fn runs_are_few(count: Int, size: Int) {
  require count <= size

  claim runs_in(count) <= most_probes(size)

  if count > 0 { runs_are_few(count / fan_out, size / fan_out) }
}

proof fn last_run_counts_once(count: Int) {
  require count > 0

  claim runs_in(count - run_ending(count)) == runs_in(count) - 1

  if count % fan_out == 0 { last_run_counts_once(count / fan_out) }
}

// Whether each summary has the length of its run, and agrees with that run's writes.
spec fn are_summaries_of<Value: Owned, Time: Key + Ordered + Copy + Owned, Known: Key + Ordered + Copy + Owned>(
  summaries: [Summary<Time>],
  writes: [Write<Value, Time, Known>],
) -> Bool {
  every number, summary in summaries {
    summary.length == run_ending((number + 1) * fan_out)
      and sums_up(
        summary.steps,
        writes,
        (number + 1) * fan_out - summary.length,
        (number + 1) * fan_out,
        within: none,
      )
  }
}

// Moving back to the next winner adds just that write to an audit trail.
proof fn trail_gains_winner<Value: Owned, Time: Key + Ordered + Copy + Owned, Known: Key + Ordered + Copy + Owned>(
  writes: [Write<Value, Time, Known>],
  position: Int,
  count: Int,
  at: Time,
  known_at: Known?,
) {
  require is_winner(position, writes, 0, count, at), writes[position].is_known(known_at)

  claim identical(
    writes[position..].filter(write => write.applies(at, known_at)),
    [writes[position]] + writes[count..].filter(write => write.applies(at, known_at)),
  )
}

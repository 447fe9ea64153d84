// The writes to one key, the index over them, and each search of that index. What's made from the
// searches is in timeline.stet and report.stet.
//
// Writes are added and removed only at the end, so they're in the order recorded, and those that a
// moment knew are a prefix of the list. Every 8th write ends a run whose flattened steps are kept
// as a summary. A run has 8, 64, 512 or more writes: the largest power of 8 that divides the count
// so far. So any prefix splits into at most 7 runs of each size, and a search goes through those,
// newest first, with a binary search in each. A summary never changes, and lasts as long as the
// write that ends its run.

part proofs/history

import ./period as periods { Period, is_asked, is_between }
import ./steps { Reign, Step }
import ./write { Write, scan }

// A larger number saves memory, and gives each search more runs to try.
const fan_out = 8

// No run is empty, so a search that skips one always gets nearer to the first write.
type RunLength = Size where it > 0

// The steps of a run of writes.
type Summary<Time: Key + Ordered + Copy + Owned> { length: RunLength, steps: List<Step<Time>> }
  claim steps.is_ordered(@steps) and steps.has_no_repeats(@steps)

pub type History<Value: Owned, Time: Key + Ordered + Copy + Owned, Known: Key + Ordered + Copy + Owned> {
  pub readonly key_number: Size,  // What the map's journal calls this key.
  pub readonly writes: List<Write<Value, Time, Known>>,
  summaries: List<Summary<Time>>,  // The first ends after 8 writes, the next after 16, and so on.
}
  // The writes are in the order recorded.
  claim every later in 0..@writes.size {
    every earlier in 0..later { @writes[earlier].recorded <= @writes[later].recorded }
  }

  // Every run has its summary.
  claim @summaries.size == @writes.size / fan_out
  claim are_summaries_of(@summaries, @writes)

pub fn History.new(key_number: Size) -> History<Value, Time, Known> {
  History { key_number, writes: [], summaries: [] }
}

pub fn History.add(edit self, take write: Write<Value, Time, Known>) {
  proved require every earlier in @writes { earlier.recorded <= write.recorded }

  claim never panics
  claim identical(@writes, old @writes + [old write]) and @key_number == old @key_number

  @writes.push(write)
  count = @writes.size
  if count % fan_out == 0 {
    length = run_length(count)
    @summaries.push(Summary { length, steps: flatten(@writes, @summaries, count - length, count) })
  }
}

// Undoes the last `add`, and returns its write.
pub fn History.remove_last(edit self) -> Write<Value, Time, Known> {
  proved require not @writes.is_empty()

  claim never panics
  claim identical(old @writes, @writes + [result]) and @key_number == old @key_number

  if @writes.size % fan_out == 0 { @summaries.pop() }
  @writes.remove(@writes.size - 1)
}

// Whether the last write was recorded at `moment`.
pub fn History.ends_at(self, moment: Known) -> Bool {
  @writes.last() is some(last) and last.recorded == moment
}

// Returns the largest power of `fan_out` that divides `count`.
fn run_length(count: Size) -> RunLength {
  require count > 0

  claim result <= count
  claim result == run_ending(count)

  var length = 1, rest = count
  while rest % fan_out == 0 {
    decreases rest
    invariant length >= 1 and rest >= 1 and length * rest == count
    invariant length * run_ending(rest) == run_ending(count)

    length *= fan_out
    rest /= fan_out
  }

  length
}

// Returns the summary of the run that ends after `count` writes, if there is one.
fn summary_ending<Time: Key + Ordered + Copy + Owned>(
  summaries: [Summary<Time>],
  count: Size,
) -> read Summary<Time>? {
  if count % fan_out == 0 { summaries.get(count / fan_out - 1) } else { none }
}

// Returns the steps of the writes in `first..end`. The shortest runs come first, so the long ones
// are copied only a few times. A run that begins before `first` is taken in its shorter runs. It
// isn't a method, since `add` calls it while a summary is missing.
//
// Given a period, it copies only that part of each summary, so its steps are right only there.
fn flatten<Value: Owned, Time: Key + Ordered + Copy + Owned, Known: Key + Ordered + Copy + Owned>(
  writes: [Write<Value, Time, Known>],
  summaries: [Summary<Time>],
  first: Size,
  end: Size,
  within: Period<Time>? = none,
) -> List<Step<Time>> {
  require first <= end <= writes.size
  proved require are_summaries_of(summaries, writes)

  claim terminates
  claim steps.is_ordered(result) and sums_up(result, writes, first, end, within)
  claim steps.has_no_repeats(result)

  var left: Int = end, flat = List<Step<Time>>()
  while left > first {
    decreases left

    // `flat` is always the steps of the writes that have been passed so far.
    invariant steps.is_ordered(flat)
      and steps.has_no_repeats(flat)
      and sums_up(flat, writes, left, end, within)

    if summary_ending(summaries, left) is some(summary) and summary.length <= left - first {
      steps.lay_under(edit flat, summary.steps, within)
      left -= summary.length
    } else {
      left -= 1
      steps.lay_under(edit flat, steps.of_period(writes[left].period, left), within)
    }
  }

  flat
}

// Returns how many writes were known. They're always the first ones.
pub fn History.count_known(self, known_at: Known?) -> Int {
  claim 0 <= result <= @writes.size
  claim every at, write in @writes { write.is_known(known_at) == (at < result) }

  @writes.partition_point(write => write.is_known(known_at))
}

pub fn History.known(self, known_at: Known?) -> [Write<Value, Time, Known>] {
  from self

  claim identical(result, @writes.filter(write => write.is_known(known_at)))

  @writes[..@count_known(known_at)]
}

// Returns the steps of the writes in `first..end`. They're right only at the times in `within`.
pub fn History.steps_of(self, first: Size, end: Size, within: Period<Time>?) -> List<Step<Time>> {
  require first <= end <= @writes.size

  claim steps.is_ordered(result) and steps.has_no_repeats(result)
  claim sums_up(result, @writes, first, end, within)

  flatten(@writes, @summaries, first, end, within)
}

// Returns the position of the last write that covers `at`, among the first `count`.
fn History.find_winner(self, count: Size, at: Time) -> Int? {
  require count <= @writes.size

  claim terminates
  claim is_winner(result, @writes, 0, count, at)
  claim probes() <= runs_in(count)

  var left: Int = count
  while left > 0 {
    decreases left

    // None of the writes that have been passed covers the time.
    invariant 0 <= left <= count and is_winner(none, @writes, left, count, at)

    // Each probe deals with one whole run.
    invariant probes() + runs_in(left) <= runs_in(count)

    proof last_run_counts_once(left)
    if summary_ending(@summaries, left) is some(summary) {
      if steps.winner_at(summary.steps, at) is some(position) { return position }
      left -= summary.length
    } else {
      left -= 1
      if @writes[left].period.covers(at) { return left }
    }
  }

  none
}

pub fn History.get(self, at: Time, known_at: Known?) -> read Value? {
  from self

  claim identical(result, scan(@writes, at, known_at))
  claim probes() <= most_probes(@writes.size)

  proof runs_are_few(@count_known(known_at), @writes.size)
  try @writes[try @find_winner(@count_known(known_at), at)].value
}

// Returns which of the first `count` writes wins at one time, and when it stops doing so. The
// search ends at that write's run, so it never meets the older writes that are hidden under it.
pub fn History.reign_at(self, count: Size, at: Time) -> Reign<Time> {
  require count <= @writes.size

  claim terminates
  claim is_reign(result, @writes, 0, count, at)

  var left: Int = count, reign = Reign<Time> { winner: none, end: none }
  while left > 0 and reign.winner is none {
    decreases left

    // `reign` is always right for the writes that have been passed so far.
    invariant 0 <= left <= count and is_reign(reign, @writes, left, count, at)

    (length, run) = if summary_ending(@summaries, left) is some(summary) {
      (summary.length, steps.reign_at(summary.steps, at))
    } else {
      (1, steps.reign_in_period(@writes[left - 1].period, left - 1, at))
    }

    prove is_reign(run, @writes, left - length, left, at)
    left -= length
    reign = Reign { winner: run.winner, end: periods.earlier_end(reign.end, run.end) }
  }

  reign
}

pub fn History.corrections(
  self,
  at: Time,
  known_at: Known?,
) -> List<read Write<Value, Time, Known>> {
  from self

  claim terminates
  claim identical(result, @writes.filter(write => write.applies(at, known_at)))

  var trail = List<read Write<Value, Time, Known>>(), count = @count_known(known_at)
  while @find_winner(count, at) is some(position) {
    decreases count
    invariant identical(
      trail.reversed(),
      @writes[count..].filter(write => write.applies(at, known_at)),
    )

    proof trail_gains_winner(@writes, position, count, at, known_at)
    trail.push(@writes[..count][position])
    count = position
  }

  trail.reverse()
  trail
}

// The claims are written in terms of these definitions, which are never compiled.

// Whether `winner` is the last position in `first..end` whose write covers the time.
spec fn is_winner<Value: Owned, Time: Key + Ordered + Copy + Owned, Known: Key + Ordered + Copy + Owned>(
  winner: Int?,
  writes: [Write<Value, Time, Known>],
  first: Int,
  end: Int,
  at: Time,
) -> Bool {
  0 <= first <= end <= writes.size and match winner {
    some(position) => first <= position < end
      and writes[position].period.covers(at)
      and every later in position + 1..end { not writes[later].period.covers(at) }
    none => every position in first..end { not writes[position].period.covers(at) }
  }
}

// Whether `flat` names the right winner at every time in `within`, among the writes in
// `first..end`.
pub spec fn sums_up<Value: Owned, Time: Key + Ordered + Copy + Owned, Known: Key + Ordered + Copy + Owned>(
  flat: [Step<Time>],
  writes: [Write<Value, Time, Known>],
  first: Int,
  end: Int,
  within: Period<Time>?,
) -> Bool {
  every time: Time {
    if is_asked(time, within) {
      is_winner(steps.winner_of(flat, time), writes, first, end, time)
    }
  }
}

// Whether `reign` has the winner among the writes in `first..end` from `at` on, and ends just where
// that changes.
pub spec fn is_reign<Value: Owned, Time: Key + Ordered + Copy + Owned, Known: Key + Ordered + Copy + Owned>(
  reign: Reign<Time>,
  writes: [Write<Value, Time, Known>],
  first: Int,
  end: Int,
  at: Time,
) -> Bool {
  is_winner(reign.winner, writes, first, end, at)
    and (reign.end is not some(stop)
      or (at < stop and not is_winner(reign.winner, writes, first, end, stop)))
    and every time: Time {
      if is_between(time, at, reign.end) { is_winner(reign.winner, writes, first, end, time) }
    }
}

// How many times this call has tested one write's period, or made a binary search of one summary.
pub spec fn probes() -> Int { Period.covers.calls.size + steps.winner_at.calls.size }

// The most probes that a lookup among `size` writes needs: 7 for each of its digits in base 8.
pub spec fn most_probes(size: Int) -> Int {
  claim result >= 0

  if size <= 0 { 0 } else { 7 + most_probes(size / 8) }
}

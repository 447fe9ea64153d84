// What a report means, and how one key's is made: by comparing what its history said at two
// recording moments.

part proofs/report

import ./history { History, is_reign, sums_up }
import ./period as periods { Period, is_asked, is_between }
import ./span as spans { Span }
import ./steps { Reign, Step }
import ./write { Write, source }

// What one moment knew of a stretch of time. After a withdrawal, it has that write's `recorded` and
// no `value`. Where no known write covers the time, it has neither.
pub data Side<Value: Owned, Known: Key + Ordered + Copy + Owned> {
  value: read Value?,
  recorded: Known?,
}

// A stretch of time over which a different write gives a key's answer at the second moment than at
// the first. At least one side has a value, and the two values may be equal.
pub data Revision<K: Key + Ordered + Copy + Owned, Value: Owned, Time: Key + Ordered + Copy + Owned, Known: Key + Ordered + Copy + Owned> {
  key: K,
  period: Period<Time>,
  before: Side<Value, Known>,
  after: Side<Value, Known>,
}

// Returns the positions of a key's writes that lie between a report's two moments.
pub fn span_of<Value: Owned, Time: Key + Ordered + Copy + Owned, Known: Key + Ordered + Copy + Owned>(
  history: History<Value, Time, Known>,
  since: Known?,
  known_at: Known?,
) -> Span {
  proved require not is_backward(since, known_at)

  claim result.end <= history.writes.size
  claim is_span(result, history.writes, since, known_at)

  spans.between(history.writes, since, known_at, (write, moment) => write.recorded <= moment)
}

// Walks through the times that were written between the two moments, a stretch at a time.
pub fn compare<K: Key + Ordered + Copy + Owned, Value: Owned, Time: Key + Ordered + Copy + Owned, Known: Key + Ordered + Copy + Owned>(
  key: K,
  history: History<Value, Time, Known>,
  since: Known?,
  known_at: Known?,
  within: Period<Time>?,
) -> List<Revision<K, Value, Time, Known>> {
  from history
  proved require not is_backward(since, known_at)

  claim terminates
  claim are_in_order(result)
  claim every entry in result {
    entry.key == key and is_revision(entry, history.writes, since, known_at, within)
  }

  claim has_every_change(result, key, history.writes, since, known_at, within)

  span = span_of(history, since, known_at)
  news = history.steps_of(span.first, span.end, within)
  proof steps_are_new_sources(news, history.writes, span, since, known_at, within)
  limit = within?.end
  var revisions = List<Revision<K, Value, Time, Known>>()
  var next: Time? = within?.start else news.first()?.start

  // Each stretch but the last ends where some write starts or ends. They're counted so that an
  // importer's `must terminate` can see that the loop ends, since it doesn't follow our lemmas.
  var most_left: Size = 2 * history.writes.size + 1
  while next is some(start) and next != limit {
    decreases most_left
    invariant bounds_ahead(history.writes, next, limit) <= most_left
    invariant next is not some(here) or next == limit or is_asked(here, within)

    // The entries so far are right, end by `next`, and have every change before it.
    invariant are_in_order(revisions)
    invariant every entry in revisions {
      entry.key == key and is_revision(entry, history.writes, since, known_at, within)
    }

    invariant every entry in revisions {
      next is not some(here) or (entry.period.end is some(end) and end <= here)
    }

    invariant every time: Time {
      if (next is not some(here) or time < here)
          and is_asked(time, within)
          and has_changed(history.writes, time, since, known_at) {
        any entry in revisions { entry.period.covers(time) }
      }
    }

    newer = steps.reign_at(news, start)
    var end = periods.earlier_end(newer.end, limit)
    if newer.winner is not none {
      older = history.reign_at(span.first, start)
      proof reign_is_old_source(older, history.writes, span, start, since, known_at)
      end = periods.earlier_end(end, older.end)
      (before, after) = (side_of(history, older.winner), side_of(history, newer.winner))
      if before.value is not none or after.value is not none {
        revisions.push(Revision { key, period: periods.of_bounds(start, end), before, after })
      }
    }

    proof if end is some(stop) and end != limit {
      change_passes_bound(history.writes, start, stop, since, known_at)
    }

    most_left -= 1
    next = end
  }

  revisions
}

fn side_of<Value: Owned, Time: Key + Ordered + Copy + Owned, Known: Key + Ordered + Copy + Owned>(
  history: History<Value, Time, Known>,
  position: Size?,
) -> Side<Value, Known> {
  write = history.writes[position else return Side { value: none, recorded: none }]
  Side { value: write.value, recorded: write.recorded }
}

// The claims are written in terms of these definitions, which are never compiled.

// Whether a report's first moment is after its second.
pub spec fn is_backward<Known: Key + Ordered + Copy + Owned>(
  since: Known?,
  known_at: Known?,
) -> Bool {
  since is some(first) and known_at is some(second) and first > second
}

// Whether just the writes before `span` were known at `since`, and just those before its end at
// `known_at`.
pub spec fn is_span<Value: Owned, Time: Key + Ordered + Copy + Owned, Known: Key + Ordered + Copy + Owned>(
  span: Span,
  writes: [Write<Value, Time, Known>],
  since: Known?,
  known_at: Known?,
) -> Bool {
  every at, write in writes {
    (since is not none and write.is_known(since)) == (at < span.first)
      and write.is_known(known_at) == (at < span.end)
  }
}

// The position of the write that a scan takes at a report's first moment, where none means that
// nothing was known yet.
spec fn old_source<Value: Owned, Time: Key + Ordered + Copy + Owned, Known: Key + Ordered + Copy + Owned>(
  writes: [Write<Value, Time, Known>],
  at: Time,
  since: Known?,
) -> Int? {
  if since is none { none } else { source(writes, at, since) }
}

// The positions of the writes that scans take at a report's two moments.
pub spec fn sources<Value: Owned, Time: Key + Ordered + Copy + Owned, Known: Key + Ordered + Copy + Owned>(
  writes: [Write<Value, Time, Known>],
  at: Time,
  since: Known?,
  known_at: Known?,
) -> (Int?, Int?) {
  (old_source(writes, at, since), source(writes, at, known_at))
}

// Whether different writes give the two answers, and at least one of those is a value.
pub spec fn has_changed<Value: Owned, Time: Key + Ordered + Copy + Owned, Known: Key + Ordered + Copy + Owned>(
  writes: [Write<Value, Time, Known>],
  at: Time,
  since: Known?,
  known_at: Known?,
) -> Bool {
  (before, after) = sources(writes, at, since, known_at)
  before != after and (has_value(writes, before) or has_value(writes, after))
}

spec fn has_value<Value: Owned, Time: Key + Ordered + Copy + Owned, Known: Key + Ordered + Copy + Owned>(
  writes: [Write<Value, Time, Known>],
  position: Int?,
) -> Bool {
  position is some(at) and writes.get(at) is some(write) and write.value is not none
}

// Whether a side has the value and the moment of the write at `position`, or neither if it's none.
spec fn is_side<Value: Owned, Time: Key + Ordered + Copy + Owned, Known: Key + Ordered + Copy + Owned>(
  side: Side<Value, Known>,
  writes: [Write<Value, Time, Known>],
  position: Int?,
) -> Bool {
  at = position else return side.value is none and side.recorded is none
  writes.get(at) is some(write)
    and identical(side.value, write.value)
    and side.recorded == write.recorded
}

// Whether an entry tells of a change that was asked about, and has its two sides. The same two
// writes give the answers all through it, and it ends only where that stops or `within` ends.
pub spec fn is_revision<K: Key + Ordered + Copy + Owned, Value: Owned, Time: Key + Ordered + Copy + Owned, Known: Key + Ordered + Copy + Owned>(
  entry: Revision<K, Value, Time, Known>,
  writes: [Write<Value, Time, Known>],
  since: Known?,
  known_at: Known?,
  within: Period<Time>?,
) -> Bool {
  pair = sources(writes, entry.period.start, since, known_at)
  has_changed(writes, entry.period.start, since, known_at)
    and is_side(entry.before, writes, pair.0)
    and is_side(entry.after, writes, pair.1)
    and (entry.period.end is not some(end)
      or not is_asked(end, within)
      or sources(writes, end, since, known_at) != pair)
    and every time: Time {
      if entry.period.covers(time) {
        is_asked(time, within) and sources(writes, time, since, known_at) == pair
      }
    }
}

// Whether each time that was asked about, and has changed for `key`, is in one of its entries.
pub spec fn has_every_change<K: Key + Ordered + Copy + Owned, Value: Owned, Time: Key + Ordered + Copy + Owned, Known: Key + Ordered + Copy + Owned>(
  entries: [Revision<K, Value, Time, Known>],
  key: K,
  writes: [Write<Value, Time, Known>],
  since: Known?,
  known_at: Known?,
  within: Period<Time>?,
) -> Bool {
  every time: Time {
    if is_asked(time, within) and has_changed(writes, time, since, known_at) {
      any entry in entries { entry.key == key and entry.period.covers(time) }
    }
  }
}

// Whether entries are in order of key and then of time, and don't overlap.
pub spec fn are_in_order<K: Key + Ordered + Copy + Owned, Value: Owned, Time: Key + Ordered + Copy + Owned, Known: Key + Ordered + Copy + Owned>(
  entries: [Revision<K, Value, Time, Known>],
) -> Bool {
  every later in 0..entries.size {
    every earlier in 0..later { entries[earlier].precedes(entries[later]) }
  }
}

pub spec fn Revision.precedes(self, other: Revision<K, Value, Time, Known>) -> Bool {
  @key < other.key or (@key == other.key and @period.end is some(end) and end <= other.period.start)
}

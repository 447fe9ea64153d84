// Why a report's walk finds the writes that scans would take, and why it ends: each stretch passes
// the start or the end of some write.

part of report

// The position of the write that a scan takes at a report's second moment, if it took another or
// none at the first.
spec fn new_source<Value: Owned, Time: Key + Ordered + Copy + Owned, Known: Key + Ordered + Copy + Owned>(
  writes: [Write<Value, Time, Known>],
  at: Time,
  since: Known?,
  known_at: Known?,
) -> Int? {
  if source(writes, at, known_at) == old_source(writes, at, since) {
    none
  } else {
    source(writes, at, known_at)
  }
}

proof fn steps_are_new_sources<Value: Owned, Time: Key + Ordered + Copy + Owned, Known: Key + Ordered + Copy + Owned>(
  news: [Step<Time>],
  writes: [Write<Value, Time, Known>],
  span: Span,
  since: Known?,
  known_at: Known?,
  within: Period<Time>?,
) {
  require is_span(span, writes, since, known_at)
  require sums_up(news, writes, span.first, span.end, within)

  claim every time: Time {
    if is_asked(time, within) {
      steps.winner_of(news, time) == new_source(writes, time, since, known_at)
    }
  }
}

proof fn reign_is_old_source<Value: Owned, Time: Key + Ordered + Copy + Owned, Known: Key + Ordered + Copy + Owned>(
  reign: Reign<Time>,
  writes: [Write<Value, Time, Known>],
  span: Span,
  start: Time,
  since: Known?,
  known_at: Known?,
) {
  require is_span(span, writes, since, known_at)
  require is_reign(reign, writes, 0, span.first, start)

  claim old_source(writes, start, since) == reign.winner
  claim if reign.end is some(end) {
    start < end and old_source(writes, end, since) != reign.winner
  }

  claim every time: Time {
    if is_between(time, start, reign.end) { old_source(writes, time, since) == reign.winner }
  }
}

// How many of the writes' starts and ends come after a time.
spec fn bounds_after<Value: Owned, Time: Key + Ordered + Copy + Owned, Known: Key + Ordered + Copy + Owned>(
  writes: [Write<Value, Time, Known>],
  at: Time,
) -> Int {
  claim 0 <= result <= 2 * writes.size

  last = writes.last() else return 0
  bounds_after(writes[..writes.size - 1], at)
    + (if at < last.period.start { 1 } else { 0 })
    + (if last.period.end is some(end) and at < end { 1 } else { 0 })
}

spec fn bounds_ahead<Value: Owned, Time: Key + Ordered + Copy + Owned, Known: Key + Ordered + Copy + Owned>(
  writes: [Write<Value, Time, Known>],
  next: Time?,
  limit: Time?,
) -> Int {
  if next is some(at) and next != limit { 1 + bounds_after(writes, at) } else { 0 }
}

proof fn cover_changes_at_bound<Value: Owned, Time: Key + Ordered + Copy + Owned, Known: Key + Ordered + Copy + Owned>(
  writes: [Write<Value, Time, Known>],
  start: Time,
  end: Time,
) {
  require start < end

  claim bounds_after(writes, end) <= bounds_after(writes, start)
  claim bounds_after(writes, end) < bounds_after(writes, start)
    or every write in writes { write.period.covers(start) == write.period.covers(end) }

  if writes.size > 0 {
    cover_changes_at_bound(writes[..writes.size - 1], start, end)
  }
}

proof fn change_passes_bound<Value: Owned, Time: Key + Ordered + Copy + Owned, Known: Key + Ordered + Copy + Owned>(
  writes: [Write<Value, Time, Known>],
  start: Time,
  end: Time,
  since: Known?,
  known_at: Known?,
) {
  require start < end,
    sources(writes, start, since, known_at) != sources(writes, end, since, known_at)

  claim bounds_after(writes, end) < bounds_after(writes, start)

  cover_changes_at_bound(writes, start, end)
}

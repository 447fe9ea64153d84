// Why writes that are recorded after a moment change no query's answer for it. For a list, the
// reason is that the query's claims leave room for only one answer.

part of proved

proof fn trails_agree(
  writes: [Write<Int, Int, Int>],
  before: [Write<Int, Int, Int>],
  at: Int,
  moment: Int?,
) {
  require know_the_same(writes, before, moment)

  claim identical(
    writes.filter(write => write.is_known(moment)),
    before.filter(write => write.is_known(moment)),
  )
  claim identical(
    writes.filter(write => write.applies(at, moment)),
    before.filter(write => write.applies(at, moment)),
  )
}

proof fn key_lists_agree(keys: [Int], others: [Int]) {
  require every later in 1..keys.size { keys[later - 1] < keys[later] }
  require every later in 1..others.size { others[later - 1] < others[later] }
  require every key in keys { others.has(key) }, every key in others { keys.has(key) }

  claim keys == others

  same_members_sorted(keys, others, (a, b) => a < b)
}

proof fn snapshots_agree(entries: [(Int, read Int)], others: [(Int, read Int)]) {
  require every later in 1..entries.size { entries[later - 1].0 < entries[later].0 }
  require every later in 1..others.size { others[later - 1].0 < others[later].0 }
  require every entry in entries { others.has(entry) }, every entry in others { entries.has(entry) }

  claim entries == others

  same_members_sorted(entries, others, (a, b) => a.0 < b.0)
}

// All that `timeline` claims of its result.
spec fn is_timeline(
  segments: [Segment<Int, Int, Int>],
  writes: [Write<Int, Int, Int>],
  moment: Int?,
) -> Bool {
  are_apart(segments)
    and every segment in segments { is_stretch(segment, writes, moment) }
    and every time: Int {
      identical(shown_at(segments, time), scan(writes, time, moment))
    }
}

proof fn timelines_agree(
  segments: [Segment<Int, Int, Int>],
  writes: [Write<Int, Int, Int>],
  old_segments: [Segment<Int, Int, Int>],
  old_writes: [Write<Int, Int, Int>],
  moment: Int?,
) {
  require is_timeline(segments, writes, moment), is_timeline(old_segments, old_writes, moment)
  require know_the_same(writes, old_writes, moment)

  claim segments == old_segments

  // The writes that differ give no answer at this moment, so both are timelines of the old writes.
  prove is_timeline(segments, old_writes, moment)

  timeline_is_unique(
    segments,
    old_segments,
    old_writes,
    moment,
    max(segments.size, old_segments.size),
  )
}

// Two timelines of the same writes have the same first `count` segments.
proof fn timeline_is_unique(
  segments: [Segment<Int, Int, Int>],
  others: [Segment<Int, Int, Int>],
  writes: [Write<Int, Int, Int>],
  moment: Int?,
  count: Int,
) {
  require is_timeline(segments, writes, moment), is_timeline(others, writes, moment)
  require 0 <= count <= max(segments.size, others.size)
  decreases count

  claim count <= segments.size and count <= others.size
  claim every at in 0..count { segments[at] == others[at] }

  if count > 0 {
    last = count - 1
    timeline_is_unique(segments, others, writes, moment, last)
    if last < segments.size { next_starts_by(segments, others, writes, moment, last) }
    if last < others.size { next_starts_by(others, segments, writes, moment, last) }
  }
}

// If two timelines agree before a segment of one, the other can't skip the time where that starts.
proof fn next_starts_by(
  segments: [Segment<Int, Int, Int>],
  others: [Segment<Int, Int, Int>],
  writes: [Write<Int, Int, Int>],
  moment: Int?,
  next: Int,
) {
  require is_timeline(segments, writes, moment), is_timeline(others, writes, moment)
  require 0 <= next < segments.size, next <= others.size
  require every at in 0..next { segments[at] == others[at] }

  claim next < others.size and others[next].period.start <= segments[next].period.start

  start = segments[next].period.start
  shown_is_covered(others, start)
}

proof fn shown_is_covered(segments: [Segment<Int, Int, Int>], time: Int) {
  require shown_at(segments, time) is not none

  claim any segment in segments { segment.period.covers(time) }
}

// All that a report claims of its result. It's of the whole map, or else of `only` one key.
spec fn is_report(
  entries: [Revision<Int, Int, Int, Int>],
  map: Numbers,
  only: Int?,
  since: Int?,
  known_at: Int?,
  within: Period<Int>?,
) -> Bool {
  are_in_order(entries)
    and every entry in entries {
      (only is none or only == entry.key)
        and is_revision(entry, map.writes_to(entry.key), since, known_at, within)
    }
    and every key: Int {
      if only is none or only == key {
        has_every_change(entries, key, map.writes_to(key), since, known_at, within)
      }
    }
}

proof fn reports_agree(
  entries: [Revision<Int, Int, Int, Int>],
  map: Numbers,
  old_entries: [Revision<Int, Int, Int, Int>],
  before: Numbers,
  only: Int?,
  since: Int?,
  known_at: Int?,
  within: Period<Int>?,
) {
  require is_report(entries, map, only, since, known_at, within),
    is_report(old_entries, before, only, since, known_at, within)
  require differs_only_after(map, before, known_at), not is_backward(since, known_at)

  claim entries == old_entries

  // The writes that differ give no answer at either moment, so both are reports of the old map.
  prove every key: Int {
    every time: Int {
      sources(map.writes_to(key), time, since, known_at)
        == sources(before.writes_to(key), time, since, known_at)
    }
  } by {
    sources_agree(map.writes_to(key), before.writes_to(key), since, known_at)
  }

  prove is_report(entries, before, only, since, known_at, within)

  prove every entry in entries { old_entries.has(entry) } by {
    entry_is_in_both(entry, entries, old_entries, before, only, since, known_at, within)
  }

  prove every entry in old_entries { entries.has(entry) } by {
    entry_is_in_both(entry, old_entries, entries, before, only, since, known_at, within)
  }

  same_members_sorted(
    entries,
    old_entries,
    (a, b) => a.key < b.key or (a.key == b.key and a.period.start < b.period.start),
  )
}

proof fn sources_agree(
  writes: [Write<Int, Int, Int>],
  before: [Write<Int, Int, Int>],
  since: Int?,
  known_at: Int?,
) {
  require know_the_same(writes, before, known_at), not is_backward(since, known_at)

  claim every time: Int {
    sources(writes, time, since, known_at) == sources(before, time, since, known_at)
  }
}

// Of two reports of one map, each has an entry that covers the start of any entry of the other. One
// that started earlier would have run on into it, so they start together, and so end together.
proof fn entry_is_in_both(
  entry: Revision<Int, Int, Int, Int>,
  entries: [Revision<Int, Int, Int, Int>],
  others: [Revision<Int, Int, Int, Int>],
  map: Numbers,
  only: Int?,
  since: Int?,
  known_at: Int?,
  within: Period<Int>?,
) {
  require is_report(entries, map, only, since, known_at, within),
    is_report(others, map, only, since, known_at, within)
  require entries.has(entry)

  claim others.has(entry)

  if others.first_where(found => found.key == entry.key and found.period.covers(entry.period.start))
      is some(other) {
    prove any first in entries {
      first.key == entry.key and first.period.covers(other.period.start)
    }

    if entries.first_where(
      found => found.key == entry.key and found.period.covers(other.period.start)
    ) is some(first) {
      prove first.period.covers(entry.period.start)
      prove first == entry
    }
  }
}

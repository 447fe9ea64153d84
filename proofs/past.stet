// Why writes that are recorded after a moment change no query's answer for it. For a list, the
// reason is that the query's claims leave room for only one answer.

part of proved

proof fn trails_agree(
  writes: [Write<Int, Int, Int>],
  before: [Write<Int, Int, Int>],
  at: Int,
  moment: Int?,
) {
  require extends(writes, before, moment)

  claim identical(
    writes.filter(write => write.is_known(moment)),
    before.filter(write => write.is_known(moment)),
  )
  claim identical(
    writes.filter(write => write.applies(at, moment)),
    before.filter(write => write.applies(at, moment)),
  )
}

proof fn key_lists_agree(keys: [Int], others: [Int]) {
  require every later in 1..keys.size { keys[later - 1] < keys[later] }
  require every later in 1..others.size { others[later - 1] < others[later] }
  require every key in keys { others.has(key) }, every key in others { keys.has(key) }

  claim keys == others

  same_members_sorted(keys, others, (a, b) => a < b)
}

proof fn snapshots_agree(entries: [(Int, read Int)], others: [(Int, read Int)]) {
  require every later in 1..entries.size { entries[later - 1].0 < entries[later].0 }
  require every later in 1..others.size { others[later - 1].0 < others[later].0 }
  require every entry in entries { others.has(entry) }, every entry in others { entries.has(entry) }

  claim entries == others

  same_members_sorted(entries, others, (a, b) => a.0 < b.0)
}

// All that `timeline` claims of its result.
spec fn is_timeline(
  segments: [Segment<Int, Int, Int>],
  writes: [Write<Int, Int, Int>],
  moment: Int?,
) -> Bool {
  are_apart(segments)
    and every segment in segments { is_stretch(segment, writes, moment) }
    and every time: Int {
      identical(shown_at(segments, time), scan(writes, time, moment))
    }
}

proof fn timelines_agree(
  segments: [Segment<Int, Int, Int>],
  writes: [Write<Int, Int, Int>],
  old_segments: [Segment<Int, Int, Int>],
  old_writes: [Write<Int, Int, Int>],
  moment: Int?,
) {
  require is_timeline(segments, writes, moment), is_timeline(old_segments, old_writes, moment)
  require extends(writes, old_writes, moment)

  claim segments == old_segments

  // The added writes give no answer at this moment, so both are timelines of the old writes.
  prove is_timeline(segments, old_writes, moment)

  timeline_is_unique(
    segments,
    old_segments,
    old_writes,
    moment,
    max(segments.size, old_segments.size),
  )
}

// Two timelines of the same writes have the same first `count` segments.
proof fn timeline_is_unique(
  segments: [Segment<Int, Int, Int>],
  others: [Segment<Int, Int, Int>],
  writes: [Write<Int, Int, Int>],
  moment: Int?,
  count: Int,
) {
  require is_timeline(segments, writes, moment), is_timeline(others, writes, moment)
  require 0 <= count <= max(segments.size, others.size)
  decreases count

  claim count <= segments.size and count <= others.size
  claim every at in 0..count { segments[at] == others[at] }

  if count > 0 {
    last = count - 1
    timeline_is_unique(segments, others, writes, moment, last)
    if last < segments.size { next_starts_by(segments, others, writes, moment, last) }
    if last < others.size { next_starts_by(others, segments, writes, moment, last) }
  }
}

// If two timelines agree before a segment of one, the other can't skip the time where that starts.
proof fn next_starts_by(
  segments: [Segment<Int, Int, Int>],
  others: [Segment<Int, Int, Int>],
  writes: [Write<Int, Int, Int>],
  moment: Int?,
  next: Int,
) {
  require is_timeline(segments, writes, moment), is_timeline(others, writes, moment)
  require 0 <= next < segments.size, next <= others.size
  require every at in 0..next { segments[at] == others[at] }

  claim next < others.size and others[next].period.start <= segments[next].period.start

  start = segments[next].period.start
  shown_is_covered(others, start)
}

proof fn shown_is_covered(segments: [Segment<Int, Int, Int>], time: Int) {
  require shown_at(segments, time) is not none

  claim any segment in segments { segment.period.covers(time) }
}

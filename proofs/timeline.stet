// Why a timeline shows what a scan would give.

part of timeline

proof fn winner_is_source<Value: Owned, Time: Key + Ordered + Copy + Owned, Known: Key + Ordered + Copy + Owned>(
  winner: Int?,
  writes: [Write<Value, Time, Known>],
  count: Int,
  at: Time,
  known_at: Known?,
) {
  require is_winner(winner, writes, 0, count, at)
  require every position, write in writes { write.is_known(known_at) == (position < count) }

  claim winner == source(writes, at, known_at)
}

proof fn stretches_show_answers<Value: Owned, Time: Key + Ordered + Copy + Owned, Known: Key + Ordered + Copy + Owned>(
  segments: [Segment<Value, Time, Known>],
  writes: [Write<Value, Time, Known>],
  at: Time,
  known_at: Known?,
) {
  require every segment in segments { is_stretch(segment, writes, known_at) }

  claim shown_at(segments, at) is none
    or identical(shown_at(segments, at), scan(writes, at, known_at))

  if segments.size > 0 {
    stretches_show_answers(segments[..segments.size - 1], writes, at, known_at)
  }
}

// Why a timeline shows what a scan would give.

part of timeline

proof fn stretches_show_answers<Value: Owned, Time: Key + Ordered + Copy + Owned, Known: Key + Ordered + Copy + Owned>(
  segments: [Segment<Value, Time, Known>],
  writes: [Write<Value, Time, Known>],
  at: Time,
  known_at: Known?,
) {
  require every segment in segments { is_stretch(segment, writes, known_at) }

  claim shown_at(segments, at) is none
    or identical(shown_at(segments, at), scan(writes, at, known_at))

  if segments.size > 0 {
    stretches_show_answers(segments[..segments.size - 1], writes, at, known_at)
  }
}

// What a timeline means, and how one key's is made from its history.

part proofs/timeline

import ./history { History }
import ./period as periods { Period }
import ./steps
import ./write { Write, scan, source }

// A stretch of a timeline over which one write's value held. `period` is what later writes left of
// that write's own period.
pub data Segment<Value: Owned, Time: Key + Ordered + Copy + Owned, Known: Key + Ordered + Copy + Owned> {
  value: read Value,
  period: Period<Time>,
  recorded: Known,
}

// Returns a segment for each step of the known writes whose winner has a value.
pub fn segments_of<Value: Owned, Time: Key + Ordered + Copy + Owned, Known: Key + Ordered + Copy + Owned>(
  history: History<Value, Time, Known>,
  known_at: Known?,
) -> List<Segment<Value, Time, Known>> {
  from history

  claim are_apart(result)
  claim every time: Time {
    identical(shown_at(result, time), scan(history.writes, time, known_at))
  }

  claim every segment in result { is_stretch(segment, history.writes, known_at) }

  count = history.count_known(known_at)
  flat = history.steps_of(0, count, within: none)

  // The index and a scan choose the same write.
  prove every time: Time {
    steps.winner_of(flat, time) == source(history.writes, time, known_at)
  }

  // Nothing has a value before the first step.
  prove every time: Time {
    if flat.size == 0 or time < flat[0].start { source(history.writes, time, known_at) is none }
  } by {
    steps.later_steps_are_ignored(flat, 0, time)
  }

  var segments = List<Segment<Value, Time, Known>>()
  for at, step in flat {
    // The segments so far are right, don't overlap, and end by this step.
    invariant are_apart(segments)
    invariant every segment in segments { is_stretch(segment, history.writes, known_at) }
    invariant every segment in segments {
      at == flat.size or (segment.period.end is some(end) and end <= flat[at].start)
    }

    invariant every time: Time {
      if at == flat.size or time < flat[at].start {
        scan(history.writes, time, known_at) is none or shown_at(segments, time) is not none
      }
    }

    // This step's winner gives the answer until the next step starts, and not there.
    proof steps.step_holds_until_next(flat, at)
    prove source(history.writes, step.start, known_at) == step.winner
    prove if at + 1 < flat.size {
      source(history.writes, flat[at + 1].start, known_at) != step.winner
    } by {
      steps.step_holds_until_next(flat, at + 1)
    }

    write = history.writes[step.winner else continue]
    value = write.value else continue
    period = periods.of_bounds(step.start, flat.get(at + 1)?.start)
    segments.push(Segment { value, period, recorded: write.recorded })
  }

  prove every time: Time {
    identical(shown_at(segments, time), scan(history.writes, time, known_at))
  } by {
    stretches_show_answers(segments, history.writes, time, known_at)
  }

  segments
}

// The claims are written in terms of these definitions, which are never compiled.

// Whether one write gives the answer all through a segment, which has that write's value and
// moment, and ends only where that write stops giving the answer.
pub spec fn is_stretch<Value: Owned, Time: Key + Ordered + Copy + Owned, Known: Key + Ordered + Copy + Owned>(
  segment: Segment<Value, Time, Known>,
  writes: [Write<Value, Time, Known>],
  known_at: Known?,
) -> Bool {
  position = source(writes, segment.period.start, known_at) else return false
  identical(writes[position].value, some(segment.value))
    and writes[position].recorded == segment.recorded
    and (segment.period.end is not some(end) or source(writes, end, known_at) != position)
    and every time: Time {
      if segment.period.covers(time) { source(writes, time, known_at) == position }
    }
}

// Whether each segment ends by the time that any later one starts.
pub spec fn are_apart<Value: Owned, Time: Key + Ordered + Copy + Owned, Known: Key + Ordered + Copy + Owned>(
  segments: [Segment<Value, Time, Known>],
) -> Bool {
  every later in 0..segments.size {
    every earlier in 0..later {
      segments[earlier].period.end is some(end) and end <= segments[later].period.start
    }
  }
}

// The value that a timeline shows at one time.
pub spec fn shown_at<Value: Owned, Time: Key + Ordered + Copy + Owned, Known: Key + Ordered + Copy + Owned>(
  segments: [Segment<Value, Time, Known>],
  at: Time,
) -> Value? {
  last = try segments.last()
  if last.period.covers(at) {
    some(last.value)
  } else {
    shown_at(segments[..segments.size - 1], at)
  }
}

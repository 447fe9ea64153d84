// The writes to one key, and the searches through them.

import ./period as periods { Period }
import ./steps { Step }

// One change to a key. A `value` of none withdraws the key's value over the period.
pub data Write<Value: Owned, Time: Key + Ordered + Copy + Owned, Known: Key + Ordered + Copy + Owned> {
  value: Value?,
  period: Period<Time>,
  recorded: Known,
}

// Whether this write had been recorded by `known_at`. None stands for the present.
pub fn Write.is_known(self, known_at: Known?) -> Bool {
  claim result == not (known_at is some(moment) and moment < @recorded)

  known_at is not some(moment) or @recorded <= moment
}

// A stretch of a timeline over which one write's value held. `period` is what later writes left of
// that write's own period.
pub data Segment<Value: Owned, Time: Key + Ordered + Copy + Owned, Known: Key + Ordered + Copy + Owned> {
  value: read Value,
  period: Period<Time>,
  recorded: Known,
}

pub type History<Value: Owned, Time: Key + Ordered + Copy + Owned, Known: Key + Ordered + Copy + Owned> {
  pub readonly writes: List<Write<Value, Time, Known>>,
}
  claim every later in 0..@writes.size {
    every earlier in 0..later { @writes[earlier].recorded <= @writes[later].recorded }
  }

pub fn History.new() -> History<Value, Time, Known> { History { writes: [] } }

pub fn History.add(edit self, take write: Write<Value, Time, Known>) {
  proved require every earlier in @writes { earlier.recorded <= write.recorded }

  claim identical(@writes, old @writes + [old write])

  @writes.push(write)
}

// Returns how many writes were known. They're always the first ones.
fn History.count_known(self, known_at: Known?) -> Int {
  claim 0 <= result <= @writes.size
  claim every at, write in @writes { write.is_known(known_at) == (at < result) }

  @writes.partition_point(write => write.is_known(known_at))
}

pub fn History.known(self, known_at: Known?) -> [Write<Value, Time, Known>] {
  from self

  @writes[..@count_known(known_at)]
}

// Returns the position of the last write that covers `at`, among the first `count`.
fn History.find_winner(self, count: Int, at: Time) -> Int? {
  @writes[..count].find_last_where(write => write.period.covers(at))
}

pub fn History.get(self, at: Time, known_at: Known?) -> read Value? {
  from self

  claim identical(result, scan(@writes, at, known_at))

  try @writes[try @find_winner(@count_known(known_at), at)].value
}

pub fn History.corrections(
  self,
  at: Time,
  known_at: Known?,
) -> List<read Write<Value, Time, Known>> {
  from self

  var trail = List<read Write<Value, Time, Known>>(), count = @count_known(known_at)
  while @find_winner(count, at) is some(position) {
    trail.push(@writes[position])
    count = position
  }

  trail.reverse()
  trail
}

// Returns the steps of the first `count` writes.
fn History.flatten(self, count: Int) -> List<Step<Time>> {
  var flat = List<Step<Time>>()
  for position in reverse 0..count {
    flat = steps.overlay(steps.of_period(@writes[position].period, position), flat)
  }

  flat
}

pub fn History.timeline(self, known_at: Known?) -> List<Segment<Value, Time, Known>> {
  from self

  flat = @flatten(@count_known(known_at))
  var segments = List<Segment<Value, Time, Known>>()
  for at, step in flat {
    write = @writes[step.winner else continue]
    value = write.value else continue
    period = periods.of_bounds(step.start, flat.get(at + 1)?.start)
    segments.push(Segment { value, period, recorded: write.recorded })
  }

  segments
}

// The rule for every answer: scan the writes, and take the last known one that covers the time.
pub spec fn scan<Value: Owned, Time: Key + Ordered + Copy + Owned, Known: Key + Ordered + Copy + Owned>(
  writes: [Write<Value, Time, Known>],
  at: Time,
  known_at: Known?,
) -> Value? {
  last = try writes.find_last_where(write => write.is_known(known_at) and write.period.covers(at))
  writes[last].value
}

// What a write is, and the rule that every answer follows. Nothing here knows of the index.

import ./period { Period }

// One change to a key. A `value` of none withdraws the key's value over the period.
pub data Write<Value: Owned, Time: Key + Ordered + Copy + Owned, Known: Key + Ordered + Copy + Owned> {
  value: Value?,
  period: Period<Time>,
  recorded: Known,
}

// Whether this write had been recorded by `known_at`. None stands for the present.
pub fn Write.is_known(self, known_at: Known?) -> Bool {
  claim result == not (known_at is some(moment) and moment < @recorded)

  known_at is not some(moment) or @recorded <= moment
}

// The claims are written in terms of these definitions, which are never compiled.

pub spec fn Write.applies(self, at: Time, known_at: Known?) -> Bool {
  @is_known(known_at) and @period.covers(at)
}

// The rule for every answer: scan the writes, and take the last known one that covers the time.
pub spec fn scan<Value: Owned, Time: Key + Ordered + Copy + Owned, Known: Key + Ordered + Copy + Owned>(
  writes: [Write<Value, Time, Known>],
  at: Time,
  known_at: Known?,
) -> Value? {
  writes[try source(writes, at, known_at)].value
}

// The position of the write that a scan takes.
pub spec fn source<Value: Owned, Time: Key + Ordered + Copy + Owned, Known: Key + Ordered + Copy + Owned>(
  writes: [Write<Value, Time, Known>],
  at: Time,
  known_at: Known?,
) -> Int? {
  writes.find_last_where(write => write.applies(at, known_at))
}

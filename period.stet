// Periods on the timeline of when values apply.

// The times from `start` up to, but not including, `end`. With no end, it goes on forever.
pub type Period<Time: Key + Ordered + Copy + Owned> {
  pub readonly start: Time,
  pub readonly end: Time?,
}
  // No period is empty.
  claim if @end is some(end) { @start < end }

Period is Equal

Period<Time: Key + Ordered + Copy + Owned + Shown> is Shown {
  fn text(self) -> Text {
    if @end is some(end) { "from {@start} until {end}" } else { "from {@start} on" }
  }
}

// A period that covers no time is most likely two dates that were swapped, and a write over it
// would be lost without a word.
pub data EmptyPeriod {}

EmptyPeriod is Shown {
  fn text(self) -> Text { "a period has to end after it starts" }
}

// Returns the period that includes `start` and stops just before `end`.
pub fn Period.between(take start: Time, take end: Time) -> Period<Time> fails EmptyPeriod {
  claim fails == (old end <= old start)
  claim if succeeds { result.start == old start and result.end == old end }

  if end <= start { fail EmptyPeriod {} }
  Period { start, end }
}

// Returns the period that includes `start` and every later time.
pub fn Period.starting(take start: Time) -> Period<Time> {
  claim result.start == old start and result.end is none

  Period { start, end: none }
}

// For this package's own use, where the bounds are known to be in order.
pub fn of_bounds<Time: Key + Ordered + Copy + Owned>(
  take start: Time,
  take end: Time?,
) -> Period<Time> {
  require end is not some(bound) or start < bound

  Period { start, end }
}

// Returns the earlier of two ends, where none is an end that never comes.
pub fn earlier_end<Time: Key + Ordered + Copy + Owned>(take a: Time?, take b: Time?) -> Time? {
  if a is some(first) and (b is not some(second) or first <= second) { a } else { b }
}

pub fn Period.covers(self, time: Time) -> Bool {
  claim result == not (time < @start or (@end is some(end) and end <= time))

  @start <= time and (@end is not some(end) or time < end)
}

// Whether `time` is at or after `start`, and before any `end`.
pub spec fn is_between<Time: Key + Ordered + Copy + Owned>(
  time: Time,
  start: Time,
  end: Time?,
) -> Bool {
  start <= time and (end is not some(bound) or time < bound)
}

// Whether `time` is in the period that a report asks about. None asks about all time.
pub spec fn is_asked<Time: Key + Ordered + Copy + Owned>(
  time: Time,
  within: Period<Time>?,
) -> Bool {
  within is not some(period) or period.covers(time)
}

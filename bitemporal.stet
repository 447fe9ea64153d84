// A map that remembers both when each value applied and when that became known.

pub module

import ./period

pub type Period<Time: Key + Ordered + Copy + Owned> = period.Period<Time>
pub type EmptyPeriod = period.EmptyPeriod

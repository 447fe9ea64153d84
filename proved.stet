// The laws that span several calls. This file is only here for its proofs, and the package's users
// can't import it.

import cost
import ./bitemporal { BitemporalMap, Change, Period }

pub type Numbers = BitemporalMap<Int, Int, Int, Int>

// A call of `set`, or of `withdraw` if it has no value.
pub data Call { key: Int, value: Int?, period: Period<Int>, recorded: Int }

// Returns whether the map accepted the call.
fn attempt(edit map: Numbers, call: Call) -> Bool {
  Call { key, period, recorded, .. } = call
  match call.value {
    some(value) => map.set(key, value, period, recorded) catch _ { return false }
    none => map.withdraw(key, period, recorded) catch _ { return false }
  }

  true
}

// Once a moment is before the latest write, no calls of any kind change what it knew.
pub fn past_is_final(edit map: Numbers, calls: [Call], key: Int, at: Int, known_at: Int) -> Bool {
  require map.latest_recorded is some(latest) and known_at < latest

  claim result

  before = copy map
  for call in calls {
    invariant map.is_late(known_at)
    invariant map.answer(key, at, known_at) == before.answer(key, at, known_at)

    _ = attempt(edit map, call)
  }

  map.get(key, at, known_at) == before.get(key, at, known_at)
}

// A write changes the answers for its own key and period, from its own moment on, and no others.
pub fn write_has_exact_reach(
  edit map: Numbers,
  call: Call,
  key: Int,
  at: Int,
  known_at: Int?,
) -> Bool {
  claim result

  before = copy map
  is_accepted = attempt(edit map, call)
  is_in_period = call.period.start <= at and (call.period.end is not some(end) or at < end)
  is_known = known_at is not some(moment) or call.recorded <= moment

  if is_accepted and key == call.key and is_in_period and is_known {
    map.get(key, at, known_at) == call.value
  } else {
    map.get(key, at, known_at) == before.get(key, at, known_at)
  }
}

// A batch changes nothing that an earlier moment knew.
pub fn batch_spares_the_past(
  edit map: Numbers,
  changes: List<Change<Int, Int, Int>>,
  recorded: Int,
  key: Int,
  at: Int,
  known_at: Int,
) -> Bool {
  require known_at < recorded

  claim result

  before = copy map
  map.write_all(changes, recorded) catch _ {}
  map.get(key, at, known_at) == before.get(key, at, known_at)
}

// However many keys and writes there are, a lookup goes through neither the other keys nor all of
// its own key's writes. The limit allows a binary search of 64 steps in each of 133 runs.
pub fn lookup_is_quick(map: Numbers, key: Int, at: Int, known_at: Int?) -> read Int? {
  from map

  claim cost.steps() <= 9000

  map.get(key, at, known_at)
}

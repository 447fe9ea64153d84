// The laws that span several calls. This file is only here for its proofs, and the package's users
// can't import it.

part proofs/past

import ./bitemporal { BitemporalMap, Change, Period, Revision, Segment, Write, writes_among }
import ./report { are_in_order, has_every_change, is_backward, is_revision, sources }
import ./timeline { are_apart, is_stretch, shown_at }
import ./write { scan }

pub type Numbers = BitemporalMap<Int, Int, Int, Int>

// A call of `set`, or of `withdraw` if it has no value.
pub data Call { key: Int, value: Int?, period: Period<Int>, recorded: Int }

// Returns whether the map accepted the call.
fn attempt(edit map: Numbers, call: Call) -> Bool {
  Call { key, period, recorded, .. } = call
  match call.value {
    some(value) => map.set(key, value, period, recorded) catch _ { return false }
    none => map.withdraw(key, period, recorded) catch _ { return false }
  }

  true
}

// Any call that changes a map.
pub type Action =
  | single(Call)
  | batch(List<Change<Int, Int, Int>>, Int)
  | close(Int)
  | take_back(Int)

fn act(edit map: Numbers, action: Action, known_at: Int) {
  claim if (old map).is_late(known_at) or is_all_after(action, old map, known_at) {
    differs_only_after(map, old map, known_at)
  }

  claim if (old map).is_late(known_at) { map.is_late(known_at) }

  match action {
    :single(call) => _ = attempt(edit map, call)
    :batch(changes, recorded) => map.write_all(changes, recorded) catch _ {}
    :close(moment) => map.close_through(moment)
    :take_back(key) => _ = map.take_back(key) catch _ {}
  }
}

// Whether all that an action records or takes back comes after `moment`. A closing does neither.
spec fn is_all_after(action: Action, map: Numbers, moment: Int) -> Bool {
  match action {
    :single(call) => moment < call.recorded
    :batch(_, recorded) => moment < recorded
    :close(_) => true
    :take_back(key) => map.writes_to(key).last() is not some(last) or moment < last.recorded
  }
}

// All that any query is asked, apart from its `known_at`.
pub data Question { key: Int, at: Int, since: Int?, within: Period<Int>? }

// No action changes what any query answers for a moment before the writes that it makes or takes
// back.
pub fn actions_spare_the_past(
  edit map: Numbers,
  action: Action,
  question: Question,
  known_at: Int,
) -> Bool {
  proved require is_all_after(action, map, known_at)

  claim result

  before = copy map
  act(edit map, action, known_at)
  answer_every_query_alike(map, before, question, known_at)
}

// Once a moment is closed or before the latest write, no calls of any kind change what any query
// reports for it.
pub fn past_is_final(
  edit map: Numbers,
  actions: [Action],
  question: Question,
  known_at: Int,
) -> Bool {
  proved require (map.latest_recorded is some(latest) and known_at < latest)
    or (map.latest_closed is some(closed) and known_at <= closed)

  claim result

  before = copy map
  for action in actions {
    invariant map.is_late(known_at) and differs_only_after(map, before, known_at)

    act(edit map, action, known_at)
  }

  answer_every_query_alike(map, before, question, known_at)
}

// So closing a moment makes it final, along with every earlier one.
pub fn closed_moment_is_final(
  edit map: Numbers,
  closed: Int,
  actions: [Action],
  question: Question,
  known_at: Int,
) -> Bool {
  proved require known_at <= closed

  claim result

  map.close_through(closed)
  past_is_final(edit map, actions, question, known_at)
}

// Closing changes no query's answer, whatever the moment.
pub fn closing_changes_no_answer(
  edit map: Numbers,
  closed: Int,
  question: Question,
  known_at: Int?,
) -> Bool {
  claim result

  before = copy map
  map.close_through(closed)
  answer_every_query_alike(map, before, question, known_at)
}

// Once a write is taken back, every query answers as it does for any map that never had it, and has
// all the other writes.
pub fn taking_back_leaves_no_trace(
  edit map: Numbers,
  key: Int,
  write: Write<Int, Int, Int>,
  without: Numbers,
  question: Question,
  known_at: Int?,
) -> Bool {
  proved require map.has_added(without, key, write), not map.is_late(write.recorded)

  claim result

  taken = map.take_back(key) catch _ { return false }
  taken == write and answer_every_query_alike(map, without, question, known_at)
}

// A slip that's seen at once can always be taken back, which restores every answer. Any write can
// then be entered in its place, at the same moment.
pub fn slip_can_be_mended(
  edit map: Numbers,
  slip: Call,
  mended: Call,
  question: Question,
  known_at: Int?,
) -> Bool {
  proved require mended.recorded == slip.recorded

  claim result

  before = copy map
  if not attempt(edit map, slip) { return true }
  taken = map.take_back(slip.key) catch _ { return false }
  taken == Write { value: slip.value, period: slip.period, recorded: slip.recorded }
    and answer_every_query_alike(map, before, question, known_at)
    and attempt(edit map, mended)
}

// Asks both maps every query.
fn answer_every_query_alike(
  map: Numbers,
  before: Numbers,
  question: Question,
  known_at: Int?,
) -> Bool {
  proved require differs_only_after(map, before, known_at)

  claim result

  Question { key, at, .. } = question
  (timeline, old_timeline) = (map.timeline(key, known_at), before.timeline(key, known_at))
  prove timeline == old_timeline by {
    timelines_agree(timeline, map.writes_to(key), old_timeline, before.writes_to(key), known_at)
  }

  (snapshot, old_snapshot) = (map.snapshot(at, known_at), before.snapshot(at, known_at))
  prove every other: Int {
    map.answer(other, at, known_at) == before.answer(other, at, known_at)
  }

  prove snapshot == old_snapshot by { snapshots_agree(snapshot, old_snapshot) }

  (keys, old_keys) = (map.keys(known_at), before.keys(known_at))
  prove keys == old_keys by { key_lists_agree(keys, old_keys) }

  proof trails_agree(map.writes_to(key), before.writes_to(key), at, known_at)
  map.get(key, at, known_at) == before.get(key, at, known_at)
    and map.writes(key, known_at) == before.writes(key, known_at)
    and map.corrections(key, at, known_at) == before.corrections(key, at, known_at)
    and timeline == old_timeline
    and snapshot == old_snapshot
    and keys == old_keys
    and give_the_same_reports(map, before, question, known_at)
}

// Asks both maps for both reports. One that runs backward is refused alike by every map.
fn give_the_same_reports(
  map: Numbers,
  before: Numbers,
  question: Question,
  known_at: Int?,
) -> Bool {
  proved require differs_only_after(map, before, known_at)

  claim result

  Question { key, since, within, .. } = question
  if since is some(first) and known_at is some(second) and first > second { return true }

  whole = map.revisions(since, known_at, within) catch _ { return false }
  old_whole = before.revisions(since, known_at, within) catch _ { return false }
  prove whole == old_whole by {
    reports_agree(whole, map, old_whole, before, none, since, known_at, within)
  }

  own = map.revisions_of(key, since, known_at, within) catch _ { return false }
  old_own = before.revisions_of(key, since, known_at, within) catch _ { return false }
  prove own == old_own by {
    reports_agree(own, map, old_own, before, key, since, known_at, within)
  }

  whole == old_whole and own == old_own
}

// Whether the two maps differ only in writes that were recorded after `moment`. If that's none,
// they have the same writes.
spec fn differs_only_after(map: Numbers, before: Numbers, moment: Int?) -> Bool {
  every key: Int {
    know_the_same(map.writes_to(key), before.writes_to(key), moment)
  }
}

spec fn know_the_same(
  writes: [Write<Int, Int, Int>],
  before: [Write<Int, Int, Int>],
  moment: Int?,
) -> Bool {
  has_known(writes, before, moment) and has_known(before, writes, moment)
}

// Whether each of `others` that was known at `moment` is in `writes` too, at the same position.
spec fn has_known(
  writes: [Write<Int, Int, Int>],
  others: [Write<Int, Int, Int>],
  moment: Int?,
) -> Bool {
  every at, other in others {
    if other.is_known(moment) { at < writes.size and identical(writes[at], other) }
  }
}

// A write changes the answers for its own key and period, from its own moment on, and no others.
pub fn write_has_exact_reach(
  edit map: Numbers,
  call: Call,
  key: Int,
  at: Int,
  known_at: Int?,
) -> Bool {
  claim result

  before = copy map
  is_accepted = attempt(edit map, call)
  is_in_period = call.period.start <= at and (call.period.end is not some(end) or at < end)
  is_known = known_at is not some(moment) or call.recorded <= moment

  if is_accepted and key == call.key and is_in_period and is_known {
    map.get(key, at, known_at) == call.value
  } else {
    map.get(key, at, known_at) == before.get(key, at, known_at)
  }
}

// A batch changes no answer outside the keys and periods of its changes.
pub fn batch_stays_in_reach(
  edit map: Numbers,
  changes: List<Change<Int, Int, Int>>,
  recorded: Int,
  key: Int,
  at: Int,
  known_at: Int?,
) -> Bool {
  proved require every change in changes {
    change.key != key or at < change.period.start or (change.period.end is some(end) and end <= at)
  }

  claim result

  before = copy map
  map.write_all(changes, recorded) catch _ {}
  prove every write in writes_among(changes, key, recorded) { not write.period.covers(at) }
  map.get(key, at, known_at) == before.get(key, at, known_at)
}

// A map that remembers both when each value applied and when that became known.
//
// Its two timelines have a type each. A `Time` says when a value applies, and a `Known` says when
// that was recorded. Every query takes a `known_at`, and sees only the writes that were recorded
// at or before that moment. If it's left out, the query sees every write.

// There's no `must only panic explicitly` here. The guards that README.md lists take long proofs to
// rule out, and the release of an importer with other types of time would be refused for them.
// Instead, each query, `close_through` and `take_back` claims that it never panics. A write makes
// no such claim, because it can panic: the SortedMap does at 2^48 keys.
pub module

import sorted { SortedMap }
import ./history { History }
import ./journal { Journal }
import ./period as periods
import ./report { is_backward }
import ./timeline as timelines
import ./write as writes { scan }

pub type Period<Time> = periods.Period<Time>
pub type EmptyPeriod = periods.EmptyPeriod

pub type Write<Value, Time, Known> = writes.Write<Value, Time, Known>
pub type Segment<Value, Time, Known> = timelines.Segment<Value, Time, Known>
pub type Revision<K, Value, Time, Known> = report.Revision<K, Value, Time, Known>
pub type Side<Value, Known> = report.Side<Value, Known>

// One write of a batch. A `value` of none withdraws the key's value over the period.
pub data Change<K: Owned, Value: Owned, Time: Key + Ordered + Copy + Owned> {
  key: K,
  value: Value?,
  period: Period<Time>,
}

// A write was recorded before the map's latest one, or at or before a closed moment, so it would
// have changed what was known.
pub data LateWrite<Known: Owned> {
  recorded: Known,
  latest: Known,            // The later of the closed moment and the latest write's.
  is_closed: Bool = false,  // Whether `latest` is the closed moment, as it is if the two are equal.
}

LateWrite<Known: Owned + Shown> is Shown {
  fn text(self) -> Text {
    if @is_closed {
      "a write recorded at {@recorded} is late, since the map is closed through {@latest}"
    } else {
      "a write recorded at {@recorded} can't follow one recorded at {@latest}"
    }
  }
}

// Why nothing was taken back. It's `too_late` once a new write at the same moment would be late,
// since either would change what that moment knew.
pub type CantTakeBack<Known: Owned> = no_writes | too_late(LateWrite<Known>)

CantTakeBack<Known: Owned + Shown> is Shown {
  fn text(self) -> Text {
    :too_late(late) = self else return "the key has no write to take back"
    obstacle = if late.is_closed { "the map is closed through" } else { "one was recorded at" }
    "a write recorded at {late.recorded} can't be taken back, since {obstacle} {late.latest}"
  }
}

// A report's first moment was after its second. Swapping the sides would turn back pay into a debt.
pub data BackwardReport<Known: Owned> { since: Known, known_at: Known }

BackwardReport<Known: Owned + Shown> is Shown {
  fn text(self) -> Text { "a report can't run backward, from {@since} to {@known_at}" }
}

pub type BitemporalMap<K: Key + Ordered + Copy + Owned, Value: Owned, Time: Key + Ordered + Copy + Owned, Known: Key + Ordered + Copy + Owned> {
  histories: SortedMap<K, History<Value, Time, Known>>,
  journal: Journal<K, Known>,
  pub readonly latest_recorded: Known?,  // This is none until the first write.
  pub readonly latest_closed: Known?,    // This is none until the first closing.
}
  claim @histories.is_valid()
  claim every key: K {
    every write in @writes_to(key) {
      @latest_recorded is some(latest) and write.recorded <= latest
    }
  }

  // The journal has every write, under its key's number.
  claim @journal.ends_by(@latest_recorded)
  claim every key: K {
    if @histories.get(key) is some(found) {
      @journal.names(found.key_number, key)
        and every write in found.writes { @journal.has(found.key_number, write.recorded) }
    }
  }

  // No key is kept without a write, and the journal can find each line that may have to go.
  claim every key: K {
    if @histories.get(key) is some(found) {
      found.writes.last() is some(last)
        and (last.recorded != @latest_recorded
          or @journal.can_find(found.key_number, last.recorded))
    }
  }

pub fn BitemporalMap.new() -> BitemporalMap<K, Value, Time, Known> {
  claim result.latest_recorded is none and result.latest_closed is none
  claim every key: K { result.writes_to(key).size == 0 }

  BitemporalMap {
    histories: SortedMap.new(),
    journal: Journal.new(),
    latest_recorded: none,
    latest_closed: none,
  }
}

// Gives `key` a value over a period. Of two writes that are recorded at the same moment, the one
// that's made later wins.
pub fn BitemporalMap.set(
  edit self,
  key: K,
  take value: Value,
  take period: Period<Time>,
  recorded: Known,
) fails LateWrite<Known> {
  claim terminates
  claim fails == (old self).is_late(recorded)
  claim if fails LateWrite(late) { late.recorded == recorded and @is_in_the_way(late) }
  claim @latest_closed == old @latest_closed

  claim if fails {
    identical(self, old self)
  } else {
    @latest_recorded == recorded
      and @has_added(old self, key, Write { value: some(old value), period: old period, recorded })
  }

  @refuse_if_late(recorded)
  @add(key, Write { value: some(value), period, recorded })
}

// Leaves `key` with no value over a period. It's kept as a write even if there was no value there.
pub fn BitemporalMap.withdraw(edit self, key: K, take period: Period<Time>, recorded: Known)
    fails LateWrite<Known> {
  claim terminates
  claim fails == (old self).is_late(recorded)
  claim if fails LateWrite(late) { late.recorded == recorded and @is_in_the_way(late) }
  claim @latest_closed == old @latest_closed

  claim if fails {
    identical(self, old self)
  } else {
    @latest_recorded == recorded
      and @has_added(old self, key, Write { value: none, period: old period, recorded })
  }

  @refuse_if_late(recorded)
  @add(key, Write { value: none, period, recorded })
}

// Makes several writes that were recorded at one moment, in order. It makes all of them or none.
pub fn BitemporalMap.write_all(
  edit self,
  take changes: List<Change<K, Value, Time>>,
  recorded: Known,
) fails LateWrite<Known> {
  claim terminates
  claim fails == (old self).is_late(recorded)
  claim if fails LateWrite(late) { late.recorded == recorded and @is_in_the_way(late) }
  claim @latest_closed == old @latest_closed

  claim if fails or (old changes).size == 0 {
    identical(self, old self)
  } else {
    @latest_recorded == recorded
  }

  claim if succeeds {
    every key: K {
      identical(
        @writes_to(key),
        (old self).writes_to(key) + writes_among(old changes, key, recorded),
      )
    }
  }

  @refuse_if_late(recorded)
  for done, change in take changes {
    invariant if done == 0 { identical(self, old self) } else { @latest_recorded == recorded }

    // Each key has gained just its share of the changes that are done.
    invariant every key: K {
      identical(
        @writes_to(key),
        (old self).writes_to(key) + writes_among((old changes)[..done], key, recorded),
      )
    }

    Change { key, value, period } = take change
    @add(key, Write { value, period, recorded })
  }
}

// Removes the last write to `key`, as if it had never been made, and returns it. That write has to
// be recorded at `latest_recorded`, which stays as it is, and its moment mustn't be closed.
pub fn BitemporalMap.take_back(edit self, key: K) -> Write<Value, Time, Known>
    fails CantTakeBack<Known> {
  claim never panics
  claim terminates
  claim @latest_recorded == old @latest_recorded and @latest_closed == old @latest_closed
  claim if fails { identical(self, old self) } else { (old self).has_added(self, key, result) }
  claim if (old self).writes_to(key).last() is some(last) {
    if (old self).is_late(last.recorded) {
      fails :too_late(late) and late.recorded == last.recorded and @is_in_the_way(late)
    } else {
      succeeds
    }
  } else {
    fails :no_writes
  }

  last = @histories.get(key)?.writes.last() else fail CantTakeBack<Known>.no_writes
  @refuse_if_late(last.recorded) catch late { fail CantTakeBack.too_late(late) }
  edit found = @histories.get(key) else panic("a key with a write has a history")
  write = found.remove_last()
  if not found.ends_at(write.recorded) { @journal.remove_line(found.key_number) }
  if found.writes.is_empty() {
    @journal.release(found.key_number)
    _ = @histories.remove(key)
  }

  write
}

// Makes what was known at `moment` final, by refusing from now on every write that's recorded at or
// before it. This can't be undone, and does nothing if that moment is closed already.
pub fn BitemporalMap.close_through(edit self, moment: Known) {
  claim never panics
  claim terminates
  claim if (old self).is_closed(moment) {
    identical(self, old self)
  } else {
    @latest_closed == moment
  }

  claim @latest_recorded == old @latest_recorded
  claim every key: K { identical(@writes_to(key), (old self).writes_to(key)) }

  if @latest_closed is not some(closed) or closed < moment { @latest_closed = moment }
}

fn BitemporalMap.refuse_if_late(self, recorded: Known) fails LateWrite<Known> {
  // If a write has followed the closed moment, the refusal names that write's moment instead.
  if @latest_closed is some(closed)
      and recorded <= closed
      and (@latest_recorded is not some(latest) or latest <= closed) {
    fail LateWrite { recorded, latest: closed, is_closed: true }
  }

  if @latest_recorded is some(latest) and recorded < latest { fail LateWrite { recorded, latest } }
}

fn BitemporalMap.add(edit self, key: K, take write: Write<Value, Time, Known>) {
  proved require not @is_late(write.recorded)

  claim @latest_recorded == old write.recorded and @has_added(old self, key, old write)
  claim @latest_closed == old @latest_closed

  @latest_recorded = write.recorded
  edit found = @histories.get_or_insert(key, History.new(key_number: @journal.next_number()))
  if found.writes.is_empty() { @journal.enroll(key) }
  if not found.ends_at(write.recorded) { @journal.add_line(found.key_number, write.recorded) }
  found.add(write)
}

// Returns the value that `key` had at one time, as known at another. It's none if no known write
// covers that time, or if the last that does is a withdrawal.
pub fn BitemporalMap.get(self, key: K, at: Time, known_at: Known? = none) -> read Value? {
  from self

  claim never panics
  claim terminates
  claim identical(result, @answer(key, at, known_at))
  claim history.probes() <= history.most_probes(@writes_to(key).size)

  (try @histories.get(key)).get(at, known_at)
}

// Returns each key that had a value at one time, as known at another, in order of key.
pub fn BitemporalMap.snapshot(self, at: Time, known_at: Known? = none) -> List<(K, read Value)> {
  from self

  claim never panics
  claim terminates
  claim every later in 1..result.size { result[later - 1].0 < result[later].0 }
  claim every entry in result { identical(some(entry.1), @answer(entry.0, at, known_at)) }
  claim every key: K {
    @answer(key, at, known_at) is none or any entry in result { entry.0 == key }
  }

  var entries = List<(K, read Value)>()
  for entry in @histories.iter() {
    invariant every later in 1..entries.size { entries[later - 1].0 < entries[later].0 }
    invariant every left in _rest.entries() {
      entries.size == 0 or entries[entries.size - 1].0 < left.key
    }

    invariant every key: K {
      @answer(key, at, known_at) is none
        or entries.any(done => done.0 == key)
        or _rest.entries().any(left => left.key == key)
    }

    if entry.value.get(at, known_at) is some(value) { entries.push((entry.key, value)) }
  }

  entries
}

// Returns the keys that any known write names, in order, even those that have been withdrawn.
pub fn BitemporalMap.keys(self, known_at: Known? = none) -> List<K> {
  claim never panics
  claim terminates
  claim every later in 1..result.size { result[later - 1] < result[later] }
  claim every key: K {
    result.has(key) == @writes_to(key).any(write => write.is_known(known_at))
  }

  var keys = List<K>()
  for entry in @histories.iter() {
    invariant every later in 1..keys.size { keys[later - 1] < keys[later] }
    invariant every left in _rest.entries() { keys.size == 0 or keys[keys.size - 1] < left.key }
    invariant every key: K {
      if @writes_to(key).any(write => write.is_known(known_at)) {
        keys.has(key) or _rest.entries().any(left => left.key == key)
      }
    }

    invariant every key in keys { @writes_to(key).any(write => write.is_known(known_at)) }

    prove identical(entry.value.writes, @writes_to(entry.key))
    if not entry.value.known(known_at).is_empty() { keys.push(entry.key) }
  }

  keys
}

// Returns the values that `key` had over all time, in order of time. Times with no value are left
// out. Each segment comes from one write, so two neighbors may have equal values.
pub fn BitemporalMap.timeline(
  self,
  key: K,
  known_at: Known? = none,
) -> List<Segment<Value, Time, Known>> {
  from self

  claim never panics
  claim terminates
  claim timelines.are_apart(result)
  claim every time: Time {
    identical(timelines.shown_at(result, time), @answer(key, time, known_at))
  }

  claim every segment in result { timelines.is_stretch(segment, @writes_to(key), known_at) }

  timelines.segments_of(@histories.get(key) else return [], known_at)
}

// Returns the audit trail behind what `get` answers: each known write that covers the time, oldest
// first. The last one gives the answer, and the others are what it replaced.
pub fn BitemporalMap.corrections(
  self,
  key: K,
  at: Time,
  known_at: Known? = none,
) -> List<read Write<Value, Time, Known>> {
  from self

  claim never panics
  claim terminates
  claim identical(result, @writes_to(key).filter(write => write.applies(at, known_at)))

  (@histories.get(key) else return []).corrections(at, known_at)
}

// Returns every known write to `key`, whatever its period, oldest first.
pub fn BitemporalMap.writes(self, key: K, known_at: Known? = none) -> [Write<Value, Time, Known>] {
  from self

  claim never panics
  claim terminates
  claim identical(result, @writes_to(key).filter(write => write.is_known(known_at)))

  (@histories.get(key) else return []).known(known_at)
}

// Returns what changed from what was known at `since` to what's known at `known_at`, in order of
// key and then of time, and cut to the period `within` if there is one. A `since` of none means
// that nothing was known yet, so that a first report sees everything.
pub fn BitemporalMap.revisions(
  self,
  since: Known?,
  known_at: Known? = none,
  within: Period<Time>? = none,
) -> List<Revision<K, Value, Time, Known>> fails BackwardReport<Known> {
  from self

  claim never panics
  claim terminates
  claim fails == is_backward(since, known_at)
  claim if fails BackwardReport(e) { e.since == since and e.known_at == known_at }
  claim if succeeds { report.are_in_order(result) }
  claim if succeeds {
    every entry in result {
      report.is_revision(entry, @writes_to(entry.key), since, known_at, within)
    }
  }

  claim if succeeds {
    every key: K {
      report.has_every_change(result, key, @writes_to(key), since, known_at, within)
    }
  }

  refuse_if_backward(since, known_at)
  keys = @keys_to_report(since, known_at, within)
  var entries = List<Revision<K, Value, Time, Known>>()
  for at, key in keys {
    // The entries so far are in order, and come before this key's.
    invariant report.are_in_order(entries)
    invariant every entry in entries { at == keys.size or entry.key < keys[at] }

    // They're right, and have every change to the keys that are done.
    invariant every entry in entries {
      report.is_revision(entry, @writes_to(entry.key), since, known_at, within)
    }

    invariant every done in 0..at {
      report.has_every_change(entries, keys[done], @writes_to(keys[done]), since, known_at, within)
    }

    entries.append(@revisions_of(key, since, known_at, within))
  }

  entries
}

// Returns, in order, the keys that were written between a report's moments.
fn BitemporalMap.keys_to_report(
  self,
  since: Known?,
  known_at: Known?,
  within: Period<Time>?,
) -> List<read K> {
  from self
  proved require not is_backward(since, known_at)

  claim every later in 0..result.size {
    every earlier in 0..later { result[earlier] < result[later] }
  }

  claim every key: K {
    every time: Time {
      if report.has_changed(@writes_to(key), time, since, known_at) { result.has(key) }
    }
  }

  // A report of all time pays for each of these lines anyway. One within a period mustn't, since
  // most may be for writes outside it. So if they outnumber the keys, it searches each key instead.
  lines = @journal.lines_between(since, known_at)
  if within is none or lines.size <= @histories.size { return @journal.keys_of(lines) }

  var keys = List<read K>()
  for entry in @histories.iter() {
    invariant every left in _rest.entries() {
      every key in keys { key < left.key }
    }

    invariant every key: K {
      if @histories.get(key) is some(found)
          and not report.span_of(found, since, known_at).is_empty() {
        keys.has(key) or _rest.entries().any(left => left.key == key)
      }
    }

    if not report.span_of(entry.value, since, known_at).is_empty() { keys.push(entry.key) }
  }

  keys
}

// Returns one key's part of `revisions`.
pub fn BitemporalMap.revisions_of(
  self,
  key: K,
  since: Known?,
  known_at: Known? = none,
  within: Period<Time>? = none,
) -> List<Revision<K, Value, Time, Known>> fails BackwardReport<Known> {
  from self

  claim never panics
  claim terminates
  claim fails == is_backward(since, known_at)
  claim if fails BackwardReport(e) { e.since == since and e.known_at == known_at }
  claim if succeeds { report.are_in_order(result) }
  claim if succeeds {
    every entry in result {
      entry.key == key and report.is_revision(entry, @writes_to(key), since, known_at, within)
    }
  }

  claim if succeeds {
    report.has_every_change(result, key, @writes_to(key), since, known_at, within)
  }

  refuse_if_backward(since, known_at)
  report.compare(key, @histories.get(key) else return [], since, known_at, within)
}

fn refuse_if_backward<Known: Key + Ordered + Copy + Owned>(since: Known?, known_at: Known?)
    fails BackwardReport<Known> {
  if since is some(first) and known_at is some(second) and second < first {
    fail BackwardReport { since: first, known_at: second }
  }
}

// The claims are written in terms of these definitions, which are never compiled.

// Every write to a key, oldest first.
pub spec fn BitemporalMap.writes_to(self, key: K) -> [Write<Value, Time, Known>] {
  if @histories.get(key) is some(found) { found.writes } else { [] }
}

pub spec fn BitemporalMap.is_late(self, recorded: Known) -> Bool {
  (@latest_recorded is some(latest) and recorded < latest) or @is_closed(recorded)
}

pub spec fn BitemporalMap.is_closed(self, moment: Known) -> Bool {
  @latest_closed is some(closed) and moment <= closed
}

// Whether a refusal names the later of the closed moment and the latest write's, and says which.
pub spec fn BitemporalMap.is_in_the_way(self, late: LateWrite<Known>) -> Bool {
  if late.is_closed {
    late.latest == @latest_closed
      and (@latest_recorded is not some(latest) or latest <= late.latest)
  } else {
    late.latest == @latest_recorded and not @is_closed(late.latest)
  }
}

// Whether this map has all the writes of `before`, and just one more.
pub spec fn BitemporalMap.has_added(
  self,
  before: BitemporalMap<K, Value, Time, Known>,
  key: K,
  write: Write<Value, Time, Known>,
) -> Bool {
  identical(@writes_to(key), before.writes_to(key) + [write]) and every other: K {
    other == key or identical(@writes_to(other), before.writes_to(other))
  }
}

pub spec fn BitemporalMap.answer(self, key: K, at: Time, known_at: Known?) -> Value? {
  scan(@writes_to(key), at, known_at)
}

// The writes that a batch makes to one key, in order.
pub spec fn writes_among<K: Key + Owned, Value: Owned, Time: Key + Ordered + Copy + Owned, Known: Key + Ordered + Copy + Owned>(
  changes: [Change<K, Value, Time>],
  key: K,
  recorded: Known,
) -> [Write<Value, Time, Known>] {
  claim every write in result { write.recorded == recorded }

  last = changes.last() else return []
  before = writes_among(changes[..changes.size - 1], key, recorded)
  if last.key == key {
    before + [Write { value: last.value, period: last.period, recorded }]
  } else {
    before
  }
}

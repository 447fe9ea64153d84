# bitemporal
This Stet package is a map that remembers both when each value applied and when that became known. You can correct the past, and still ask what was believed at any earlier moment. A payroll system would use it for backdated raises, and a weather archive for revised sensor readings.

The map has two timelines. A *time* says when a value applies, and a *moment* says when a write was recorded. A *write* sets or withdraws one key's value over a period of time. It never changes what an earlier moment knew.

Start with the example, and read the [warnings](#warnings) before you rely on it. After those come [the calls](#the-calls), their [costs](#costs), [what's proved](#whats-proved) and [what's only tested](#whats-only-tested). To change the package itself, see AGENTS.md.

## Paying a backdated raise
Make a program and add the package to it, where DIR is the path of this folder.

```sh
stet new payroll tool empty
cd payroll
stet add DIR scope/bitemporal
```

Put this in src/main.stet, and run it with `stet run`. Its times are months, and its moments are plain numbers.

```stet
import scope/bitemporal { BackwardReport, BitemporalMap, Period, Revision }

// The types are the key, the value, the time and the moment.
type Salaries = BitemporalMap<Text, Int, Int, Int>

fn main() {
  var salaries = Salaries.new(), last_paid: Int? = none
  months = Period.between(1, 5)  // These are months 1 to 4.

  // Ann is hired from month 1, and the run at moment 15 pays her.
  salaries.set("Ann", 5000, Period.starting(1), recorded: 10)
  run_back_pay(edit salaries, edit last_paid, now: 15, months, _ => Console.print("Paid."))

  // At moment 20 she gets a raise that's backdated to month 3. The next run finds the back pay.
  salaries.set("Ann", 5500, Period.starting(3), recorded: 20)
  run_back_pay(edit salaries, edit last_paid, now: 25, months, _ => Console.print("Paid."))

  // The map still knows what was believed at 15.
  if salaries.get("Ann", at: 4, known_at: 15) is some(was) { Console.print("Month 4 was {was}.") }
  if salaries.get("Ann", at: 4) is some(due) { Console.print("Month 4 is now {due}.") }
}

fn run_back_pay<E>(
  edit salaries: Salaries,
  edit last_paid: Int?,  // The moment of the last run that was paid. It starts as none.
  now: Int,
  paid_months: Period<Int>,
  pay: fn([Revision<Text, Int, Int, Int>]) fails E,  // This pays all of the entries, or none.
) fails E | BackwardReport<Int> {
  salaries.close_through(now)
  entries = salaries.revisions(since: last_paid, known_at: now, within: paid_months)
  for entry in entries {
    (was, due) = (entry.before.value else 0, entry.after.value else 0)
    Console.print("{entry.key} is owed {due - was} a month {entry.period}")
  }

  pay(entries)
  last_paid = now  // This comes last, so that a run that wasn't paid can be tried again.
}
```
```text
Ann is owed 5000 a month from 1 until 5
Paid.
Ann is owed 500 a month from 3 until 5
Paid.
Month 4 was 5000.
Month 4 is now 5500.
```

A run first closes its moment, which makes what was known then final. It then asks what has been learned since the last run that was paid. If paying fails, a second try at that moment lists the same. Once it's paid, no run lists those changes again, and a run at an earlier moment fails with `BackwardReport`.

demo/main.stet is a longer example, with real dates. Build it here with `stet build demo/main.stet -o tmp/demo`.

## Warnings
- **Take recording and closing moments from a clock, or check them against one.** The map takes them on trust, however far ahead, and neither can be undone, even by taking the write back. One mistyped year, such as 2072 for 2027, blocks every write to every key until then.
- **Close a moment before you report on it.** Until it's closed or a later one is recorded, a write can still be made or taken back at that moment. The answer would then change, and the next report, which starts from that moment, would miss the change.
- **Keep a report's moment yourself, and save `last_paid` together with the payments.** Don't read either from the map. `latest_closed` moves whenever anything closes a later moment, even a run that wasn't paid, and more can be written at `latest_recorded`. Both also start as none.
- **Pay a month for the first time as known at its run's `now`.** Otherwise the next run's back pay will be off.
- **None means something different at each end of a report.** A `since` of none means that nothing was known yet. A `known_at` of none sees every write so far, so its answer can change with any later write.
- **The write that you take back may be someone else's.** The map doesn't know who wrote what, so [look first](#taking-back-a-slip).
- **A refused write doesn't hand its value back.** If the value can't be copied, first check that your moment is at or after `latest_recorded`, and after `latest_closed`. One that's none is never in the way.
- **A program that says `must not panic` can't use this package.** [What's checked at run time](#whats-checked-at-run-time) says why.

## The calls
Values can be of any type that owns its data, and queries lend them without copying. Keys, times and moments can be of any ordered type that could be a Map's key, such as Int, Text, Date, Moment or a tuple. That leaves out floats, since NaN has no place in an order.

### Writing and closing
| Call | What it does |
|-|-|
| `Period.between(start, end)` | It includes `start` and not `end`, and fails with `EmptyPeriod` unless `start < end`. |
| `Period.starting(start)` | It has no end. |
| `set(key, value, period, recorded)` | It gives the key a value over the period. |
| `withdraw(key, period, recorded)` | It leaves the key with no value over the period. |
| `write_all(changes, recorded)` | It makes a list of `Change { key, value, period }` in order, all or none. A `value` of none withdraws. |
| `close_through(moment)` | It makes what was known at that moment, or earlier, final. It always succeeds and changes no answer. Closing the same or an earlier moment again does nothing. |
| `latest_recorded` | This is the moment of the latest write that was made to any key, or none. Closing doesn't move it. |
| `latest_closed` | This is the latest closed moment, or none. |

A write or a batch is *late* if it's recorded before `latest_recorded`, or at or before `latest_closed`. It then changes nothing, and fails with `LateWrite { recorded, latest, is_closed }`. `latest` is the later of those two moments, and `is_closed` says whether it's the closed one, as it is if they're equal.

Any other write is accepted. The two timelines are never compared, so it can be about a time in the past or one that's still to come. Of two writes at one moment, the second wins.

### Asking
Every query sees the writes that were recorded at or before `known_at`. Leave that out, or pass none, to see them all.

| Call | What it returns |
|-|-|
| `get(key, at, known_at)` | The value at that time, or none. |
| `timeline(key, known_at)` | A `Segment { value, period, recorded }` for each stretch that has a value, in order of time. Equal values from different writes aren't merged. |
| `corrections(key, at, known_at)` | The audit trail, which is each `Write { value, period, recorded }` that covers the time, oldest first, withdrawals included. The last gives the answer. |
| `writes(key, known_at)` | Every write to the key, oldest first. |
| `snapshot(at, known_at)` | Each `(key, value)` that held at that time, in order of key. |
| `keys(known_at)` | Each key that has been written, in order, even if it was withdrawn. |

### Reporting what changed
`revisions(since, known_at, within)` returns a `Revision { key, period, before, after }` for each stretch of time over which a different write gives a key's answer at `known_at` than at `since`. The entries are in order of key and then of time, and never overlap. `revisions_of(key, since, known_at, within)` returns just one key's. You can leave out `known_at` and `within`, and neither moment has to be closed.

`before` and `after` are each a `Side { value, recorded }`, with a value and the moment of the write that gave it. After a withdrawal, `value` is none. Where no known write covers the time, both are none.

- A stretch with no value on either side is left out, and a write that's wholly overwritten by `known_at` doesn't show.
- Values are never compared, so one that's written again is listed, though both sides are equal.
- An entry ends only where a different write, or none, takes over on either side. The last may be open-ended.
- If you give a period as `within`, entries are cut to it, and those outside it are left out. So a report from none is also the quick way to read part of a long timeline.
- Equal moments give an empty report, and so does a key that was never written. If `since` is after `known_at`, the call fails with `BackwardReport { since, known_at }`.

### Taking back a slip
`take_back(key)` removes the key's last write, and hands it over as a `Write` without copying its value, which is none for a withdrawal. Every query then answers as if that write had never been made. Here a clerk types 52000 for 5200, which hides Ann's later raise.

```stet
import scope/bitemporal { BitemporalMap, Period }

fn main() {
  var salaries = BitemporalMap<Text, Int, Int, Int>.new()
  salaries.set("Ann", 5000, Period.starting(1), recorded: 10)
  salaries.set("Ann", 6000, Period.starting(6), recorded: 20)
  salaries.set("Ann", 52000, Period.starting(2), recorded: 40)  // This is the slip.

  // Look first, because another clerk may have written to Ann after it.
  if salaries.writes("Ann").last() is some(last) and last.value == 52000 {
    slip = salaries.take_back("Ann")
    salaries.set("Ann", 5200, Period.between(slip.period.start, 6), slip.recorded)
  }

  for segment in salaries.timeline("Ann") {
    Console.print("{segment.value} {segment.period}, recorded at {segment.recorded}")
  }
}
```
```text
5000 from 1 until 2, recorded at 10
5200 from 2 until 6, recorded at 40
6000 from 6 on, recorded at 20
```

The write that would go is the last of `writes(key)`. If that isn't your slip, mend yours with a new write. If it is, let nobody else change that key between looking and taking it back.

**Only a write that's recorded at `latest_recorded` can be taken back, and only until that moment is closed.** After that, mend a slip with a new write. A refused call changes nothing, and fails with a `CantTakeBack`. That's `:no_writes` if the key has none, and otherwise `:too_late(late)`, with the `LateWrite` that a new write at that moment would get.

- Each change in a batch is a write of its own. A second call takes back the key's write before that one.
- A key with no writes left is no longer in `keys`, and can be written again.
- `latest_recorded` and `latest_closed` stay as they were, even if the map is left empty.

## Costs
Here n is the number of writes to the key. A call that names a key first searches for it, and then goes through no other key's writes.

| Call | Its time |
|-|-|
| A write | O(log n), amortized |
| `close_through` | O(1) |
| `get` | O(log² n), however the periods overlap |
| `corrections` | O(log² n) for each entry |
| `timeline` | O(n) |
| `writes` | O(log n) |
| `snapshot`, `keys` | A lookup for every key that the map has |
| A report | O(log² n) for each write between its moments, and for each old stretch that those replace. Other writes and keys add only searches. |
| A report `within` a period | The same, but only for the writes and old stretches in the period. Together, a key's other writes add O(log² n) if `since` is none, and at most O(log³ n) otherwise. `revisions` pays that for each key that was written between its moments, and may search every key to find them. |
| `take_back` | O(1), apart from freeing what its write added to the key's index. Later queries spend nothing on that write, or on a key that has none left. |

**The amortized bound doesn't cover taking a write back and making it again, over and over.** Each such slip can cost up to O(n), depending on how the key's periods lie. It costs most when the write's number is a power of 8. On one machine, a key's 2,097,152nd write cost 70 ms with scattered periods, and 0.2 ms with equal ones.

**Storage grows with every write,** since nothing is discarded unless it's taken back. Each value is stored once, each key twice, and a key's index takes up to O(n log n). A key's first write at each moment also keeps a number and a copy of that moment, which is 16 bytes with Int moments. Closing keeps just one moment. A map can have up to 2^48 keys.

For a sense of scale, test/large.stet times maps of a million writes. On that machine a write took under 0.5 µs, a lookup 1 to 11 µs, a small report or `take_back` up to 3 µs, and a report with a million entries up to 3 s. Memory peaked at 430 MB.

## What's proved
Stet proves these of each call, for every input.
- `get` returns the value of the last known write that covers the time. It makes at most 49 searches of its key's index for a key with a million writes, and 7 more each time those grow eightfold.
- A write or a batch is refused exactly when it's late. It then changes nothing, and its `LateWrite` says which moment was in its way, and whether that's closed. Otherwise each change is added to its key's writes, and every earlier write is kept.
- `latest_closed` starts as none, and is then the latest moment that has been closed. No write changes it. Closing leaves every key's writes and `latest_recorded` as they were.
- A timeline shows just what `get` answers, in order and without overlaps. Each segment is one whole stretch over which one write gives the answer, and has that write's moment.
- `corrections`, `writes`, `snapshot` and `keys` return exactly the items that their table describes, in the order that it gives.
- A report lists every change within the keys and period asked about, and nothing else. Its entries are ordered, split and cut as described above, and their sides are what lookups find at its two moments. It's refused exactly when it would run backward, and the failure has both moments.
- `take_back` is refused exactly when the key has no write, or its last write's moment is closed or before `latest_recorded`. It then changes nothing, and gives the right reason and moments. Otherwise it returns that write, and removes just that one. It never moves `latest_recorded` or `latest_closed`.
- Every write, closing, query and `take_back` ends, and no closing, query or `take_back` panics.

These laws span several calls, and are proved in proved.stet. The first four cover every query, including reports.
- Making a write or a batch, or taking a write back, never changes what was known before that write's moment.
- Once a moment is closed, or is before `latest_recorded`, no series of calls changes what was known at it, or earlier.
- Closing changes no answer, with or without a `known_at`.
- Once a write is taken back, every query answers as if it had never been made.
- A `set` or a `withdraw` that was accepted can always be taken back at once, and another write is then accepted at the same moment.
- A write or a batch changes no answer of `get` outside its own keys and periods.

**The proofs cover only some types.** Both lists are proved with Int for all four. The first is also proved with Text keys, Int values and Dates, and test/proved_types.py fails if a call loses that proof. To prove a rule for your own types, write a claim that relies on it, and Stet will prove both. The proofs assume the claims of Stet's own libraries, and don't cover running out of memory.

## What's only tested
- **Other types are only tested.** Every query is compared with a plain list of writes, after single writes, batches, closings and taking back. That's done with numbers, with text, dates and moments, and with tuples and lists.
- **No call's running time is proved.** The proof about `get` counts only its searches, so a `get` that also scanned every write could pass it. test/costs.py counts all the work of every kind of call, and the memory of writes, at two sizes, and fails if one grows faster than its bound. test/large.stet checks that 10,000 small reports on a million writes take under 10 seconds, and test/narrow.stet that 1,000 reports within short periods take under one.
- **The pay runs, here and in the demo, are only tested.** Among generated writes, closings and failed tries, what's paid adds up to what's due, and every try of a run lists the same. test/readme.py runs this page's examples as they're shown.
- **How a period or a failure prints is only tested.**

## What's checked at run time
`stet add` reports 2 calls of `panic` and 14 unproved guards. No input should reach any of them.
- The guards check positions in the map's own lists, that a segment or a report's entry isn't empty, and that a report has no more stretches than its writes could make. For the types above, they're proved never to fail, but Stet only removes a guard whose proof is short.
- Both calls of `panic` are in Stet's SortedMap, which holds the keys. One is a check of its own, and the other is its limit of 2^48 keys. That's why a write isn't proved free of panics, though adding it to its key's history is.

So a program that says `must terminate` or `must only panic explicitly` can use this package, and one that says `must not panic` is refused. Because of the guards, that's so even for a module that only calls `get`, `timeline`, `corrections`, `snapshot`, `take_back` or a report.

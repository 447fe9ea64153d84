# bitemporal
A map that remembers both when each value applied and when that became known. You can correct the past, as with a backdated raise or a revised sensor reading, and still ask what was believed at any earlier moment.

Add it to a Stet program with `stet add DIR scope/bitemporal`, where DIR is this folder.

```stet
import scope/bitemporal { BitemporalMap, Period }

fn main() {
  // The types are the key, the value, when a value applies, and when it's recorded.
  var salaries = BitemporalMap<Text, Int, Int, Int>.new()
  salaries.set("Ann", 5000, Period.starting(1), recorded: 10)
  salaries.set("Ann", 5500, Period.starting(3), recorded: 20)  // A raise, backdated to month 3.
  salaries.close_through(25)  // What was known at 25, or earlier, is now final.
  salaries.withdraw("Ann", Period.between(7, 8), recorded: 30)

  if salaries.get("Ann", at: 4, known_at: 15) is some(paid) { Console.print("paid {paid}") }
  if salaries.get("Ann", at: 4) is some(due) { Console.print("due {due}") }
  for segment in salaries.timeline("Ann") { Console.print("{segment.value} {segment.period}") }
}
```
```text
paid 5000
due 5500
5000 from 1 until 3
5500 from 3 until 7
5500 from 8 on
```

demo/main.stet is a longer one, with real dates. Build it with `stet build demo/main.stet -o tmp/demo`.

Values can be of any type that owns its data, and queries lend them without copying. Keys and both kinds of time can be any ordered type that could be a Map's key, such as Int, Text, Date, Moment or a tuple. That leaves out floats, since NaN has no place in an order.

## Writing
| Call | What it does |
|-|-|
| `Period.between(start, end)` | Includes `start` and not `end`. It fails with `EmptyPeriod` unless `start < end`. |
| `Period.starting(start)` | Has no end. |
| `set(key, value, period, recorded)` | Gives the key a value over the period. |
| `withdraw(key, period, recorded)` | Leaves the key with no value over the period. |
| `write_all(changes, recorded)` | Makes a list of `Change { key, value, period }` in order, all or none. A `value` of none withdraws. |

A write is late if it's recorded before `latest_recorded`, the moment of the latest write that was made to any key, or at or before `latest_closed` (see below). It then fails with `LateWrite { recorded, latest, is_closed }` and changes nothing. `latest` is the later of those two moments. `is_closed` says whether it's the closed one, as it is if they're equal. A write at the same moment as the latest one is accepted unless that moment is closed, and wins over those before it.

A refused write doesn't hand its value back. If the value can't be copied, first check that your moment is at or after `latest_recorded`, and after `latest_closed`. One that's none is never in the way.

**Take recording and closing moments from a clock, or check them against one.** The map takes them on trust, however far ahead, and neither can be undone, even by taking the write back. One mistyped year, such as 2072 for 2027, blocks every write to every key until then.

## Taking back a slip
A clerk types 52000 for 5200, which covers Ann's later raise and her unpaid leave. Taking it back uncovers them, and hands the write back to be fixed.

```stet
var salaries = BitemporalMap<Text, Int, Int, Int>.new()
salaries.set("Ann", 5000, Period.starting(1), recorded: 10)
salaries.set("Ann", 6000, Period.starting(6), recorded: 20)
salaries.withdraw("Ann", Period.between(8, 9), recorded: 30)
salaries.set("Ann", 52000, Period.starting(2), recorded: 40)  // The slip.

slip = salaries.take_back("Ann")
Console.print("took back {slip.value else 0} {slip.period}")
salaries.set("Ann", 5200, Period.between(slip.period.start, 6), slip.recorded)
for segment in salaries.timeline("Ann") {
  Console.print("{segment.value} {segment.period}, recorded at {segment.recorded}")
}
```
```text
took back 52000 from 2 on
5000 from 1 until 2, recorded at 10
5200 from 2 until 6, recorded at 40
6000 from 6 until 8, recorded at 20
6000 from 9 on, recorded at 20
```

`take_back(key)` removes the key's last write, and returns it as a `Write { value, period, recorded }`. The value is handed over and never copied, and is none for a withdrawal. Every query then answers as if that write had never been made, so it's in no audit trail or report.
- Each change in a batch is a write of its own. A second call takes back the key's write before that one.
- A key with no writes left is no longer in `keys`, and can be written again.
- `latest_recorded` and `latest_closed` stay as they were.

**The last write may be someone else's.** The map doesn't know who wrote what. If a second clerk sets Ann to 6000 from 9 on, also at 40, before the slip is taken back, then `take_back("Ann")` removes the 6000 and leaves the 52000. So look first. The write that would go is the last of `writes(key)`, and asking changes nothing.

```stet
if salaries.writes("Ann").last() is some(last) {
  Console.print("{last.value else 0} {last.period}, recorded at {last.recorded}")
}
```
```text
6000 from 9 on, recorded at 40
```

If that isn't your slip, mend yours with a new write. If it is, let nobody else change that key between looking and taking it back.

**Only a write that's recorded at `latest_recorded` can be taken back, and only until that moment is closed.** What an earlier or a closed moment knew is final, so once any key has had a write at a later moment, mend a slip with a new write. A call that takes nothing back changes nothing, and fails with a `CantTakeBack`:

| Case | How it prints |
|-|-|
| `:no_writes` | the key has no write to take back |
| `:too_late(late)`, with the `LateWrite` that a new write at that moment would get | a write recorded at 20 can't be taken back, since one was recorded at 30 |
| The same, if `late.is_closed` | a write recorded at 30 can't be taken back, since the map is closed through 35 |

## Making a report repeatable
What a moment knew can change until you close it, or record a later one. So close the moment first, run the report as known at it, and keep that moment with the report.

```stet
bookmark = 35
salaries.close_through(bookmark)
payroll = salaries.snapshot(at: 4, known_at: bookmark)  // This will always give the same answer.
```

| Call | What it does |
|-|-|
| `close_through(moment)` | From now on, refuses every write, withdrawal or batch that's recorded at or before the moment, even an empty batch. It always succeeds, for any moment. Closing the same or an earlier moment again changes nothing. |
| `latest_closed` | The latest closed moment, or none until the first closing. |

Closing is no write. It changes no answer, and leaves `latest_recorded` as it was. A correction can still be about any time, so long as it's recorded after the closed moment.

Don't read the bookmark from the map. `latest_closed` moves whenever anything closes a later moment, and more can be written at `latest_recorded`. Both also start as none, and a `known_at` of none sees every later write.

## Asking
Every query sees the writes that were recorded at or before `known_at`. Leave that out, or pass none, to see them all.

| Call | What it returns |
|-|-|
| `get(key, at, known_at)` | The value at that time, or none. |
| `timeline(key, known_at)` | A `Segment { value, period, recorded }` for each stretch that has a value, in order of time. Equal values from different writes aren't merged. |
| `corrections(key, at, known_at)` | Each `Write { value, period, recorded }` that covers the time, oldest first, withdrawals included. The last gives the answer. |
| `writes(key, known_at)` | Every write to the key, oldest first. |
| `snapshot(at, known_at)` | Each `(key, value)` that held at that time, in order of key. |
| `keys(known_at)` | Each key that has been written, in order, even if it was withdrawn. |

## Reporting what changed
A pay run closes its moment, and asks what has been learned since the last run that was paid, about the months that are already paid.

```stet
fn run_back_pay<E>(
  edit salaries: BitemporalMap<Text, Int, Int, Int>,
  edit last_paid: Int?,  // The moment of the last run that was paid. It starts as none.
  now: Int,
  paid_months: Period<Int>,
  pay: fn([Revision<Text, Int, Int, Int>]) fails E,  // This pays all of the entries, or none.
) fails E | BackwardReport<Int> {
  salaries.close_through(now)
  entries = salaries.revisions(since: last_paid, known_at: now, within: paid_months)
  for entry in entries {
    (was, due) = (entry.before.value else 0, entry.after.value else 0)
    Console.print("{entry.key} is owed {due - was} a month {entry.period}")
  }

  pay(entries)
  last_paid = now  // This comes last, so that a run that wasn't paid can be tried again.
}
```
If a run at 15 was paid, when Ann had 5000, and her raise was recorded at 20, then a run at 25 with months 1 to 4 paid prints `Ann is owed 500 a month from 3 until 5`. If paying fails, a second try at 25 prints the same. Once it's paid, no run lists that change again, and one at an earlier moment fails with `BackwardReport`.

**Keep `last_paid` yourself, and save it together with the payments.** `latest_closed` can't stand in for either of a run's moments, since a run that wasn't paid moves it too, and so does anything else that closes the map. A month that's paid for the first time has to be paid as known at its run's `now`, or the next run's back pay would be off.

| Call | What it returns |
|-|-|
| `revisions(since, known_at, within)` | A `Revision { key, period, before, after }` for each stretch of time over which a different write gives a key's answer at `known_at` than at `since`. They're in order of key and then of time, and never overlap. |
| `revisions_of(key, since, known_at, within)` | Just that key's entries. |

**None means something different at each end.**
- A `since` of none means that nothing was known yet, so the first run sees everything. That's unlike the other queries, so `since` can't be left out.
- A `known_at` of none, or one that's left out, sees every write so far, as usual.

`before` and `after` are each a `Side { value, recorded }`, with the value, which is lent, and the moment of the write that gave it. After a withdrawal, `value` is none. Where no known write covers the time, both are none.

- A stretch with no value on both sides is left out, and a write that's wholly overwritten by `known_at` doesn't show.
- Values are never compared, so one that's written again is listed, though both sides are equal.
- An entry ends only where a different write, or none, takes over on either side. The last may be open-ended.
- If you give a period as `within`, entries are cut to it, and those outside it are left out.
- Equal moments give an empty report, and so does a key that was never written. If `since` is after `known_at`, the call fails with `BackwardReport { since, known_at }`.

Neither moment has to be closed. But a report never changes once its `known_at` is closed, or is before `latest_recorded`. Until then a write can be made or taken back at that moment, and the next report, which starts from it, would miss that.

## Costs
After finding its key, a lookup takes O(log² n) for a key with n writes, however their periods overlap. An audit trail takes that for each entry, a timeline takes O(n), and `writes` takes O(log n). `snapshot` and `keys` make a lookup for every key that the map has. A write takes O(log n) amortized, since every 8th one adds to the key's index. Closing takes O(1), and keeps just one moment. Nothing is discarded unless it's taken back. Each value is stored once, and the index takes up to O(n log n).

A report takes O(log² n) for each write between its two moments, and for each old stretch that those replace. Other writes and keys add only the searches that find those writes and their keys, and `revisions_of` goes through no other key's writes. For this, a key's first write at each moment also keeps a number and a second copy of that moment, which is 16 bytes with Int moments, and each key is kept twice.

With a period as `within`, only the writes that overlap it count, and the old stretches inside it. So a report from none is also the quick way to read part of a long timeline. Together, a key's writes outside the period add only searches, which take O(log² n) if `since` is none, and at most O(log³ n) otherwise. `revisions` makes those searches for each key that was written between its moments, and may search every key to find them.

`take_back` finds its key, and goes through no other key's writes. It takes O(1), apart from freeing what its write added to the key's index. Later queries spend nothing on that write, or on a key that has none left. The write that takes its place adds to the index again, so the amortized cost above doesn't cover doing that over and over.

**What a slip can cost grows with the key's writes, and depends on how their periods lie.** It's most when the write's number is a power of 8, since that write merges the index of all the key's writes, which takes up to O(n). On one machine, each such slip cost:

| The slip is the key's | Every write has the same period | Readings in order | Scattered readings |
|-|-|-|-|
| 4,096th write | 0.003 ms | 0.1 ms | 0.2 ms |
| 262,144th | 0.04 ms | 5 ms | 10 ms |
| 2,097,152nd | 0.2 ms | 60 ms | 70 ms |

test/large.stet times a million writes. On one machine, a write took 0.2 to 0.5 µs. A random lookup took 0.9 µs with the writes spread over 10,000 keys, and 4 to 11 µs with all of them on one key. A report of one revision took 1 to 3 µs, among a million readings or a million keys, and one with a million entries took 0.2 to 3 s. Taking back a write took under 0.4 µs, or 2 to 3 µs when it removed one of a million keys. Memory peaked at 430 MB. In test/narrow.stet, a report of one hour, among two years of readings by the minute, took under 5 µs.

## What's proved
- `get` returns the value of the last known write that covers the time.
- A write or a batch is refused exactly when it's late. It then changes nothing, and its `LateWrite` says which moment was in its way, and whether that's closed. Otherwise each change is added to its key's writes, and every earlier write is kept.
- `take_back` is refused exactly when the key has no write, or its last write's moment is closed or before `latest_recorded`. It then changes nothing, and its failure gives the right reason and moments.
- Otherwise `take_back` returns the key's last write, and removes just that one. Every other write is kept, in its order, and `latest_recorded` and `latest_closed` stay as they were.
- `latest_closed` starts as none, and is then the latest moment that has been closed. No write changes it. Closing leaves every key's writes and `latest_recorded` as they were.
- A timeline is in order, has no overlaps, and shows at every time just what `get` answers. One write gives the answer all through a segment. The segment has that write's `recorded`, and ends only where that write stops giving the answer.
- `corrections` returns exactly the known writes that cover the time, and `writes` all the known ones, in the order written.
- `snapshot` has exactly the keys and values that `get` would give, and `keys` exactly those with a known write. Both are in order.
- A report lists every change within the keys and period asked about, and nothing else. A change is a time at which different writes give the answers at the report's two moments, and at least one of them has a value.
- All through a report's entry, `before` and `after` are what lookups find at those two moments. Entries are in order and don't overlap. One ends only where another write, or none, takes over on either side, or the period asked about ends.
- A report is refused exactly when its first moment is after its second, and its `BackwardReport` has both.
- `get` makes few searches of its key's index: at most 49 for a key with a million writes, and 7 more each time those grow eightfold. That it does no other slow work is only tested.
- Every write, closing, query and `take_back` ends, and no closing, query or `take_back` panics.

These laws are proved too, in proved.stet. The first four cover every query, including reports.
- Making a write or a batch, or taking a write back, never changes what was known before that write's moment.
- Once a moment is closed, or is before `latest_recorded`, no series of calls changes what was known at it, or earlier.
- Closing changes no answer, with or without a `known_at`.
- Once a write is taken back, every query answers as if it had never been made.
- A `set` or a `withdraw` that was accepted can always be taken back at once, and another write is then accepted at the same moment.
- A write or a batch changes no answer of `get` outside its own keys and periods.

**Where the proofs stop.** Both lists are proved with Int for all four types. The first is also proved with Text keys, Int values and Date times, since the demo makes every call. test/proved_types.py fails if any call loses its proof for those types. To prove a rule for your own types, write a claim that relies on it, and Stet will prove both. The proofs assume the claims of Stet's own libraries, and don't cover running out of memory.

## What's only tested
- **Other types.** Every query is compared with a plain list of writes, after single writes, batches, closings and taking back. That's done with numbers, with text, dates and moments, and with tuples and lists.
- **How the costs grow.** No call's running time is proved. The proof about `get` counts its searches and none of its other work, so a `get` that scanned every write could still pass it. test/costs.py counts all the work of closing, of taking back and of every kind of write and query, and the memory that writes take, at two sizes with Text keys and times. It fails if one grows faster than Costs says, if a lookup, a small report or `take_back` goes through other keys, if writes outside a report's period add more than searches, or if what was taken back slows a later report, `snapshot` or `keys`. test/large.stet also checks that 10,000 small reports on a million writes take under 10 seconds, and test/narrow.stet that 1,000 reports within short periods take under one.
- **The pay runs, here and in the demo.** Among generated writes, closings and failed tries, what's paid adds up to what's due, and every try of a run lists the same.
- **How a period or a failure prints.**

## What's checked at run time
`stet add` reports 2 calls of `panic` and 14 unproved guards. No input should reach any of them:
- The guards check five positions that come out of an index, six that are used to add or take back a write, that a segment or a report's entry isn't empty, and that a report has no more stretches than its writes could make. For the types above, they're proved never to fail. They stay in the code because Stet only removes a guard whose proof is short.
- Both calls of `panic` are in Stet's SortedMap, which holds the keys. One is a check of its own, and the other is its limit of 2^48 keys. That's why a write isn't proved free of panics, though adding it to its key's history is.

So a program that says `must terminate` or `must only panic explicitly` can use this package, and one that says `must not panic` is refused. Because of the guards, that's so even for a module that only calls `get`, `timeline`, `corrections`, `snapshot`, `take_back` or a report.

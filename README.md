# bitemporal
A map that remembers both when each value applied and when that became known. You can correct the past, as with a backdated raise or a revised sensor reading, and still ask what was believed at any earlier moment.

Add it to a Stet program with `stet add DIR scope/bitemporal`, where DIR is this folder.

```stet
import scope/bitemporal { BitemporalMap, Period }

fn main() {
  // The types are the key, the value, when a value applies, and when it's recorded.
  var salaries = BitemporalMap<Text, Int, Int, Int>.new()
  salaries.set("Ann", 5000, Period.starting(1), recorded: 10)
  salaries.set("Ann", 5500, Period.starting(3), recorded: 20)  // A raise, backdated to month 3.
  salaries.withdraw("Ann", Period.between(7, 8), recorded: 30)

  if salaries.get("Ann", at: 4, known_at: 15) is some(paid) { Console.print("paid {paid}") }
  if salaries.get("Ann", at: 4) is some(due) { Console.print("due {due}") }
  for segment in salaries.timeline("Ann") { Console.print("{segment.value} {segment.period}") }
}
```
```text
paid 5000
due 5500
5000 from 1 until 3
5500 from 3 until 7
5500 from 8 on
```

demo/main.stet is a longer one, with real dates. Build it with `stet build demo/main.stet -o tmp/demo`.

Values can be of any type that owns its data, and queries lend them without copying. Keys and both kinds of time can be any ordered type that could be a Map's key, such as Int, Text, Date, Moment or a tuple. That leaves out floats, since NaN has no place in an order.

## Writing
| Call | What it does |
|-|-|
| `Period.between(start, end)` | Includes `start` and not `end`. It fails with `EmptyPeriod` unless `start < end`. |
| `Period.starting(start)` | Has no end. |
| `set(key, value, period, recorded)` | Gives the key a value over the period. |
| `withdraw(key, period, recorded)` | Leaves the key with no value over the period. |
| `write_all(changes, recorded)` | Makes a list of `Change { key, value, period }` in order, all or none. A `value` of none withdraws. |

A write that's recorded before `latest_recorded`, the moment of the latest write to any key, fails with `LateWrite { recorded, latest }` and changes nothing. A write at that same moment is accepted, and wins over those before it. So what a moment knew is final **once a later moment has been recorded**.

## Asking
Every query sees the writes that were recorded at or before `known_at`. Leave that out to see them all.

| Call | What it returns |
|-|-|
| `get(key, at, known_at)` | The value at that time, or none. |
| `timeline(key, known_at)` | A `Segment { value, period, recorded }` for each stretch that has a value, in order of time. Equal values from different writes aren't merged. |
| `corrections(key, at, known_at)` | Each `Write { value, period, recorded }` that covers the time, oldest first, withdrawals included. The last gives the answer. |
| `writes(key, known_at)` | Every write to the key, oldest first. |
| `snapshot(at, known_at)` | Each `(key, value)` that held at that time, in order of key. |
| `keys(known_at)` | Each key that has been written, in order, even if it was withdrawn. |

## Costs
After finding its key, a lookup takes O(log² n) for a key with n writes, however their periods overlap. An audit trail takes that for each entry, and a timeline takes O(n). A write takes O(log n) amortized, since every 8th one adds to the key's index. Nothing is ever discarded. Each value is stored once, and the index takes up to O(n log n).

test/large.stet times a million writes. On one machine, a write took 0.1 to 0.3 µs. A random lookup took 0.7 µs with the writes spread over 10,000 keys, and 4 to 11 µs with all of them on one key, where memory peaked at 360 MB.

## What's proved
- `get` returns what a scan gives: the value of the last known write that covers the time.
- A write or a batch is refused exactly when it's late, and then changes nothing. Otherwise it's added to its key's history, and every earlier write is kept.
- No write or batch changes what `get` answers as known at an earlier moment. A write changes no answer outside its own key and period (proved.stet).
- A timeline is in order, has no overlaps, and shows at every time just what `get` answers.
- `corrections` returns exactly the known writes that cover the time, and `writes` all the known ones, in the order written.
- `snapshot` has exactly the keys and values that `get` would give, and `keys` exactly those with a known write. Both are in order.

The proofs are checked with Int for all four types, and those of the calls that the demo makes also with Text keys and Date times. They cover calls that return. Some index bounds are checked at run time.

These are only tested: each segment's `recorded`, that segments aren't split needlessly, the moments in a `LateWrite`, and the costs, including that a lookup searches only its own key. The tests also compare every query with a plain list of writes.

# Reviews

## 2027-01-06, at 1e1eb7f
**No bug found.**

### What was tried
All of it went through a separate program that adds the package.
- **Random calls against a plain list of writes,** in an optimized build: writes, batches, closings and taking back, with many ties, and then lookups, timelines, audit trails, snapshots, keys and reports. Nine sets of types each made about 900,000 comparisons, and all agreed. They had the lowest and highest Int, u8, u64, i128, empty and non-ASCII text, lists, tuples, records, dates and durations, and values that are optional, doubly optional or `()`.
- **2,097,151 writes in each of eight shapes,** such as scattered, descending, nested, all at one moment, all withdrawals, and a key each. The times fit README.md's Costs. The slowest call was a report of 2 million entries, at 7 s.
- **An importer with `must terminate` and `must only panic explicitly`,** whose values can't be copied. It builds, proves and runs.
- **Forging a backward period, or changing a kept write or `latest_recorded`.** Each is refused by the compiler.
- **README.md's examples and the demo.** They print what they should.

### Gaps for the owner to decide
README.md or NOTES.md names each of these, and each could hurt a user.
1. **One mistyped recording moment blocks the whole map, even once it's taken back.** Set Ann, recorded at 2072, and take that back. The map has no keys, yet a write for Bob at 2027 is refused, as is every write before 2072. The ticket asks for this. The only way out is to copy the writes into a new map.
2. **A slip can't be taken back once any key has a later write.** Set Ann to 52000 at 40, and Bob to 4000 at 41. `take_back("Ann")` fails with "a write recorded at 40 can't be taken back, since one was recorded at 41". With a fine clock and several clerks, most slips will be out of reach, and a second call will rarely work. The ticket has no such limit, but SPEC.md's rule about the past needs it. It's the open question in NOTES.md.
3. **A report on a moment that isn't closed can go stale, and the next one doesn't say so.** Ann has 5000, and is set to 52000 at 40. The report from 30 to 40 lists that. Take it back, and enter 5200 at 40. The report from 40 on is empty, so a run that paid 52000 never hears of the change. Closing 40 before the first report prevents it.
4. **A refused write destroys a value that can't be copied.** Take back a reading recorded at 10, close 10, and enter it for another key at 10. The write is refused, and neither the map nor the caller has the reading.
5. **A bookmark of none sees everything.** Read `latest_closed` before any closing, and then set Ann to 5000. `get` with that bookmark as `known_at` gives 5000, which wasn't known when it was read.

### What README.md called proved
Two statements said more than the proofs do, and README.md now says less. The program is right in both cases.
- **"`get` uses its key's index."** The claim counts only calls of `Period.covers` and `steps.winner_at`. In a scratch copy, a `get` that scans all the key's writes and compares the bounds itself passed `stet prove`. test/costs.py did catch it.
- **Every call is proved with Text keys and dates, "since the demo makes every call".** The demo hasn't called `get` since 0fcf6d3, so `stet prove -v` lists its claims only for Int. The comment at the top of demo/main.stet still says that it makes every call.

`stet prove` notes that `get`'s claims would hold if it just returned its key. That didn't bear out: two wrong versions of `get` were both refused.

# Reviews

## 2027-01-06, at 1e1eb7f
**No bug found.**

### What was tried
All of it went through a separate program that adds the package.
- **Random calls against a plain list of writes,** in an optimized build: writes, batches, closings and taking back, with many ties, and then lookups, timelines, audit trails, snapshots, keys and reports. Nine sets of types each made about 900,000 comparisons, and all agreed. They had the lowest and highest Int, u8, u64, i128, empty and non-ASCII text, lists, tuples, records, dates and durations, and values that are optional, doubly optional or `()`.
- **2,097,151 writes in each of eight shapes,** such as scattered, descending, nested, all at one moment, all withdrawals, and a key each. The times fit README.md's Costs. The slowest call was a report of 2 million entries, at 7 s.
- **An importer with `must terminate` and `must only panic explicitly`,** whose values can't be copied. It builds, proves and runs.
- **Forging a backward period, or changing a kept write or `latest_recorded`.** Each is refused by the compiler.
- **README.md's examples and the demo.** They print what they should.

### Gaps for the owner to decide
README.md or NOTES.md names each of these, and each could hurt a user.
1. **One mistyped recording moment blocks the whole map, even once it's taken back.** Set Ann, recorded at 2072, and take that back. The map has no keys, yet a write for Bob at 2027 is refused, as is every write before 2072. The ticket asks for this. The only way out is to copy the writes into a new map.
2. **A slip can't be taken back once any key has a later write.** Set Ann to 52000 at 40, and Bob to 4000 at 41. `take_back("Ann")` fails with "a write recorded at 40 can't be taken back, since one was recorded at 41". With a fine clock and several clerks, most slips will be out of reach, and a second call will rarely work. The ticket has no such limit, but SPEC.md's rule about the past needs it. It's the open question in NOTES.md.
3. **A report on a moment that isn't closed can go stale, and the next one doesn't say so.** Ann has 5000, and is set to 52000 at 40. The report from 30 to 40 lists that. Take it back, and enter 5200 at 40. The report from 40 on is empty, so a run that paid 52000 never hears of the change. Closing 40 before the first report prevents it.
4. **A refused write destroys a value that can't be copied.** Take back a reading recorded at 10, close 10, and enter it for another key at 10. The write is refused, and neither the map nor the caller has the reading.
5. **A bookmark of none sees everything.** Read `latest_closed` before any closing, and then set Ann to 5000. `get` with that bookmark as `known_at` gives 5000, which wasn't known when it was read.

### What README.md called proved
Two statements said more than the proofs do, and README.md now says less. The program is right in both cases.
- **"`get` uses its key's index."** The claim counts only calls of `Period.covers` and `steps.winner_at`. In a scratch copy, a `get` that scans all the key's writes and compares the bounds itself passed `stet prove`. test/costs.py did catch it.
- **Every call is proved with Text keys and dates, "since the demo makes every call".** The demo hasn't called `get` since 0fcf6d3, so `stet prove -v` lists its claims only for Int. The comment at the top of demo/main.stet still says that it makes every call.

`stet prove` notes that `get`'s claims would hold if it just returned its key. That didn't bear out: two wrong versions of `get` were both refused.

## 2027-01-06, at 6f3d4a0
**No bug found.** This review looked where the one above didn't, and the five gaps above still stand.

### What was tried
All of it went through separate programs that add the package.
- **Long waves of writing and taking back, against a plain list of writes.** They had up to 3,000 keys and over 20,000 writes to one key, and the map was copied and restored along the way. Thirteen sets of types included Bool, `()`, Char, Decimal, Timestamp, distinct and refined types, arrays, bytes, Box, Frozen and text with NULs. Every query agreed, in native, JavaScript and WebAssembly builds.
- **Whether the money adds up.** Seven clerks' tasks wrote and took back while another made 400 pay runs, by README.md's recipe. After each run, what had been paid for every person and month was what was due.
- **Unusual values.** Queries and `take_back` don't copy a 200 MB value. One with a cleanup is cleaned up just once, and not when it's taken back and entered again. A stored function works, as does a map inside a map.
- **Feeding a map's answers back into it.** That gives the right answers, and doesn't copy the map. The compiler refuses to let a lent value be used after `take_back`.
- **Memory and size.** Two million rounds of writes, refusals, queries and taking back, all with text, stayed under 14 MB. Twelve million keys in descending order took 3.4 s to write, and 3.5 s to take back.
- **An importer's own claims,** about `set`, `get` and `take_back` with Text, Decimal, Date and Moment. They're proved, as README.md promises, and the program can be released.

### More gaps for the owner to decide
The program does what README.md says in each, but each could hurt a user.
1. **README.md's pay run can lose back pay without warning.** Ann has 5000 from 1 on (10), 15 is closed, and she's raised to 5500 from 3 on (20). `print_back_pay` at 25, with months 1 to 4 paid, says that she's owed 500 a month. It prints nothing in these two cases:
   - Something else closed 22 first. The next run, at 35, prints nothing either. README.md warns of this in one sentence.
   - It's a second try at 25, as it would be if paying had failed the first time. README.md doesn't warn of this, though its example takes the closing as a sign that the run was paid.
2. **A clerk can take back another clerk's write.** At 40, one sets Ann to 52000 from 2 on, and another sets her to 6000 from 9 on. The first clerk's `take_back("Ann")` removes the 6000, and leaves the 52000. The ticket asks for this, and the caller can tell from the write that's handed back. It's likeliest when recording moments are dates.
3. **A narrow `within` doesn't make a report quick.** One key has 2,097,151 scattered readings. A report from none, within a period that holds one reading, takes 0.2 s, and 100 of them took 20 s. That fits Costs, which counts every write between the two moments, but paging through a large report this way would take very long.
4. **A slip at a large power of 8 can cost more than README.md's example.** With scattered readings, each slip at a key's 262,144th write took 16 to 19 ms, where README.md measured 6 ms. At the 2,097,152nd, each took 0.2 s.

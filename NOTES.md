# Notes

## Open questions
None.

## Rules that must always hold
1. **The past is never rewritten.** No write changes what a moment before its recording is reported as knowing, by any query. Once a later moment has been recorded, no call does.
2. **A closed moment is final.** No series of calls changes what any query reports as known at that moment or an earlier one.
3. **A write is refused exactly when it's late, and then changes nothing.** It's late if it's recorded before `latest_recorded`, or at or before a closed moment. Every other write is accepted, and kept unless it's taken back.
4. **Closing changes no answer,** and leaves `latest_recorded` as it was. It always succeeds, and is never undone. Its time and storage don't grow with the map.
5. **A write affects only its own key and period.**
6. **An answer is what a scan would give:** the last write, of those known by then, that covers the time asked about.
7. **A timeline tells the same story as the lookups,** in order, with no overlaps and nothing left out. Each segment has its write's moment, and is split only where another write takes over.
8. **An audit trail is complete.** It has every known write that covers the time, in the order written, and no other.
9. **A lookup searches only its own key's history,** and uses that key's index to do so.
10. **A report tells the whole change and nothing else.** Within the keys and period asked about, each entry's sides are what lookups give at the two moments, all through its period. At any time in no entry, the same write gives both answers, or neither has a value. Entries are in order of key and then of time, never overlap, and are split only where another write, or none, takes over on either side.
11. **A report whose second moment is closed, or is before `latest_recorded`, never changes.** It's a query, so rules 1, 2 and 4 cover it.
12. **A report is refused exactly when its first moment is after its second,** whatever the map holds.
13. **A small correction is reported quickly, however large the map.** A report's time follows the writes between its moments, and the old stretches that they replace. Other writes and keys add only searches, and a report for one key goes through no other key's writes. For this, a write takes only a small fixed amount more time and storage.
14. **Taking back is refused exactly when the key has no write, or a new write at its last one's moment would be late.** It then changes nothing. So a write can't be taken back once its moment is closed or a later one has been recorded, since the past is never rewritten.
15. **Once a write has been taken back, every query answers as if it had never been made.** It's the key's last write that goes, and it's handed back whole, without copying its value. Every other write is kept, in its order, and `latest_recorded` and `latest_closed` stay as they were.
16. **Taking back goes through no other key's writes,** and leaves nothing behind that a later query has to go through.
17. **The pay runs that are paid list each change once,** in README.md and in the demo, however often one is tried and whatever else closes the map. A run lists what changed from the last run that was paid to its own moment, so it lists the same each time it's tried, until it or another is paid.
18. **A report within a short period is quick, however many writes the key has outside it.** Those add only searches, and a report of the whole map may also search each key. No write takes more storage for this.

## Other rules
- Only a period's end can be open. "Since always" takes the earliest time that the user's type has.
- "The latest write" is the whole map's, and so is a closing. Its moment still counts after it's taken back, even if that leaves the map empty.
- A refusal gives the write's moment and the one in its way. That's the later of the closed moment and the latest write's, and the closed one if they're equal. Its text says which, and never speaks of a write that wasn't made. It may speak of one that has been taken back.
- A handler that lists `LateWrite`'s fields has to name `is_closed` too, or end in `..`.
- A refused write doesn't hand its value back.
- A withdrawal is kept as a write even where there was no value, so it shows in `corrections`, `writes` and `keys`.
- An empty batch records nothing, and doesn't move `latest_recorded`. It's still refused if it's late.
- The two timelines are never compared, so a write can be about a time that's still to come. A `known_at` after the latest write sees every write so far.
- A `known_at` of none sees everything, even if it came from a `latest_recorded` or a `latest_closed` that's still none. But a report's first moment of none means that nothing was known yet.
- A report with none at either end is never refused. If its first moment is after every write, it's empty.
- A report tells writes apart, and not values. A value that's written again is listed, and two writes at one moment get an entry each.
- The map doesn't read a clock, so it takes each recording moment and each closing on trust, however far ahead.
- The demo's pay run is always for the first month that hasn't been paid.
- The package needn't be usable under `must not panic`.

# Notes

## Rules that must always hold
1. **The past is never rewritten.** No write changes what any query, including a report, gives as known at a moment before that write's. Once a moment is closed, or is before `latest_recorded`, no series of calls changes what was known at it or earlier.
2. **A write is refused exactly when it's late, and then changes nothing.** It's late if it's recorded before `latest_recorded`, or at or before a closed moment. Every other write is accepted, and kept unless it's taken back.
3. **Closing changes no answer,** and leaves `latest_recorded` as it was. It always succeeds, and is never undone. Its time and storage don't grow with the map.
4. **An answer is what a scan would give:** the key's last write, of those known by then, that covers the time asked about. So a write affects only its own key and period. An audit trail has every known write that covers the time, in the order written, and no other.
5. **A timeline tells the same story as the lookups,** in order, with no overlaps and nothing left out. Each segment has its write's moment, and is split only where another write takes over.
6. **A report tells the whole change and nothing else.** Within the keys and period asked about, each entry's sides are what lookups give at the two moments, all through its period. At any time in no entry, the same write gives both answers, or neither has a value. Entries are in order of key and then of time, never overlap, and are split only where another write, or none, takes over on either side.
7. **A report is refused exactly when its first moment is after its second,** whatever the map holds.
8. **Taking back is refused exactly when the key has no write, or a new write at its last one's moment would be late.** It then changes nothing.
9. **A write that's taken back leaves no trace.** Every query answers as if it had never been made, and has nothing of it to go through. It's the key's last write that goes, and it's handed back whole, without copying its value. Every other write is kept, in its order, and `latest_recorded` and `latest_closed` stay as they were.
10. **A lookup, a report for one key and taking back go through no other key's writes.** A lookup searches its own key's writes by their index.
11. **A small report is quick, however large the map.** Its time follows the writes that are between its moments and overlap its period, and the old stretches that they replace there. Other writes and keys add only searches, and a report of the whole map within a period may search each key. For this, a write takes only a small fixed amount more time and storage, and no storage for the sake of periods.
12. **The pay runs that are paid list each change once,** in README.md and in the demo, however often one is tried and whatever else closes the map. A run lists what changed from the last run that was paid to its own moment, so it lists the same each time it's tried, until it or another is paid.

## Other rules
- Only a period's end can be open. "Since always" takes the earliest time that the user's type has.
- A withdrawal is kept as a write even where there was no value, so it shows in `corrections`, `writes` and `keys`.
- If the values are optional, setting the value none isn't a withdrawal.
- An empty batch records nothing, and doesn't move `latest_recorded`. It's still refused if it's late.
- A refusal's text says whether a closing or a write is in the way. It never speaks of a write that wasn't made, but may speak of one that has been taken back.
- A report with none at either end is never refused.
- Two writes at one moment get an entry each in a report, even if their periods touch and their values are equal.
- The demo's pay run is always for the first month that hasn't been paid.

# Notes

## Open questions
- **Can a period be open at its start too?** The spec says "possibly open-ended". Here only the end can be open, so "since always" takes the earliest time that the user's type has.
- **Is "the latest write" the key's or the map's?** Here it's the map's. Otherwise a late write to a quiet key would change what an earlier moment knew.

## Rules that must always hold
1. **The past is never rewritten.** No write changes what a moment before its recording is reported as knowing, by any query.
2. **A late write is refused, and changes nothing.** Every other write is accepted and kept.
3. **A write affects only its own key and period.**
4. **An answer is what a scan would give:** the last write, of those known by then, that covers the time asked about.
5. **A timeline tells the same story as the lookups,** in order, with no overlaps and nothing left out. Each segment has its write's moment, and is split only where another write takes over.
6. **An audit trail is complete.** It has every known write that covers the time, in the order written, and no other.
7. **A lookup searches only its own key's history,** and uses that key's index to do so.

## Other rules
- A withdrawal is kept as a write even where there was no value, so it shows in `corrections`, `writes` and `keys`.
- An empty batch records nothing, and doesn't move `latest_recorded`. It's still refused if it's late.
- The two timelines are never compared, so a write can be about a time that's still to come. A `known_at` after the latest write sees every write so far.
- The map doesn't read a clock. One write that's recorded far in the future makes it refuse every write before that moment.

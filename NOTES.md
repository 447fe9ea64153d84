# Notes

## Open questions
- **Can a period be open at its start too?** The spec says "possibly open-ended". Here only the end can be open, so "since always" takes the earliest time that the user's type has.
- **Is "the latest write" the key's or the map's?** Here it's the map's. Otherwise a late write to a quiet key would change what an earlier moment knew.
- **Should a caller be able to close a moment?** Here only a later write does. If the latest write is at 20 and a report is run as known at 25, a write recorded anywhere from 20 to 25 is still accepted, and changes that report. The alternative is a call that refuses all writes up to a moment, and stores nothing.
- **Should a write that's recorded far in the future be refused, or undone?** Here it's neither. One write in 2072, mistyped for 2027, makes the map refuse every correctly dated write to any key, and the only cure is to rebuild it. The alternative is for the caller to give an upper limit, such as the present.
- **Should a `known_at` of none mean "everything"?** Here it does, but a `latest_recorded` of none means "nothing yet", and one can be passed as the other. The alternative is a type of its own for `known_at`, which would change callers' code.
- **Should a refused write hand its value back?** Here it drops it, which loses a value that can't be copied. The alternative is to put the value in the `LateWrite`.

## Rules that must always hold
1. **The past is never rewritten.** No write changes what a moment before its recording is reported as knowing, by any query.
2. **A late write is refused, and changes nothing.** Every other write is accepted and kept.
3. **A write affects only its own key and period.**
4. **An answer is what a scan would give:** the last write, of those known by then, that covers the time asked about.
5. **A timeline tells the same story as the lookups,** in order, with no overlaps and nothing left out. Each segment has its write's moment, and is split only where another write takes over.
6. **An audit trail is complete.** It has every known write that covers the time, in the order written, and no other.
7. **A lookup searches only its own key's history,** and uses that key's index to do so.

## Other rules
- A withdrawal is kept as a write even where there was no value, so it shows in `corrections`, `writes` and `keys`.
- An empty batch records nothing, and doesn't move `latest_recorded`. It's still refused if it's late.
- The two timelines are never compared, so a write can be about a time that's still to come. A `known_at` after the latest write sees every write so far.
- The map doesn't read a clock, so it takes each `recorded` on trust.

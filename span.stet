// Turns a report's two moments into positions, in a list that's in the order recorded. This is
// where a none at either end gets its meaning, so the code that uses a span has no special cases.

// The items before `first` were known at a report's first moment, and those before `end` at its
// second. So the ones in `first..end` are what it reports.
pub data Span { first: Size, end: Size } where first <= end

pub fn Span.is_empty(self) -> Bool { @first == @end }

// Returns the items that were known at `known_at`, and not at `since`. A `since` of none comes
// before every item, and a `known_at` of none after them all.
pub fn between<Item: Owned, Known: Owned>(
  items: [Item],
  since: Known?,
  known_at: Known?,
  is_known: pure fn(Item, Known) -> Bool,
) -> Span {
  claim result.end <= items.size

  // Both search the whole list, so that their first probes are the same items, which stay in the
  // cache. Searching just `items[..end]` makes a small report on a large map a fifth slower.
  first = match since {
    some(moment) => items.partition_point(item => is_known(item, moment))
    none => 0
  }

  end = match known_at {
    some(moment) => items.partition_point(item => is_known(item, moment))
    none => items.size
  }

  Span { first: min(first, end), end }
}

// Which key each of a map's writes went to, in the order recorded. With it, a report of the whole
// map visits only the keys that were written between its two moments.

// A line has its key's number, so that a long key isn't stored again for each write.
type Line<Known: Key + Ordered + Copy + Owned> { key_number: Size, recorded: Known }

pub type Journal<K: Key + Ordered + Copy + Owned, Known: Key + Ordered + Copy + Owned> {
  pub readonly keys: List<K>,  // In the order first written. A key's number is its position.
  lines: List<Line<Known>>,
}

pub fn Journal.new() -> Journal<K, Known> { Journal { keys: [], lines: [] } }

// Notes a write to `key`. A key that's new has to come with the next number.
pub fn Journal.add(edit self, key: K, key_number: Size, take recorded: Known) {
  if key_number == @keys.size { @keys.push(key) }
  @lines.push(Line { key_number, recorded })
}

// Returns, in order, the keys with a write that was recorded after `since` and by `known_at`. None
// leaves that end open.
pub fn Journal.keys_written(self, since: Known?, known_at: Known?) -> List<read K> {
  from self

  first = @lines.partition_point(line => since is some(moment) and line.recorded <= moment)
  end = @lines.partition_point(line => known_at is not some(moment) or line.recorded <= moment)
  var keys = List<read K>()
  for line in @lines[first..end] { keys.push(@keys[line.key_number]) }
  keys.sort()
  keys.dedup()
  keys
}

// Which of a map's keys were written at each moment. With it, a report of the whole map visits only
// the keys that were written between its two moments.

import ./span as spans

// A line stands for all of one key's writes at one moment. It has the key's number, so that a long
// key isn't stored again for each line.
pub data Line<Known: Key + Ordered + Copy + Owned> { key_number: Size, recorded: Known }

pub type Journal<K: Key + Ordered + Copy + Owned, Known: Key + Ordered + Copy + Owned> {
  pub readonly keys: List<K>,  // A key's number is its position.
  spare_numbers: List<Size>,   // Those of keys that have left the map, for new keys to take over.
  lines: List<Line<Known>>,
  // For each key with a line at the map's latest moment, where that line is.
  positions: List<Size>,
}
  claim @positions.size == @keys.size
  claim every number in @spare_numbers { number < @keys.size }
  claim every later in 0..@spare_numbers.size {
    every earlier in 0..later { @spare_numbers[earlier] != @spare_numbers[later] }
  }

  claim every line in @lines { line.key_number < @keys.size }
  claim every later in 0..@lines.size {
    every earlier in 0..later { @lines[earlier].recorded <= @lines[later].recorded }
  }

pub fn Journal.new() -> Journal<K, Known> {
  Journal { keys: [], spare_numbers: [], lines: [], positions: [] }
}

pub fn Journal.next_number(self) -> Size { @spare_numbers.last() else @keys.size }

// Gives a new key the next number, which is a released one if there is any.
pub fn Journal.enroll(edit self, key: K) {
  claim never panics
  claim identical(@lines, old @lines) and @names((old self).next_number(), key)
  claim every number: Size {
    every other: K {
      if (old self).names(number, other) { @names(number, other) }
    }
  }

  claim every number: Size {
    every moment: Known {
      if (old self).can_find(number, moment) { @can_find(number, moment) }
    }
  }

  if @spare_numbers.pop() is some(number) {
    @keys[number] = key
  } else {
    @keys.push(key)
    @positions.push(0)  // This means nothing until the key has a line.
  }
}

// Frees the number of a key that has no lines left.
pub fn Journal.release(edit self, key_number: Size) {
  proved require @is_in_use(key_number)

  @spare_numbers.push(key_number)
}

// Notes a key's first write at a moment.
pub fn Journal.add_line(edit self, key_number: Size, take recorded: Known) {
  proved require @is_in_use(key_number)
  proved require @ends_by(recorded)

  claim never panics
  claim @keys == old @keys and @spare_numbers == old @spare_numbers
  claim @ends_by(old recorded) and @has(key_number, old recorded)
  claim every number: Size {
    every moment: Known {
      if (old self).has(number, moment) { @has(number, moment) }
    }
  }

  claim @can_find(key_number, old recorded)
  claim every number: Size {
    if (old self).can_find(number, old recorded) { @can_find(number, old recorded) }
  }

  @positions[key_number] = @lines.size
  @lines.push(Line { key_number, recorded })
}

// Removes a key's line at the latest moment. The last line is at that moment too, so it can fill
// the gap without upsetting the order.
pub fn Journal.remove_line(edit self, key_number: Size) {
  proved require @can_find(key_number, @latest())

  spec latest = (old self).latest()

  claim @keys == old @keys and @spare_numbers == old @spare_numbers and @ends_by(latest)
  claim every number: Size {
    every moment: Known {
      if (old self).has(number, moment) and (number != key_number or moment != latest) {
        @has(number, moment)
      }
    }
  }

  claim every number: Size {
    if number != key_number and (old self).can_find(number, latest) { @can_find(number, latest) }
  }

  position = @positions[key_number]
  @lines.swap_remove(position)
  if @lines.get(position) is some(moved) { @positions[moved.key_number] = position }
}

// Returns the lines that lie between a report's two moments. It finds them by searching, so a
// caller can count them before it decides to go through them.
pub fn Journal.lines_between(self, since: Known?, known_at: Known?) -> [Line<Known>] {
  from self

  claim every line in result { line.key_number < @keys.size }
  claim every number in 0..@keys.size {
    every moment: Known {
      if @has(number, moment)
          and (since is not some(first) or first < moment)
          and (known_at is not some(second) or moment <= second) {
        any line in result { line.key_number == number }
      }
    }
  }

  span = spans.between(@lines, since, known_at, (line, moment) => line.recorded <= moment)
  @lines[span.first..span.end]
}

// Returns the keys of some of this journal's lines, in order and once each.
pub fn Journal.keys_of(self, lines: [Line<Known>]) -> List<read K> {
  from self
  proved require every line in lines { line.key_number < @keys.size }

  claim every later in 0..result.size {
    every earlier in 0..later { result[earlier] < result[later] }
  }

  claim every line in lines { result.has(@keys[line.key_number]) }

  var keys = List<read K>()
  for line in lines { keys.push(@keys[line.key_number]) }
  keys.sort()
  keys.dedup()
  keys
}

pub spec fn Journal.is_in_use(self, key_number: Int) -> Bool {
  0 <= key_number < @keys.size and every spare in @spare_numbers { spare != key_number }
}

// Whether this is the number of `key`, so that no new key will be given it.
pub spec fn Journal.names(self, key_number: Int, key: K) -> Bool {
  @is_in_use(key_number) and @keys[key_number] == key
}

// Whether `positions` leads to this key's line at a moment.
pub spec fn Journal.can_find(self, key_number: Int, recorded: Known?) -> Bool {
  @positions.get(key_number) is some(position)
    and @lines.get(position) is some(line)
    and line.key_number == key_number
    and line.recorded == recorded
}

pub spec fn Journal.latest(self) -> Known? { @lines.last()?.recorded }

// Whether the key with this number was written at a moment.
pub spec fn Journal.has(self, key_number: Int, recorded: Known) -> Bool {
  any line in @lines { line.key_number == key_number and line.recorded == recorded }
}

// Whether nothing was recorded after `moment`. If that's none, nothing was recorded at all.
pub spec fn Journal.ends_by(self, moment: Known?) -> Bool {
  every line in @lines { moment is some(latest) and line.recorded <= latest }
}

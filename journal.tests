// A line that's left behind can't be seen in any answer, so these look at the journal itself.

// Has "a" at moment 1, and then "a", "b" and "c" at moment 2.
fn three_keys() -> Journal<Text, Int> {
  var journal = Journal<Text, Int>.new()
  journal.add("a", 0, recorded: 1)
  for number, key in ["a", "b", "c"] { journal.add(key, number, recorded: 2) }
  journal
}

test "the latest moment's lines can be removed in any order" {
  var journal = three_keys(), left: List<Size> = [0, 1, 2]
  while not left.is_empty() {
    journal.remove(left.remove(each(0..left.size)))
    expect "{journal.keys_written(1, 2)}" == "{left.map(number => journal.keys[number])}"
    expect "{journal.keys_written(none, 1)}" == `["a"]` and journal.lines.size == 1 + left.size
  }
}

test "a new key takes over the number of one that has left" {
  var journal = three_keys()
  journal.remove(1)
  journal.release(1)
  for key in ["d", "e"] { journal.add(key, journal.next_number(), recorded: 3) }
  expect journal.keys == ["a", "d", "c", "e"]
  expect "{journal.keys_written(1, 2)}" == `["a", "c"]`
  expect "{journal.keys_written(2, 3)}" == `["d", "e"]`
}

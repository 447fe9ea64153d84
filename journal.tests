// A line that's left behind can't be seen in any answer, so these look at the journal itself.

// Has "a" at moment 1, and then "a", "b" and "c" at moment 2.
fn three_keys() -> Journal<Text, Int> {
  var journal = Journal<Text, Int>.new()
  journal.add("a", 0, recorded: 1)
  for number, key in ["a", "b", "c"] { journal.add(key, number, recorded: 2) }
  journal
}

test "the latest moment's lines can be removed in any order" {
  var journal = three_keys(), left: List<Size> = [0, 1, 2]
  while not left.is_empty() {
    journal.remove(left.remove(each(0..left.size)))
    expect "{journal.keys_written(1, 2)}" == "{left.map(number => journal.keys[number])}"
    expect "{journal.keys_written(none, 1)}" == `["a"]` and journal.lines.size == 1 + left.size
  }
}

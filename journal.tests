// A line that's left behind can't be seen in any answer, so these look at the journal itself.

// Has "a" at moment 1, and then "a", "b" and "c" at moment 2.
fn three_keys() -> Journal<Text, Int> {
  var journal = Journal<Text, Int>.new()
  for key in ["a", "b", "c"] { journal.enroll(key) }
  journal.add_line(0, recorded: 1)
  for number in 0..3 { journal.add_line(number, recorded: 2) }
  journal
}

fn listed(journal: Journal<Text, Int>, since: Int?, known_at: Int) -> Text {
  "{journal.keys_of(journal.lines_between(since, known_at))}"
}

test "the latest moment's lines can be removed in any order" {
  var journal = three_keys(), left: List<Size> = [0, 1, 2]
  while not left.is_empty() {
    journal.remove_line(left.remove(each(0..left.size)))
    expect listed(journal, 1, 2) == "{left.map(number => journal.keys[number])}"
    expect listed(journal, none, 1) == `["a"]` and journal.lines.size == 1 + left.size
  }
}

test "a new key takes over the number of one that has left" {
  var journal = three_keys()
  journal.remove_line(1)
  journal.release(1)
  for key in ["d", "e"] {
    number = journal.next_number()
    journal.enroll(key)
    journal.add_line(number, recorded: 3)
  }

  expect journal.keys == ["a", "d", "c", "e"]
  expect listed(journal, 1, 2) == `["a", "c"]`
  expect listed(journal, 2, 3) == `["d", "e"]`
}

test "a report has only the lines between its two moments to count" {
  journal = three_keys()
  expect journal.lines_between(1, 2).size == 3 and journal.lines_between(none, 2).size == 4
  expect journal.lines_between(none, 1).size == 1 and journal.lines_between(2, none).is_empty()
}

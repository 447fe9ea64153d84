// Puts a report's entries into words, as the tickets' cases do. The scripts here and the tests in
// tests/ compare these with the lines that they expect.

import bitemporal { Revision, Side }

// Gives an entry without its key, as in "from 3 on, 5000 (10) to no value (20)".
pub fn change_text<K: Key + Ordered + Copy + Owned>(entry: Revision<K, Int, Int, Int>) -> Text {
  "{entry.period}, {side_text(entry.before)} to {side_text(entry.after)}"
}

pub fn value_text(value: Int?) -> Text { value.map(number => "{number}") else "no value" }

fn side_text(side: Side<Int, Int>) -> Text {
  recorded = side.recorded.map(recorded => "{recorded}") else "no write"
  "{value_text(side.value)} ({recorded})"
}

// Compares what one key's history said at two recording moments.

import ./history { History }
import ./period as periods { Period }
import ./steps { Reign }

// What one moment knew of a stretch of time. After a withdrawal, it has that write's `recorded` and
// no `value`. Where no known write covers the time, it has neither.
pub data Side<Value: Owned, Known: Key + Ordered + Copy + Owned> {
  value: read Value?,
  recorded: Known?,
}

// A stretch of time over which a different write gives a key's answer at the second moment than at
// the first. At least one side has a value, and the two values may be equal.
pub data Revision<K: Owned, Value: Owned, Time: Key + Ordered + Copy + Owned, Known: Key + Ordered + Copy + Owned> {
  key: K,
  period: Period<Time>,
  before: Side<Value, Known>,
  after: Side<Value, Known>,
}

// Walks through the times that were written between the two moments, a stretch at a time.
pub fn compare<K: Key + Ordered + Copy + Owned, Value: Owned, Time: Key + Ordered + Copy + Owned, Known: Key + Ordered + Copy + Owned>(
  key: K,
  history: History<Value, Time, Known>,
  since: Known?,
  known_at: Known?,
  within: Period<Time>?,
) -> List<Revision<K, Value, Time, Known>> {
  from history

  news = history.steps_since(since, known_at)
  limit = within?.end
  var revisions = List<Revision<K, Value, Time, Known>>()
  var next: Time? = within?.start else news.first()?.start
  while next is some(start) and next != limit {
    newer = steps.reign_at(news, start)
    var end = periods.earlier_end(newer.end, limit)
    if newer.winner is not none {
      older = if since is none {
        Reign<Time> { winner: none, end: none }
      } else {
        history.reign_at(start, since)
      }

      end = periods.earlier_end(end, older.end)
      (before, after) = (side_of(history, older.winner), side_of(history, newer.winner))
      if before.value is not none or after.value is not none {
        revisions.push(Revision { key, period: periods.of_bounds(start, end), before, after })
      }
    }

    next = end
  }

  revisions
}

fn side_of<Value: Owned, Time: Key + Ordered + Copy + Owned, Known: Key + Ordered + Copy + Owned>(
  history: History<Value, Time, Known>,
  position: Size?,
) -> Side<Value, Known> {
  write = history.writes[position else return Side { value: none, recorded: none }]
  Side { value: write.value, recorded: write.recorded }
}

// The model: one plain list of writes, which each query scans from the start. It's all numbers,
// whatever types the map has. It mustn't use the package, or one slip could be in both.

pub data Edit { key: Int, value: Int?, start: Int, end: Int? }
pub data Row { key: Int, value: Int?, start: Int, end: Int?, recorded: Int }

// `moments` has that of every write that was made, even if its row has been taken back.
pub data Model { rows: List<Row> = [], moments: List<Int> = [], closings: List<Int> = [] }

// If a write is late, returns the moment that's in its way, and whether that's a closed one.
pub fn Model.obstacle(self, recorded: Int) -> (Int, Bool)? {
  is_late = @moments.any(moment => recorded < moment) or @closings.any(closed => recorded <= closed)
  if not is_late { return none }
  latest = try (@moments + @closings).max()
  (latest, @closings.has(latest))
}

pub fn Model.known(self, key: Int, known_at: Int?) -> List<Row> {
  @rows.filter(row => row.key == key and row.recorded <= (known_at else Int.max_value()))
}

pub fn Row.covers(self, at: Int) -> Bool { @start <= at < (@end else Int.max_value()) }

// Builds a timeline one tick at a time. No bound is past `horizon`, so what holds there goes on.
pub fn plain_timeline(known: [Row], horizon: Int) -> List<Row> {
  var segments = List<Row>(), previous: Int? = none
  for at in 0..=horizon {
    winner = known.find_last_where(row => row.covers(at))
    if winner == previous { continue }
    previous = winner
    if edit segments.last() is some(last) and last.end is none { last.end = at }
    if winner is some(position) and known[position].value is not none {
      segments.push(Row { ..known[position], start: at, end: none })
    }
  }

  segments
}

// What a report is asked: its two moments, and the start and end of its period.
pub data Question { since: Int?, known_at: Int?, within: (Int, Int?)? }

// One entry of a report, with the write on each side.
pub data Difference { key: Int, start: Int, end: Int?, before: Row?, after: Row? }

// Builds a key's report one tick at a time, from the writes that the two moments' lookups find.
pub fn Model.report(self, key: Int, question: Question, horizon: Int) -> List<Difference> {
  earlier: List<Row> = if question.since is none { [] } else { @known(key, question.since) }
  later = @known(key, question.known_at)
  var entries = List<Difference>(), previous: (Int?, Int?) = (none, none)
  for at in -1..=horizon {
    is_asked = question.within is not some((start, end)) or start <= at < (end else horizon + 1)
    winners = (
      earlier.find_last_where(row => is_asked and row.covers(at)),
      later.find_last_where(row => is_asked and row.covers(at)),
    )

    if winners == previous { continue }
    previous = winners
    if edit entries.last() is some(last) and last.end is none { last.end = at }
    before: Row? = winners.0.map(position => earlier[position])
    after: Row? = winners.1.map(position => later[position])
    if winners.0 != winners.1 and (before?.value is not none or after?.value is not none) {
      entries.push(Difference { key, start: at, end: none, before, after })
    }
  }

  entries
}

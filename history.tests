// The index can't be seen in any answer, so these look at its shape.

// Each write covers a time of its own, with gaps between, which gives the most steps.
fn scattered(count: Int) -> History<Int, Int, Int> {
  var history = History<Int, Int, Int>.new(key_number: 0)
  for n in 0..count {
    history.add(Write { value: n, period: Period.between(2 * n, 2 * n + 1), recorded: n })
  }

  history
}

expect [8, 16, 56, 64, 72, 128, 512, 576].map(count => run_length(count))
  == [8, 8, 8, 64, 8, 64, 512, 64]

test "any prefix splits into at most 7 runs of each size" {
  history = scattered(1100)
  for count in 0..=1100 {
    var left = count, runs = Map<Int, Int>()
    while left > 0 {
      length = summary_ending(history.summaries, left)?.length else 1
      runs.increment(length)
      left -= length
    }

    expect runs.all((length, number) => [1, 8, 64, 512].has(length) and number <= 7)
  }
}

test "the index keeps at most two steps for each write and size of run" {
  expect scattered(1100).summaries.sum(summary => summary.steps.size) <= 2 * 1100 * 3
}

test "the last write is found at every boundary between runs" {
  history = scattered(530)
  for n in 0..530 {
    expect history.get(2 * n, n) == n and history.get(2 * n, none) == n
    expect history.get(2 * n, n - 1) is none and history.get(2 * n + 1, none) is none
  }
}

test "a reign lasts until the next write starts or its own ends, in any run" {
  history = scattered(530)
  expect history.reign_at(530, at: -5) == Reign { winner: none, end: 0 }
  for n in 0..530 {
    expect history.reign_at(530, at: 2 * n) == Reign { winner: n, end: 2 * n + 1 }
    expect history.reign_at(n + 1, at: 2 * n + 1) == Reign { winner: none, end: none }
    expect history.reign_at(n + 1, at: 2 * n - 1) == Reign { winner: none, end: 2 * n }
  }
}

test "a reign is cut short by a newer write, and not by those that it hides" {
  var history = scattered(each(0, 5, 7, 63, 100))
  cover = history.writes.size
  history.add(Write { value: none, period: Period.starting(0), recorded: 200 })
  history.add(Write { value: 1, period: Period.between(50, 60), recorded: 201 })
  expect history.reign_at(cover + 1, at: 0) == Reign { winner: cover, end: none }
  expect history.reign_at(cover + 2, at: 0) == Reign { winner: cover, end: 50 }
  expect history.reign_at(cover + 2, at: 50) == Reign { winner: cover + 1, end: 60 }
}

// The index can't be seen in any answer, so these look at its shape.

// Each write covers a time of its own, with gaps between, which gives the most steps.
fn scattered(count: Int) -> History<Int, Int, Int> {
  var history = History<Int, Int, Int>.new()
  for n in 0..count {
    history.add(Write { value: n, period: Period.between(2 * n, 2 * n + 1), recorded: n })
  }

  history
}

expect [8, 16, 56, 64, 72, 128, 512, 576].map(count => run_length(count))
  == [8, 8, 8, 64, 8, 64, 512, 64]

test "any prefix splits into at most 7 runs of each size" {
  history = scattered(1100)
  for count in 0..=1100 {
    var left = count, runs = Map<Int, Int>()
    while left > 0 {
      length = summary_ending(history.summaries, left)?.length else 1
      runs.increment(length)
      left -= length
    }

    expect runs.all((length, number) => [1, 8, 64, 512].has(length) and number <= 7)
  }
}

test "the index keeps at most two steps for each write and size of run" {
  expect scattered(1100).summaries.sum(summary => summary.steps.size) <= 2 * 1100 * 3
}

test "the last write is found at every boundary between runs" {
  history = scattered(530)
  for n in 0..530 {
    expect history.get(2 * n, n) == n and history.get(2 * n, none) == n
    expect history.get(2 * n, n - 1) is none and history.get(2 * n + 1, none) is none
  }
}

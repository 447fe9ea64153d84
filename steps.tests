fn one_write(start: Int, end: Int, position: Size) -> List<Step<Int>> {
  of_period(Period.between(start, end), position)
}

// Lists each step's start and winner, with -1 for none.
fn pairs(steps: [Step<Int>]) -> List<(Int, Int)> {
  steps.map(step => (step.start, step.winner else -1))
}

expect pairs(overlay(one_write(0, 9, 0), one_write(3, 5, 1))) == [(0, 0), (3, 1), (5, 0), (9, -1)]
expect pairs(overlay(one_write(3, 5, 0), one_write(0, 9, 1))) == [(0, 1), (9, -1)]
expect pairs(overlay(one_write(3, 5, 0), one_write(3, 5, 1))) == [(3, 1), (5, -1)]
expect pairs(overlay(one_write(0, 3, 0), one_write(3, 5, 1))) == [(0, 0), (3, 1), (5, -1)]
expect pairs(overlay(one_write(4, 5, 0), one_write(0, 3, 1))) == [(0, 1), (3, -1), (4, 0), (5, -1)]

expect pairs(overlay(of_period(Period.starting(0), 0), one_write(3, 5, 1)))
  == [(0, 0), (3, 1), (5, 0)]

test "the steps during a period are the one that holds as it starts, and those that start in it" {
  steps = overlay(one_write(0, 9, 0), one_write(3, 5, 1))
  expect pairs(during(steps, Period.between(each(3, 4), 9))) == [(3, 1), (5, 0)]
  expect pairs(during(steps, Period.between(-2, 1))) == [(0, 0)]
  expect pairs(during(steps, Period.starting(each(9, 10)))) == [(9, -1)]
  expect during(steps, Period.between(-2, 0)).is_empty() and during(steps, none) == steps
}

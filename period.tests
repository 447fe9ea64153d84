test "a period includes its start and not its end" {
  period = Period.between(3, 5)
  expect [2, 3, 4, 5].map(time => period.covers(time)) == [false, true, true, false]
}

test "an open-ended period covers every later time" {
  period = Period.starting(3)
  expect not period.covers(2) and period.covers(3) and period.covers(Int.max_value())
}

test "an empty or backward period is refused" {
  expect Period.between(3, each(3, 2)) fails EmptyPeriod {}
}

test "a period prints its bounds" {
  expect "{Period.between(3, 5)}, {Period.starting(5)}" == "from 3 until 5, from 5 on"
}

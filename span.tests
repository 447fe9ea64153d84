fn positions(since: Int?, known_at: Int?) -> (Int, Int) {
  span = between([10, 20, 20, 30], since, known_at, (recorded, moment) => recorded <= moment)
  (span.first, span.end)
}

test positions {
  none, none => (0, 4)
  none, 9    => (0, 0)
  none, 20   => (0, 3)
  10, 20     => (1, 3)
  20, 20     => (3, 3)
  19, none   => (1, 4)
  30, none   => (4, 4)
  30, 10     => (1, 1)
}

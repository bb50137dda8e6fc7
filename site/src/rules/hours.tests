fn worked(hours: Hours) -> List<Int> {
  List.filled_by(24, hour => hour).filter(hour => hours.has(Hour(hour)))
}

test "a shift has its start and not its end, and may pass midnight" {
  expect worked(:daily(Shift { from: 9, until: 12 })) == [9, 10, 11]
  expect worked(:daily(Shift { from: 22, until: 2 })) == [0, 1, 22, 23]
  expect worked(:daily(Shift { from: 23, until: 0 })) == [23]
  expect worked(:daily(Shift { from: 1, until: 0 })).size == 23
  expect worked(:always).size == 24 and worked(:not_at_all).is_empty()
}

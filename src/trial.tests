// Whether reports at these seconds pass a trial of one minute.
fn passes(seconds: [Int]) -> Bool {
  var streak: Streak? = none
  for second in seconds { streak = extend(streak, Moment.from_seconds(second), 60) }
  streak is some(last) and last.has_passed(60)
}

test "steady reports pass once they span the waiting period" {
  expect passes([0, 15, 30, 45, 60])
  expect not passes([0, 15, 30, 45, 59])
}

test "a burst of reports doesn't pass" { expect not passes([7; 100]) }

test "a silence starts the trial again" {
  expect not passes([0, 60])
  expect not passes([0, 15, 31, 46, 61, 76])
  expect passes([0, 15, 31, 46, 61, 76, 91])
}

test "a clock that jumps either way starts the trial again" {
  expect not passes([0, 15, 30, 45, 4_000_000_000])
  expect not passes([0, 15, 30, 45, 44, 59, 60])
}

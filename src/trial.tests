import ./museum { reading_at }

// Whether reports at these seconds pass a trial of one minute, with or without restarts between.
fn passes(seconds: [Int]) -> Bool {
  has_restarts = each(false, true)
  var streak: Streak? = none, last_reading: Reading? = none
  for second in seconds {
    reading = reading_at(Moment.from_seconds(second))
    streak = extend(streak, last_reading, reading, 60)
    if not has_restarts { last_reading = reading }
  }

  streak is some(last) and last.has_passed(60)
}

test "steady reports pass once they span the waiting period" {
  expect passes([0, 15, 30, 45, 60])
  expect not passes([0, 15, 30, 45, 59])
}

test "a burst of reports doesn't pass" { expect not passes([7; 100]) }

test "a silence starts the trial again" {
  expect not passes([0, 60])
  expect not passes([0, 15, 31, 46, 61, 76])
  expect passes([0, 15, 31, 46, 61, 76, 91])
}

test "a clock that jumps either way starts the trial again" {
  expect not passes([0, 15, 30, 45, 4_000_000_000])
  expect not passes([0, 15, 30, 45, 44, 59, 60])
}

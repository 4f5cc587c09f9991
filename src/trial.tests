import ./museum { reading_at }

// Whether reports at these seconds pass a trial of one minute, with or without restarts between.
fn passes(seconds: [Int]) -> Bool {
  has_restarts = each(false, true)
  var streak: Streak? = none, last_reading: Reading? = none
  for second in seconds {
    reading = reading_at(Moment.from_seconds(second))
    streak = extend(streak, last_reading, reading, 60)
    if not has_restarts { last_reading = reading }
  }

  streak is some(last) and last.has_passed(60)
}

test "steady reports pass once they span the waiting period" {
  expect passes([0, 15, 30, 45, 60])
  expect not passes([0, 15, 30, 45, 59])
}

test "a burst of reports doesn't pass" { expect not passes([7; 100]) }

test "a silence starts the trial again" {
  expect not passes([0, 60])
  expect not passes([0, 15, 31, 46, 61, 76])
  expect passes([0, 15, 31, 46, 61, 76, 91])
}

test "a report that's years after the last, or before it, by both clocks starts the trial again" {
  expect not passes([0, 15, 30, 45, 4_000_000_000])
  expect not passes([0, 15, 30, 45, 44, 59, 60])
}

test "setting the wall clock far either way starts the trial again" {
  last_reading = reading_at(Moment.from_seconds(45))
  streak = Streak { began: Moment.epoch(), latest: last_reading.wall }
  var reading = reading_at(Moment.from_seconds(60))
  expect extend(streak, last_reading, reading, 60).has_passed(60)

  reading.wall += each(-16s, 1h)
  expect extend(streak, last_reading, reading, 60).began == reading.wall
}

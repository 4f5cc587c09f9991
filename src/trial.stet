// A kiosk's trial of a release. Only reports move it along, so time that passes in silence counts
// for nothing.
import ./names { WaitSeconds }

// What the server's two clocks say. Nobody can set the steady one, but its readings can't be
// compared across a restart. Only trials go by a Reading. All else goes by the Moment that the
// request got its turn, which is always called `now`.
pub data Reading { wall: Moment, steady: MonotonicTime }

// A change's `tx.now` wouldn't do here, since it stands still for a while if the clock is set back.
pub fn read_clocks() -> Reading { Reading { wall: Clock.now(), steady: Clock.monotonic() } }

// A run of healthy reports with no long silence in it, by the wall clock. If that's set, `began`
// moves with it, so the streak's length is always the time that went by.
pub data Streak { began: Moment, latest: Moment }

// A silence may last for a quarter of the waiting period.
fn is_short(gap: Duration, wait: WaitSeconds) -> Bool {
  claim result == (0 <= 4 * gap.micros() <= 1_000_000 * wait)

  0s <= gap <= Duration.from_ms(250 * wait)
}

// Counts a healthy report that came at `reading`. The one before came at `last_reading`, which is
// none if the server has restarted since. The streak starts again if either clock shows a silence,
// as the steady one may stop while the machine sleeps.
pub fn extend(
  streak: Streak?,
  last_reading: Reading?,
  reading: Reading,
  wait: WaitSeconds,
) -> Streak {
  claim result.latest == reading.wall
  claim result.began
    == if streak is some(earlier)
        and is_short(reading.wall - earlier.latest, wait)
        and is_short(time_since(earlier, last_reading, reading), wait) {
          earlier.began
            + (reading.wall - earlier.latest - time_since(earlier, last_reading, reading))
        } else {
          reading.wall
        }

  fresh = Streak { began: reading.wall, latest: reading.wall }
  earlier = streak else return fresh
  (shown, elapsed) = (reading.wall - earlier.latest, time_since(earlier, last_reading, reading))
  if not is_short(shown, wait) or not is_short(elapsed, wait) { return fresh }
  Streak { began: earlier.began + (shown - elapsed), latest: reading.wall }
}

fn time_since(streak: Streak, last_reading: Reading?, reading: Reading) -> Duration {
  if last_reading is some(last) {
    reading.steady - last.steady
  } else {
    reading.wall - streak.latest
  }
}

pub fn Streak.has_passed(self, wait: WaitSeconds) -> Bool {
  @latest - @began >= Duration.from_seconds(wait)
}

// A healthy report, for proofs. `follows_restart` says that the one before was in an earlier run.
pub data Report { reading: Reading, follows_restart: Bool }

// Whenever the reports came, and whatever the wall clock said: if they pass a trial, then at every
// moment of the waiting period, one of them was no more than a quarter of that period away.
pub proof fn silence_never_passes(reports: [Report], wait: WaitSeconds, moment: Int) {
  claim if streak_after(reports, wait) is some(streak)
      and streak.has_passed(wait)
      and 0 <= time_of_last(reports) - moment <= 1_000_000 * wait {
    is_heard_soon_after(reports, wait, moment)
  }

  streak_has_no_silence(reports, wait, moment)
}

// If reports pass a trial, the first came a whole waiting period before the last.
pub proof fn no_early_pass(reports: [Report], wait: WaitSeconds) {
  claim if streak_after(reports, wait) is some(streak) and streak.has_passed(wait) {
    time_of_last(reports) >= 1_000_000 * wait
  }

  streak_is_within_reports(reports, wait)
}

// How many microseconds after the first report the last one came. That's time that really went by,
// except across a restart, where only the wall clock can say.
pub spec fn time_of_last(reports: [Report]) -> Int {
  if reports.size < 2 { return 0 }
  (before, last) = (reports[reports.size - 2].reading, reports[reports.size - 1])
  gap = if last.follows_restart {
    last.reading.wall - before.wall
  } else {
    last.reading.steady - before.steady
  }

  time_of_last(reports[..reports.size - 1]) + max(gap.micros(), 0)
}

pub spec fn streak_after(reports: [Report], wait: WaitSeconds) -> Streak? {
  last = reports.last() else return none
  earlier = reports[..reports.size - 1]
  last_reading = if last.follows_restart { none } else { earlier.last()?.reading }
  extend(streak_after(earlier, wait), last_reading, last.reading, wait)
}

// One of the reports came at `moment`, or within a quarter of the waiting period after it.
pub spec fn is_heard_soon_after(reports: [Report], wait: WaitSeconds, moment: Int) -> Bool {
  reports.size > 0
    and (0 <= 4 * (time_of_last(reports) - moment) <= 1_000_000 * wait
      or is_heard_soon_after(reports[..reports.size - 1], wait, moment))
}

proof fn streak_is_within_reports(reports: [Report], wait: WaitSeconds) {
  claim if streak_after(reports, wait) is some(streak) {
    0 <= (streak.latest - streak.began).micros() <= time_of_last(reports)
      and streak.latest == reports.last()?.reading.wall
  }

  if reports.size > 0 { streak_is_within_reports(reports[..reports.size - 1], wait) }
}

proof fn streak_has_no_silence(reports: [Report], wait: WaitSeconds, moment: Int) {
  claim if streak_after(reports, wait) is some(streak)
      and 0 <= time_of_last(reports) - moment <= (streak.latest - streak.began).micros() {
    is_heard_soon_after(reports, wait, moment)
  }

  if reports.size > 0 {
    streak_has_no_silence(reports[..reports.size - 1], wait, moment)
  }
}

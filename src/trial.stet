// A kiosk's trial of a release. Only reports move it along, so time that passes in silence counts
// for nothing.
import ./names { WaitSeconds }

// A run of healthy reports with no long silence in it.
pub data Streak { began: Moment, latest: Moment }

// A quarter of the waiting period.
fn max_silence(wait: WaitSeconds) -> Duration { Duration.from_ms(250 * wait) }

// Counts a healthy report. The streak starts again after a silence, or if the clock has gone back.
pub fn extend(streak: Streak?, now: Moment, wait: WaitSeconds) -> Streak {
  claim result.latest == now
  claim result.began
    == if streak is some(earlier) and 0 <= 4 * (now - earlier.latest).micros() <= 1_000_000 * wait {
      earlier.began
    } else {
      now
    }

  if streak is some(earlier) and 0s <= now - earlier.latest <= max_silence(wait) {
    Streak { ..earlier, latest: now }
  } else {
    Streak { began: now, latest: now }
  }
}

pub fn Streak.has_passed(self, wait: WaitSeconds) -> Bool {
  @latest - @began >= Duration.from_seconds(wait)
}

// Whenever the reports came, and in whatever order: if they pass a trial, then at every moment of
// the waiting period, one of them was no more than a quarter of that period away.
pub proof fn silence_never_passes(reports: [Moment], wait: WaitSeconds, moment: Moment) {
  claim if streak_after(reports, wait) is some(streak)
      and streak.has_passed(wait)
      and 0 <= (streak.latest - moment).micros() <= 1_000_000 * wait {
    is_heard_soon_after(reports, wait, moment)
  }

  streak_has_no_silence(reports, wait, moment)
}

// If reports pass a trial, one of them came a whole waiting period before the last.
pub proof fn no_early_pass(reports: [Moment], wait: WaitSeconds) {
  claim if streak_after(reports, wait) is some(streak) and streak.has_passed(wait) {
    is_heard_a_period_before(reports, wait, streak.latest)
  }

  streak_begins_with_report(reports, wait)
}

pub spec fn streak_after(reports: [Moment], wait: WaitSeconds) -> Streak? {
  last = reports.last() else return none
  extend(streak_after(reports[..reports.size - 1], wait), last, wait)
}

pub spec fn is_heard_soon_after(reports: [Moment], wait: WaitSeconds, moment: Moment) -> Bool {
  any report in reports { 0 <= 4 * (report - moment).micros() <= 1_000_000 * wait }
}

pub spec fn is_heard_a_period_before(reports: [Moment], wait: WaitSeconds, end: Moment) -> Bool {
  any report in reports { (end - report).micros() >= 1_000_000 * wait }
}

proof fn streak_begins_with_report(reports: [Moment], wait: WaitSeconds) {
  claim if streak_after(reports, wait) is some(streak) { reports.has(streak.began) }

  if reports.size > 0 { streak_begins_with_report(reports[..reports.size - 1], wait) }
}

proof fn streak_has_no_silence(reports: [Moment], wait: WaitSeconds, moment: Moment) {
  claim if streak_after(reports, wait) is some(streak) and streak.began <= moment <= streak.latest {
    is_heard_soon_after(reports, wait, moment)
  }

  if reports.size > 0 {
    streak_has_no_silence(reports[..reports.size - 1], wait, moment)
  }
}

// A kiosk's trial of a release. Only reports move it along, so time that passes in silence counts
// for nothing.
import ./names { WaitSeconds }

// What the server's two clocks say. Nobody can set the steady one, but its readings can't be
// compared across a restart. Only trials go by a Reading. All else goes by `now`, which is a
// Moment on the wall clock.
pub data Reading { wall: Moment, steady: MonotonicTime }

// A change's `tx.now` wouldn't do here, since it stands still for a while if the clock is set back.
pub fn read_clocks() -> Reading { Reading { wall: Clock.now(), steady: Clock.monotonic() } }

// A run of healthy reports with no long silence in it, by the wall clock. If that's set, `began`
// moves with it, so the streak's length is always the time that went by.
pub data Streak { began: Moment, latest: Moment }

// A silence may last for a quarter of the waiting period.
fn is_short(gap: Duration, wait: WaitSeconds) -> Bool {
  claim result == (0 <= 4 * gap.micros() <= 1_000_000 * wait)

  0s <= gap <= Duration.from_ms(250 * wait)
}

// Counts a healthy report that came at `reading`. The one before came at `last_reading`, which is
// none if the server has restarted since. The streak starts again if either clock shows a silence,
// as the steady one may stop while the machine sleeps.
pub fn extend(
  streak: Streak?,
  last_reading: Reading?,
  reading: Reading,
  wait: WaitSeconds,
) -> Streak {
  claim result.latest == reading.wall
  claim result.began
    == if streak is some(earlier)
        and is_short(reading.wall - earlier.latest, wait)
        and is_short(time_since(earlier, last_reading, reading), wait) {
          earlier.began
            + (reading.wall - earlier.latest - time_since(earlier, last_reading, reading))
        } else {
          reading.wall
        }

  fresh = Streak { began: reading.wall, latest: reading.wall }
  earlier = streak else return fresh
  (shown, elapsed) = (reading.wall - earlier.latest, time_since(earlier, last_reading, reading))
  if not is_short(shown, wait) or not is_short(elapsed, wait) { return fresh }
  Streak { began: earlier.began + (shown - elapsed), latest: reading.wall }
}

fn time_since(streak: Streak, last_reading: Reading?, reading: Reading) -> Duration {
  if last_reading is some(last) {
    reading.steady - last.steady
  } else {
    reading.wall - streak.latest
  }
}

pub fn Streak.has_passed(self, wait: WaitSeconds) -> Bool {
  @latest - @began >= Duration.from_seconds(wait)
}

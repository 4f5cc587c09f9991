// Proves that a kiosk only passes a trial by its own healthy reports, whatever requests the server
// gets. Nothing calls this code.
import ./calls
import ./commands
import ./names { Name, ReleaseId, WaitSeconds }
import ./protocol { Call, Command }
import ./rollout
import ./state { State }
import ./trial { Reading, Streak }

pub type Input = staff(Command) | kiosk(Name, Call) | restart
pub data Event { input: Input, now: Moment, reading: Reading, moves_queue: Bool }

// A kiosk's healthy reports for one release, and whether the server has restarted since the last.
data Heard { reports: List<HealthyReport> = [], has_restarted: Bool = false }

// After any history, if a request makes a release good for a kiosk, then it's that kiosk's HEALTHY
// for that release. Such reports, since the kiosk's last APPLIED, go back a whole waiting period,
// and no moment of that period was more than a quarter of it from one of them. That's in the time
// that `time_of_last` counts, so it holds however the clock is set while the server runs.
pub fn only_reports_pass(
  history: [Event],
  last: Event,
  name: Name,
  id: ReleaseId,
  moment: Int,
) -> ProofOnly<Bool> fails nothing {
  claim result

  var state = State {}, heard = Heard {}
  for event in history {
    // The saved streak never holds more than the reports that were really sent.
    invariant has_streak_of(state, name, id, heard)

    // allow(lost-edit): this State is only imagined, so it isn't saved.
    follow(edit state, edit heard, event, name, id)
  }

  spec had_passed = has_passed(state, name, id)
  follow(edit state, edit heard, last, name, id)
  release =
    state.releases.get(id) else return proof_only(had_passed or not has_passed(state, name, id))

  proof silence_never_passes(heard.reports, release.wait, moment)
  proof no_early_pass(heard.reports, release.wait)
  proof_only(
    if has_passed(state, name, id) and not had_passed {
      last.input == :kiosk(name, :report(:healthy, id))
        and time_of_last(heard.reports) >= 1_000_000 * release.wait
        and (if 0 <= time_of_last(heard.reports) - moment <= 1_000_000 * release.wait {
          is_heard_soon_after(heard.reports, release.wait, moment)
        })
    }
  )
}

// Makes one write as saving.stet does. `heard` goes by the accepted requests alone, and not by the
// State.
fn follow(edit state: State, edit heard: Heard, event: Event, name: Name, id: ReleaseId) {
  proved require has_streak_of(state, name, id, heard)
  claim has_streak_of(state, name, id, heard)
  claim if has_passed(state, name, id) and not has_passed(old state, name, id) {
    event.input == :kiosk(name, :report(:healthy, id))
      and state.releases.row(id) is some(release)
      and streak_after(heard.reports, release.wait) is some(streak)
      and streak.latest == event.reading.wall
      and streak.has_passed(release.wait)
  }

  var draft = copy state
  match event.input {
    :staff(command) => _ = commands.run(edit draft, command, event.now, event.moves_queue)
    :kiosk(caller, call) =>
      _ = calls.run(edit draft, caller, call, event.now, event.reading, event.moves_queue)
    :restart => {
      draft.last_healthy.clear()
      rollout.advance(edit draft, event.now)
    }
  } catch _ {
    return
  }

  state = draft
  if event.input is :restart { heard.has_restarted = true }
  if event.input == :kiosk(name, :report(:applied, id)) { heard.reports.clear() }
  if event.input == :kiosk(name, :report(:healthy, id)) {
    heard.reports.push(HealthyReport {
      reading: event.reading,
      follows_restart: heard.has_restarted,
    })

    heard.has_restarted = false
  }
}

spec fn has_passed(state: State, name: Name, id: ReleaseId) -> Bool {
  state.kiosks.row(name) is some(kiosk) and kiosk.good.has(id)
}

// If the kiosk is on trial with this release, its saved streak is the one that these reports make.
spec fn has_streak_of(state: State, name: Name, id: ReleaseId, heard: Heard) -> Bool {
  if state.kiosks.row(name) is some(kiosk) and kiosk.is_on_trial(id) {
    state.releases.row(id) is some(release)
      and kiosk.streak() == streak_after(heard.reports, release.wait)
      and (if heard.reports.last() is some(report) {
        state.last_healthy.row(name)
          == if heard.has_restarted { none } else { some(report.reading) }
      })
  }
}

// ## Lists of reports

// `follows_restart` says that the report before this one was in an earlier run of the server.
pub data HealthyReport { reading: Reading, follows_restart: Bool }

// Whenever the reports came, and whatever the wall clock said: if they pass a trial, then at every
// moment of the waiting period, one of them was no more than a quarter of that period away.
pub proof fn silence_never_passes(reports: [HealthyReport], wait: WaitSeconds, moment: Int) {
  claim if streak_after(reports, wait) is some(streak)
      and streak.has_passed(wait)
      and 0 <= time_of_last(reports) - moment <= 1_000_000 * wait {
    is_heard_soon_after(reports, wait, moment)
  }

  streak_has_no_silence(reports, wait, moment)
}

// If reports pass a trial, the first came a whole waiting period before the last.
pub proof fn no_early_pass(reports: [HealthyReport], wait: WaitSeconds) {
  claim if streak_after(reports, wait) is some(streak) and streak.has_passed(wait) {
    time_of_last(reports) >= 1_000_000 * wait
  }

  streak_is_within_reports(reports, wait)
}

// How many microseconds after the first report the last one came. That's time that really went by,
// except across a restart, where only the wall clock can say.
pub spec fn time_of_last(reports: [HealthyReport]) -> Int {
  if reports.size < 2 { return 0 }
  (before, last) = (reports[reports.size - 2].reading, reports[reports.size - 1])
  gap = if last.follows_restart {
    last.reading.wall - before.wall
  } else {
    last.reading.steady - before.steady
  }

  time_of_last(reports[..reports.size - 1]) + max(gap.micros(), 0)
}

pub spec fn streak_after(reports: [HealthyReport], wait: WaitSeconds) -> Streak? {
  last = reports.last() else return none
  earlier = reports[..reports.size - 1]
  last_reading = if last.follows_restart { none } else { earlier.last()?.reading }
  trial.extend(streak_after(earlier, wait), last_reading, last.reading, wait)
}

// One of the reports came at `moment`, or within a quarter of the waiting period after it.
pub spec fn is_heard_soon_after(reports: [HealthyReport], wait: WaitSeconds, moment: Int) -> Bool {
  reports.size > 0
    and (0 <= 4 * (time_of_last(reports) - moment) <= 1_000_000 * wait
      or is_heard_soon_after(reports[..reports.size - 1], wait, moment))
}

proof fn streak_is_within_reports(reports: [HealthyReport], wait: WaitSeconds) {
  claim if streak_after(reports, wait) is some(streak) {
    0 <= (streak.latest - streak.began).micros() <= time_of_last(reports)
      and streak.latest == reports.last()?.reading.wall
  }

  if reports.size > 0 { streak_is_within_reports(reports[..reports.size - 1], wait) }
}

proof fn streak_has_no_silence(reports: [HealthyReport], wait: WaitSeconds, moment: Int) {
  claim if streak_after(reports, wait) is some(streak)
      and 0 <= time_of_last(reports) - moment <= (streak.latest - streak.began).micros() {
    is_heard_soon_after(reports, wait, moment)
  }

  if reports.size > 0 {
    streak_has_no_silence(reports[..reports.size - 1], wait, moment)
  }
}

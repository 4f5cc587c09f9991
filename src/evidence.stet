// Proves that a kiosk only passes a trial by its own healthy reports, whatever requests the server
// gets. Nothing calls this code.
import ./calls
import ./commands
import ./names { Name, ReleaseId }
import ./protocol { Call, Command }
import ./rollout
import ./state { State }
import ./trial { Reading, Report }

pub type Write = staff(Command) | kiosk(Name, Call) | restart
pub data Event { write: Write, now: Moment, reading: Reading, moves_queue: Bool }

// A kiosk's healthy reports for one release, and whether the server has restarted since the last.
data Heard { reports: List<Report> = [], has_restarted: Bool = false }

// After any history, if a request makes a release good for a kiosk, then it's that kiosk's HEALTHY
// for that release. Such reports, since the kiosk's last APPLIED, go back a whole waiting period,
// and no moment of that period was more than a quarter of it from one of them. That's in the time
// that `trial.time_of_last` counts, so it holds however the clock is set while the server runs.
pub fn only_reports_pass(
  history: [Event],
  last: Event,
  name: Name,
  id: ReleaseId,
  moment: Int,
) -> ProofOnly<Bool> fails nothing {
  claim result

  var state = State {}, heard = Heard {}
  for event in history {
    // The saved streak never holds more than the reports that were really sent.
    invariant has_streak_of(state, name, id, heard)

    // allow(lost-edit): this State is only imagined, so it isn't saved.
    follow(edit state, edit heard, event, name, id)
  }

  spec had_passed = has_passed(state, name, id)
  follow(edit state, edit heard, last, name, id)
  release =
    state.releases.get(id) else return proof_only(had_passed or not has_passed(state, name, id))

  proof trial.silence_never_passes(heard.reports, release.wait, moment)
  proof trial.no_early_pass(heard.reports, release.wait)
  proof_only(
    if has_passed(state, name, id) and not had_passed {
      last.write == :kiosk(name, :report(:healthy, id))
        and trial.time_of_last(heard.reports) >= 1_000_000 * release.wait
        and (if 0 <= trial.time_of_last(heard.reports) - moment <= 1_000_000 * release.wait {
          trial.is_heard_soon_after(heard.reports, release.wait, moment)
        })
    }
  )
}

// Makes one write as saving.stet does. `heard` goes by the accepted requests alone, and not by the
// State.
fn follow(edit state: State, edit heard: Heard, event: Event, name: Name, id: ReleaseId) {
  proved require has_streak_of(state, name, id, heard)
  claim has_streak_of(state, name, id, heard)
  claim if has_passed(state, name, id) and not has_passed(old state, name, id) {
    event.write == :kiosk(name, :report(:healthy, id))
      and state.releases.row(id) is some(release)
      and trial.streak_after(heard.reports, release.wait) is some(streak)
      and streak.latest == event.reading.wall
      and streak.has_passed(release.wait)
  }

  var draft = copy state
  match event.write {
    :staff(command) => _ = commands.run(edit draft, command, event.now, event.moves_queue)
    :kiosk(caller, call) =>
      _ = calls.run(edit draft, caller, call, event.now, event.reading, event.moves_queue)
    :restart => {
      draft.last_healthy.clear()
      rollout.advance(edit draft, event.now)
    }
  } catch _ {
    return
  }

  state = draft
  if event.write is :restart { heard.has_restarted = true }
  if event.write == :kiosk(name, :report(:applied, id)) { heard.reports.clear() }
  if event.write == :kiosk(name, :report(:healthy, id)) {
    heard.reports.push(Report { reading: event.reading, follows_restart: heard.has_restarted })
    heard.has_restarted = false
  }
}

spec fn has_passed(state: State, name: Name, id: ReleaseId) -> Bool {
  state.kiosks.row(name) is some(kiosk) and kiosk.good.has(id)
}

// If the kiosk is on trial with this release, its saved streak is the one that these reports make.
spec fn has_streak_of(state: State, name: Name, id: ReleaseId, heard: Heard) -> Bool {
  if state.kiosks.row(name) is some(kiosk) and kiosk.is_on_trial(id) {
    state.releases.row(id) is some(release)
      and kiosk.streak() == trial.streak_after(heard.reports, release.wait)
      and (if heard.reports.last() is some(report) {
        state.last_healthy.row(name)
          == if heard.has_restarted { none } else { some(report.reading) }
      })
  }
}

// The staff's commands that write. Each one edits a draft of the State, which is discarded if the
// command is rejected, so a command doesn't have to undo its earlier edits.
import ./effects
import ./fleet
import ./names { Name, ReleaseId }
import ./orders
import ./protocol { Command }
import ./rejection { Rejection }
import ./releases { Release }
import ./rollout
import ./state { max_releases, State }

// Returns the reply. Without `moves_queue`, it opens no wave.
pub fn run(edit state: State, command: Command, now: Moment, moves_queue: Bool = true) -> Text {
  // Staff can't start, lengthen or pass a trial, or confirm a revert.
  claim if succeeds {
    every kiosk: Name { effects.leaves_progress(old state, state, kiosk) }
  }

  claim if succeeds {
    every id: ReleaseId { effects.keeps_wait(old state, state, id) }
  }

  // Any release can be withdrawn.
  claim if command is :withdraw(id) and (old state).releases.row(id) is not none {
    succeeds and orders.is_withdrawn(state, id)
  }

  // No command gets past a hold, and a pause lasts from PAUSE to RESUME.
  claim if succeeds {
    every id: ReleaseId { effects.obeys_hold(old state, state, id, now) }
  }

  claim if command is :pause | :resume { succeeds }
  claim if succeeds {
    state.is_paused == (command is :pause or ((old state).is_paused and command is not :resume))
  }

  // A release that it starts has the named kiosks in its first wave.
  claim if succeeds {
    every id: ReleaseId {
      every kiosk: Name { effects.starts_with_named(old state, state, id, kiosk) }
    }
  }

  reply = match command {
    :change_fleet(name, change) => {
      outcome = fleet.change(edit state, name, change)
      rollout.keep_first_wave_safe(edit state, now)
      outcome
    }
    :new_token(name) => "OK {fleet.replace_token(edit state, name)}"
    :queue(release) => "OK {queue(edit state, release, now)}"
    :withdraw(id) => {
      if not state.releases.has(id) { fail Rejection.missing }
      rollout.withdraw(edit state, id, failed_on: none)
      "OK"
    }
    :pause | :resume => {
      state.is_paused = command is :pause
      "OK"
    }
  }

  if moves_queue { rollout.advance(edit state, now) }
  reply
}

fn queue(edit state: State, release: Release, now: Moment) -> ReleaseId {
  id = ReleaseId(state.releases.size() + 1)
  if state.releases.has_conflict(id, release) { fail Rejection.exists }
  if state.releases.size() >= max_releases { fail Rejection.full }
  if not release.first.all(name => state.kiosks.has(name)) { fail Rejection.missing }

  // The wave is planned when the release's turn comes, but staff hear now if there wouldn't be one.
  _ = rollout.plan_first_wave(state, id, release, now)
  state.releases.insert(id, Release { ..release, status: :queued })
  id
}

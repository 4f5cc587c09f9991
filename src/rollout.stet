// Moves the queue along. Releases roll out one at a time, in the order that they were queued.
import ./effects
import ./first_wave { Candidate }
import ./holds
import ./later_waves
import ./names { Name, ReleaseId }
import ./releases { Release }
import ./state { State }

// Does whatever has become possible. Nothing here is driven by time alone, so there's no timer.
pub fn advance(edit state: State, now: Moment) {
  claim every name: Name { effects.leaves_kiosk(old state, state, name) }
  claim every other: ReleaseId { effects.only_advances(old state, state, other) }
  claim every other: ReleaseId { effects.obeys_hold(old state, state, other, now) }
  claim every other: ReleaseId {
    every name: Name { effects.starts_with_named(old state, state, other, name) }
  }

  claim state.is_paused == (old state).is_paused

  if state.is_paused { return }
  id = state.head_of_queue() else return
  if state.release(id).status is :rolling(wave) and not state.is_owed_any_report() {
    if holds.has_dark_kiosk(state, id, now) { return }
    widen(edit state, id, wave, now)
  }

  start_next(edit state, now)
}

// Every kiosk that was given the release is told to revert at its next call.
pub fn withdraw(edit state: State, id: ReleaseId, failed_on: Name?) {
  if state.release(id).status is :withdrawn(_) { return }
  state.set_status(id, :withdrawn(failed_on))
}

fn start_next(edit state: State, now: Moment) {
  claim every name: Name { effects.leaves_kiosk(old state, state, name) }
  claim every other: ReleaseId {
    (old state).releases.row(other)?.status is some(:queued)
      or identical(state.releases.row(other), (old state).releases.row(other))
  }

  claim every other: ReleaseId { effects.only_advances(old state, state, other) }
  claim every other: ReleaseId {
    every name: Name { effects.starts_with_named(old state, state, other, name) }
  }

  id = state.head_of_queue() else return
  release = state.release(id)
  if release.status is not :queued or state.is_owed_any_report() { return }

  // If the fleet has changed so that no wave is safe, the release waits for it to change again.
  wave = plan_first_wave(state, id, release, now) catch _ { return }
  open_wave(edit state, id, 1, wave.keys())
  prove every name in wave { state.kiosks.row(name)?.member_of == id }
  prove identical(state.releases.row(id), some(Release { ..release, status: :rolling(1) }))
  prove every other: ReleaseId {
    other == id or identical(state.releases.row(other), (old state).releases.row(other))
  }

  prove every name: Name { effects.starts_with_named(old state, state, id, name) }
}

// Follows a wave that has passed with the next one, or finishes the rollout.
fn widen(edit state: State, id: ReleaseId, wave: Int, now: Moment) {
  claim every name: Name { effects.leaves_kiosk(old state, state, name) }
  claim every other: ReleaseId {
    other == id or identical(state.releases.row(other), (old state).releases.row(other))
  }

  claim effects.keeps_wait(old state, state, id)
  claim state.releases.row(id)?.status is some(:rolling(_) | :live)

  passed = state.kiosks.all().values().filter(kiosk => kiosk.has_passed(id))
  var release = state.release(id)
  if wave == 1 {
    release.audience.narrow_to(passed.map(kiosk => kiosk.profile))
    state.releases.put(id, release)
  }

  members = later_waves.pick(candidates(state, id, release, now), passed.size)
  if members.is_empty() {
    state.set_status(id, :live)
  } else {
    open_wave(edit state, id, wave + 1, members)
  }
}

// After the fleet changes, adds any kiosks that an open first wave now needs. If this fails, the
// change has to be refused.
pub fn keep_first_wave_safe(edit state: State, now: Moment) {
  claim every name: Name { effects.leaves_kiosk(old state, state, name) }
  claim every other: ReleaseId { effects.only_advances(old state, state, other) }
  claim every other: ReleaseId {
    identical(state.releases.row(other), (old state).releases.row(other))
  }

  claim state.is_paused == (old state).is_paused

  id = state.rolling() else return
  release = state.release(id)
  if release.status is not :rolling(1) { return }

  wave = plan_first_wave(state, id, release, now)
  open_wave(edit state, id, 1, wave.keys())
}

pub fn plan_first_wave(state: State, id: ReleaseId, release: Release, now: Moment) -> Set<Name> {
  claim if succeeds and release.status is :queued {
    every name in release.first {
      if state.kiosks.row(name) is some(kiosk)
          and not kiosk.is_away
          and releases.is_for(release.audience, kiosk.profile) {
        result.has(name)
      }
    }
  }

  first_wave.pick(candidates(state, id, release, now))
}

// The kiosks that staff named count as members until the release starts, so that its first wave is
// planned around them. After that, a name gives a kiosk no place.
fn candidates(state: State, id: ReleaseId, release: Release, now: Moment) -> List<Candidate> {
  state.kiosks.all().to_list().map(((name, kiosk)) => {
    is_affected = release.audience.includes(kiosk.profile)
    is_named = release.status is :queued and release.first.has(name)
    Candidate {
      name,
      profile: kiosk.profile,
      is_affected,
      is_member: kiosk.is_member_of(id) or (is_named and is_affected and not kiosk.is_away),
      is_away: kiosk.is_away,
      is_quiet: kiosk.is_quiet(now),
    }
  })
}

fn open_wave(edit state: State, id: ReleaseId, wave: Int, members: [Name]) {
  claim every kiosk: Name { effects.leaves_kiosk(old state, state, kiosk) }
  claim every member in members { state.kiosks.row(member)?.member_of == id }

  state.set_status(id, :rolling(wave))
  for name in members {
    state.edit_kiosk(name, kiosk => { kiosk.member_of = id })
  }
}

// The rules that every change to the State has to follow. `State.rules` enforces them.
import ./kiosks { Kiosk }
import ./names { ReleaseId }
import ./releases { Audience, Selection }
import ./state { State }
import ./trial

pub fn keeps_withdrawals(before: State, after: State) -> Bool {
  after.releases.all_old_rows(before.releases, release => release.status is not :withdrawn(_))
}

// An order is proved to suit the saved release, so that has to stay what staff queued.
pub fn keeps_releases(before: State, after: State) -> Bool {
  after.releases.all_changes(before.releases, (_, old_row, new_row) => {
    earlier = old_row else return true
    release = new_row else return false
    release.location == earlier.location
      and release.digest == earlier.digest
      and release.wait == earlier.wait
      and release.watch == earlier.watch
      and release.first == earlier.first
      and is_within(release.audience.models, earlier.audience.models)
      and is_within(release.audience.languages, earlier.audience.languages)
      and is_within(release.audience.rooms, earlier.audience.rooms)
  })
}

fn is_within(inner: Selection, outer: Selection) -> Bool {
  :only(allowed) = outer else return true
  inner is :only(names) and allowed.has_all(names)
}

// The check of a first wave only looks at the head of the queue.
pub fn rolls_in_turn(before: State, after: State) -> Bool {
  after.releases.all_changes(before.releases, (id, old_row, new_row) => match new_row?.status {
    some(:queued) => old_row?.status is none | some(:queued)
    some(:rolling(_)) => after.head_of_queue() == id and old_row?.status is not some(:live)
    else => true
  })
}

pub fn gives_what_it_may(before: State, after: State) -> Bool {
  after.kiosks.all_changes(before.kiosks, (_, old_row, new_row) => {
    kiosk = new_row else return true
    id = kiosk.content else return true
    old_row?.content == id or after.may_run(kiosk, id)
  })
}

pub fn halts_on_failure(before: State, after: State) -> Bool {
  after.kiosks.all_changes(before.kiosks, (_, _, new_row) => {
    kiosk = new_row else return true
    id = kiosk.content else return true
    kiosk.stage is not :failed or after.release(id).status is not :rolling(_)
  })
}

pub fn extends_streaks(before: State, after: State) -> Bool {
  after.kiosks.all_changes(before.kiosks, (name, old_row, new_row) => {
    kiosk = new_row else return true
    :trying(streak) = kiosk.stage else return true
    earlier = old_row else return false
    if earlier.content != kiosk.content { return false }
    if earlier.stage == kiosk.stage { return true }
    id = kiosk.content else return false
    wait = after.release(id).wait
    last_reading = before.last_healthy.get(name)
    reading = after.last_healthy.get(name) else return false
    match earlier.stage {
      :running => streak == trial.extend(none, last_reading, reading, wait)
      :trying(shorter) => streak == trial.extend(shorter, last_reading, reading, wait)
      :installing | :reverting | :failed => false
    }
  })
}

pub fn earns_each_pass(before: State, after: State) -> Bool {
  after.kiosks.all_changes(before.kiosks, (name, old_row, new_row) => {
    kiosk = new_row else return true
    earlier = old_row else return kiosk.good.is_empty()
    kiosk.good.all(id => {
      if earlier.has_passed(id) { return true }
      :trying(streak) = earlier.stage else return false
      wait = after.release(id).wait
      last_reading = before.last_healthy.get(name)
      reading = after.last_healthy.get(name) else return false
      earlier.content == id and trial.extend(streak, last_reading, reading, wait).has_passed(wait)
    })
  })
}

pub fn waits_for_waves(before: State, after: State) -> Bool {
  after.releases.all_changes(before.releases, (id, old_row, new_row) => {
    match (old_row?.status, new_row?.status) {
      (some(:rolling(wave)), some(:rolling(next))) =>
        next == wave or (next == wave + 1 and has_waited(before, after, id))
      (some(:rolling(_)), some(:live)) => has_waited(before, after, id)
      (some(:live), some(:live)) => true
      (_, some(:live)) => false
      (_, some(:rolling(wave))) => wave == 1
      else => true
    }
  })
}

// Whether the kiosks that were in a release's waves before a change have all passed after it,
// apart from those that staff have marked away.
fn has_waited(before: State, after: State, id: ReleaseId) -> Bool {
  before.kiosks.all().all(row => {
    not row.value().is_member_of(id)
      or (after.kiosks.get(row.key()) is some(kiosk) and (kiosk.has_passed(id) or kiosk.is_away))
  })
}

pub fn tries_everything(before: State, after: State) -> Bool {
  after.releases.all_changes(before.releases, (id, old_row, new_row) => {
    release = old_row else return true
    leaves_first_wave =
      release.status is :rolling(1) and new_row?.status is some(:rolling(2) | :live)
    not leaves_first_wave or covers_audience(after, release.audience, kiosk => kiosk.has_passed(id))
  })
}

// Whether each model and each language in the audience has a tester.
pub fn covers_audience(state: State, audience: Audience, is_tester: fn(Kiosk) -> Bool) -> Bool {
  fleet = state.kiosks.all().values()
  testers = fleet.filter(kiosk => is_tester(kiosk))
  models = Set.of(testers.map(kiosk => kiosk.profile.model))
  languages = Set.of(testers.map(kiosk => kiosk.profile.language))
  fleet.all(kiosk => {
    not audience.includes(kiosk.profile)
      or (models.has(kiosk.profile.model) and languages.has(kiosk.profile.language))
  })
}

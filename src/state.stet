// The stored data, and the rules that every change to it has to follow.
import server/saved_state
import server/store
import ./kiosks { Kiosk }
import ./names { Name, ReleaseId }
import ./rejection { Rejection }
import ./releases { Release, Status }

pub const max_kiosks = 5_000
pub const max_releases = 100_000

pub data ReleaseIndexes { name: store.Index<Name>, queue: store.Index<ReleaseId> }

pub ReleaseIndexes is store.Indexes<ReleaseId, Release> {
  fn add_keys(edit self, id: ReleaseId, release: Release) {
    @name.add_unique(release.name)
    if release.status is :queued | :rolling(_) { @queue.add(id) }
  }
}

pub data State {
  kiosks: store.Table<Name, Kiosk> = store.Table(max_rows: max_kiosks),
  releases: store.Table<ReleaseId, Release, store.InMemory, ReleaseIndexes> =
    store.Table(max_rows: max_releases),
}

pub State is store.Tables

pub const database = saved_state.Database<State>.new()

pub State is saved_state.Stored {
  // This runs after every change, and nothing is saved if a rule is broken.
  fn rules(before: State, after: State, edit tx: saved_state.Tx) {
    gives_what_it_may = after.kiosks.all_changes(before.kiosks, (_, was, now) => {
      kiosk = now else return true
      id = kiosk.content else return true
      was?.content == id or after.may_run(kiosk, id)
    })

    tx.guard_rule("a kiosk is only given a release that it may run", gives_what_it_may)

    waits_for_trials = after.releases.all_changes(before.releases, (id, was, now) => {
      match (was?.status, now?.status) {
        (some(:rolling(wave)), some(:rolling(next))) =>
          next == wave or has_waited(before, after, id)
        (some(:rolling(_)), some(:live)) => has_waited(before, after, id)
        (some(:live), some(:live)) => true
        (_, some(:live)) => false
        (_, some(:rolling(wave))) => wave == 1
        else => true
      }
    })

    tx.guard_rule("a release only spreads once its waves have passed", waits_for_trials)
  }
}

// Whether the kiosks that were in a release's waves before a change have all passed after it.
fn has_waited(before: State, after: State, id: ReleaseId) -> Bool {
  before.kiosks.all().all(row => {
    not row.value().is_member_of(id)
      or (after.kiosks.get(row.key()) is some(kiosk) and kiosk.has_passed(id))
  })
}

pub fn State.kiosk(self, name: Name) -> Kiosk { @kiosks.get(name) else fail Rejection.missing }

// This is for a name that's known to be in the fleet.
pub fn State.edit_kiosk(edit self, name: Name, make_edit: fn(edit Kiosk)) {
  if not @kiosks.update(name, kiosk => make_edit(edit kiosk)) { panic("the kiosk is in the fleet") }
}

// This is for an id that was read from the State.
pub fn State.release(self, id: ReleaseId) -> Release {
  @releases.get(id) else panic("a release is never removed")
}

pub fn State.set_status(edit self, id: ReleaseId, status: Status) {
  @releases.put(id, Release { ..@release(id), status })
}

// The release that's rolling out, or else the next one to.
pub fn State.head_of_queue(self) -> ReleaseId? {
  @releases.all_by(it => it.queue).limit(1).keys().first()
}

// Whether a release may be given to a kiosk.
pub fn State.may_run(self, kiosk: Kiosk, id: ReleaseId) -> Bool {
  release = @release(id)
  match release.status {
    :queued => false
    :rolling(_) => kiosk.is_member_of(id)
    :live => release.audience.includes(kiosk.profile)
  }
}

pub fn State.is_waiting_for_trials(self, id: ReleaseId) -> Bool {
  @kiosks.all().any(row => row.value().holds_up(id))
}

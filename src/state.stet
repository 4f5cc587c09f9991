// The stored data, and the rules that every change to it has to follow.
import server/saved_state
import server/store
import ./kiosks { Kiosk }
import ./names { Name, ReleaseId }
import ./rejection { Rejection }
import ./releases { Audience, Release, Status }

pub const max_kiosks = 5_000
pub const max_releases = 100_000

pub data ReleaseIndexes { name: store.Index<Name>, queue: store.Index<ReleaseId> }

pub ReleaseIndexes is store.Indexes<ReleaseId, Release> {
  fn add_keys(edit self, id: ReleaseId, release: Release) {
    @name.add_unique(release.name)
    if release.status is :queued | :rolling(_) { @queue.add(id) }
  }
}

pub data State {
  kiosks: store.Table<Name, Kiosk> = store.Table(max_rows: max_kiosks),
  releases: store.Table<ReleaseId, Release, store.InMemory, ReleaseIndexes> =
    store.Table(max_rows: max_releases),
}

pub State is store.Tables

pub const database = saved_state.Database<State>.new()

pub State is saved_state.Stored {
  fn add_to_change(before: State, edit after: State, edit tx: saved_state.Tx) {
    _ = after.releases.all_changes(before.releases, (id, _, now) => {
      if now is some(release) {
        tx.log_after_commit("release {id} is {release.status.describe()}")
      }

      true
    })
  }

  // This runs after every change, and nothing is saved if a rule is broken.
  fn rules(before: State, after: State, edit tx: saved_state.Tx) {
    gives_what_it_may = after.kiosks.all_changes(before.kiosks, (_, was, now) => {
      kiosk = now else return true
      id = kiosk.content else return true
      was?.content == id or after.may_run(kiosk, id)
    })

    tx.guard_rule("a kiosk is only given a release that it may run", gives_what_it_may)

    waits_for_trials = after.releases.all_changes(before.releases, (id, was, now) => {
      match (was?.status, now?.status) {
        (some(:rolling(wave)), some(:rolling(next))) =>
          next == wave or has_waited(before, after, id)
        (some(:rolling(_)), some(:live)) => has_waited(before, after, id)
        (some(:live), some(:live)) => true
        (_, some(:live)) => false
        (_, some(:rolling(wave))) => wave == 1
        else => true
      }
    })

    tx.guard_rule("a release only spreads once its waves have passed", waits_for_trials)

    tries_everything = after.releases.all_changes(before.releases, (id, was, now) => {
      release = was else return true
      leaves_first_wave = release.status is :rolling(1) and now?.status is some(:rolling(2) | :live)
      not leaves_first_wave or has_tried_everything(after, id, release.audience)
    })

    tx.guard_rule("each affected model and language passes in the first wave", tries_everything)

    stays_withdrawn =
      after.releases.all_old_rows(before.releases, release => release.status is not :withdrawn(_))
    tx.guard_rule("a withdrawal is final", stays_withdrawn)

    failure_halts = after.kiosks.all_changes(before.kiosks, (_, _, now) => {
      kiosk = now else return true
      id = kiosk.content else return true
      kiosk.stage is not :failed or after.release(id).status is not :rolling(_)
    })

    tx.guard_rule("a release stops rolling out when it fails", failure_halts)
  }
}

// Whether the kiosks that were in a release's waves before a change have all passed after it,
// apart from those that staff have marked away.
fn has_waited(before: State, after: State, id: ReleaseId) -> Bool {
  before.kiosks.all().all(row => {
    not row.value().is_member_of(id)
      or (after.kiosks.get(row.key()) is some(kiosk) and (kiosk.has_passed(id) or kiosk.is_away))
  })
}

fn has_tried_everything(state: State, id: ReleaseId, audience: Audience) -> Bool {
  fleet = state.kiosks.all().values()
  passed = fleet.filter(kiosk => kiosk.has_passed(id))
  models = Set.of(passed.map(kiosk => kiosk.profile.model))
  languages = Set.of(passed.map(kiosk => kiosk.profile.language))
  fleet.all(kiosk => {
    not audience.includes(kiosk.profile)
      or (models.has(kiosk.profile.model) and languages.has(kiosk.profile.language))
  })
}

pub fn State.kiosk(self, name: Name) -> Kiosk { @kiosks.get(name) else fail Rejection.missing }

// This is for a name that's known to be in the fleet.
pub fn State.edit_kiosk(edit self, name: Name, make_edit: fn(edit Kiosk)) {
  if not @kiosks.update(name, kiosk => make_edit(edit kiosk)) { panic("the kiosk is in the fleet") }
}

// This is for an id that was read from the State.
pub fn State.release(self, id: ReleaseId) -> Release {
  @releases.get(id) else panic("a release is never removed")
}

pub fn State.set_status(edit self, id: ReleaseId, status: Status) {
  @releases.put(id, Release { ..@release(id), status })
}

// The release that's rolling out, or else the next one to.
pub fn State.head_of_queue(self) -> ReleaseId? {
  @releases.all_by(it => it.queue).limit(1).keys().first()
}

pub fn State.rolling(self) -> ReleaseId? {
  id = try @head_of_queue()
  if @release(id).status is :rolling(_) { id } else { none }
}

// Whether a release may be given to a kiosk.
pub fn State.may_run(self, kiosk: Kiosk, id: ReleaseId) -> Bool {
  // This runs for every kiosk in a scan, so it avoids copying the release's audience.
  @releases.read(id, release => match release.status {
    :queued | :withdrawn(_) => false
    :rolling(_) => kiosk.is_member_of(id)
    :live => release.audience.includes(kiosk.profile)
  }) else panic("a release is never removed")
}

// The releases that a kiosk could go back to, the latest last.
pub fn State.good_releases(self, kiosk: Kiosk) -> List<ReleaseId> {
  kiosk.good.filter(id => @may_run(kiosk, id))
}

// Whether what a kiosk was last given has failed on it, been withdrawn, or stopped suiting it.
pub fn State.has_bad_content(self, kiosk: Kiosk) -> Bool {
  kiosk.stage is :failed or (kiosk.content is some(id) and not @may_run(kiosk, id))
}

// This stays true until the kiosk confirms that it's back on earlier content.
pub fn State.must_revert(self, kiosk: Kiosk) -> Bool {
  kiosk.stage is :reverting or @has_bad_content(kiosk)
}

// Whether the queue can't move on until it hears from this kiosk. After a withdrawal, the next
// release waits for the reverts, so that its first wave doesn't rely on spares that may be blank.
pub fn State.is_waiting_for(self, kiosk: Kiosk, rolling: ReleaseId?) -> Bool {
  if rolling is some(id) { kiosk.holds_up(id) } else { not kiosk.is_away and @must_revert(kiosk) }
}

pub fn State.is_waiting(self) -> Bool {
  rolling = @rolling()
  @kiosks.all().any(row => @is_waiting_for(row.value(), rolling))
}

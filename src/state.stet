// The stored data, and the questions that several modules ask of it.
import server/saved_state
import server/store
import ./kiosks { Kiosk }
import ./names { Name, ReleaseId }
import ./rejection { Rejection }
import ./releases { Release, Status }
import ./safety
import ./saved_waves
import ./tags { Tag }
import ./trial { Reading }

pub const max_kiosks = 5_000
pub const max_releases = 100_000

pub data ReleaseIndexes {
  name: store.Index<Name>,
  queue: store.Index<ReleaseId>,
  offered: store.Index<Tag>,  // The releases that are rolling out or live.
}

pub ReleaseIndexes is store.Indexes<ReleaseId, Release> {
  fn add_keys(edit self, id: ReleaseId, release: Release) {
    claim every tag: Tag {
      @offered.has(tag)
        == ((old @offered).has(tag)
          or (release.status is :rolling(_) | :live and tags.is_tag_of(release.audience, tag)))
    }

    @name.add_unique(release.name)
    if release.status is :queued | :rolling(_) { @queue.add(id) }
    if release.status is :rolling(_) | :live {
      own_tags = tags.of_audience(release.audience)
      for done, tag in own_tags {
        invariant every other: Tag {
          @offered.has(other) == ((old @offered).has(other) or own_tags[..done].has(other))
        }

        @offered.add(tag)
      }
    }
  }
}

pub data State {
  kiosks: store.Table<Name, Kiosk> = store.Table(max_rows: max_kiosks),
  releases: store.Table<ReleaseId, Release, store.InMemory, ReleaseIndexes> =
    store.Table(max_rows: max_releases),
  is_paused: Bool = false,  // Staff have put the whole queue on hold.

  // When each kiosk last sent a report that counted toward a trial, since the server started.
  last_healthy: store.Table<Name, Reading, store.Unsaved> = store.Table(),
}

pub State is store.Tables

pub const database = saved_state.Database<State>.new()

pub State is saved_state.Stored {
  // Logs each release that changed. `all_changes` is the table's way to visit just those rows. It's
  // made for rules and stops at the first false, so the closure always returns true.
  fn add_to_change(before: State, edit after: State, edit tx: saved_state.Tx) {
    _ = after.releases.all_changes(before.releases, (id, _, new_row) => {
      if new_row is some(release) {
        tx.log_after_commit("release {id} is {release.status.describe()}")
      }

      true
    })
  }

  // This runs after every change, and nothing is saved if a rule is broken. Both `guard_rule` and
  // `keeps_rule` check that at run time. A `keeps_rule` is also proved, by the `proved require`
  // after it, never to be broken by any request.
  fn rules(before: State, after: State, edit tx: saved_state.Tx) {
    is_final = safety.keeps_withdrawals(before, after)
    kept_final = tx.keeps_rule("a withdrawal is final", is_final)
    proved require kept_final

    is_given = safety.gives_what_it_may(before, after)
    kept_given = tx.keeps_rule("a kiosk is only given a release that it may run", is_given)
    proved require kept_given

    is_halted = safety.halts_on_failure(before, after)
    tx.guard_rule("a release stops rolling out when it fails", is_halted)

    is_extended = safety.extends_streaks(before, after)
    kept_extended =
      tx.keeps_rule("a streak only grows by a report at a time, on the same content", is_extended)
    proved require kept_extended

    is_earned = safety.earns_each_pass(before, after)
    kept_earned = tx.keeps_rule("a release is only good after a trial", is_earned)
    proved require kept_earned

    is_waited = safety.waits_for_waves(before, after)
    tx.guard_rule("a release only spreads once its waves have passed", is_waited)

    is_tried = safety.tries_everything(before, after)
    tx.guard_rule("each affected model and language passes in the first wave", is_tried)

    is_as_queued = safety.keeps_releases(before, after)
    tx.guard_rule(
      "a release keeps its content, wait, watch and first kiosks, and its audience never grows",
      is_as_queued,
    )

    is_in_turn = safety.rolls_in_turn(before, after)
    tx.guard_rule("each release rolls out once, in its turn", is_in_turn)

    is_safe = saved_waves.keeps_first_wave_safe(before, after)
    tx.guard_rule("a first wave covers everything and spares each shared room", is_safe)

    is_spared = saved_waves.opens_no_whole_room(before, after)
    tx.guard_rule("no wave opens with all of a room's several kiosks in service", is_spared)

    is_kept = saved_waves.keeps_members(before, after)
    tx.guard_rule("a kiosk keeps its place in a wave until the rollout ends", is_kept)

    is_admitted = saved_waves.admits_members(before, after)
    tx.guard_rule("a kiosk only joins a wave that's for it, as that opens", is_admitted)
  }
}

pub fn State.kiosk(self, name: Name) -> Kiosk { @kiosks.get(name) else fail Rejection.missing }

// This is for a name that's known to be in the fleet.
pub fn State.edit_kiosk(edit self, name: Name, make_edit: fn(edit Kiosk)) {
  if not @kiosks.update(name, kiosk => make_edit(edit kiosk)) { panic("the kiosk is in the fleet") }
}

// This is for an id that was read from the State.
pub fn State.release(self, id: ReleaseId) -> Release {
  @releases.get(id) else panic("a release is never removed")
}

pub fn State.set_status(edit self, id: ReleaseId, status: Status) {
  @releases.put(id, Release { ..@release(id), status })
}

// The release that's rolling out, or else the next one to.
pub fn State.head_of_queue(self) -> ReleaseId? {
  @releases.all_by(it => it.queue).limit(1).keys().first()
}

pub fn State.rolling(self) -> ReleaseId? {
  id = try @head_of_queue()
  if @release(id).status is :rolling(_) { id } else { none }
}

pub fn State.is_rolling(self, id: ReleaseId) -> Bool {
  @releases.read(id, release => release.status is :rolling(_)) == true
}

// Whether a release may be given to a kiosk.
pub fn State.may_run(self, kiosk: Kiosk, id: ReleaseId) -> Bool {
  // This runs for every kiosk in a scan, so it avoids copying the release's audience.
  @releases.read(id, release => match release.status {
    :queued | :withdrawn(_) => false
    :rolling(_) => kiosk.is_member_of(id) and release.audience.includes(kiosk.profile)
    :live => release.audience.includes(kiosk.profile)
  }) else panic("a release is never removed")
}

// The releases that a kiosk could go back to, the newest last.
pub fn State.good_releases(self, kiosk: Kiosk) -> List<ReleaseId> {
  kiosk.good.filter(id => @may_run(kiosk, id))
}

// The releases that a kiosk may ever go back to. One that doesn't suit it now may do so again.
pub fn State.worth_remembering(self, kiosk: Kiosk) -> List<ReleaseId> {
  kiosk.good.filter(id => @releases.read(id, release => release.status) is not some(:withdrawn(_)))
}

// Whether what a kiosk was last given has failed on it, been withdrawn, or stopped suiting it.
pub fn State.has_bad_content(self, kiosk: Kiosk) -> Bool {
  kiosk.stage is :failed or (kiosk.content is some(id) and not @may_run(kiosk, id))
}

// This stays true until the kiosk confirms that it's back on earlier content.
pub fn State.must_revert(self, kiosk: Kiosk) -> Bool {
  kiosk.stage is :reverting or @has_bad_content(kiosk)
}

// Whether this kiosk is in service, and has yet to pass the rolling release in its wave or, between
// rollouts, to confirm a revert. The next release waits for the reverts, so that its first wave
// doesn't rely on spares that may be blank. waiting.stet has the other reasons to wait for a kiosk.
pub fn State.is_owed_report_by(self, kiosk: Kiosk, rolling: ReleaseId?) -> Bool {
  if rolling is some(id) { kiosk.holds_up(id) } else { not kiosk.is_away and @must_revert(kiosk) }
}

pub fn State.is_owed_any_report(self) -> Bool {
  rolling = @rolling()
  @kiosks.all().any(row => @is_owed_report_by(row.value(), rolling))
}

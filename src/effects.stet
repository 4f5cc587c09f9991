// Terms for claims about what a request changes, and what it leaves alone.
import ./holds
import ./kiosks { Kiosk }
import ./names { Name, ReleaseId }
import ./neighbors
import ./orders
import ./protocol { Call }
import ./releases
import ./state { State }
import ./trial { Reading }

// The kiosk wasn't added, removed or edited, except to put it in a wave.
pub spec fn leaves_kiosk(before: State, after: State, name: Name) -> Bool {
  was = before.kiosks.row(name) else return after.kiosks.row(name) is none
  after.kiosks.row(name) is some(kiosk)
    and identical(kiosk, Kiosk { ..was, member_of: kiosk.member_of })
    and keeps_last_healthy(before, after, name)
}

// The kiosk's content, its trial and its passes are as they were, and a new kiosk has none.
pub spec fn leaves_progress(before: State, after: State, name: Name) -> Bool {
  kiosk = after.kiosks.row(name) else return true
  if before.kiosks.row(name) is some(was) {
    kiosk.content == was.content
      and kiosk.stage == was.stage
      and kiosk.good == was.good
      and keeps_last_healthy(before, after, name)
  } else {
    kiosk.content is none and kiosk.stage is :running and kiosk.good.size == 0
  }
}

spec fn keeps_last_healthy(before: State, after: State, name: Name) -> Bool {
  after.last_healthy.row(name) == before.last_healthy.row(name)
}

// The release wasn't queued, removed or withdrawn. It may have moved along, if it hadn't ended.
pub spec fn only_advances(before: State, after: State, id: ReleaseId) -> Bool {
  was = before.releases.row(id) else return after.releases.row(id) is none
  after.releases.row(id) is some(release)
    and release.wait == was.wait
    and if was.status is :live | :withdrawn(_) {
      identical(release, was)
    } else {
      release.status is not :withdrawn(_)
    }
}

pub spec fn keeps_wait(before: State, after: State, id: ReleaseId) -> Bool {
  if before.releases.row(id) is some(was) { after.releases.row(id)?.wait == was.wait }
}

// What a call does to its kiosk's trial of a release. Only HEALTHY can lengthen or pass the trial,
// and only APPLIED can begin it.
pub spec fn moves_trial(
  before: State,
  after: State,
  name: Name,
  call: Call,
  reading: Reading,
  id: ReleaseId,
) -> Bool {
  was = before.kiosks.row(name) else return false
  kiosk = after.kiosks.row(name) else return false
  if call == :report(:healthy, id) and was.is_on_trial(id) {
    release = before.releases.row(id) else return false
    streak = trial.extend(was.streak(), before.last_healthy.row(name), reading, release.wait)
    if streak.has_passed(release.wait) { return kiosk.good.has(id) }
    return kiosk.is_on_trial(id)
      and kiosk.streak() == streak
      and after.last_healthy.row(name) == reading
  }

  if kiosk.good.has(id) and not was.good.has(id) { return false }
  if not kiosk.is_on_trial(id) { return true }
  if call == :report(:applied, id) { return kiosk.streak() is none }
  was.is_on_trial(id) and kiosk.streak() == was.streak() and keeps_last_healthy(before, after, name)
}

// The kiosk only forgets a good release that has been withdrawn or has failed on it, unless its
// record of 64 is full.
pub spec fn keeps_good(before: State, after: State, name: Name, call: Call, id: ReleaseId) -> Bool {
  was = before.kiosks.row(name) else return false
  kiosk = after.kiosks.row(name) else return false
  if was.good.has(id) and not kiosk.good.has(id) {
    orders.is_withdrawn(before, id) or call == :report(:failed, id) or was.good.size >= 64
  }
}

// The kiosk wasn't first sent a release that's rolling out while it was its room's last screen.
pub spec fn spares_last_screen(before: State, after: State, name: Name) -> Bool {
  was = before.kiosks.row(name) else return false
  kiosk = after.kiosks.row(name) else return false
  if kiosk.content is some(id) and orders.is_new_to(was, id) and orders.is_rolling(before, id) {
    not neighbors.is_last_screen(before, name, was.profile.room)
  }
}

// The kiosk wasn't first sent a release that's rolling out while the queue was on hold.
pub spec fn sends_nothing_held(before: State, after: State, name: Name, now: Moment) -> Bool {
  was = before.kiosks.row(name) else return false
  kiosk = after.kiosks.row(name) else return false
  if kiosk.content is some(id) and orders.is_new_to(was, id) and orders.is_rolling(before, id) {
    not holds.is_held(before, id, now)
  }
}

// If the release started, this kiosk is in its first wave, so long as it's named, in service and
// one that the release is for.
pub spec fn starts_with_named(before: State, after: State, id: ReleaseId, name: Name) -> Bool {
  release = after.releases.row(id) else return true
  kiosk = after.kiosks.row(name) else return true
  if before.releases.row(id)?.status is none | some(:queued)
      and release.status is :rolling(_) | :live
      and release.first.has(name)
      and not kiosk.is_away
      and releases.is_for(release.audience, kiosk.profile) {
    release.status is :rolling(1) and kiosk.member_of == id
  }
}

// The release started, opened another wave or became live.
spec fn spreads(before: State, after: State, id: ReleaseId) -> Bool {
  status = after.releases.row(id)?.status
  status is some(:rolling(_) | :live) and status != before.releases.row(id)?.status
}

// The release only spread if the request left no hold on it. That's judged by the kiosks as they
// are now and the release as it was, since nobody is dark for one that has become live.
pub spec fn obeys_hold(before: State, after: State, id: ReleaseId, now: Moment) -> Bool {
  if spreads(before, after, id) {
    not holds.is_held(State { ..after, releases: before.releases }, id, now)
  }
}

// What a call does to its kiosk's content and stage. Only POLL gives it other content, and only
// APPLIED of that content ends a revert.
pub spec fn moves_stage(before: State, after: State, name: Name, call: Call) -> Bool {
  was = before.kiosks.row(name) else return false
  kiosk = after.kiosks.row(name) else return false
  :report(report, content) =
    call else return is_collected(after, was, kiosk) or keeps_watched_content(before, was, kiosk)

  content == was.content and content == kiosk.content and match report {
    :applied => was.stage is not :failed and kiosk.stage is :running
    :healthy => kiosk.stage == was.stage
      or (content is some(id)
        and was.is_on_trial(id)
        and if kiosk.good.has(id) { kiosk.stage is :running } else { kiosk.stage is :trying(_) })
    :failed => kiosk.stage is :failed and kiosk.good == was.good.filter(id => id != content)
  }
}

spec fn is_collected(state: State, was: Kiosk, kiosk: Kiosk) -> Bool {
  if kiosk.content is some(id) and not orders.is_usable(state, was, id) { return false }
  if kiosk.member_of != was.member_of { return false }
  if orders.is_due_revert(state, was) { return kiosk.stage is :reverting }
  kiosk.stage is :installing or (kiosk.content == was.content and kiosk.stage == was.stage)
}

// The kiosk goes on running a watched release that it has passed. Its POLL may end a hold, and so
// make that release live and put the kiosk in the next one's first wave.
spec fn keeps_watched_content(state: State, was: Kiosk, kiosk: Kiosk) -> Bool {
  id = was.content else return false
  was.good.has(id)
    and orders.is_rolling(state, id)
    and state.releases.row(id)?.watch is not none
    and not orders.is_due_revert(state, was)
    and kiosk.content == id
    and kiosk.stage == was.stage
}

// Decides what a kiosk should run. That's worked out afresh at each call, and never queued for the
// kiosk, so there's no old order for it to find after an absence.
import ./kiosks { Kiosk }
import ./names { ReleaseId }
import ./state { State }

pub type Action = install | revert | keep

pub data Order { action: Action, content: ReleaseId? }

pub fn next_order(state: State, kiosk: Kiosk) -> Order {
  // Whatever the kiosk has missed, it's never told to run a withdrawn release.
  claim not is_withdrawn(state, result.content)

  // Only a kiosk that's in one of a rollout's waves gets its release.
  claim if result.content is some(id) {
    state.releases.row(id) is some(release)
      and (release.status is :live or (release.status is :rolling(_) and kiosk.member_of == id))
  }

  // If its content failed on it or was withdrawn, it goes back to its last good release.
  claim if kiosk.stage is :failed or is_withdrawn(state, kiosk.content) {
    result.action is :revert
      and result.content == kiosk.good.last_where(id => is_usable(state, kiosk, id))
  }

  if state.must_revert(kiosk) {
    return Order { action: :revert, content: state.good_releases(kiosk).last() }
  }

  if newer_release(state, kiosk) is some(id) { return Order { action: :install, content: id } }
  Order {
    action: if kiosk.stage is :installing { :install } else { :keep },
    content: kiosk.content,
  }
}

// Each release replaces all of a kiosk's content, so it goes straight to the newest that it may
// run.
fn newer_release(state: State, kiosk: Kiosk) -> ReleaseId? {
  floor = max(kiosk.content else ReleaseId(0), kiosk.failed_through)
  for row in state.releases.all().after(floor).reversed() {
    if state.may_run(kiosk, row.key()) { return row.key() }
  }

  none
}

pub spec fn is_withdrawn(state: State, content: ReleaseId?) -> Bool {
  content is some(id) and state.releases.row(id)?.status is some(:withdrawn(_))
}

spec fn is_usable(state: State, kiosk: Kiosk, id: ReleaseId) -> Bool {
  release = state.releases.row(id) else return false
  (release.status is :live and release.audience.includes(kiosk.profile))
    or (release.status is :rolling(_) and kiosk.member_of == id)
}

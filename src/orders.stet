// Decides what a kiosk should run. That's worked out afresh at each call, and never queued for the
// kiosk, so there's no old order for it to find after an absence.
import ./kiosks { Kiosk }
import ./names { ReleaseId }
import ./state { State }

pub type Action = install | revert | keep

pub data Order { action: Action, content: ReleaseId? }

pub fn next_order(state: State, kiosk: Kiosk) -> Order {
  if state.must_revert(kiosk) {
    return Order { action: :revert, content: state.good_releases(kiosk).last() }
  }

  if newer_release(state, kiosk) is some(id) { return Order { action: :install, content: id } }
  Order {
    action: if kiosk.stage is :installing { :install } else { :keep },
    content: kiosk.content,
  }
}

// Each release replaces all of a kiosk's content, so it goes straight to the newest that it may
// run.
fn newer_release(state: State, kiosk: Kiosk) -> ReleaseId? {
  floor = max(kiosk.content else ReleaseId(0), kiosk.failed_through)
  for row in state.releases.all().after(floor).reversed() {
    if state.may_run(kiosk, row.key()) { return row.key() }
  }

  none
}

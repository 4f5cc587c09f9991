// The queue is on hold while staff have paused it, or a kiosk that was sent the rolling release has
// gone dark. Darkness is worked out from the clock each time, and is never saved.
import ./kiosks { Kiosk }
import ./names { ReleaseId, WaitSeconds }
import ./state { State }

// A release that's rolling out, and how long a kiosk that has been sent it may be silent.
pub type Watch { release: ReleaseId, seconds: WaitSeconds }

// This is none unless the release has a watch and is rolling out.
pub fn watch_on(state: State, content: ReleaseId?) -> Watch? {
  id = try content
  seconds = try state.releases.read(id, release => {
    if release.status is :rolling(_) { release.watch } else { none }
  })

  Watch { release: id, seconds: try seconds }
}

pub fn is_dark(kiosk: Kiosk, watch: Watch?, now: Moment) -> Bool {
  watch is some(it)
    and kiosk.content == it.release
    and not kiosk.is_away
    and kiosk.is_silent_for(Duration.from_seconds(it.seconds), now)
}

pub fn has_dark_kiosk(state: State, rolling: ReleaseId, now: Moment) -> Bool {
  watch = watch_on(state, rolling) else return false
  state.kiosks.all().any(row => row.read(kiosk => is_dark(kiosk, watch, now)))
}

pub fn is_on_hold(state: State, rolling: ReleaseId, now: Moment) -> Bool {
  state.is_paused or has_dark_kiosk(state, rolling, now)
}

// Whether a call from this kiosk may be all that the queue is waiting for. It needn't be dark now:
// if it was when its wave passed, and the clock has since been set back, nothing else would notice.
pub fn may_free_queue(state: State, kiosk: Kiosk) -> Bool {
  watch_on(state, kiosk.content) is some(watch) and kiosk.has_passed(watch.release)
}

// The queue is on hold while staff have paused it, or a kiosk that was sent the rolling release has
// gone dark. Darkness is worked out from the clock each time, and is never saved.
import ./kiosks { Kiosk }
import ./names { Name, ReleaseId, WaitSeconds }
import ./state { State }

// A release that's rolling out, and how long a kiosk that has been sent it may be silent.
pub type Watch { release: ReleaseId, seconds: WaitSeconds }

// This is none unless the release has a watch and is rolling out.
pub fn watch_on(state: State, content: ReleaseId?) -> Watch? {
  id = try content
  seconds = try state.releases.read(id, release => {
    if release.status is :rolling(_) { release.watch } else { none }
  })

  Watch { release: id, seconds: try seconds }
}

pub fn is_dark(kiosk: Kiosk, watch: Watch?, now: Moment) -> Bool {
  watch is some(it)
    and kiosk.content == it.release
    and not kiosk.is_away
    and kiosk.is_silent_for(Duration.from_seconds(it.seconds), now)
}

pub fn has_dark_kiosk(state: State, rolling: ReleaseId, now: Moment) -> Bool {
  claim result == any name: Name { has_gone_dark(state, name, rolling, now) }

  watch = watch_on(state, rolling) else return false
  state.kiosks.all().any(row => row.read(kiosk => is_dark(kiosk, watch, now)))
}

pub fn is_on_hold(state: State, rolling: ReleaseId, now: Moment) -> Bool {
  state.is_paused or has_dark_kiosk(state, rolling, now)
}

// Whether this kiosk's darkness may have been all that held back a wave that has passed. It needn't
// be dark now: if it was when the wave passed, and the clock has since been set back, nothing else
// would notice.
pub fn may_have_held_wave(state: State, kiosk: Kiosk) -> Bool {
  watch = watch_on(state, kiosk.content) else return false
  kiosk.stage is :running and kiosk.has_passed(watch.release)
}

pub spec fn is_held(state: State, id: ReleaseId, now: Moment) -> Bool {
  state.is_paused or any name: Name { has_gone_dark(state, name, id, now) }
}

// The kiosk is dark for this release.
pub spec fn has_gone_dark(state: State, name: Name, id: ReleaseId, now: Moment) -> Bool {
  kiosk = state.kiosks.row(name) else return false
  release = state.releases.row(id) else return false
  seconds = release.watch else return false
  release.status is :rolling(_)
    and kiosk.content == id
    and not kiosk.is_away
    and not (kiosk.last_call is some(heard) and (now - heard).micros() <= 1_000_000 * seconds)
}

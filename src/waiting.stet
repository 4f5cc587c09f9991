// Who the queue is waiting for, as STATUS counts them and WAITING lists them.
import ./holds { Watch }
import ./kiosks { Kiosk }
import ./names { Name, ReleaseId }
import ./neighbors
import ./state { State }

// Works out once what would otherwise be read again for each kiosk.
pub type WaitingList { rolling: ReleaseId?, stalled_rooms: Set<Name>, watch: Watch?, now: Moment }

pub fn WaitingList.new(state: State, now: Moment) -> WaitingList {
  rolling = state.rolling()
  WaitingList {
    rolling,
    stalled_rooms: neighbors.stalled_rooms(state, rolling),
    watch: holds.watch_on(state, rolling),
    now,
  }
}

pub fn WaitingList.has(self, state: State, kiosk: Kiosk) -> Bool {
  state.is_owed_report_by(kiosk, @rolling) or @is_in_stalled_room(kiosk) or @is_dark(kiosk)
}

pub fn WaitingList.is_dark(self, kiosk: Kiosk) -> Bool { holds.is_dark(kiosk, @watch, @now) }

// A kiosk that's held back is shown with its neighbors in service, since they're the cause.
fn WaitingList.is_in_stalled_room(self, kiosk: Kiosk) -> Bool {
  not kiosk.is_away and @stalled_rooms.has(kiosk.profile.room)
}

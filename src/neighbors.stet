// Keeps the release that's rolling out from a kiosk that may be its room's last working screen.
import ./kiosks { Kiosk }
import ./names { Name, ReleaseId }
import ./state { State }

// Whether the kiosk has neighbors in service, and none of them is steady.
pub fn lacks_cover(state: State, name: Name, kiosk: Kiosk) -> Bool {
  var has_neighbors = false
  for row in state.kiosks.all() {
    other = row.value()
    if other.profile.room != kiosk.profile.room or other.is_away or row.key() == name { continue }
    if is_steady(state, other) { return false }
    has_neighbors = true
  }

  has_neighbors
}

// The rooms where a kiosk in service has yet to be sent the release, and no neighbor in service is
// steady. Asking `lacks_cover` of each kiosk would read the fleet once for each.
pub fn stalled_rooms(state: State, rolling: ReleaseId?) -> Set<Name> {
  var stalled = Set<Name>(), steady = Map<Name, Int>()
  id = rolling else return stalled
  for row in state.kiosks.all() {
    kiosk = row.value()
    if not kiosk.is_away and is_steady(state, kiosk) { steady.increment(kiosk.profile.room) }
  }

  for row in state.kiosks.all() {
    kiosk = row.value()
    if not kiosk.holds_up(id) or kiosk.content == id { continue }
    itself = if is_steady(state, kiosk) { 1 } else { 0 }
    if (steady.get(kiosk.profile.room) else 0) == itself { stalled.add(kiosk.profile.room) }
  }

  stalled
}

fn is_steady(state: State, kiosk: Kiosk) -> Bool {
  is_unproven = kiosk.content is some(id) and not kiosk.has_passed(id) and state.is_rolling(id)
  not is_unproven and not state.must_revert(kiosk)
}

// Keeps the release that's rolling out from a kiosk that may be its room's last working screen.
import ./kiosks { Kiosk }
import ./names { Name, ReleaseId }
import ./orders
import ./state { State }

// Whether the kiosk has neighbors in service, and none of them is steady.
pub fn lacks_cover(state: State, name: Name, kiosk: Kiosk) -> Bool {
  claim result == is_last_screen(state, name, kiosk.profile.room)

  var has_neighbors = false
  for row in state.kiosks.all() {
    invariant has_neighbors == any other: Name {
      not _rest.rows_left().has(other) and is_neighbor(state, name, kiosk.profile.room, other)
    }

    invariant every other: Name {
      if not _rest.rows_left().has(other) and is_neighbor(state, name, kiosk.profile.room, other) {
        not is_working(state, other)
      }
    }

    neighbor = row.value()
    is_near = neighbor.profile.room == kiosk.profile.room and row.key() != name
    if not is_near or neighbor.is_away { continue }
    if is_steady(state, neighbor) { return false }
    has_neighbors = true
  }

  has_neighbors
}

// The rooms where a kiosk in service has yet to be sent the release, and no neighbor in service is
// steady. Asking `lacks_cover` of each kiosk would read the fleet once for each.
pub fn stalled_rooms(state: State, rolling: ReleaseId?) -> Set<Name> {
  var stalled = Set<Name>(), steady = Map<Name, Int>()
  id = rolling else return stalled
  for row in state.kiosks.all() {
    kiosk = row.value()
    if not kiosk.is_away and is_steady(state, kiosk) { steady.increment(kiosk.profile.room) }
  }

  for row in state.kiosks.all() {
    kiosk = row.value()
    if not kiosk.holds_up(id) or kiosk.content == id { continue }
    itself = if is_steady(state, kiosk) { 1 } else { 0 }
    if (steady.get(kiosk.profile.room) else 0) == itself { stalled.add(kiosk.profile.room) }
  }

  stalled
}

fn is_steady(state: State, kiosk: Kiosk) -> Bool {
  claim result == shows_safe_content(state, kiosk)

  is_unproven = kiosk.content is some(id) and not kiosk.has_passed(id) and state.is_rolling(id)
  not is_unproven and not state.must_revert(kiosk)
}

// Other kiosks in the room are in service, but none of them can be relied on.
pub spec fn is_last_screen(state: State, name: Name, room: Name) -> Bool {
  (any other: Name { is_neighbor(state, name, room, other) }) and every other: Name {
    if is_neighbor(state, name, room, other) { not is_working(state, other) }
  }
}

// It only counts if it's in service.
spec fn is_neighbor(state: State, name: Name, room: Name, other: Name) -> Bool {
  kiosk = state.kiosks.row(other) else return false
  other != name and kiosk.profile.room == room and not kiosk.is_away
}

spec fn is_working(state: State, name: Name) -> Bool {
  state.kiosks.row(name) is some(kiosk) and shows_safe_content(state, kiosk)
}

spec fn shows_safe_content(state: State, kiosk: Kiosk) -> Bool {
  not orders.is_due_revert(state, kiosk)
    and not (kiosk.content is some(id) and orders.is_rolling(state, id) and not kiosk.good.has(id))
}

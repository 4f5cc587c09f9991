// The State's rules about who is saved as being in a wave. They share no code with the planning of
// waves, so that one mistake can't be in both.
import ./kiosks { Kiosk }
import ./names { Name, ReleaseId }
import ./releases { Status }
import ./safety
import ./state { State }

// Most changes are kiosks' calls, which don't need the fleet to be read.
pub fn keeps_first_wave_safe(before: State, after: State) -> Bool {
  opens_none = after.releases.all_changes(
    before.releases,
    (_, _, new_row) => new_row?.status is not some(:rolling(1)),
  )
  moves_none = after.kiosks.all_changes(
    before.kiosks,
    (_, old_row, new_row) => has_same_place(old_row, new_row),
  )
  if opens_none and moves_none { return true }

  id = after.rolling() else return true
  after.release(id).status is not :rolling(1) or (is_sparing(after, id) and is_covering(after, id))
}

fn has_same_place(old_row: Kiosk?, new_row: Kiosk?) -> Bool {
  old_row is some(earlier)
    and new_row is some(kiosk)
    and kiosk.profile == earlier.profile
    and kiosk.is_away == earlier.is_away
    and kiosk.member_of == earlier.member_of
}

fn is_sparing(state: State, id: ReleaseId) -> Bool {
  // If a member shares its room, a kiosk there is in service and out of the wave.
  claim if result {
    every (name, member) in state.kiosks.entries() {
      every (other, neighbor) in state.kiosks.entries() {
        if member.member_of == id
            and other != name
            and neighbor.profile.room == member.profile.room {
          any (_, spare) in state.kiosks.entries() {
            spare.profile.room == member.profile.room
              and spare.member_of != id
              and not spare.is_away
          }
        }
      }
    }
  }

  fleet = state.kiosks.all().to_list()
  members = fleet.filter(((_, kiosk)) => kiosk.member_of == id)
  spares = fleet.filter(((_, kiosk)) => kiosk.member_of != id and not kiosk.is_away)
  risked = Set.of(members.map(((_, kiosk)) => kiosk.profile.room))
  spared = Set.of(spares.map(((_, kiosk)) => kiosk.profile.room))

  // A room has only one kiosk if every kiosk there is its last.
  last_in = Map.of(fleet, ((name, kiosk)) => (kiosk.profile.room, name))
  fleet.all(((name, kiosk)) => {
    room = kiosk.profile.room
    not risked.has(room) or spared.has(room) or last_in.get(room) == name
  })
}

fn is_covering(state: State, id: ReleaseId) -> Bool {
  audience = state.release(id).audience
  safety.covers_audience(state, audience, kiosk => kiosk.member_of == id and not kiosk.is_away)
}

// A wave that's already open may lose its spares, so this only looks at one that's opening.
pub fn opens_no_whole_room(before: State, after: State) -> Bool {
  after.releases.all_changes(before.releases, (id, old_row, new_row) => {
    new_row?.status is not some(:rolling(_))
      or new_row?.status == old_row?.status
      or leaves_spares(after, id)
  })
}

fn leaves_spares(state: State, id: ReleaseId) -> Bool {
  // If two kiosks in service share a room, one there is in service and isn't on trial or due for
  // it.
  claim if result {
    every (name, kiosk) in state.kiosks.entries() {
      every (other, neighbor) in state.kiosks.entries() {
        if other != name
            and neighbor.profile.room == kiosk.profile.room
            and not kiosk.is_away
            and not neighbor.is_away {
          any (_, spare) in state.kiosks.entries() {
            spare.profile.room == kiosk.profile.room
              and not spare.is_away
              and (spare.member_of != id or spare.good.has(id))
          }
        }
      }
    }
  }

  fleet = state.kiosks.all().to_list()
  serving = fleet.filter(((_, kiosk)) => not kiosk.is_away)
  spares = fleet.filter(((_, kiosk)) => {
    not kiosk.is_away and (kiosk.member_of != id or kiosk.good.has(id))
  })

  spared = Set.of(spares.map(((_, kiosk)) => kiosk.profile.room))
  prove every room in spared {
    any (_, spare) in state.kiosks.entries() {
      spare.profile.room == room
        and not spare.is_away
        and (spare.member_of != id or spare.good.has(id))
    }
  }

  // A room has only one kiosk in service if every one there is its last.
  last_in = Map.of(serving, ((name, kiosk)) => (kiosk.profile.room, name))
  fleet.all(((name, kiosk)) => {
    room = kiosk.profile.room
    kiosk.is_away or spared.has(room) or last_in.get(room) == name
  })
}

// A member that left, or changed its room, could be taken for a spare while it runs the release.
pub fn keeps_members(before: State, after: State) -> Bool {
  after.kiosks.all_changes(before.kiosks, (_, old_row, new_row) => {
    member = old_row else return true
    id = member.member_of else return true
    (new_row is some(kiosk) and kiosk.member_of == id and kiosk.profile == member.profile)
      or status(after, id) is not some(:rolling(_))
  })
}

// Only a first wave gains kiosks after it has opened.
pub fn admits_members(before: State, after: State) -> Bool {
  after.kiosks.all_changes(before.kiosks, (_, old_row, new_row) => {
    kiosk = new_row else return true
    id = kiosk.member_of else return true
    if old_row?.member_of == id { return true }
    some(:rolling(wave)) = status(after, id) else return false
    (wave == 1 or status(before, id) != status(after, id))
      and not kiosk.is_away
      and after.releases.read(id, release => release.audience.includes(kiosk.profile)) == true
  })
}

// This runs for every kiosk of a wave, so it avoids copying the release's audience.
fn status(state: State, id: ReleaseId) -> Status? {
  state.releases.read(id, release => release.status)
}

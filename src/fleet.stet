// The staff's changes to the fleet.
import ./kiosks { Kiosk, Profile }
import ./names { Name, ReleaseId }
import ./protocol { FleetChange }
import ./rejection { Rejection }
import ./state { max_kiosks, State }
import ./tokens

// Returns the reply.
pub fn change(edit state: State, name: Name, change: FleetChange) -> Text {
  match change {
    :add(profile) => return "OK {add(edit state, name, profile)}"
    :describe(profile) => state.kiosks.put(name, Kiosk { ..outside_waves(state, name), profile })
    :retire => {
      _ = outside_waves(state, name)
      state.kiosks.remove(name)
      state.last_healthy.remove(name)
    }
    :away => state.kiosks.put(name, Kiosk { ..state.kiosk(name), is_away: true })
    // It may have been repaired, so it gets another try at the releases that failed on it.
    :back => state.kiosks.put(name, Kiosk {
      ..state.kiosk(name),
      is_away: false,
      failed_through: ReleaseId(0),
    })
  }

  "OK"
}

// Returns the kiosk's token.
fn add(edit state: State, name: Name, profile: Profile) -> Text {
  if state.kiosks.has(name) { fail Rejection.exists }
  if state.kiosks.size() >= max_kiosks { fail Rejection.full }
  token = tokens.new_token()
  state.kiosks.insert(name, Kiosk { profile, token: tokens.hash(token) })
  token
}

pub fn replace_token(edit state: State, name: Name) -> Text {
  token = tokens.new_token()
  state.kiosks.put(name, Kiosk { ..state.kiosk(name), token: tokens.hash(token) })
  token
}

// A rollout relies on what its members have tried and where they stand, so they can't be changed.
fn outside_waves(state: State, name: Name) -> Kiosk {
  kiosk = state.kiosk(name)
  if state.rolling() is some(id) and kiosk.is_member_of(id) { fail Rejection.in_wave }
  kiosk
}

// The staff's commands that write. Each one edits a draft of the State, which is discarded if the
// command is rejected, so a command doesn't have to undo its earlier edits.
import ./kiosks { Kiosk, Profile }
import ./names { Name, ReleaseId }
import ./protocol { Command }
import ./rejection { Rejection }
import ./releases { Release }
import ./rollout
import ./state { max_kiosks, max_releases, State }
import ./tokens

// Returns the reply.
pub fn run(edit state: State, command: Command, now: Moment) -> Text {
  reply = match command {
    :add(name, profile) => "OK {add_kiosk(edit state, name, profile)}"
    :new_token(name) => "OK {replace_token(edit state, name)}"
    :queue(release) => "OK {queue(edit state, release, now)}"
    :withdraw(id) => {
      if not state.releases.has(id) { fail Rejection.missing }
      rollout.withdraw(edit state, id, failed_on: none)
      "OK"
    }
  }

  rollout.advance(edit state, now)
  reply
}

// Returns the kiosk's token.
fn add_kiosk(edit state: State, name: Name, profile: Profile) -> Text {
  if state.kiosks.has(name) { fail Rejection.exists }
  if state.kiosks.size() >= max_kiosks { fail Rejection.full }
  token = tokens.new_token()
  state.kiosks.insert(name, Kiosk { profile, token: tokens.hash(token) })
  token
}

fn replace_token(edit state: State, name: Name) -> Text {
  var kiosk = state.kiosk(name)
  token = tokens.new_token()
  kiosk.token = tokens.hash(token)
  state.kiosks.put(name, kiosk)
  token
}

fn queue(edit state: State, release: Release, now: Moment) -> ReleaseId {
  id = ReleaseId(state.releases.size() + 1)
  if state.releases.has_conflict(id, release) { fail Rejection.exists }
  if state.releases.size() >= max_releases { fail Rejection.full }

  // The wave is planned when the release's turn comes, but staff hear now if there wouldn't be one.
  _ = rollout.plan_first_wave(state, id, release.audience, now)
  state.releases.insert(id, release)
  id
}

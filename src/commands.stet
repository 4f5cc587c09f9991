// The staff's commands that write. Each one edits a draft of the State, which is discarded if the
// command is rejected, so a command doesn't have to undo its earlier edits.
import ./kiosks { Kiosk, Profile }
import ./names { Name }
import ./protocol { Command }
import ./rejection { Rejection }
import ./state { max_kiosks, State }
import ./tokens

// Returns the reply.
pub fn run(edit state: State, command: Command) -> Text {
  match command {
    :add(name, profile) => "OK {add_kiosk(edit state, name, profile)}"
    :new_token(name) => "OK {replace_token(edit state, name)}"
  }
}

// Returns the kiosk's token.
fn add_kiosk(edit state: State, name: Name, profile: Profile) -> Text {
  if state.kiosks.has(name) { fail Rejection.exists }
  if state.kiosks.size() >= max_kiosks { fail Rejection.full }
  token = tokens.new_token()
  state.kiosks.insert(name, Kiosk { profile, token: tokens.hash(token) })
  token
}

fn replace_token(edit state: State, name: Name) -> Text {
  var kiosk = state.kiosk(name)
  token = tokens.new_token()
  kiosk.token = tokens.hash(token)
  state.kiosks.put(name, kiosk)
  token
}

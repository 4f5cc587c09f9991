// The staff's commands that write. Each one edits a draft of the State, which is discarded if the
// command is rejected, so a command doesn't have to undo its earlier edits.
import ./kiosks { Kiosk, Profile }
import ./names { Name }
import ./protocol { Command }
import ./rejection { Rejection }
import ./state { max_kiosks, State }

// Returns the reply.
pub fn run(edit state: State, command: Command) -> Text {
  match command {
    :add(name, profile) => {
      add_kiosk(edit state, name, profile)
      "OK"
    }
  }
}

fn add_kiosk(edit state: State, name: Name, profile: Profile) {
  if state.kiosks.has(name) { fail Rejection.exists }
  if state.kiosks.size() >= max_kiosks { fail Rejection.full }
  state.kiosks.insert(name, Kiosk { profile })
}

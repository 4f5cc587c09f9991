// Why a request was rejected. The client gets "ERR" and the case's name. After some of them the
// connection is closed, since the client may be a stranger or speak another protocol.
pub table Rejection | closes_connection: Bool {
  unknown           | true   // There's no such command.
  denied            | true   // The token is wrong, or the command isn't for this caller.
  overloaded        | true   // There have been too many connections or wrong tokens.
  args              | false  // The command has the wrong number of arguments.
  bad               | false  // An argument is malformed or out of range.
  missing           | false  // There's no such kiosk or release.
  exists            | false  // That name is taken.
  full              | false  // There's no room for another kiosk or release.
  nobody            | false  // The release affects no kiosk.
  no_safe_wave      | false  // No first wave can cover everything and spare a kiosk in each room.
  gave_up           | false  // The search for a first wave took too long.
  in_wave           | false  // The kiosk is in a wave of the release that's rolling out.
  stale             | false  // The kiosk should be running something else, so it has to poll.
  unapplied         | false  // The kiosk hasn't confirmed that it applied this content.
}

pub fn Rejection.reply(self) -> Text { "ERR {@name}" }

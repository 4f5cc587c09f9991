import ./museum { digest, Museum }

// The replies to every kind of request, when each byte of the hash of a's token is `secret`. ADD
// and TOKEN are only sent to be refused, since they reply with a new random token.
fn transcript(secret: u8) -> List<Text> {
  var museum = Museum.of(["a m en hall", "b m en hall"])
  museum.state.edit_kiosk("a", kiosk => { kiosk.token = TokenHash { bytes: [secret; 32] } })
  var replies = List<Text>()
  commands: List<Text> = [
    "ADD a m en hall",
    "TOKEN c",
    "DESCRIBE a m en hall",
    "RELEASE spring /spring {digest} 60",
    "AWAY a",
    "BACK a",
    "RETIRE a",
    "WITHDRAW 1",
  ]
  for command in commands {
    replies.push(museum.staff(command))
    for query in ["STATUS", "KIOSKS", "WAITING", "RELEASES"] { replies.push(museum.staff(query)) }
    for kiosk in ["a", "b"] {
      for call in ["POLL", "APPLIED 1", "HEALTHY 1", "FAILED factory", "POLL", "APPLIED factory"] {
        replies.push(museum.call(kiosk, call))
      }
    }
  }

  replies
}

test "once a caller has signed in, no reply depends on a kiosk's token" {
  expect transcript(0) == transcript(255)
}

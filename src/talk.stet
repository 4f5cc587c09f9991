// Handles one connection. A read sees only what's on disk, and saving.stet makes the writes.
import error
import net
import server/auth_throttle
import server/config
import server/listener
import ./commands
import ./protocol
import ./queries
import ./rejection { Rejection }
import ./saving
import ./sessions { Session }
import ./state { database }

const max_line_size = 4_096

pub const options: listener.Options = listener.Options {
  idle_timeout: 5m,
  evict_when_full: :any_idle,  // Kiosks that stay connected mustn't keep out a recall.
  request_read_timeout: 30s,
  shutdown_timeout: 4s,
}

pub fn handle_connection(edit connection: listener.Connection, staff_tokens: config.Tokens) {
  // Nothing is run for staff until this connection has shown a valid staff token.
  claim before commands.run(_, _, _, _) { auth_throttle.verify_token_text returned :valid(_) }
  claim before queries.run(_, _, _) { auth_throttle.verify_token_text returned :valid(_) }

  var session: Session? = none
  loop {
    connection.mark_idle()  // A shutdown doesn't wait for a connection that is between requests.
    line = connection.read_line(max_line_size)
    reply = respond(edit session, staff_tokens, connection.socket, line) catch e {
      match e {
        Rejection(reason) if reason.closes_connection =>
          return connection.send("{reason.reply()}\n")
        Rejection(reason) => reason.reply()
        error.Error(failure) => {
          Log.line("can't save a change: {failure}")
          return connection.send("ERR down\n")
        }
      }
    }

    connection.send("{reply}\n")
  }
}

// This is the one place that decides who may send what.
fn respond(
  edit session: Session?,
  staff_tokens: config.Tokens,
  socket: net.Conn,
  line: [u8],
) -> Text {
  request = protocol.parse(line) catch reason {
    // A stranger can't hold a connection open by sending malformed commands.
    fail if session is none and reason is not :unknown { Rejection.denied } else { reason }
  }

  match (session, request) {
    (none, :sign_in(credentials)) => {
      session = sessions.sign_in(database.state(), staff_tokens, socket, credentials)
      "OK"
    }
    (some(:staff), :query(query)) => queries.run(database.state(), query, Clock.now())
    (some(:staff), :command(command)) => saving.save(:command(command))
    (some(:kiosk(pass)), :call(call)) => saving.save(:call(pass, call))
    else => fail Rejection.denied
  }
}

pub fn send_goodbye(socket: net.Conn, reason: listener.EndReason) {
  match reason {
    :full => _ = Net.write(socket, "ERR overloaded\n")
    :too_long => _ = Net.write(socket, "ERR too_long\n")
    :draining | :idle | :stopped(_) | :closed | :aborted => {}
  }
}

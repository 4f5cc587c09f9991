// Handles one connection, and makes every write. A write gets its reply only once it's safely on
// disk, apart from a revert that there's no room for, and a read sees only what's on disk.
import error
import net
import tasks
import server/auth_throttle
import server/config
import server/listener
import server/rules
import server/saved_state
import ./calls
import ./commands
import ./orders
import ./protocol { Call, Command }
import ./queries
import ./rejection { Rejection }
import ./rollout
import ./sessions { KioskPass, Session }
import ./state { database, State }
import ./trial
import ./turns

const max_line_size = 4_096

pub const options: listener.Options = listener.Options {
  idle_timeout: 5m,
  evict_when_full: :any_idle,  // Kiosks that stay connected mustn't keep out a recall.
  request_read_timeout: 30s,
  shutdown_timeout: 4s,
}

pub fn handle_connection(edit connection: listener.Connection, staff_tokens: config.Tokens) {
  // Nothing is run for staff until this connection has shown a valid staff token.
  claim before commands.run(_, _, _, _) { auth_throttle.verify_token_text returned :valid(_) }
  claim before queries.run(_, _, _) { auth_throttle.verify_token_text returned :valid(_) }

  var session: Session? = none
  loop {
    connection.mark_idle()  // A shutdown doesn't wait for a connection that is between requests.
    line = connection.read_line(max_line_size)
    reply = respond(edit session, staff_tokens, connection.socket, line) catch e {
      match e {
        Rejection(reason) if reason.closes_connection =>
          return connection.send("ERR {reason.name}\n")
        Rejection(reason) => "ERR {reason.name}"
        error.Error(failure) => {
          Log.line("can't save a change: {failure}")
          return connection.send("ERR down\n")
        }
      }
    }

    connection.send("{reply}\n")
  }
}

// This is the one place that decides who may send what.
fn respond(
  edit session: Session?,
  staff_tokens: config.Tokens,
  socket: net.Conn,
  line: [u8],
) -> Text {
  request = protocol.parse(line) catch reason {
    // A stranger can't hold a connection open by sending malformed commands.
    fail if session is none and reason is not :unknown { Rejection.denied } else { reason }
  }

  match (session, request) {
    (none, :sign_in(credentials)) => {
      session = sessions.sign_in(database.state(), staff_tokens, socket, credentials)
      "OK"
    }
    (some(:staff), :query(query)) => queries.run(database.state(), query, Clock.now())
    (some(:staff), :command(command)) => run_command(command)
    (some(:kiosk(pass)), :call(call)) => run_call(pass, call)
    else => fail Rejection.denied
  }
}

fn run_command(command: Command) -> Text {
  match command {
    :withdraw(_) => save_recall(may_advance => save_command(command, may_advance))
    :pause => save_command(command, false)
    // The store lets any removal use its reserve, so no wave may be saved along with one.
    :change_fleet(_, :retire) => {
      reply = save_command(command, false)
      resume_queue()
      reply
    }
    else => save_command(command, true)
  }
}

fn run_call(pass: KioskPass, call: Call) -> Text {
  match call {
    :poll => run_poll(pass)
    :report(:healthy, _) => save_call(pass, call, true)
    :report(:failed | :applied, _) => save_recall(may_advance => save_call(pass, call, may_advance))
  }
}

fn run_poll(pass: KioskPass) -> Text {
  save_poll(pass) catch error.Error(failure) {
    if failure.cause is not :full { fail failure }
    read_revert(database.state(), pass) else fail failure
  }
}

fn save_poll(pass: KioskPass) -> Text {
  if not is_due_revert(database.state(), pass) { return save_call(pass, :poll, true) }
  save_recall(may_advance => save_call(pass, :poll, may_advance))
}

fn is_due_revert(state: State, pass: KioskPass) -> Bool {
  state.must_revert(state.kiosk(pass.verify(state)))
}

// A standing revert can be given without being saved, since the kiosk will be told it again.
fn read_revert(state: State, pass: KioskPass) -> Text? {
  claim if succeeds { KioskPass.verify returned _ }

  order = try orders.standing_revert(state, state.kiosk(pass.verify(state)))
  calls.reply_to_poll(state, order)
}

// A recall may let the next release start, which can take memory and disk space for the whole
// fleet. If there isn't enough, the recall is saved by itself. It does no harm if it's saved twice.
fn save_recall(save: concurrent fn(Bool) -> Text fails Rejection | error.Error) -> Text {
  tasks.isolated(() => save(true)) catch e {
    match e {
      Rejection(reason) => fail reason
      error.Error(failure) => if failure.cause is not :full | :no_memory | :rejected {
        fail failure
      }
      tasks.StopReport(stop) => Log.line("can't start the next release: {stop}")
    }

    save(false)
  }
}

// Stopping or recalling bad content has to work even when the disk is full, here and in save_call.
// The store's reserve is for that alone, since one large wave could use it up.
fn save_command(command: Command, may_advance: Bool) -> Text {
  turns.in_turn(is_urgent: not may_advance, () => {
    database.change(rules.no_caller(), (state, tx) => {
      claim if saved_state.Tx.allow_when_full called { rollout.advance never called }

      if command is :withdraw(_) | :pause and not may_advance { tx.allow_when_full() }
      commands.run(edit state, command, tx.now, may_advance)
    })
  })
}

fn save_call(pass: KioskPass, call: Call, may_advance: Bool) -> Text {
  turns.in_turn(is_urgent: not may_advance, () => {
    database.change(rules.no_caller(), (state, tx) => {
      // The kiosk's token is checked again for each call.
      claim before calls.run(_, caller, _, _, _, _) {
        last KioskPass.verify returned verified and verified == caller
      }

      // A trial goes by the server's own clocks, as they are when the change gets its turn.
      claim before calls.run(_, _, _, _, clocks, _) {
        last trial.read_clocks returned reading and reading == clocks
      }

      claim if saved_state.Tx.allow_when_full called { rollout.advance never called }

      name = pass.verify(state)
      kiosk = state.kiosk(name)

      // Such a report is stale, but the kiosk isn't to blame if its POLL went unsaved. Saving its
      // row as it is gets it `ERR down` instead, for as long as the disk is full.
      if calls.confirms_uncollected_revert(state, kiosk, call) {
        state.kiosks.put(name, kiosk)
        return none
      }

      is_recall = call is :report(:failed, _) or state.must_revert(kiosk)
      if is_recall and not may_advance { tx.allow_when_full() }
      some(calls.run(edit state, name, call, tx.now, trial.read_clocks(), may_advance))
    })
  }) else fail Rejection.stale
}

// Starts a release that an earlier change left waiting. The server has to start even if this
// fails, so that bad content can still be recalled.
pub fn resume_queue() {
  tasks.isolated(() => {
    turns.in_turn(is_urgent: false, () => {
      database.change(rules.no_caller(), (state, tx) => rollout.advance(edit state, tx.now))
    })
  }) catch e {
    Log.line("can't start the next release: {e}")
  }
}

pub fn send_goodbye(socket: net.Conn, reason: listener.EndReason) {
  match reason {
    :full => _ = Net.write(socket, "ERR overloaded\n")
    :too_long => _ = Net.write(socket, "ERR too_long\n")
    :draining | :idle | :stopped(_) | :closed | :aborted => {}
  }
}

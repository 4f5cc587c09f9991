// Makes every write. A write gets its reply only once it's safely on disk, apart from a revert that
// there's no room for.
//
// A recall is a request that stops bad content or takes it off a kiosk. It has to work even when
// room is short, so it may draw on the reserve that the store keeps for a full disk.
import error
import tasks
import server/rules
import server/saved_state
import ./calls
import ./commands
import ./kiosks { Kiosk }
import ./names { Name }
import ./orders
import ./protocol { Call, Command }
import ./rejection { Rejection }
import ./rollout
import ./sessions { KioskPass }
import ./state { database, State }
import ./trial
import ./turns

pub type Write = command(Command) | call(KioskPass, Call)

// Whether a kiosk is due a revert is judged when its change gets its turn.
type Reserve = closed | open | open_if_due_revert

// The ways to save one change. An urgent one goes first, apart from the others (turns.stet). None
// that may reach the reserve moves the queue, since one large wave could use it up. That includes
// a removal, which the store lets use the reserve without asking.
table Mode | moves_queue: Bool | is_urgent: Bool | reserve: Reserve {
  ordinary | true              | false           | :closed
  recall   | false             | true            | :open
  revert   | false             | true            | :open_if_due_revert
  removal  | false             | true            | :closed
}

// Returns the reply. This is the one place that decides how each request is saved.
pub fn save(write: Write) -> Text {
  match write {
    :command(:pause) => save_as(write, :recall)
    :command(:withdraw(_)) | :call(_, :report(:failed, _)) => save_or_retry_as(write, :recall)
    :call(_, :report(:applied, _)) => save_or_retry_as(write, :revert)
    :call(pass, :poll) => give_revert_even_if_unsaved(pass, () => {
      if is_due_revert(database.state(), pass) {
        save_or_retry_as(write, :revert)
      } else {
        save_as(write, :ordinary)
      }
    })
    :command(:change_fleet(_, :retire)) => {
      reply = save_as(write, :removal)
      resume_queue()
      reply
    }
    :command(_) | :call(_, :report(:healthy, _)) => save_as(write, :ordinary)
  }
}

// Starts a release that an earlier change left waiting. The server has to start even if this
// fails, so that bad content can still be recalled.
pub fn resume_queue() {
  tasks.isolated(() => {
    turns.in_turn(is_urgent: false, () => {
      database.change(rules.no_caller(), (state, tx) => rollout.advance(edit state, tx.now))
    })
  }) catch e {
    Log.line("can't start the next release: {e}")
  }
}

// Tries an ordinary save first, since a recall may let the next release start. That can take memory
// and disk space for the whole fleet, and if there isn't enough, the write is tried again in the
// given mode. It does no harm if it's saved twice.
fn save_or_retry_as(write: Write, mode: Mode) -> Text {
  tasks.isolated(() => save_as(write, :ordinary)) catch e {
    match e {
      Rejection(reason) => fail reason
      error.Error(failure) => if failure.cause is not :full | :no_memory | :rejected {
        fail failure
      }
      tasks.StopReport(stop) => Log.line("can't start the next release: {stop}")
    }

    save_as(write, mode)
  }
}

fn save_as(write: Write, mode: Mode) -> Text {
  turns.in_turn(mode.is_urgent, () => match write {
    :command(command) => save_command(command, mode)
    :call(pass, call) => save_call(pass, call, mode)
  })
}

fn save_command(command: Command, mode: Mode) -> Text {
  database.change(rules.no_caller(), (state, tx) => {
    claim if saved_state.Tx.allow_when_full called { rollout.advance never called }

    if mode.reserve is :open { tx.allow_when_full() }
    commands.run(edit state, command, tx.now, mode.moves_queue)
  })
}

fn save_call(pass: KioskPass, call: Call, mode: Mode) -> Text {
  database.change(rules.no_caller(), (state, tx) => {
    // The kiosk's token is checked again for each call.
    claim before calls.run(_, caller, _, _, _, _) {
      last KioskPass.verify returned verified and verified == caller
    }

    // A trial goes by the server's own clocks, as they are when the change gets its turn.
    claim before calls.run(_, _, _, _, reading, _) {
      last trial.read_clocks returned latest and latest == reading
    }

    claim if saved_state.Tx.allow_when_full called { rollout.advance never called }

    name = pass.verify(state)
    kiosk = state.kiosk(name)
    if confirms_uncollected_revert(state, kiosk, call) {
      return refuse_once_there_is_room(edit state, name)
    }

    match mode.reserve {
      :closed => {}
      :open => tx.allow_when_full()
      :open_if_due_revert => if state.must_revert(kiosk) { tx.allow_when_full() }
    }

    calls.run(edit state, name, call, tx.now, trial.read_clocks(), mode.moves_queue)
  })
}

fn is_due_revert(state: State, pass: KioskPass) -> Bool {
  state.must_revert(state.kiosk(pass.verify(state)))
}

// ## Reverts that aren't saved

// Returns the reply to a POLL. If the disk has no room for it, that's any standing revert.
fn give_revert_even_if_unsaved(
  pass: KioskPass,
  save_poll: fn() -> Text fails Rejection | error.Error,
) -> Text {
  save_poll() catch error.Error(failure) {
    if failure.cause is not :full { fail failure }
    read_revert(database.state(), pass) else fail failure
  }
}

// A standing revert can be given without being saved, since the kiosk will be told it again.
fn read_revert(state: State, pass: KioskPass) -> Text? {
  claim if succeeds { KioskPass.verify returned _ }

  order = try orders.standing_revert(state, state.kiosk(pass.verify(state)))
  calls.reply_to_poll(state, order)
}

// Whether the call confirms a revert that the kiosk isn't on record as having collected.
fn confirms_uncollected_revert(state: State, kiosk: Kiosk, call: Call) -> Bool {
  call is :report(:applied, content)
    and not (kiosk.stage is :reverting and kiosk.content == content)
    and orders.standing_revert(state, kiosk) is some(order)
    and order.content == content
}

// Such a confirmation is stale, but the kiosk isn't to blame if its POLL went unsaved. Saving its
// row as it is gets it `ERR down` instead, for as long as the disk is full. The refusal is returned
// as a reply, since a change that fails never reaches the disk.
fn refuse_once_there_is_room(edit state: State, name: Name) -> Text {
  state.kiosks.put(name, state.kiosk(name))
  Rejection.stale.reply()
}

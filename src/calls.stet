// What kiosks send. Like a staff command, each call edits a draft of the State.
import ./names { content_name, Name, ReleaseId }
import ./orders { Order }
import ./protocol { Call }
import ./rejection { Rejection }
import ./rollout
import ./state { State }

// Returns the reply.
pub fn run(edit state: State, name: Name, call: Call, now: Moment) -> Text {
  state.edit_kiosk(name, kiosk => { kiosk.last_call = now })
  match call {
    :poll => {
      order = collect(edit state, name)
      "OK {order.action.name} {describe(state, order.content)}"
    }
    :report(report, content) => {
      // A late report about earlier content mustn't be taken for news of the current one.
      if content != state.kiosk(name).content { fail Rejection.stale }
      match report {
        :applied => confirm(edit state, name)
        :healthy => count_healthy(edit state, name, now)
      }
    }
  }
}

// The kiosk counts as updated from here on, since it may apply the order and never be heard from.
fn collect(edit state: State, name: Name) -> Order {
  order = orders.next_order(state, state.kiosk(name))
  match order.action {
    :keep => {}
    :install => state.edit_kiosk(name, kiosk => {
      kiosk.content = order.content
      kiosk.stage = :installing
    })
  }

  order
}

fn describe(state: State, content: ReleaseId?) -> Text {
  id = content else return content_name(content)
  release = state.release(id)
  "{id} {release.location} {release.digest} {release.wait}"
}

// If the kiosk had to apply its content again, any trial starts over.
fn confirm(edit state: State, name: Name) -> Text {
  state.edit_kiosk(name, kiosk => { kiosk.stage = :running })
  "OK"
}

fn count_healthy(edit state: State, name: Name, now: Moment) -> Text {
  var kiosk = state.kiosk(name)
  if kiosk.stage is :installing { fail Rejection.unapplied }
  id = kiosk.content else return "OK passed"
  if kiosk.has_passed(id) { return "OK passed" }

  has_passed = kiosk.extend_trial(now, state.release(id).wait)
  if has_passed { kiosk.record_pass(id) }
  state.kiosks.put(name, kiosk)
  if not has_passed { return "OK trying" }
  if kiosk.is_member_of(id) { rollout.advance(edit state, now) }
  "OK passed"
}

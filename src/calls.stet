// What kiosks send. Like a staff command, each call edits a draft of the State.
import ./effects
import ./holds
import ./kiosks { Kiosk, Stage }
import ./names { content_name, Name, ReleaseId }
import ./orders { Order }
import ./protocol { Call }
import ./rejection { Rejection }
import ./rollout
import ./state { State }
import ./trial { Reading }

// What a call brought about, of the things that matter to the queue.
type Milestone = confirmed_revert | passed(ReleaseId) | ended_rollout

data Outcome { reply: Text, milestone: Milestone? = none }

// Returns the reply. Trials go by `reading`, and all else by `now`. Without `moves_queue`, it opens
// no wave.
pub fn run(
  edit state: State,
  name: Name,
  call: Call,
  now: Moment,
  reading: Reading,
  moves_queue: Bool = true,
) -> Text {
  // A kiosk only speaks for itself, and can't change what staff have said about it.
  claim if succeeds {
    every other: Name {
      other == name or effects.leaves_kiosk(old state, state, other)
    }
  }

  claim if succeeds {
    (old state).kiosks.row(name) is some(was)
      and state.kiosks.row(name) is some(kiosk)
      and kiosk.profile == was.profile
      and kiosk.token == was.token
      and kiosk.is_away == was.is_away
  }

  // It can't queue a release, and can only withdraw the one that it was given, by failing. One
  // broken kiosk can't take a live release from the others.
  claim if succeeds {
    every id: ReleaseId {
      effects.only_advances(old state, state, id)
        or (call == :report(:failed, id)
          and (old state).kiosks.row(name)?.content == id
          and (old state).releases.row(id)?.status is not some(:live))
    }
  }

  // A failure of a release that's rolling out is never refused, and it ends the rollout.
  claim if call is :report(:failed, some(id))
      and (old state).kiosks.row(name)?.content == id
      and (old state).releases.row(id)?.status is some(:rolling(_)) {
    succeeds and orders.is_withdrawn(state, id)
  }

  // It can't pause or resume the queue, or get past a hold.
  claim if succeeds { state.is_paused == (old state).is_paused }
  claim if succeeds { effects.sends_nothing_held(old state, state, name, now) }
  claim if succeeds {
    every id: ReleaseId { effects.obeys_hold(old state, state, id, now) }
  }

  claim if succeeds { effects.spares_last_screen(old state, state, name) }
  claim if succeeds { effects.moves_stage(old state, state, name, call) }
  claim if succeeds {
    every id: ReleaseId {
      effects.moves_trial(old state, state, name, call, reading, id)
    }
  }

  claim if succeeds {
    every id: ReleaseId { effects.keeps_good(old state, state, name, call, id) }
  }

  claim if succeeds {
    every id: ReleaseId { effects.keeps_wait(old state, state, id) }
  }

  // A release that it starts has the named kiosks in its first wave.
  claim if succeeds {
    every id: ReleaseId {
      every kiosk: Name { effects.starts_with_named(old state, state, id, kiosk) }
    }
  }

  outcome = record(edit state, name, call, now, reading)
  if moves_queue and may_free_queue(state, state.kiosk(name), outcome.milestone) {
    rollout.advance(edit state, now)
  }

  outcome.reply
}

// Whether the queue may have been waiting for the call that this kiosk just made. Moving the queue
// can read the whole fleet, so it isn't tried after every call.
fn may_free_queue(state: State, kiosk: Kiosk, milestone: Milestone?) -> Bool {
  match milestone {
    some(:confirmed_revert) => true
    some(:passed(id)) => kiosk.is_member_of(id)
    // If this kiosk is away, there may be no revert for the next release to wait for.
    some(:ended_rollout) => true
    none => holds.may_have_held_wave(state, kiosk)
  }
}

fn record(edit state: State, name: Name, call: Call, now: Moment, reading: Reading) -> Outcome {
  claim if succeeds { effects.sends_nothing_held(old state, state, name, now) }
  claim if succeeds { effects.spares_last_screen(old state, state, name) }
  claim if succeeds { effects.moves_stage(old state, state, name, call) }
  claim if succeeds {
    every id: ReleaseId {
      effects.moves_trial(old state, state, name, call, reading, id)
    }
  }

  claim if succeeds {
    every id: ReleaseId { effects.keeps_good(old state, state, name, call, id) }
  }

  state.edit_kiosk(name, kiosk => { kiosk.last_call = now })
  match call {
    :poll => {
      order = collect(edit state, name, now)
      Outcome { reply: reply_to_poll(state, order) }
    }
    :report(report, content) => {
      // A late report about earlier content mustn't be taken for news of the current one.
      if content != state.kiosk(name).content { fail Rejection.stale }
      match report {
        :applied => confirm(edit state, name)
        :healthy => count_healthy(edit state, name, reading)
        :failed => count_failure(edit state, name)
      }
    }
  }
}

// The kiosk counts as updated from here on, since it may apply the order and never be heard from.
fn collect(edit state: State, name: Name, now: Moment) -> Order {
  claim if succeeds { not orders.is_withdrawn(state, result.content) }
  claim if succeeds {
    state.kiosks.row(name) is some(kiosk) and kiosk.content == result.content
  }

  claim if (old state).kiosks.row(name) is some(kiosk) {
    succeeds and (if result.content is some(id) { orders.is_usable(old state, kiosk, id) })
  }

  // Collecting a revert leaves it due, so it's given again until the kiosk confirms it.
  claim if (old state).kiosks.row(name) is some(kiosk) and orders.is_due_revert(old state, kiosk) {
    succeeds
      and result.action is :revert
      and result.content == kiosk.good.last_where(id => orders.is_usable(old state, kiosk, id))
      and state.kiosks.row(name)?.stage is some(:reverting)
  }

  order = orders.next_order(state, name, state.kiosk(name), now)
  stage: Stage = match order.action {
    :keep => return order
    :install => :installing
    :revert => :reverting
  }

  state.edit_kiosk(name, kiosk => {
    kiosk.content = order.content
    kiosk.stage = stage
  })

  order
}

pub fn reply_to_poll(state: State, order: Order) -> Text {
  "OK {order.action.name} {describe(state, order.content)}"
}

fn describe(state: State, content: ReleaseId?) -> Text {
  id = content else return content_name(content)
  release = state.release(id)
  "{id} {release.location} {release.digest} {release.wait}"
}

// If the kiosk had to apply its content again, any trial starts over.
fn confirm(edit state: State, name: Name) -> Outcome {
  var kiosk = state.kiosk(name)
  if state.has_bad_content(kiosk) { fail Rejection.stale }
  was_reverting = kiosk.stage is :reverting
  kiosk.stage = :running
  state.kiosks.put(name, kiosk)
  Outcome { reply: "OK", milestone: if was_reverting { :confirmed_revert } else { none } }
}

fn count_healthy(edit state: State, name: Name, reading: Reading) -> Outcome {
  var kiosk = state.kiosk(name)
  if state.has_bad_content(kiosk) { fail Rejection.stale }
  if kiosk.stage is :installing | :reverting { fail Rejection.unapplied }
  id = kiosk.content else return Outcome { reply: "OK passed" }
  if kiosk.has_passed(id) { return Outcome { reply: "OK passed" } }

  has_passed = kiosk.extend_trial(state.last_healthy.get(name), reading, state.release(id).wait)
  state.last_healthy.put(name, reading)
  if has_passed { kiosk.record_pass(id, state.worth_remembering(kiosk)) }
  state.kiosks.put(name, kiosk)
  if not has_passed { return Outcome { reply: "OK trying" } }
  Outcome { reply: "OK passed", milestone: :passed(id) }
}

// A live release has passed everywhere else, so its failure only sends this kiosk back.
fn count_failure(edit state: State, name: Name) -> Outcome {
  // One failure is enough to withdraw a release that's rolling out.
  claim if (old state).kiosks.row(name) is some(kiosk)
      and kiosk.content is some(id)
      and (old state).releases.row(id)?.status is some(:rolling(_)) {
    succeeds and orders.is_withdrawn(state, id)
  }

  // The kiosk can't be sent back to what just failed on it, but keeps its other good releases.
  claim if (old state).kiosks.row(name) is some(was) {
    succeeds
      and state.kiosks.row(name) is some(kiosk)
      and kiosk.stage is :failed
      and kiosk.good == was.good.filter(id => id != was.content)
  }

  var kiosk = state.kiosk(name)
  ends_rollout = kiosk.content is some(id) and state.release(id).status is :rolling(_)
  kiosk.record_failure()
  if kiosk.content is some(id) {
    if state.release(id).status is :live {
      kiosk.failed_through = max(kiosk.failed_through, id)
    } else {
      rollout.withdraw(edit state, id, failed_on: name)
    }
  }

  state.kiosks.put(name, kiosk)
  Outcome { reply: "OK", milestone: if ends_rollout { :ended_rollout } else { none } }
}

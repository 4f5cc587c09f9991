// These tests break each rule on purpose, which the commands never do.
import ./museum { Museum, reading_at }
import ./names { Name }
import ./releases { Release, Status }
import ./trial { Streak }

const spring = ReleaseId(1)
const summer = ReleaseId(2)
const fall = ReleaseId(3)

// Returns whether the rules allow this edit, when `a` is spring's first wave, summer is queued and
// fall is withdrawn.
fn is_allowed(make_edit: fn(edit State)) -> Bool {
  var museum = Museum.of(["a touch en hall", "b touch en hall"])
  for name in ["spring", "summer", "fall"] { _ = museum.queue(name) }
  _ = museum.staff("WITHDRAW 3")
  museum.rule_broken_by(state => make_edit(edit state)) is none
}

fn give(edit state: State, name: Name, id: ReleaseId) {
  state.edit_kiosk(name, kiosk => { kiosk.content = id })
}

test "a kiosk can't be given a release ahead of its wave" {
  expect is_allowed(state => give(edit state, "a", spring))
  expect not is_allowed(state => give(edit state, "b", spring))
  expect not is_allowed(state => give(edit state, "a", summer))
}

test "a release can't spread before its wave has passed" {
  status: Status = each(:rolling(2), :live)
  expect not is_allowed(state => state.set_status(spring, status))
  expect not is_allowed(state => state.set_status(summer, status))
}

test "a later wave can't be skipped" {
  var museum = Museum.of(["a touch en hall", "b touch en hall"])
  _ = museum.queue("spring")
  museum.pass("a")
  var after = copy museum.state
  after.set_status(spring, :live)
  expect not waits_for_waves(museum.state, after)
  after.edit_kiosk("b", kiosk => kiosk.good.push(spring))
  expect waits_for_waves(museum.state, after)
}

test "a pass has to be earned" {
  expect not is_allowed(state => state.edit_kiosk("a", kiosk => kiosk.good.push(spring)))
}

test "a streak can't be made up, stretched, or carried over to other content" {
  var museum = Museum.of(["a touch en hall"])
  _ = museum.queue("spring")
  _ = museum.poll("a")
  (start, now) = (museum.now, museum.now + 15s)
  expect not allows_streak(museum.state, spring, Streak { began: now, latest: now })

  _ = museum.apply("a")
  expect allows_streak(museum.state, spring, Streak { began: now, latest: now })
  expect not allows_streak(museum.state, spring, Streak { began: start, latest: now })

  _ = museum.call("a", "HEALTHY 1")
  expect allows_streak(museum.state, spring, Streak { began: start, latest: now })
  expect not allows_streak(museum.state, spring, Streak { began: start, latest: now + 1s })
  expect not allows_streak(museum.state, summer, Streak { began: start, latest: start })
}

// Whether `a` may have this content and streak after a change at the streak's end.
fn allows_streak(before: State, id: ReleaseId, streak: Streak) -> Bool {
  var after = copy before
  give(edit after, "a", id)
  after.edit_kiosk("a", kiosk => { kiosk.stage = :trying(streak) })
  after.last_healthy.put("a", reading_at(streak.latest))
  extends_streaks(before, after)
}

test "a withdrawn release can't be given out, or brought back" {
  expect not is_allowed(state => {
    state.set_status(spring, :withdrawn(none))
    give(edit state, "a", spring)
  })

  expect not is_allowed(state => state.set_status(fall, :queued))
}

test "a release can't go on rolling after it fails" {
  expect not is_allowed(state => {
    give(edit state, "a", spring)
    state.edit_kiosk("a", kiosk => kiosk.record_failure())
  })
}

test "marking the first wave away doesn't let a release spread" {
  expect not is_allowed(state => {
    state.edit_kiosk("a", kiosk => { kiosk.is_away = true })
    state.set_status(spring, :rolling(2))
  })
}

test "a release can't dodge the check of its first wave by skipping a number" {
  expect not is_allowed(state => {
    state.edit_kiosk("a", kiosk => { kiosk.is_away = true })
    state.set_status(spring, :rolling(3))
  })
}

test "a release can't jump the queue, or start again" {
  expect not is_allowed(state => state.set_status(summer, :rolling(1)))
  expect not is_allowed(state => state.set_status(spring, :queued))

  var museum = Museum.of(["a touch en hall"])
  museum.roll_out("spring")
  expect museum.rule_broken_by(state => state.set_status(spring, :rolling(1)))
    == "each release rolls out once, in its turn"
}

test "a release's audience may shrink, but nothing else about it can change" {
  var museum = Museum.of(["a touch en hall"])
  _ = museum.queue("spring", "models=touch,wall languages=en rooms=hall")
  release = museum.state.release(spring)
  var edited = copy release
  way = each(0..=8)
  match way {
    0 => edited.audience.models = :only(Set.of<Name>(["touch"]))
    1 => edited.audience.models = :any_name
    2 => edited.audience.languages = :only(Set.of<Name>(["en", "fr"]))
    3 => edited.audience.rooms = :any_name
    4 => edited.location = "/other"
    5 => edited.digest = "f".repeat(64)
    6 => edited.watch = 60
    7 => edited.first = Set.of<Name>(["a"])
    else => edited.wait = 1
  }

  expect (museum.rule_broken_by(state => state.releases.put(spring, edited)) is none) == (way == 0)
}

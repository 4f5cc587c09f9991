// These tests break each rule in `State.rules` on purpose, which the commands never do.
import ./museum { Museum }

const spring = ReleaseId(1)
const summer = ReleaseId(2)

// Returns whether the rules allow this edit, when `a` is spring's first wave and summer is queued.
fn is_allowed(make_edit: fn(edit State)) -> Bool {
  var museum = Museum.of(["a touch en hall", "b touch en hall"])
  for name in ["spring", "summer"] { _ = museum.queue(name) }

  var after = copy museum.state, tx = saved_state.fake_tx("", museum.now)
  make_edit(edit after)
  saved_state.run_rules(museum.state, after, edit tx)
  tx.broken_rule is none
}

fn give(edit state: State, name: Name, id: ReleaseId) {
  state.edit_kiosk(name, kiosk => { kiosk.content = id })
}

test "a kiosk can't be given a release ahead of its wave" {
  expect is_allowed(state => give(edit state, "a", spring))
  expect not is_allowed(state => give(edit state, "b", spring))
  expect not is_allowed(state => give(edit state, "a", summer))
}

test "a release can't spread before its wave has passed" {
  status: Status = each(:rolling(2), :live)
  expect not is_allowed(state => state.set_status(spring, status))
  expect not is_allowed(state => state.set_status(summer, status))
  expect is_allowed(state => {
    state.edit_kiosk("a", kiosk => kiosk.good.push(spring))
    state.set_status(spring, status)
  })
}

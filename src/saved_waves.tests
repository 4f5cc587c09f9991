// These tests break each rule on purpose, which the commands never do.
import ./kiosks { Profile }
import ./museum { Museum }

const spring = ReleaseId(1)
const summer = ReleaseId(2)

const unsafe_wave = "a first wave covers everything and spares each shared room"
const whole_room = "no wave opens with all of a room's several kiosks in service"
const lost_member = "a kiosk keeps its place in a wave until the rollout ends"
const bad_member = "a kiosk only joins a wave that's for it, as that opens"

// `a` is spring's first wave, and summer is queued. Neither is for `e`.
fn gallery() -> Museum {
  var museum =
    Museum.of(["a m en hall", "b m en hall", "c m en loft", "d m en loft", "e m fr nook"])
  for name in ["spring", "summer"] { _ = museum.queue(name, "languages=en,de") }
  expect museum.waiting() == "a"
  museum
}

fn enlist(edit state: State, names: [Name], id: ReleaseId) {
  for name in names {
    state.edit_kiosk(name, kiosk => { kiosk.member_of = id })
  }
}

fn open_summer(edit state: State, names: [Name]) {
  state.set_status(spring, :withdrawn(none))
  state.set_status(summer, :rolling(1))
  enlist(edit state, names, summer)
}

test "a first wave can't open with a whole room, or with nobody" {
  museum = gallery()
  expect museum.rule_broken_by(state => open_summer(edit state, ["a", "c"])) is none
  expect museum.rule_broken_by(state => open_summer(edit state, ["c", "d"])) == unsafe_wave
  expect museum.rule_broken_by(state => open_summer(edit state, [])) == unsafe_wave
}

test "a room's spare can't join the first wave or go away" {
  museum = gallery()
  expect museum.rule_broken_by(state => enlist(edit state, ["c"], spring)) is none
  expect museum.rule_broken_by(state => enlist(edit state, ["b"], spring)) == unsafe_wave
  expect museum.rule_broken_by(state => {
    state.edit_kiosk("b", kiosk => { kiosk.is_away = true })
  }) == unsafe_wave
}

test "a spare can only leave if its room is then no longer shared" {
  var museum = gallery()
  expect museum.rule_broken_by(state => { state.kiosks.remove("b") }) is none
  for line in ["ADD f m en hall", "AWAY f"] { _ = museum.staff(line) }
  expect museum.rule_broken_by(state => { state.kiosks.remove("b") }) == unsafe_wave
  expect museum.rule_broken_by(state => {
    state.edit_kiosk("b", kiosk => { kiosk.profile.room = "loft" })
  }) == unsafe_wave
}

test "an open first wave can't miss a new model or language" {
  profile = each(
    Profile { model: "wall", language: "en", room: "cave" },
    Profile { model: "m", language: "de", room: "cave" },
  )
  museum = gallery()
  kiosk = Kiosk { ..museum.state.kiosk("b"), profile }
  expect museum.rule_broken_by(state => state.kiosks.put("f", kiosk)) == unsafe_wave
}

test "a later wave can't open with all of a room's several kiosks in service" {
  var museum = gallery()
  for _ in 0..2 { _ = museum.pass_wave() }
  for name in ["f", "g", "h"] { _ = museum.staff("ADD {name} m en cave") }
  _ = museum.staff("AWAY h")
  expect museum.waiting() == "d"
  expect museum.rule_broken_by(state => open_fourth(edit state, ["f"])) is none
  expect museum.rule_broken_by(state => open_fourth(edit state, ["f", "g"])) == whole_room

  _ = museum.staff("AWAY g")
  expect museum.rule_broken_by(state => open_fourth(edit state, ["f"])) is none
}

// Ends spring's third wave, which is `d`, and opens another.
fn open_fourth(edit state: State, names: [Name]) {
  state.edit_kiosk("d", kiosk => { kiosk.is_away = true })
  state.set_status(spring, :rolling(4))
  enlist(edit state, names, spring)
}

test "a member can't leave its wave or its room" {
  var museum = gallery()
  museum.pass("a")
  expect museum.rule_broken_by(state => { state.kiosks.remove("a") }) == lost_member
  expect museum.rule_broken_by(state => {
    state.edit_kiosk("a", kiosk => { kiosk.member_of = none })
  }) == lost_member

  expect museum.rule_broken_by(state => {
    state.edit_kiosk("a", kiosk => { kiosk.profile.room = "loft" })
  }) == lost_member
}

test "a kiosk can't join a release that isn't for it or hasn't started, or an open later wave" {
  var museum = gallery()
  expect museum.rule_broken_by(state => enlist(edit state, ["e"], spring)) == bad_member
  expect museum.rule_broken_by(state => enlist(edit state, ["c"], summer)) == bad_member
  museum.pass("a")
  expect museum.waiting() == "b c"
  expect museum.rule_broken_by(state => enlist(edit state, ["d"], spring)) == bad_member
}

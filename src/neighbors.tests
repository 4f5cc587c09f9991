import ./museum { Museum }

// `east` is the first wave of release 1.
fn atrium() -> Museum {
  var museum = Museum.of(["east touch en atrium", "west touch en atrium"])
  expect museum.queue("spring") == "OK 1"
  museum
}

// `east` and `west` are the second wave of release 1, and their room's spare has gone away.
fn atrium_without_sign() -> Museum {
  var museum = Museum.galleries(["sign wall en atrium"])
  _ = museum.queue("spring", "models=touch")
  expect museum.pass_wave() == "door"
  expect museum.waiting() == "east west"
  expect museum.staff("AWAY sign") == "OK"
  museum
}

test "a kiosk waits for the release until its failed neighbor has confirmed the revert" {
  var museum = atrium()
  expect museum.call("west", "FAILED factory") == "OK"
  expect museum.call("east", "POLL") == "OK keep factory"
  expect museum.waiting() == "east west"
  expect museum.staff("STATUS") == "OK rolling wave=1 release=1 passed=0 waiting=2"
  expect museum.call("west", "POLL") == "OK revert factory"
  expect museum.call("east", "POLL") == "OK keep factory"
  expect museum.call("west", "APPLIED factory") == "OK"
  expect museum.waiting() == "east"
  expect museum.poll("east") == "install 1"
}

test "a kiosk waits for the release while its only neighbor in service is on trial" {
  var museum = atrium_without_sign()
  expect museum.poll("east") == "install 1"
  expect museum.call("west", "POLL") == "OK keep factory"
  expect museum.waiting() == "east west"
  _ = museum.apply("east")
  expect museum.report_healthy("east", "1", times: 4) == "OK trying"
  expect museum.poll("west") == "keep factory"
  expect museum.report_healthy("east", "1", times: 1) == "OK passed"
  expect museum.poll("west") == "install 1"
  expect museum.staff("STATUS") == "OK rolling wave=2 release=1 passed=2 waiting=1"
}

test "a saved wave that has a whole room in it goes on, a kiosk at a time" {
  var museum = Museum.galleries()
  _ = museum.queue("spring")
  museum.pass("door")
  museum.state.edit_kiosk("west", kiosk => { kiosk.member_of = ReleaseId(1) })
  expect museum.poll("west") == "install 1"
  expect museum.poll("east") == "keep factory"
  for name in ["west", "east"] { museum.pass(name) }
  expect museum.staff("STATUS") == "OK idle"
}

test "a kiosk that waited doesn't count as updated" {
  var museum = atrium()
  _ = museum.call("west", "FAILED factory")
  expect museum.call("east", "POLL") == "OK keep factory"
  expect museum.call("east", "APPLIED 1") == "ERR stale"
  expect museum.staff("WITHDRAW 1") == "OK"
  expect museum.call("east", "POLL") == "OK keep factory"
  expect museum.staff("STATUS") == "OK reverting waiting=1"
}

test "an order that has been sent isn't taken back" {
  var museum = atrium()
  expect museum.poll("east") == "install 1"
  _ = museum.call("west", "FAILED factory")
  expect museum.poll("east") == "install 1"
  expect museum.waiting() == "east"
}

test "a kiosk stops waiting once its dead neighbor is retired" {
  var museum = atrium()
  _ = museum.call("west", "FAILED factory")
  expect museum.staff("AWAY west") == "ERR no_safe_wave"
  expect museum.poll("east") == "keep factory"
  expect museum.staff("RETIRE west") == "OK"
  expect museum.poll("east") == "install 1"
}

test "a kiosk stops waiting when its room gains a steady kiosk, or has no other in service" {
  var museum = atrium_without_sign()
  _ = museum.poll("east")
  expect museum.staff(each("BACK sign", "ADD new wall en atrium", "AWAY east")).starts_with("OK")
  expect museum.poll("west") == "install 1"
}

test "a kiosk that's away waits too, but its neighbors aren't listed for it" {
  var museum = atrium()
  for line in ["ADD yard touch en garden", "AWAY east"] { _ = museum.staff(line) }
  _ = museum.call("west", "FAILED factory")
  expect museum.poll("east") == "keep factory"
  expect museum.waiting() == "yard"
}

test "the neighbors of a kiosk that waits are listed in order, across pages" {
  names = List.filled_by(120, i => "k{i.zero_pad(3)}")
  var museum = Museum {}
  for name in names + ["spare"] { _ = museum.staff("ADD {name} touch en atrium") }
  _ = museum.queue("spring")
  for name in names[1..] { _ = museum.call(name, "FAILED factory") }
  expect museum.waiting() == "k000"

  _ = museum.staff("AWAY spare")
  expect museum.names("WAITING") + museum.names("WAITING k099") == names
  expect museum.staff("STATUS") == "OK rolling wave=1 release=1 passed=0 waiting=120"
}

test "a recalled neighbor isn't steady" {
  var museum = Museum.of(["east touch en atrium", "west touch fr atrium"])
  museum.roll_out("french", "languages=fr")
  _ = museum.queue("english", "languages=en")
  _ = museum.staff("WITHDRAW 1")
  expect museum.poll("east") == "keep factory"
  expect museum.apply("west") == "factory"
  expect museum.poll("east") == "install 2"
}

test "a kiosk that waits still gets its revert" {
  var museum = atrium()
  for name in ["east", "west"] { _ = museum.call(name, "FAILED factory") }
  expect museum.waiting() == "east west"
  expect museum.poll("east") == "revert factory"
  _ = museum.apply("east")
  expect museum.poll("east") == "keep factory"
}

test "a kiosk that waits still gets a live release" {
  var museum = Museum.of(["west touch en atrium"])
  museum.roll_out("winter")
  _ = museum.staff("ADD east touch en atrium")
  museum.now += 1h
  _ = museum.queue("spring")
  expect museum.waiting() == "east"
  _ = museum.call("west", "FAILED 1")
  for _ in 0..2 { expect museum.poll("east") == "install 1" }
  expect museum.apply("west") == "factory"
  expect museum.poll("east") == "install 2"
}

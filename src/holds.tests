import ./museum { Museum }

// ## Pauses

test "a release that's queued during a pause starts at RESUME" {
  var museum = Museum.galleries()
  for _ in 0..2 { expect museum.staff("PAUSE") == "OK" }
  expect museum.staff("STATUS") == "OK idle paused"
  expect museum.queue("spring") == "OK 1"
  expect museum.staff("STATUS") == "OK queued release=1 paused"
  expect museum.staff("WAITING") == "OK 0"
  expect museum.call("door", "POLL") == "OK keep factory"
  for _ in 0..2 {
    expect museum.staff("RESUME") == "OK"
    expect museum.staff("STATUS") == "OK rolling wave=1 release=1 passed=0 waiting=1"
  }
}

test "a trial goes on during a pause, but the next wave and its orders wait" {
  var museum = Museum.galleries()
  _ = museum.queue("spring")
  expect museum.poll("door") == "install 1"
  _ = museum.staff("PAUSE")
  museum.pass("door")
  expect museum.staff("STATUS") == "OK rolling wave=1 release=1 passed=1 waiting=0 paused"
  _ = museum.staff("RESUME")
  expect museum.staff("STATUS") == "OK rolling wave=2 release=1 passed=1 waiting=1"
  _ = museum.staff("PAUSE")
  expect museum.call("east", "POLL") == "OK keep factory"
  _ = museum.staff("RESUME")
  expect museum.poll("east") == "install 1"
}

test "a release that has passed everywhere isn't live until RESUME, which also starts the next" {
  var museum = Museum.galleries()
  for name in ["spring", "summer"] { _ = museum.queue(name, "rooms=lobby") }
  _ = museum.poll("door")
  _ = museum.staff("PAUSE")
  museum.pass("door")
  expect museum.staff("STATUS") == "OK rolling wave=1 release=1 passed=1 waiting=0 paused"
  _ = museum.staff("RESUME")
  expect museum.staff("RELEASES").contains("40 live")
  expect museum.staff("STATUS") == "OK rolling wave=1 release=2 passed=0 waiting=1"
}

test "live releases, failures, withdrawals and reverts go on during a pause, and don't end it" {
  var museum = Museum.galleries()
  _ = museum.queue("first")
  for name in ["door", "east", "west"] { museum.pass(name) }
  expect museum.queue("second", "rooms=lobby") == "OK 2"
  expect museum.queue("third") == "OK 3"
  expect museum.poll("door") == "install 2"
  _ = museum.staff("PAUSE")
  _ = museum.staff("ADD till touch en shop")
  expect museum.poll("till") == "install 1"
  is_failure = each(true, false)
  reply = if is_failure { museum.call("door", "FAILED 2") } else { museum.staff("WITHDRAW 2") }
  expect reply == "OK"
  expect museum.poll("door") == "revert 1"
  expect museum.staff("STATUS") == "OK reverting waiting=1 paused"
  expect museum.call("door", "APPLIED 1") == "OK"
  expect museum.staff("STATUS") == "OK queued release=3 paused"
}

test "a kiosk whose order is held still gets its revert, and then a live release" {
  var museum = Museum.galleries()
  museum.roll_out("first")
  _ = museum.staff("ADD till touch en shop")
  _ = museum.queue("second", "rooms=shop")
  _ = museum.staff("PAUSE")
  _ = museum.call("till", "FAILED factory")
  expect museum.poll("till") == "revert factory"
  _ = museum.apply("till")
  expect museum.poll("till") == "install 1"
  _ = museum.staff("RESUME")
  expect museum.poll("till") == "install 2"
}

test "a pause refuses what was refused before, and a first wave still gains its stand-in" {
  var museum = Museum.galleries()
  _ = museum.queue("spring")
  _ = museum.staff("PAUSE")
  expect museum.queue("summer", "rooms=loft") == "ERR nobody"
  expect museum.staff("RETIRE door") == "ERR in_wave"
  expect museum.staff("AWAY door") == "OK"
  expect museum.waiting() == "east"
  expect museum.staff("AWAY west") == "ERR no_safe_wave"
  expect museum.poll("east") == "keep factory"
}

test "a release with no safe first wave is only shown as blocked after RESUME" {
  var museum = Museum.galleries()
  _ = museum.staff("PAUSE")
  _ = museum.queue("spring", "rooms=lobby")
  _ = museum.staff("AWAY door")
  expect museum.staff("STATUS") == "OK queued release=1 paused"
  expect museum.staff("RESUME") == "OK"
  expect museum.staff("STATUS") == "OK blocked release=1"
}

// ## Dark kiosks

test "a release's watch may come anywhere among its options, and is listed last" {
  var museum = Museum.galleries()
  seconds = each(1, 60, 2_592_000)
  options = each("watch={seconds} rooms=lobby", "rooms=lobby watch={seconds}")
  expect museum.queue("spring", options) == "OK 1"
  expect museum.staff("RELEASES").ends_with(" 40 rolling wave=1 rooms=lobby watch={seconds}")
  museum.pass("door")
  expect museum.staff("RELEASES")
    .ends_with(" live models=touch languages=en rooms=lobby watch={seconds}")
}

// Door has just passed a release with a watch of a minute, and east's wave is open.
fn after_door(options: Str = "watch=60") -> Museum {
  var museum = Museum.galleries()
  expect museum.queue("spring", options) == "OK 1"
  museum.pass("door")
  museum
}

// The last wave has passed, but door has gone dark.
fn after_west() -> Museum {
  var museum = after_door()
  museum.pass("east", calling: ["door"])
  expect museum.poll("west") == "install 1"
  museum.wait(61, calling: ["east", "west"])
  museum.pass("west", calling: ["east"])
  expect museum.staff("STATUS") == "OK rolling wave=3 release=1 passed=3 waiting=1 dark=1"
  museum
}

test "a kiosk that has passed goes dark just after its watch, until a call of its own gets OK" {
  var museum = after_door()
  museum.wait(60)
  expect museum.staff("STATUS") == "OK rolling wave=2 release=1 passed=1 waiting=1"
  museum.now += each(1ms, 1s, 1_000 * 24h)
  for _ in 0..2 {
    expect museum.staff("STATUS") == "OK rolling wave=2 release=1 passed=1 waiting=2 dark=1"
    expect museum.waiting() == "door east"
    expect museum.call("east", "POLL") == "OK keep factory"
    expect museum.call("door", "HEALTHY 2") == "ERR stale"
  }

  expect museum.poll("door") == "keep 1"
  expect museum.poll("east") == "install 1"
}

test "nobody is dark for a release with no watch" {
  var museum = after_door(options: "")
  museum.now += 1_000 * 24h
  expect museum.staff("STATUS") == "OK rolling wave=2 release=1 passed=1 waiting=1"
  expect museum.poll("east") == "install 1"
}

test "a trial goes on while a kiosk is dark, and any call of that kiosk's opens the next wave" {
  var museum = after_door()
  expect museum.poll("east") == "install 1"
  museum.wait(61, calling: ["east"])
  expect museum.poll("east") == "install 1"
  museum.pass("east")
  expect museum.staff("STATUS") == "OK rolling wave=2 release=1 passed=2 waiting=1 dark=1"
  expect museum.call("west", "POLL") == "OK keep factory"
  expect museum.call("door", each("POLL", "HEALTHY 1", "APPLIED 1")).starts_with("OK")
  expect museum.staff("STATUS") == "OK rolling wave=3 release=1 passed=2 waiting=1"
}

test "marking the dark kiosk away makes the release live, and then nobody is dark for it" {
  var museum = after_west()
  expect museum.staff("AWAY door") == "OK"
  expect museum.staff("RELEASES").contains("40 live")
  expect museum.staff("STATUS") == "OK idle"
  _ = museum.staff("BACK door")
  museum.now += 1h
  expect museum.staff("STATUS") == "OK idle"
  expect museum.queue("summer", "watch=60") == "OK 2"
  expect museum.staff("STATUS") == "OK rolling wave=1 release=2 passed=0 waiting=1"
}

test "a dark kiosk is listed once, RESUME leaves it dark, and it can still be recalled" {
  var museum = Museum.galleries()
  _ = museum.queue("spring", "watch=60")
  expect museum.poll("door") == "install 1"
  museum.wait(61)
  expect museum.waiting() == "door"
  _ = museum.staff("PAUSE")
  expect museum.staff("STATUS") == "OK rolling wave=1 release=1 passed=0 waiting=1 dark=1 paused"
  _ = museum.staff("RESUME")
  expect museum.staff("STATUS") == "OK rolling wave=1 release=1 passed=0 waiting=1 dark=1"
  _ = museum.staff("WITHDRAW 1")
  expect museum.staff("STATUS") == "OK reverting waiting=1"
  expect museum.call("door", "POLL") == "OK revert factory"
}

test "a failure withdraws the release while a kiosk is dark" {
  var museum = after_west()
  expect museum.call(each("door", "west"), "FAILED 1") == "OK"
  expect museum.staff("STATUS") == "OK reverting waiting=3"
  for name in ["door", "east", "west"] { expect museum.poll(name) == "revert factory" }
}

test "a hold lasts until the pause has ended and every dark kiosk has called, in any order" {
  var museum = after_west()
  museum.wait(61, calling: ["west"])
  _ = museum.staff("PAUSE")
  expect museum.staff("STATUS") == "OK rolling wave=3 release=1 passed=3 waiting=2 dark=2 paused"
  first = each(0..3)
  for turn in first..first + 3 {
    expect museum.staff("STATUS").starts_with("OK rolling wave=3")
    _ = match turn % 3 {
      0 => museum.staff("RESUME")
      1 => museum.poll("door")
      else => museum.poll("east")
    }
  }

  expect museum.staff("STATUS") == "OK idle"
}

test "the POLL that ends a hold is answered before the next release starts" {
  var museum = after_west()
  expect museum.queue("summer", "rooms=lobby") == "OK 2"
  expect museum.poll("door") == "keep 1"
  expect museum.staff("STATUS") == "OK rolling wave=1 release=2 passed=0 waiting=1"
  expect museum.poll("door") == "install 2"
}

test "a silent kiosk is dark again as soon as it's back in service" {
  var museum = after_door()
  museum.wait(61)
  _ = museum.staff("AWAY door")
  expect museum.staff("STATUS") == "OK rolling wave=2 release=1 passed=1 waiting=1"
  _ = museum.staff("BACK door")
  expect museum.staff("STATUS") == "OK rolling wave=2 release=1 passed=1 waiting=2 dark=1"
}

test "the queue moves on if a hold was ended by setting the clock back" {
  var museum = after_west()
  museum.now -= 1h
  expect museum.poll("door") == "keep 1"
  expect museum.staff("STATUS") == "OK idle"
}

test "a release that kills each kiosk after its trial stops at the second wave" {
  var museum = Museum {}
  for room in ["a", "b", "c", "d"] {
    for i in 1..=3 { _ = museum.staff("ADD {room}{i} touch en {room}") }
  }

  _ = museum.queue("spring", "watch=30")
  for name in ["a1", "b1"] { museum.pass(name) }
  expect museum.poll("c1") == "keep factory"
  museum.now += 24h
  expect museum.staff("STATUS") == "OK rolling wave=2 release=1 passed=2 waiting=3 dark=2"
}

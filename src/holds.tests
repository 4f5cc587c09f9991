import ./museum { digest, Museum }

// A release goes to door, then east, then west.
fn galleries() -> Museum {
  Museum.of(["door touch en lobby", "east touch en atrium", "west touch en atrium"])
}

fn Museum.release(edit self, name: Str, options: Str = "") -> Text {
  @staff("RELEASE {name} /{name} {digest} 40 {options}")
}

// The kiosk takes its order, and reports healthy for just the waiting period.
fn Museum.pass_trial(edit self, kiosk: Str) {
  content = @apply(kiosk)
  for _ in 0..8 {
    expect @call(kiosk, "HEALTHY {content}") == "OK trying"
    @now += 5s
  }

  expect @call(kiosk, "HEALTHY {content}") == "OK passed"
}

// ## Pauses

test "a release that's queued during a pause starts at RESUME" {
  var museum = galleries()
  for _ in 0..2 { expect museum.staff("PAUSE") == "OK" }
  expect museum.staff("STATUS") == "OK idle paused"
  expect museum.release("spring") == "OK 1"
  expect museum.staff("STATUS") == "OK queued release=1 paused"
  expect museum.staff("WAITING") == "OK 0"
  expect museum.call("door", "POLL") == "OK keep factory"
  for _ in 0..2 {
    expect museum.staff("RESUME") == "OK"
    expect museum.staff("STATUS") == "OK rolling wave=1 release=1 passed=0 waiting=1"
  }
}

test "a trial goes on during a pause, but the next wave and its orders wait" {
  var museum = galleries()
  _ = museum.release("spring")
  expect museum.poll("door") == "install 1"
  _ = museum.staff("PAUSE")
  museum.pass_trial("door")
  expect museum.staff("STATUS") == "OK rolling wave=1 release=1 passed=1 waiting=0 paused"
  _ = museum.staff("RESUME")
  expect museum.staff("STATUS") == "OK rolling wave=2 release=1 passed=1 waiting=1"
  _ = museum.staff("PAUSE")
  expect museum.call("east", "POLL") == "OK keep factory"
  _ = museum.staff("RESUME")
  expect museum.poll("east") == "install 1"
}

test "a release that has passed everywhere isn't live until RESUME, which also starts the next" {
  var museum = galleries()
  for name in ["spring", "summer"] { _ = museum.release(name, "rooms=lobby") }
  _ = museum.poll("door")
  _ = museum.staff("PAUSE")
  museum.pass_trial("door")
  expect museum.staff("STATUS") == "OK rolling wave=1 release=1 passed=1 waiting=0 paused"
  _ = museum.staff("RESUME")
  expect museum.staff("RELEASES").contains("40 live")
  expect museum.staff("STATUS") == "OK rolling wave=1 release=2 passed=0 waiting=1"
}

test "live releases, failures, withdrawals and reverts go on during a pause, and don't end it" {
  var museum = galleries()
  _ = museum.release("first")
  for name in ["door", "east", "west"] { museum.pass_trial(name) }
  expect museum.release("second", "rooms=lobby") == "OK 2"
  expect museum.release("third") == "OK 3"
  expect museum.poll("door") == "install 2"
  _ = museum.staff("PAUSE")
  _ = museum.staff("ADD till touch en shop")
  expect museum.poll("till") == "install 1"
  is_failure = each(true, false)
  reply = if is_failure { museum.call("door", "FAILED 2") } else { museum.staff("WITHDRAW 2") }
  expect reply == "OK"
  expect museum.poll("door") == "revert 1"
  expect museum.staff("STATUS") == "OK reverting waiting=1 paused"
  expect museum.call("door", "APPLIED 1") == "OK"
  expect museum.staff("STATUS") == "OK queued release=3 paused"
}

test "a kiosk whose order is held still gets its revert, and then a live release" {
  var museum = galleries()
  museum.roll_out("first")
  _ = museum.staff("ADD till touch en shop")
  _ = museum.release("second", "rooms=shop")
  _ = museum.staff("PAUSE")
  _ = museum.call("till", "FAILED factory")
  expect museum.poll("till") == "revert factory"
  _ = museum.apply("till")
  expect museum.poll("till") == "install 1"
  _ = museum.staff("RESUME")
  expect museum.poll("till") == "install 2"
}

test "a pause refuses what was refused before, and a first wave still gains its stand-in" {
  var museum = galleries()
  _ = museum.release("spring")
  _ = museum.staff("PAUSE")
  expect museum.release("summer", "rooms=loft") == "ERR nobody"
  expect museum.staff("RETIRE door") == "ERR in_wave"
  expect museum.staff("AWAY door") == "OK"
  expect museum.waiting() == "east"
  expect museum.staff("AWAY west") == "ERR no_safe_wave"
  expect museum.poll("east") == "keep factory"
}

test "a release with no safe first wave is only shown as blocked after RESUME" {
  var museum = galleries()
  _ = museum.staff("PAUSE")
  _ = museum.release("spring", "rooms=lobby")
  _ = museum.staff("AWAY door")
  expect museum.staff("STATUS") == "OK queued release=1 paused"
  expect museum.staff("RESUME") == "OK"
  expect museum.staff("STATUS") == "OK blocked release=1"
}

// ## Dark kiosks

test "a release's watch may come anywhere among its options, and is listed last" {
  var museum = galleries()
  seconds = each(1, 60, 2_592_000)
  options = each("watch={seconds} rooms=lobby", "rooms=lobby watch={seconds}")
  expect museum.release("spring", options) == "OK 1"
  expect museum.staff("RELEASES").ends_with(" 40 rolling wave=1 rooms=lobby watch={seconds}")
  museum.pass_trial("door")
  expect museum.staff("RELEASES")
    .ends_with(" live models=touch languages=en rooms=lobby watch={seconds}")
}

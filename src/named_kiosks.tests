// RELEASE's first=, by which staff name kiosks for the first wave.
import ./museum { digest, Museum }

// Left to itself, the server sends a release to door first.
fn galleries() -> Museum {
  Museum.of(["door touch en lobby", "east touch en atrium", "west touch en atrium"])
}

fn Museum.release(edit self, options: Str) -> Text {
  @staff("RELEASE spring /spring {digest} 40 {options}")
}

// ## The option

test "a list that's malformed, or names a stranger, is refused" {
  var museum = galleries()
  for options in ["first", "first=", "first=west,", "first=West", "first=west first=door"] {
    expect museum.release(options) == "ERR bad"
  }

  expect museum.release("first=door,wset") == "ERR missing"
  expect museum.release("first=wset rooms=cellar") == "ERR missing"
  expect museum.staff("RELEASES") == "OK 0"
}

test "RELEASES shows the list between the audience and the watch, wherever it was given" {
  var museum = galleries()
  options = each(
    "first=west,door,west watch=60 rooms=atrium",
    "watch=60 first=door,west rooms=atrium",
    "rooms=atrium watch=60 first=west,door",
  )
  expect museum.release(options) == "OK 1"
  expect museum.staff("RELEASES").ends_with(" wave=1 rooms=atrium first=door,west watch=60")
}

test "the list is in the same order as KIOSKS" {
  var museum = Museum {}
  names = ["k9", "z", "k_1", "k10", "k.1", "k", "k-1", "10", "9"]
  for name in names { _ = museum.staff("ADD {name} touch en {name}") }
  expect museum.release("first={names.join(",")}") == "OK 1"
  listed = museum.names("KIOSKS").join(",")
  expect museum.staff("RELEASES").ends_with(" first={listed}")
}

// ## The first wave

// The kiosk takes its order, and reports healthy for just the waiting period.
fn Museum.pass_trial(edit self, kiosk: Str) {
  expect @apply(kiosk) == "1"
  for _ in 0..8 {
    expect @call(kiosk, "HEALTHY 1") == "OK trying"
    @now += 5s
  }

  expect @call(kiosk, "HEALTHY 1") == "OK passed"
}

fn Museum.accept_all(edit self, commands: [Str]) {
  for command in commands { expect @staff(command).starts_with("OK") }
}

fn queued_in_a_pause(options: Str) -> Museum {
  var museum = galleries()
  expect museum.staff("PAUSE") == "OK"
  expect museum.release(options) == "OK 1"
  museum
}

test "a named kiosk goes first, and the rollout then goes on as usual" {
  var museum = galleries()
  expect museum.release("first=west") == "OK 1"
  expect museum.waiting() == "west"
  expect museum.call("door", "POLL") == "OK keep factory"
  museum.pass_trial("west")
  expect museum.staff("STATUS") == "OK rolling wave=2 release=1 passed=1 waiting=2"
  expect museum.waiting() == "door east"
  for kiosk in ["door", "east"] { museum.pass_trial(kiosk) }
  expect museum.staff("STATUS") == "OK idle"
  expect museum.staff("RELEASES").ends_with("40 live models=touch languages=en first=west")
}

test "the wave waits for every named kiosk, even if one would cover everything" {
  var museum = galleries()
  expect museum.release("watch=60 first=west,door,west") == "OK 1"
  expect museum.staff("RELEASES").ends_with("40 rolling wave=1 first=door,west watch=60")
  expect museum.waiting() == "door west"
  museum.pass_trial("door")
  expect museum.staff("STATUS") == "OK rolling wave=1 release=1 passed=1 waiting=1"
}

test "a named kiosk needn't have called, and others are only added for what it leaves untried" {
  var museum = galleries()
  museum.accept_all(["ADD till wall fr shop"])
  for kiosk in ["door", "east"] { _ = museum.poll(kiosk) }
  expect museum.release("first=west") == "OK 1"
  expect museum.waiting() == "till west"
}

test "in the wave, a named kiosk is like any other" {
  var museum = galleries()
  expect museum.release("first=west") == "OK 1"
  expect museum.staff("RETIRE west") == "ERR in_wave"
  expect museum.staff("AWAY west") == "OK"
  expect museum.waiting() == "door"
}

test "the names count when a kiosk's call starts the release" {
  var museum = galleries()
  expect museum.queue("winter", "rooms=lobby") == "OK 1"
  expect museum.release("first=west") == "OK 2"
  expect museum.poll("west") == "keep factory"
  museum.pass("door")
  expect museum.waiting() == "west"
  expect museum.poll("west") == "install 2"
}

// ## Kiosks that are passed over

test "one that's away at the start has no place when it's back" {
  var museum = queued_in_a_pause("first=door,west")
  expect museum.staff("AWAY door") == "OK"
  for command in ["RESUME", "BACK door"] {
    expect museum.staff(command) == "OK"
    expect museum.waiting() == "west"
  }
}

test "one that's retired stays on the list, but a later kiosk of that name has no place" {
  var museum = queued_in_a_pause("first=door,west")
  museum.accept_all(["RETIRE door", "RESUME"])
  expect museum.waiting() == "west"
  expect museum.staff("RELEASES").ends_with(" first=door,west")
  expect museum.release("first=door,west") == "ERR exists"
  museum.accept_all(["ADD door touch en lobby"])
  expect museum.waiting() == "west"
}

test "one that the release isn't for has no place, even if it's then moved" {
  var museum = galleries()
  expect museum.release("first=door,west rooms=atrium") == "OK 1"
  expect museum.staff("RELEASES").ends_with("40 rolling wave=1 rooms=atrium first=door,west")
  expect museum.waiting() == "west"
  expect museum.call("door", "POLL") == "OK keep factory"
  museum.accept_all(["DESCRIBE door touch en atrium"])
  expect museum.waiting() == "west"
}

test "one that returns before the start isn't passed over" {
  var museum = queued_in_a_pause("first=west")
  museum.accept_all(each(["AWAY west", "BACK west"], ["RETIRE west", "ADD west touch en atrium"]))
  museum.accept_all(["RESUME"])
  expect museum.waiting() == "west"
}

test "if all are passed over, the waves are the ones that the server would have picked" {
  var museum = queued_in_a_pause("first=west")
  museum.accept_all(["AWAY west", "RESUME", "BACK west"])
  for wave in ["door", "east", "west"] {
    expect museum.waiting() == wave
    museum.pass_trial(wave)
  }
}

// ## Names that leave a room no spare

test "staff can't name a whole room, or all of it that's in service" {
  var museum = galleries()
  expect museum.release("first=east,west") == "ERR no_safe_wave"
  museum.accept_all(["AWAY east"])
  for options in ["first=west", "first=east,west"] {
    expect museum.release(options) == "ERR no_safe_wave"
  }

  expect museum.staff("RELEASES") == "OK 0"
}

test "a named kiosk can't take the place that its room needs for an untried model" {
  var museum = galleries()
  museum.accept_all(["DESCRIBE east wall en atrium"])
  expect museum.release("first=west") == "ERR no_safe_wave"
  expect museum.release("first=east") == "OK 1"
  expect museum.waiting() == "door east"
}

test "a release whose names have come to fill a room is blocked until the room has a spare" {
  var museum = queued_in_a_pause("first=door,west")
  museum.accept_all(["DESCRIBE west touch en lobby", "RESUME"])
  expect museum.staff("STATUS") == "OK blocked release=1"
  for kiosk in ["door", "east", "west"] { expect museum.poll(kiosk) == "keep factory" }
  museum.accept_all(["ADD desk touch en lobby"])
  expect museum.waiting() == "door west"
}

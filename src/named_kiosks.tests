// RELEASE's first=, by which staff name kiosks for the first wave.
import ./museum { Museum }

// ## The option

test "a list that's malformed, or names a stranger, is refused" {
  var museum = Museum.galleries()
  for options in ["first", "first=", "first=west,", "first=West", "first=west first=door"] {
    expect museum.queue("spring", options) == "ERR bad"
  }

  expect museum.queue("spring", "first=door,wset") == "ERR missing"
  expect museum.queue("spring", "first=wset rooms=cellar") == "ERR missing"
  expect museum.staff("RELEASES") == "OK 0"
}

test "RELEASES shows the list between the audience and the watch, wherever it was given" {
  var museum = Museum.galleries()
  options = each(
    "first=west,door,west watch=60 rooms=atrium",
    "watch=60 first=door,west rooms=atrium",
    "rooms=atrium watch=60 first=west,door",
  )
  expect museum.queue("spring", options) == "OK 1"
  expect museum.staff("RELEASES").ends_with(" wave=1 rooms=atrium first=door,west watch=60")
}

test "the list is in the same order as KIOSKS" {
  var museum = Museum {}
  names = ["k9", "z", "k_1", "k10", "k.1", "k", "k-1", "10", "9"]
  for name in names { _ = museum.staff("ADD {name} touch en {name}") }
  expect museum.queue("spring", "first={names.join(",")}") == "OK 1"
  listed = museum.names("KIOSKS").join(",")
  expect museum.staff("RELEASES").ends_with(" first={listed}")
}

// ## The first wave

fn Museum.accept_all(edit self, commands: [Str]) {
  for command in commands { expect @staff(command).starts_with("OK") }
}

fn queued_in_a_pause(options: Str) -> Museum {
  var museum = Museum.galleries()
  expect museum.staff("PAUSE") == "OK"
  expect museum.queue("spring", options) == "OK 1"
  museum
}

test "a named kiosk goes first, and the rollout then goes on as usual" {
  var museum = Museum.galleries()
  expect museum.queue("spring", "first=west") == "OK 1"
  expect museum.waiting() == "west"
  expect museum.call("door", "POLL") == "OK keep factory"
  museum.pass("west")
  expect museum.staff("STATUS") == "OK rolling wave=2 release=1 passed=1 waiting=2"
  expect museum.waiting() == "door east"
  for kiosk in ["door", "east"] { museum.pass(kiosk) }
  expect museum.staff("STATUS") == "OK idle"
  expect museum.staff("RELEASES").ends_with("40 live models=touch languages=en first=west")
}

test "the wave waits for every named kiosk, even if one would cover everything" {
  var museum = Museum.galleries()
  expect museum.queue("spring", "watch=60 first=west,door,west") == "OK 1"
  expect museum.staff("RELEASES").ends_with("40 rolling wave=1 first=door,west watch=60")
  expect museum.waiting() == "door west"
  museum.pass("door")
  expect museum.staff("STATUS") == "OK rolling wave=1 release=1 passed=1 waiting=1"
}

test "a named kiosk needn't have called, and others are only added for what it leaves untried" {
  var museum = Museum.galleries()
  museum.accept_all(["ADD till wall fr shop"])
  for kiosk in ["door", "east"] { _ = museum.poll(kiosk) }
  expect museum.queue("spring", "first=west") == "OK 1"
  expect museum.waiting() == "till west"
}

test "in the wave, a named kiosk is like any other" {
  var museum = Museum.galleries()
  expect museum.queue("spring", "first=west") == "OK 1"
  expect museum.staff("RETIRE west") == "ERR in_wave"
  expect museum.staff("AWAY west") == "OK"
  expect museum.waiting() == "door"
}

test "the names count when a kiosk's call starts the release" {
  var museum = Museum.galleries()
  expect museum.queue("winter", "rooms=lobby") == "OK 1"
  expect museum.queue("spring", "first=west") == "OK 2"
  expect museum.poll("west") == "keep factory"
  museum.pass("door")
  expect museum.waiting() == "west"
  expect museum.poll("west") == "install 2"
}

// ## Kiosks that are passed over

test "one that's away at the start has no place when it's back" {
  var museum = queued_in_a_pause("first=door,west")
  expect museum.staff("AWAY door") == "OK"
  for command in ["RESUME", "BACK door"] {
    expect museum.staff(command) == "OK"
    expect museum.waiting() == "west"
  }
}

test "one that's retired stays on the list, but a later kiosk of that name has no place" {
  var museum = queued_in_a_pause("first=door,west")
  museum.accept_all(["RETIRE door", "RESUME"])
  expect museum.waiting() == "west"
  expect museum.staff("RELEASES").ends_with(" first=door,west")
  expect museum.queue("spring", "first=door,west") == "ERR exists"
  museum.accept_all(["ADD door touch en lobby"])
  expect museum.waiting() == "west"
}

test "one that the release isn't for has no place, even if it's then moved" {
  var museum = Museum.galleries()
  expect museum.queue("spring", "first=door,west rooms=atrium") == "OK 1"
  expect museum.staff("RELEASES").ends_with("40 rolling wave=1 rooms=atrium first=door,west")
  expect museum.waiting() == "west"
  expect museum.call("door", "POLL") == "OK keep factory"
  museum.accept_all(["DESCRIBE door touch en atrium"])
  expect museum.waiting() == "west"
}

test "one that returns before the start isn't passed over" {
  var museum = queued_in_a_pause("first=west")
  museum.accept_all(each(["AWAY west", "BACK west"], ["RETIRE west", "ADD west touch en atrium"]))
  museum.accept_all(["RESUME"])
  expect museum.waiting() == "west"
}

test "if all are passed over, the waves are the ones that the server would have picked" {
  var museum = queued_in_a_pause("first=west")
  museum.accept_all(["AWAY west", "RESUME", "BACK west"])
  for wave in ["door", "east", "west"] {
    expect museum.waiting() == wave
    museum.pass(wave)
  }
}

// ## Names that leave a room no spare

test "staff can't name a whole room, or all of it that's in service" {
  var museum = Museum.galleries()
  expect museum.queue("spring", "first=east,west") == "ERR no_safe_wave"
  museum.accept_all(["AWAY east"])
  for options in ["first=west", "first=east,west"] {
    expect museum.queue("spring", options) == "ERR no_safe_wave"
  }

  expect museum.staff("RELEASES") == "OK 0"
}

test "a named kiosk can't take the place that its room needs for an untried model" {
  var museum = Museum.galleries()
  museum.accept_all(["DESCRIBE east wall en atrium"])
  expect museum.queue("spring", "first=west") == "ERR no_safe_wave"
  expect museum.queue("spring", "first=east") == "OK 1"
  expect museum.waiting() == "door east"
}

test "a release whose names have come to fill a room is blocked until the room has a spare" {
  var museum = queued_in_a_pause("first=door,west")
  museum.accept_all(["DESCRIBE west touch en lobby", "RESUME"])
  expect museum.staff("STATUS") == "OK blocked release=1"
  for kiosk in ["door", "east", "west"] { expect museum.poll(kiosk) == "keep factory" }
  museum.accept_all(["ADD desk touch en lobby"])
  expect museum.waiting() == "door west"
}

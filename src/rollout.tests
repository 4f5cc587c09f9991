import ./museum { digest, Museum }

test "a release starts with a first wave of its audience, and the next waits its turn" {
  var museum = Museum.of(["a touch en hall", "b touch fr hall", "c wall de hall"])
  expect museum.queue("spring", "languages=en,fr") == "OK 1"
  expect museum.queue("summer", "models=wall") == "OK 2"
  expect museum.waiting() == "a b"
  expect museum.staff("RELEASES").lines() == [
    "OK 2",
    "1 spring /spring {digest} 60 rolling wave=1 languages=en,fr",
    "2 summer /summer {digest} 60 queued models=wall",
  ]
  expect museum.names("RELEASES 1") == ["2"]
}

test "waves widen, rooms take turns, and each room's last kiosk goes last" {
  var museum = Museum {}
  for room in ["a", "b", "c"] {
    for i in 1..=4 { _ = museum.staff("ADD {room}{i} touch en {room}") }
  }

  _ = museum.queue("spring")
  for wave in ["a1", "b1 c1", "a2 a3 b2 b3 c2 c3", "a4 b4 c4", ""] {
    expect museum.pass_wave() == wave
  }

  expect museum.staff("RELEASES")
    == "OK 1\n1 spring /spring {digest} 60 live models=touch languages=en"
}

test "one silent kiosk holds the wave for ever, however far it got" {
  var museum = Museum.of(["a touch en hall", "b wall en hall", "c touch en hall"])
  _ = museum.queue("spring")
  steps: List<Text> = ["POLL", "APPLIED 1", "HEALTHY 1"]
  for step in steps[..each(0..=3)] { expect museum.call("b", step).starts_with("OK") }

  museum.now += 1_000 * 24h
  museum.pass("a")
  expect museum.waiting() == "b"
  expect museum.poll("c") == "keep factory"
}

test "the next release starts when the last wave passes" {
  var museum = Museum.of(["a touch en hall", "b touch en hall"])
  for name in ["spring", "summer"] { _ = museum.queue(name) }
  expect museum.pass_wave() == "a"
  expect museum.poll("a") == "keep 1"
  expect museum.pass_wave() == "b"
  expect museum.poll("a") == "install 2"
  expect museum.poll("b") == "keep 1"
}

test "a new kiosk catches up with the newest release that was tried on its model and language" {
  var museum = Museum.of(["a touch en hall", "b touch en hall"])
  for name in ["spring", "summer"] { museum.roll_out(name) }
  for line in ["c touch en loft", "d wall en loft", "e touch fr loft"] {
    _ = museum.staff("ADD {line}")
  }

  expect museum.poll("c") == "install 2"
  expect museum.poll("d") == "keep factory"
  expect museum.poll("e") == "keep factory"
}

test "STATUS says what the queue is doing" {
  var museum = Museum.of(["a touch en hall", "b touch en hall", "c touch en hall"])
  expect museum.staff("STATUS") == "OK idle"
  for name in ["spring", "summer"] { _ = museum.queue(name) }
  _ = museum.pass_wave()
  expect museum.staff("STATUS") == "OK rolling wave=2 release=1 passed=1 waiting=2"
  _ = museum.staff("WITHDRAW 1")
  expect museum.staff("STATUS") == "OK reverting waiting=1"
  for name in ["b", "c", "a"] { _ = museum.staff("AWAY {name}") }
  expect museum.staff("STATUS") == "OK blocked release=2"
}

import ./museum { digest, Museum }

test "a release starts with a first wave of its audience, and the next waits its turn" {
  var museum = Museum.of(["a touch en hall", "b touch fr hall", "c wall de hall"])
  expect museum.queue("spring", "languages=en,fr") == "OK 1"
  expect museum.queue("summer", "models=wall") == "OK 2"
  expect museum.waiting() == "a b"
  expect museum.staff("RELEASES").lines() == [
    "OK 2",
    "1 spring /spring {digest} 60 rolling wave=1 languages=en,fr",
    "2 summer /summer {digest} 60 queued models=wall",
  ]
  expect museum.names("RELEASES 1") == ["2"]
}

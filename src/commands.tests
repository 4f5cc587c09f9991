import ./museum { digest, Museum }

test "a rejected request is told why, and changes nothing" {
  var museum = Museum.of(["a touch en hall", "b wall en hall", "c touch en loft"])
  expect museum.queue("first", "models=touch") == "OK 1"
  before = museum.staff("KIOSKS") + museum.staff("RELEASES")
  for (line, rejection) in [
    ("", "unknown"),
    ("add d touch en hall", "unknown"),
    ("ADD d touch en", "args"),
    ("ADD d touch en Hall", "bad"),
    ("ADD {"d".repeat(65)} touch en hall", "bad"),
    ("ADD a touch en hall", "exists"),
    ("DESCRIBE d touch en hall", "missing"),
    ("RETIRE d", "missing"),
    ("AWAY d", "missing"),
    ("BACK d", "missing"),
    ("TOKEN d", "missing"),
    ("RELEASE r /r {digest}", "args"),
    ("RELEASE r /é {digest} 60", "bad"),
    ("RELEASE r /r abc 60", "bad"),
    ("RELEASE r /r {digest} 0", "bad"),
    ("RELEASE r /r {digest} 2592001", "bad"),
    ("RELEASE r /r {digest} soon", "bad"),
    ("RELEASE r /r {digest} 60 models", "bad"),
    ("RELEASE r /r {digest} 60 models=", "bad"),
    ("RELEASE r /r {digest} 60 colors=red", "bad"),
    ("RELEASE r /r {digest} 60 rooms=hall rooms=loft", "bad"),
    ("RELEASE r /r {digest} 60 watch", "bad"),
    ("RELEASE r /r {digest} 60 watch=", "bad"),
    ("RELEASE r /r {digest} 60 watch=0", "bad"),
    ("RELEASE r /r {digest} 60 watch=2592001", "bad"),
    ("RELEASE r /r {digest} 60 watch=soon", "bad"),
    ("RELEASE r /r {digest} 60 watch=60,70", "bad"),
    ("RELEASE r /r {digest} 60 watch=60 watch=60", "bad"),
    ("RELEASE r /r {digest} 60 models=wall rooms=loft", "nobody"),
    ("RELEASE r /r {digest} 60 rooms=hall", "no_safe_wave"),
    ("RELEASE first /r {digest} 60", "exists"),
    ("WITHDRAW 2", "missing"),
    ("PAUSE 1", "args"),
    ("RESUME 1", "args"),
    ("RELEASES 0", "bad"),
  ] {
    expect museum.staff(line) == "ERR {rejection}"
  }

  expect museum.staff("KIOSKS") + museum.staff("RELEASES") == before
}

test "a long listing comes in pages" {
  var museum = Museum {}
  for i in 100..201 { _ = museum.staff("ADD k{i} touch en hall") }
  expect museum.names("KIOSKS") == List.filled_by(100, i => "k{100 + i}")
  expect museum.names("KIOSKS k199") == ["k200"]
}

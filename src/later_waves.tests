import ./museum { Museum }

fn expect_waves(edit museum: Museum, waves: [Str]) {
  for wave in waves { expect museum.pass_wave() == wave }
  expect museum.staff("RELEASES").contains(" live ")
}

test "a later wave leaves one of a room's two kiosks for the next" {
  var museum = Museum.galleries()
  _ = museum.queue("spring")
  expect museum.pass_wave() == "door"
  expect museum.staff("STATUS") == "OK rolling wave=2 release=1 passed=1 waiting=1"
  expect museum.poll("east") == "install 1"
  expect museum.call("west", "POLL") == "OK keep factory"
  museum.pass("east")
  expect museum.staff("STATUS") == "OK rolling wave=3 release=1 passed=2 waiting=1"
  expect_waves(edit museum, ["west"])
}

test "a later wave takes all but one of a room" {
  var museum = Museum.galleries(["mid touch en atrium", "till wall en shop"])
  _ = museum.queue("spring")
  expect_waves(edit museum, ["door till", "east mid", "west"])
}

test "a room's only kiosk in service joins a later wave" {
  var museum = Museum.galleries()
  _ = museum.staff("AWAY west")
  _ = museum.queue("spring")
  expect museum.pass_wave() == "door"
  expect museum.poll("east") == "install 1"
  expect_waves(edit museum, ["east"])
}

test "the kiosk that's left out may be unaffected, but has to be in service" {
  var museum = Museum.galleries(["sign wall en atrium"])
  _ = museum.queue("spring", "models=touch")
  is_sign_away = each(false, true)
  if is_sign_away { expect museum.staff("AWAY sign") == "OK" }
  expect museum.pass_wave() == "door"
  expect_waves(edit museum, if is_sign_away { ["east", "west"][..] } else { ["east west"][..] })
}

test "the kiosk that's left out may have passed, but has to be in service" {
  var museum =
    Museum.galleries(["mid touch en atrium", "north touch en atrium", "till touch en shop"])
  _ = museum.queue("spring")
  expect museum.pass_wave() == "door"
  expect museum.waiting() == "east mid"
  museum.pass("east")
  is_east_away = each(false, true)
  if is_east_away { expect museum.staff("AWAY east") == "OK" }
  expect museum.staff("AWAY mid") == "OK"
  expect museum.waiting() == if is_east_away { "north till" } else { "north till west" }
}

test "another room's last kiosk takes the place of one that's left out" {
  var museum = Museum.galleries(["zoo touch en yard"])
  _ = museum.queue("spring")
  expect_waves(edit museum, ["door", "east zoo", "west"])
}

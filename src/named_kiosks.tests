// RELEASE's first=, by which staff name kiosks for the first wave.
import ./museum { digest, Museum }

// Left to itself, the server sends a release to door first.
fn galleries() -> Museum {
  Museum.of(["door touch en lobby", "east touch en atrium", "west touch en atrium"])
}

fn Museum.release(edit self, options: Str) -> Text {
  @staff("RELEASE spring /spring {digest} 40 {options}")
}

// ## The option

test "a list that's malformed, or names a stranger, is refused" {
  var museum = galleries()
  for options in ["first", "first=", "first=west,", "first=West", "first=west first=door"] {
    expect museum.release(options) == "ERR bad"
  }

  expect museum.release("first=door,wset") == "ERR missing"
  expect museum.release("first=wset rooms=cellar") == "ERR missing"
  expect museum.staff("RELEASES") == "OK 0"
}

test "RELEASES shows the list between the audience and the watch, wherever it was given" {
  var museum = galleries()
  options = each(
    "first=west,door,west watch=60 rooms=atrium",
    "watch=60 first=door,west rooms=atrium",
    "rooms=atrium watch=60 first=west,door",
  )
  expect museum.release(options) == "OK 1"
  expect museum.staff("RELEASES").ends_with(" wave=1 rooms=atrium first=door,west watch=60")
}

test "the list is in the same order as KIOSKS" {
  var museum = Museum {}
  names = ["k9", "z", "k_1", "k10", "k.1", "k", "k-1", "10", "9"]
  for name in names { _ = museum.staff("ADD {name} touch en {name}") }
  expect museum.release("first={names.join(",")}") == "OK 1"
  listed = museum.names("KIOSKS").join(",")
  expect museum.staff("RELEASES").ends_with(" first={listed}")
}

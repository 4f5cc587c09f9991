import ./museum { Museum }

// `a` is the first wave of release 1.
fn rolling(others: [Str]) -> Museum {
  var museum = Museum.of(["a m en hall", "b m en hall"])
  for line in others { _ = museum.staff("ADD {line}") }
  _ = museum.queue("spring")
  expect museum.waiting() == "a"
  museum
}

test "a silent kiosk in the first wave gets a stand-in when it's marked away" {
  var museum = rolling(["c m en loft"])
  _ = museum.poll("a")
  expect museum.staff("AWAY a") == "OK"
  expect museum.waiting() == "c"
  expect museum.poll("b") == "keep factory"
}

test "a change that would leave the first wave unsafe is refused" {
  var museum = rolling([])
  for line in ["AWAY a", "AWAY b", "DESCRIBE b wall en hall"] {
    expect museum.staff(line) == "ERR no_safe_wave"
  }

  expect museum.waiting() == "a"
}

test "a new model or language joins an open first wave" {
  var museum = rolling(["c m en loft"])
  expect museum.staff("DESCRIBE c m fr loft") == "OK"
  _ = museum.staff("ADD d wall en nook")
  expect museum.waiting() == "a c d"
}

test "a kiosk in a wave can't be described or retired until the rollout ends" {
  var museum = rolling([])
  for line in ["DESCRIBE a m en loft", "RETIRE a"] { expect museum.staff(line) == "ERR in_wave" }
  _ = museum.staff("WITHDRAW 1")
  expect museum.staff("RETIRE a") == "OK"
  expect museum.names("KIOSKS") == ["b"]
}

test "a kiosk that's away isn't waited for, isn't counted as passed, and catches up later" {
  var museum = rolling(["c m en hall", "d m en hall", "e m en hall", "f m en hall"])
  _ = museum.staff("AWAY f")
  expect museum.pass_wave() == "a"
  for name in ["b", "c"] { _ = museum.staff("AWAY {name}") }
  expect museum.pass_wave() == "d e"

  museum.roll_out("summer")
  _ = museum.staff("WITHDRAW 2")
  expect museum.staff("KIOSKS e").ends_with("factory running good=factory seen=never away")
  for name in ["b", "f"] { expect museum.poll(name) == "install 1" }
}

test "a dead kiosk's revert doesn't hold up the queue once it's marked away" {
  var museum = rolling(["c m en loft"])
  _ = museum.poll("a")
  _ = museum.staff("WITHDRAW 1")
  _ = museum.queue("fix")
  expect museum.waiting() == "a"
  _ = museum.staff("AWAY a")
  expect museum.waiting() == "c"
  expect museum.poll("a") == "revert factory"
}

test "a release with no safe first wave when its turn comes waits for the fleet to change" {
  var museum = rolling(["c m en loft", "d m en loft"])
  _ = museum.queue("loft", "rooms=loft")
  _ = museum.staff("AWAY d")
  _ = museum.staff("WITHDRAW 1")
  expect museum.poll("c") == "keep factory"
  _ = museum.staff("BACK d")
  expect museum.poll("c") == "install 2"
}

test "a kiosk that changes language leaves content that isn't for it" {
  var museum = Museum.of(["a m en hall", "b m fr loft"])
  for language in ["fr", "en"] { museum.roll_out(language, "languages={language}") }
  _ = museum.staff("DESCRIBE a m fr hall")
  expect museum.apply("a") == "factory"
  expect museum.poll("a") == "install 1"
}

test "BACK lets a kiosk try a release that failed on it again" {
  var museum = Museum.of(["a m en hall"])
  museum.roll_out("spring")
  _ = museum.call("a", "FAILED 1")
  expect museum.apply("a") == "factory"
  _ = museum.staff("BACK a")
  expect museum.poll("a") == "install 1"
}

test "the next release starts at once if the only kiosk to revert is away" {
  var museum = rolling(["c m en loft"])
  _ = museum.queue("fix")
  _ = museum.poll("a")
  _ = museum.staff("AWAY a")
  expect museum.call("a", "FAILED 1") == "OK"
  expect museum.staff("STATUS") == "OK rolling wave=1 release=2 passed=0 waiting=1"
}

test "a kiosk that was lent to another room goes back to its last good release when it returns" {
  var museum = Museum.of(["a m en hall"])
  museum.roll_out("hall", "rooms=hall")
  _ = museum.staff("DESCRIBE a m en loft")
  expect museum.apply("a") == "factory"
  museum.roll_out("loft", "rooms=loft")
  _ = museum.staff("DESCRIBE a m en hall")
  expect museum.poll("a") == "revert 1"
}

test "a kiosk goes back to its newest good release, even if it passed an older one since" {
  var museum = Museum.of(["a m en loft", "b m en nook"])
  museum.roll_out("everyone")
  _ = museum.staff("ADD c m en hall")
  museum.roll_out("hall", "rooms=hall")
  _ = museum.staff("DESCRIBE c m en loft")
  expect museum.apply("c") == "factory"
  museum.pass("c")
  _ = museum.staff("DESCRIBE c m en hall")
  expect museum.apply("c") == "2"
  expect museum.report_healthy("c", "2", times: 5) == "OK passed"

  _ = museum.queue("bad", "rooms=hall")
  _ = museum.poll("c")
  _ = museum.call("c", "FAILED 3")
  expect museum.poll("c") == "revert 2"
}

// Door polls, and does as README.md tells a kiosk to. `running` is what it really shows.
fn obey(edit museum: Museum, edit running: Text) {
  order = museum.poll("door")
  [action, content] = order.words().list()[..] else panic("an order has two words")
  if action == "keep" and content == running { return }
  running = content
  expect museum.call("door", "APPLIED {content}") == "OK"
}

test "a kiosk that was retired during a withdrawal leaves that release when it's added again" {
  var museum = Museum.galleries()
  museum.roll_out("spring", "first=west")
  for line in ["RETIRE door", "WITHDRAW 1", "ADD door touch en lobby"] {
    expect museum.staff(line).starts_with("OK")
  }

  expect museum.call("door", "POLL") == "OK keep factory"
  var running = "1"
  obey(edit museum, edit running)
  expect running == "factory"
}

type Number = Int where 1 <= it <= 3
type Event = release | withdraw(Number) | add_again | break_down | reset
type Rounds = List<[Event; 3]> where it.size <= 8

test "a kiosk that has obeyed its POLL shows what staff see in KIOSKS" (rounds: Rounds) {
  var museum = Museum.of(["door touch en lobby"]), running = "factory", withdrawn = Set<Text>()
  for events in rounds {
    for event in events {
      match event {
        :release => {
          _ = museum.queue("r{museum.state.releases.size()}")
          obey(edit museum, edit running)
          _ = museum.report_healthy("door", running, times: 5)
        }
        :withdraw(id) => if museum.staff("WITHDRAW {id}") == "OK" { withdrawn.add("{id}") }
        :add_again => for line in ["RETIRE door", "ADD door touch en lobby"] {
          _ = museum.staff(line)
        }
        :break_down => _ = museum.call("door", "FAILED {running}")
        :reset => running = "factory"
      }
    }

    obey(edit museum, edit running)
    expect not withdrawn.has(running)
    expect museum.staff("KIOSKS").contains("door touch en lobby {running} ")
  }
}

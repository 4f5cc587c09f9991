// These tests run the real main on a simulated network, disk and clock.
import tasks
import server/scenarios {
  checkpoint, close, move_clock, power_loss, send_sigterm, set_disk_fault, start, wait, write_bytes,
}
import ./museum { digest, gallery_kiosks }

with scenarios

const staff_token = "0123456789abcdef"

// Starts the server, with the connection "staff" signed in.
fn with_server(scenario: fn()) {
  scenarios.run(
    main,
    settings: ["--listen", "127.0.0.1:8090", "STAFF_TOKENS=ann:{staff_token}"],
    () => {
      sign_in_staff("staff")
      scenario()
    },
  )
}

// Sends a request on the named connection, which stays open. Returns the reply, which is empty if
// there wasn't one.
fn send(connection: Str, request: Str) -> Text {
  write_bytes(connection, "{request}\n", 10s).bytes().utf8_lossy().trim_end()
}

fn sign_in_staff(connection: Str) { expect send(connection, "STAFF {staff_token}") == "OK" }

// Sends a command that's answered with a kiosk's token, and returns the token.
fn token_from(command: Str) -> Text {
  send("staff", command).strip_prefix("OK ") else panic("{command} was rejected")
}

fn is_denied(connection: Str, request: Str) -> Bool {
  reply = write_bytes(connection, "{request}\n", 10s)
  reply.bytes() == "ERR denied\n" and reply.is_closed()
}

test "the fleet survives a power failure" {
  with_server(() => {
    _ = token_from("ADD b touch fr hall")
    token = token_from("ADD a touch en hall")
    power_loss()
    start([])
    expect send("a", "KIOSK a {token}") == "OK"
    sign_in_staff("after")
    unused = "factory running good=factory seen=never"
    expect send("after", "ADD a wall en hall") == "ERR exists"
    expect send("after", "KIOSKS") == "OK 2\na touch en hall {unused}\nb touch fr hall {unused}"
    expect send("after", "KIOSKS a") == "OK 1\nb touch fr hall {unused}"
  })
}

test "a stranger gets nothing without the right token" {
  with_server(() => {
    token = token_from("ADD a touch en hall")
    _ = token_from("ADD b touch en hall")
    for request in [
      "KIOSKS",
      "TOKEN a",
      "PAUSE",
      "RESUME",
      "POLL",
      "ADD",
      "STAFF guess",
      "STAFF {token}",
      "KIOSK a {staff_token}",
      "KIOSK b {token}",
      "KIOSK nobody {token}",
    ] {
      expect is_denied(request, request)
    }
  })
}

test "a kiosk can't use the staff's commands, or become another kiosk" {
  with_server(() => {
    token = token_from("ADD a touch en hall")
    for request in ["KIOSKS", "TOKEN a", "PAUSE", "RESUME", "KIOSK a {token}"] {
      expect send(request, "KIOSK a {token}") == "OK"
      expect is_denied(request, request)
    }
  })
}

test "staff can't report for a kiosk" {
  with_server(() => { expect is_denied("staff", "HEALTHY 1") })
}

test "a new token replaces the old one even on an open connection, and neither is saved" {
  with_server(() => {
    first = token_from("ADD a touch en hall")
    expect send("open", "KIOSK a {first}") == "OK"
    expect send("open", "POLL") == "OK keep factory"
    second = token_from("TOKEN a")
    expect is_denied("open", "POLL")
    expect is_denied("thief", "KIOSK a {first}")
    expect send("a", "KIOSK a {second}") == "OK"
    for token in [first, second] { expect scenarios.count_writes_containing(token) == 0 }
  })
}

test "the log follows each release" {
  with_server(() => {
    since = checkpoint()
    _ = token_from("ADD a touch en hall")
    expect send("staff", "RELEASE spring /spring {digest} 60") == "OK 1"
    expect send("staff", "WITHDRAW 1") == "OK"
    lines = since.log_lines().filter(line => line.contains("release 1"))
    expect lines.size == 2
      and lines[0].contains("rolling wave=1")
      and lines[1].contains("withdrawn")
  })
}

test "a line that isn't a command closes the connection, and the lines after it aren't run" {
  with_server(() => {
    reply = write_bytes("staff", "HELLO\nADD a touch en hall\n", 1s)
    expect reply.bytes() == "ERR unknown\n"
    expect reply.is_closed()
    sign_in_staff("again")
    expect send("again", "KIOSKS") == "OK 0"
  })
}

test "a line that's too long closes the connection" {
  with_server(() => {
    reply = write_bytes("staff", "KIOSKS {"a".repeat(4_096)}\n", 1s)
    expect reply.bytes() == "ERR too_long\n"
    expect reply.is_closed()
  })
}

test "a shutdown doesn't wait for an idle client" {
  with_server(() => {
    expect send("staff", "KIOSKS") == "OK 0"
    since = checkpoint()
    send_sigterm()
    expect since.exit_codes() == [0]
    expect checkpoint().at - since.at < 1_000
  })
}

// ## Rollouts, with races and faults

const install = "OK install 1 /spring {digest} 4"

// Each line is a kiosk's name, model, language and room. Each kiosk signs in on a connection of its
// name. Returns their tokens.
fn add_kiosks(lines: [Str]) -> Map<Text, Text> {
  var tokens = Map<Text, Text>()
  for line in lines {
    name = line.cut(' ').0
    token = token_from("ADD {line}")
    expect send(name, "KIOSK {name} {token}") == "OK"
    tokens[name] = token
  }

  tokens
}

// Adds kiosks to one room, and queues a release with a waiting period of four seconds. Returns
// their tokens.
fn start_rollout(kiosks: [Str], options: Str = "") -> Map<Text, Text> {
  lines = kiosks.map(name => "{name} touch en hall")
  tokens = add_kiosks(lines.map(line => line[..]))
  expect send("staff", "RELEASE spring /spring {digest} 4 {options}") == "OK 1"
  tokens
}

fn reconnect(tokens: Map<Text, Text>) {
  close("staff")
  sign_in_staff("staff")
  for name, token in tokens {
    close(name)
    expect send(name, "KIOSK {name} {token}") == "OK"
  }
}

// Cuts the power, starts the server again, and signs everyone back in.
fn restart(tokens: Map<Text, Text>, down_for: Duration = 0s) {
  power_loss()
  wait(down_for)
  start([])
  reconnect(tokens)
}

fn apply(kiosk: Str) {
  expect send(kiosk, "POLL") == install
  expect send(kiosk, "APPLIED 1") == "OK"
}

// With the 100 ms that a reply takes, the reports are 0.9 s apart, and the sixth one passes.
fn report_healthy(kiosk: Str, times: Int) -> Text {
  var reply = ""
  for _ in 0..times {
    reply = send(kiosk, "HEALTHY 1")
    wait(800ms)
  }

  reply
}

fn pass(kiosk: Str) {
  apply(kiosk)
  expect report_healthy(kiosk, times: 6) == "OK passed"
}

test "the time that the server was down doesn't count toward a trial" {
  with_server(() => {
    tokens = start_rollout(["a", "b"])
    apply("a")
    expect report_healthy("a", times: 5) == "OK trying"
    restart(tokens, down_for: 10s)
    expect report_healthy("a", times: 5) == "OK trying"
    expect report_healthy("a", times: 1) == "OK passed"
    expect send("b", "POLL") == install
  })
}

test "every kind of write survives a power failure right after its reply" {
  with_server(() => {
    var tokens = start_rollout(["a", "b"])
    for (caller, request) in [
      ("staff", "ADD c touch en loft"),
      ("staff", "DESCRIBE c touch en nook"),
      ("staff", "AWAY c"),
      ("staff", "BACK c"),
      ("staff", "RETIRE c"),
      ("staff", "TOKEN a"),
      ("staff", "RELEASE summer /summer {digest} 4"),
      ("a", "POLL"),
      ("a", "APPLIED 1"),
      ("a", "HEALTHY 1"),
      ("a", "FAILED 1"),
      ("a", "POLL"),
      ("a", "APPLIED factory"),
      ("staff", "WITHDRAW 2"),
    ] {
      reply = send(caller, request)
      expect reply.starts_with("OK")
      if request == "TOKEN a" { tokens["a"] = reply.trim_prefix("OK ") }
      before = (send("staff", "KIOSKS"), send("staff", "RELEASES"))
      restart(tokens)
      expect (send("staff", "KIOSKS"), send("staff", "RELEASES")) == before
    }
  })
}

test "staff who send a room's two spares away at once leave it one" {
  with_server(() => {
    _ = start_rollout(["a", "b", "c"])
    sign_in_staff("other")
    replies = simulate(
      only: [],
      () => tasks.all(() => send("staff", "AWAY b"), () => send("other", "AWAY c")),
    )
    expect replies == ("OK", "ERR no_safe_wave") or replies == ("ERR no_safe_wave", "OK")
  })
}

test "kiosks that pass at once open just one wave" {
  with_server(() => {
    _ = start_rollout(["a", "b", "c", "d", "e"])
    pass("a")
    simulate(only: [], () => tasks.map(["b", "c"], kiosk => pass(kiosk)))
    expect send("staff", "STATUS") == "OK rolling wave=3 release=1 passed=3 waiting=2"
  })
}

test "a kiosk is still held back after a restart" {
  with_server(() => {
    tokens = start_rollout(["east", "west"])
    expect send("west", "FAILED factory") == "OK"
    for _ in 0..2 {
      expect send("east", "POLL") == "OK keep factory"
      expect send("staff", "WAITING").lines().map(line => line.cut(' ').0) == ["OK", "east", "west"]
      expect send("staff", "STATUS") == "OK rolling wave=1 release=1 passed=0 waiting=2"
      restart(tokens)
    }

    expect send("west", "POLL") == "OK revert factory"
    expect send("east", "POLL") == "OK keep factory"
    expect send("west", "APPLIED factory") == "OK"
    expect send("east", "POLL") == install
  })
}

test "of a room's last two kiosks that poll at once, just one is told to install" {
  with_server(() => {
    _ = start_rollout(["a", "b", "c"])
    pass("a")
    expect send("staff", "AWAY a") == "OK"
    orders = simulate(only: [], () => tasks.all(() => send("b", "POLL"), () => send("c", "POLL")))
    expect orders == (install, "OK keep factory") or orders == ("OK keep factory", install)
  })
}

test "a pause lasts through a restart, and so does its end" {
  with_server(() => {
    for _ in 0..2 { expect send("staff", "PAUSE") == "OK" }
    expect send("staff", "STATUS") == "OK idle paused"
    tokens = start_rollout(["a", "b"])
    for _ in 0..2 {
      expect send("staff", "STATUS") == "OK queued release=1 paused"
      expect send("staff", "WAITING") == "OK 0"
      expect send("a", "POLL") == "OK keep factory"
      restart(tokens)
    }

    expect send("staff", "RESUME") == "OK"
    restart(tokens)
    expect send("staff", "STATUS") == "OK rolling wave=1 release=1 passed=0 waiting=1"
  })
}

test "a named kiosk goes first after a restart" {
  with_server(() => {
    tokens = add_kiosks(gallery_kiosks)
    expect send("staff", "PAUSE") == "OK"
    expect send("staff", "RELEASE spring /spring {digest} 40 first=west") == "OK 1"
    expect send("west", "POLL") == "OK keep factory"
    restart(tokens)
    expect send("staff", "RESUME") == "OK"
    expect send("staff", "WAITING").lines().map(line => line.cut(' ').0) == ["OK", "west"]
    expect send("west", "POLL") == "OK install 1 /spring {digest} 40"
  })
}

test "if staff name a kiosk as others send its room's spare away, one of them is refused" {
  with_server(() => {
    for kiosk in ["a touch en hall", "b touch en hall", "c touch en loft"] {
      _ = token_from("ADD {kiosk}")
    }

    sign_in_staff("other")
    replies = simulate(
      only: [],
      () => tasks.all(
        () => send("staff", "RELEASE spring /spring {digest} 4 first=b"),
        () => send("other", "AWAY a"),
      ),
    )
    expect replies == ("OK 1", "ERR no_safe_wave") or replies == ("ERR no_safe_wave", "OK")
  })
}

test "a kiosk that polls as staff pause either has its order for good, or waits" {
  with_server(() => {
    _ = start_rollout(["a", "b"])
    (order, _) =
      simulate(only: [], () => tasks.all(() => send("a", "POLL"), () => send("staff", "PAUSE")))
    expect order == install or order == "OK keep factory"
    expect send("a", "POLL") == order
  })
}

test "a kiosk goes dark while the server is down, and neither signing in nor a refusal ends that" {
  with_server(() => {
    tokens = start_rollout(["a", "b"], "watch=60")
    pass("a")
    expect send("staff", "STATUS") == "OK rolling wave=2 release=1 passed=1 waiting=1"
    restart(tokens, down_for: 61s)
    for _ in 0..2 {
      expect send("a", "HEALTHY 2") == "ERR stale"
      expect send("staff", "STATUS") == "OK rolling wave=2 release=1 passed=1 waiting=2 dark=1"
      expect send("staff", "WAITING").lines().map(line => line.cut(' ').0) == ["OK", "a", "b"]
      expect send("b", "POLL") == "OK keep factory"
      restart(tokens)
    }

    expect send("a", "POLL") == "OK keep 1 /spring {digest} 4"
    expect send("b", "POLL") == install
  })
}

test "a hold outlasts a restart, and requests that end it at once open just one wave" {
  with_server(() => {
    tokens = start_rollout(["a", "b", "c", "d", "e"], "watch=60")
    pass("a")
    for kiosk in ["b", "c"] { apply(kiosk) }
    wait(61s)
    for kiosk in ["b", "c"] { expect report_healthy(kiosk, times: 6) == "OK passed" }
    wait(61s)
    restart(tokens)
    expect send("staff", "STATUS") == "OK rolling wave=2 release=1 passed=3 waiting=3 dark=3"
    _ = simulate(
      only: [],
      () => tasks.all(
        () => send("a", "POLL"),
        () => send("b", "HEALTHY 1"),
        () => send("staff", "AWAY c"),
      ),
    )
    expect send("staff", "STATUS") == "OK rolling wave=3 release=1 passed=3 waiting=2"
  })
}

test "a kiosk that polls as another fails ends up without the release" {
  with_server(() => {
    _ = start_rollout(["a", "b"])
    pass("a")
    (order, _) =
      simulate(only: [], () => tasks.all(() => send("b", "POLL"), () => send("a", "FAILED 1")))
    next = send("b", "POLL")
    expect (order == install and next == "OK revert factory")
      or (order == "OK keep factory" and next == order)
  })
}

test "whatever fails, a confirmed failure is kept, and it recalls the release" {
  with_server(() => {
    tokens = start_rollout(["a", "b"])
    apply("a")
    reply = simulate(() => send("a", "FAILED 1"))

    reconnect(tokens)

    // The failure may still be on its way to the disk. POLL waits behind it, and STATUS wouldn't.
    outcome = (send("a", "POLL"), send("staff", "STATUS"))
    was_saved = outcome == ("OK revert factory", "OK reverting waiting=1")
    was_dropped =
      outcome == ("OK keep 1 /spring {digest} 4", "OK rolling wave=1 release=1 passed=0 waiting=1")
    expect was_saved or (was_dropped and reply != "OK")
  })
}

test "whatever fails, a kiosk that was told to install a release is told to revert it" {
  with_server(() => {
    tokens = start_rollout(["a", "b"])
    order = simulate(() => send("a", "POLL"))

    reconnect(tokens)
    expect send("staff", "WITHDRAW 1") == "OK"
    next = send("a", "POLL")
    expect next == "OK revert factory" or (next == "OK keep factory" and order != install)
  })
}

test "an order that can't be saved isn't given" {
  with_server(() => {
    tokens = start_rollout(["a", "b"])
    set_disk_fault(:full)
    expect send("a", "POLL") == "ERR down"
    set_disk_fault(:ok)
    reconnect(tokens)
    expect send("a", "POLL") == install
  })
}

test "kiosks that poll at once are told to revert by a disk that refuses every write" {
  with_server(() => {
    _ = start_rollout(["a", "b", "c", "d"], "first=a,b,c")
    for kiosk in ["a", "b", "c"] { apply(kiosk) }
    expect send("staff", "WITHDRAW 1") == "OK"
    _ = token_from("TOKEN c")
    set_disk_fault(:full)
    orders = simulate(only: [], () => tasks.map(["a", "b", "c", "d"], kiosk => send(kiosk, "POLL")))
    expect orders == ["OK revert factory", "OK revert factory", "ERR denied", "ERR down"]
    expect send("a", "APPLIED factory") == "ERR down"
  })
}

test "a retired kiosk's connection stops working, even if its name is used again" {
  with_server(() => {
    expect send("a", "KIOSK a {token_from("ADD a touch en hall")}") == "OK"
    expect send("staff", "RETIRE a") == "OK"
    _ = token_from("ADD a touch en hall")
    expect is_denied("a", "POLL")
  })
}

test "retiring the last kiosk that owes a revert starts the next release before the reply" {
  with_server(() => {
    _ = add_kiosks(gallery_kiosks)
    expect send("staff", "RELEASE spring /spring {digest} 40 first=west") == "OK 1"
    expect send("staff", "RELEASE summer /summer {digest} 40 first=door") == "OK 2"
    expect send("west", "POLL") == "OK install 1 /spring {digest} 40"
    expect send("staff", "WITHDRAW 1") == "OK"
    expect send("staff", "STATUS") == "OK reverting waiting=1"
    expect send("staff", "RETIRE west\nSTATUS")
      == "OK\nOK rolling wave=1 release=2 passed=0 waiting=1"
  })
}

test "a location keeps its capitals, a digest loses them, and a line may end with CR LF" {
  with_server(() => {
    _ = add_kiosks(gallery_kiosks)
    expect send("staff", "RELEASE spring /Spring.zip {"AB".repeat(32)} 40 first=west\r") == "OK 1"
    expect send("west", "POLL") == "OK install 1 /Spring.zip {"ab".repeat(32)} 40"
  })
}

// ## Setting the clock

// West has applied release 1, whose waiting period is 40 seconds. Returns the kiosks' tokens.
fn start_west_on_trial() -> Map<Text, Text> {
  tokens = add_kiosks(gallery_kiosks)
  expect send("staff", "RELEASE spring /spring {digest} 40 first=west") == "OK 1"
  expect send("west", "POLL") == "OK install 1 /spring {digest} 40"
  expect send("west", "APPLIED 1") == "OK"
  tokens
}

fn report_after(silence: Duration) -> Text {
  wait(silence)
  send("west", "HEALTHY 1")
}

// West reports every five seconds, and doesn't pass.
fn keep_trying(times: Int) {
  for _ in 0..times { expect report_after(5s) == "OK trying" }
}

test "setting the clock back doesn't hide a silence" {
  with_server(() => {
    _ = start_west_on_trial()
    keep_trying(times: 8)
    move_clock(-30s)
    expect report_after(36s) == "OK trying"
    expect send("staff", "STATUS") == "OK rolling wave=1 release=1 passed=0 waiting=1"
    expect send("door", "POLL") == "OK keep factory"
    keep_trying(times: 7)
    expect report_after(5s) == "OK passed"
  })
}

test "setting the clock forward doesn't shorten a trial" {
  with_server(() => {
    _ = start_west_on_trial()
    keep_trying(times: 1)
    for _ in 0..5 {
      move_clock(9s)
      expect send("west", "HEALTHY 1") == "OK trying"
    }
  })
}

test "a trial goes on through a restart, however the clock was set before it began" {
  step = each(0s, -30s, -1h, 1h)
  with_server(() => {
    tokens = start_west_on_trial()
    move_clock(step)
    keep_trying(times: 3)
    restart(tokens)
    keep_trying(times: 5)
    expect report_after(5s) == "OK passed"
  })
}

test "a silence that only the wall clock shows, as if the machine slept, starts the trial again" {
  with_server(() => {
    _ = start_west_on_trial()
    keep_trying(times: 8)
    move_clock(1h)
    keep_trying(times: 8)
    expect report_after(5s) == "OK passed"
  })
}

test "a clock that was set back before the last report doesn't hide a silence across a restart" {
  with_server(() => {
    tokens = start_west_on_trial()
    keep_trying(times: 7)
    move_clock(-30s)
    keep_trying(times: 1)
    restart(tokens)
    expect report_after(31s) == "OK trying"
    keep_trying(times: 7)
  })
}

type Tenths = Int where 0 <= it <= 20

// What happens between two of a kiosk's reports.
type Interval =
  | silence(Tenths)
  | clock_back(by: Tenths, silence: Tenths)
  | clock_forward(by: Tenths, silence: Tenths)
  | restart(silence: Tenths)

type Intervals = List<Interval> where it.size <= 8

// Whether reports at these times, in milliseconds, end with four seconds that have no gap over one.
fn is_whole_trial(times: [Int]) -> Bool {
  var length = 0
  for i in 1..times.size {
    gap = times[i] - times[i - 1]
    length = if gap > 1_000 { 0 } else { length + gap }
  }

  length >= 4_000
}

test "whatever the clock says, a pass takes a whole trial in real time" (intervals: Intervals) {
  with_server(() => {
    tokens = start_rollout(["a", "b"])
    apply("a")
    var heard = List<Int>(), since_clock_was_set = List<Int>()
    for interval in intervals + List.filled(6, Interval.silence(8)) {
      match interval {
        :silence(silence) => wait(100ms * silence)
        :clock_back(by, silence) | :clock_forward(by, silence) => {
          move_clock(100ms * if interval is :clock_back(_, _) { -by } else { by })
          since_clock_was_set.clear()
          wait(100ms * silence)
        }
        :restart(silence) => {
          restart(tokens)
          wait(100ms * silence)
        }
      }

      heard.push(checkpoint().since)
      since_clock_was_set.push(checkpoint().since)
      reply = send("a", "HEALTHY 1")
      if reply == "OK passed" { break }
      expect reply == "OK trying" and not is_whole_trial(since_clock_was_set)
    }

    expect is_whole_trial(heard)
  })
}

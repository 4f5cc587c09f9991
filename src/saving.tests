// These tests save to a real store on a fake disk. A scene's full disk refuses every write, but
// this one gets back the space that the store has kept in reserve.
import system { FakeDisk }
import ./museum { digest, gallery_kiosks }
import ./queries

with Fs, Disk, FileInfo, FileControl = FakeDisk.new()

// Sends a line as a kiosk, or as staff if there's no pass.
fn send(pass: KioskPass?, line: Str) -> Text {
  match (pass, protocol.parse(line)) {
    (none, :query(query)) => queries.run(database.state(), query, Clock.now())
    (none, :command(command)) => save(:command(command))
    (some(kiosk), :call(call)) => save(:call(kiosk, call))
    else => panic("{line} isn't for this caller")
  } catch error.Error { status: 507, .. } {
    "ERR down"
  }
}

// The line is the kiosk's name, model, language and room.
fn add_kiosk(line: Str) -> KioskPass {
  KioskPass(line.cut(' ').0, send(none, "ADD {line}").trim_prefix("OK "))
}

// Returns the passes of door, east and west.
fn add_gallery_kiosks() -> (KioskPass, KioskPass, KioskPass) {
  passes = gallery_kiosks.map(line => add_kiosk(line))
  (passes[0], passes[1], passes[2])
}

test "a failure, a withdrawal and a revert are saved when the disk is full" {
  is_failure = each(true, false)
  with saved_state.Store = database.open_in("data") {
    (tester, spare) = (add_kiosk("a touch en hall"), add_kiosk("b touch en hall"))
    for name in ["spring", "summer"] { _ = send(none, "RELEASE {name} /{name} {digest} 60") }
    expect send(tester, "POLL") == "OK install 1 /spring {digest} 60"

    Disk.free_bytes = 0
    expect send(none, "ADD c touch en hall") == "ERR down"
    expect (if is_failure { send(tester, "FAILED 1") } else { send(none, "WITHDRAW 1") }) == "OK"

    // A kiosk that has nothing to revert doesn't draw on the reserve by polling.
    expect send(spare, "POLL") == "ERR down"
    expect send(tester, "POLL") == "OK revert factory"
    expect send(tester, "APPLIED factory") == "OK"
    expect send(none, "STATUS") == "OK blocked release=2"
  }

  Disk.free_bytes = 1_000_000_000
  Disk.restart(0)
  with saved_state.Store = database.open_in("data") {
    resume_queue()
    expect queries.run(database.state(), :status, Clock.now())
      == "OK rolling wave=1 release=2 passed=0 waiting=1"
  }
}

test "a pause is saved when the disk is full" {
  with saved_state.Store = database.open_in("data") {
    _ = add_kiosk("a touch en hall")
    Disk.free_bytes = 0
    expect send(none, "ADD b touch en hall") == "ERR down"
    expect send(none, "PAUSE") == "OK"
  }

  Disk.restart(0)
  with saved_state.Store = database.open_in("data") { expect database.state().is_paused }
}

test "a pause stands if the disk has no room for RESUME" {
  with saved_state.Store = database.open_in("data") {
    (door, _, _) = add_gallery_kiosks()
    expect send(none, "PAUSE") == "OK"
    expect send(none, "RELEASE spring /spring {digest} 40 first=west") == "OK 1"

    Disk.free_bytes = 0
    expect send(door, "POLL") == "ERR down"
    expect send(none, "RESUME") == "ERR down"
    expect send(none, "STATUS") == "OK queued release=1 paused"

    Disk.free_bytes = 1_000_000_000
    expect send(none, "RESUME") == "OK"
    expect send(none, "STATUS") == "OK rolling wave=1 release=1 passed=0 waiting=1"
  }
}

// The kiosks collect a release, and pass it. The usual gap suits a waiting period of ten minutes.
fn pass_trial(kiosks: [KioskPass], id: Int, gap: Duration = 130s) {
  for line in ["POLL", "APPLIED {id}"] + List.filled(6, "HEALTHY {id}") {
    for kiosk in kiosks { expect send(kiosk, line).starts_with("OK") }
    _ = tasks.sleep(gap)
  }
}

test "every kiosk of the largest fleet is told to revert when the disk is full" {
  set_time_limit(300s)
  revert = "OK revert 1 /spring {digest} 600"
  var fleet = List<KioskPass>(), replies = List<Text>()
  with saved_state.Store = database.open_in("data") {
    for i in 0..5_000 {
      fleet.push(add_kiosk("kiosk-{i} touch-{i % 5} l{i % 7} gallery-{i / 8}"))
    }

    // To save time, only the first gallery is in any wave.
    first = List.filled_by(7, i => "kiosk-{i}").join(",")
    for i in 8..5_000 { expect send(none, "AWAY kiosk-{i}") == "OK" }
    for (id, name) in [(1, "spring"), (2, "summer")] {
      expect send(none, "RELEASE {name} /{name} {digest} 600 first={first}") == "OK {id}"
      pass_trial(fleet[..7], id)
      pass_trial(fleet[7..8], id)
      pass_trial(fleet[8..], id)
    }

    for i in 8..5_000 { expect send(none, "BACK kiosk-{i}") == "OK" }
    Disk.free_bytes = 0
    for line in ["PAUSE", "WITHDRAW 2"] { expect send(none, line) == "OK" }
    for kiosk in fleet {
      expect send(kiosk, "POLL") == revert
      replies.push(send(kiosk, "APPLIED 1"))
    }

    expect Set.of(replies) == Set.of<Text>(["OK", "ERR down"])
  }

  Disk.free_bytes = 1_000_000_000
  Disk.restart(0)
  with saved_state.Store = database.open_in("data") {
    for i, kiosk in fleet {
      if replies[i] != "OK" {
        expect send(kiosk, "POLL") == revert
        expect send(kiosk, "APPLIED 1") == "OK"
      }

      expect send(kiosk, "POLL") == "OK keep 1 /spring {digest} 600"
    }

    expect send(none, "STATUS") == "OK idle paused"
  }
}

test "a kiosk is told to revert however often it polls when the disk is full" {
  set_time_limit(120s)
  with saved_state.Store = database.open_in("data") {
    (_, _, west) = add_gallery_kiosks()
    expect send(none, "RELEASE spring /spring {digest} 40 first=west") == "OK 1"
    expect send(west, "POLL") == "OK install 1 /spring {digest} 40"
    Disk.free_bytes = 0
    expect send(none, "WITHDRAW 1") == "OK"
    for _ in 0..12_000 { expect send(west, "POLL") == "OK revert factory" }
  }
}

type Recall =
  | withdrawn_rolling
  | withdrawn_live
  | failed_rolling
  | failed_elsewhere
  | failed_live
  | failed_factory

// Makes a kiosk due a revert, on a disk that has room. Returns it, and what it has to go back to.
fn recalled_kiosk(recall: Recall) -> (KioskPass, Text) {
  fleet = [add_kiosk("a touch en hall"), add_kiosk("b wall en loft")]
  if recall is :failed_factory {
    expect send(fleet[0], "FAILED factory") == "OK"
    return (fleet[0], "factory")
  }

  for name in ["spring", "summer"] { _ = send(none, "RELEASE {name} /{name} {digest} 600") }
  pass_trial(fleet, 1)
  for kiosk in fleet { expect send(kiosk, "POLL").starts_with("OK install 2") }
  if recall is :withdrawn_live | :failed_live { pass_trial(fleet, 2) }
  reply = match recall {
    :withdrawn_rolling | :withdrawn_live => send(none, "WITHDRAW 2")
    :failed_elsewhere => send(fleet[1], "FAILED 2")
    else => send(fleet[0], "FAILED 2")
  }

  expect reply == "OK"
  (fleet[0], "1 /spring {digest} 600")
}

// The kiosk is told to revert, and can't confirm it. Neither call changes anything.
fn expect_unsaved_revert(kiosk: KioskPass, content: Str) {
  before = send(none, "KIOSKS")
  for _ in 0..2 {
    expect send(kiosk, "POLL") == "OK revert {content}"
    expect send(kiosk, "APPLIED {content.cut(' ').0}") == "ERR down"
  }

  expect send(none, "KIOSKS") == before
}

test "every kind of recall reaches its kiosk when nothing more can be saved" {
  set_time_limit(120s)
  (recall, is_collected) = (each(Recall.all), each(false, true))
  (kiosk, content) = with saved_state.Store = database.open_in("data") {
    recalled = recalled_kiosk(recall)
    if is_collected { _ = send(recalled.0, "POLL") }
    noisy = add_kiosk("noisy touch en shed")
    Disk.free_bytes = 0
    while send(noisy, "FAILED factory") == "OK" {}
    expect_unsaved_revert(recalled.0, recalled.1)
    recalled
  }

  Disk.restart(0)
  Disk.free_bytes = 0
  with saved_state.Store = database.open_in("data") { expect_unsaved_revert(kiosk, content) }

  Disk.free_bytes = 1_000_000_000
  with saved_state.Store = database.open_in("data") {
    expect send(kiosk, "POLL") == "OK revert {content}"
    expect send(kiosk, "APPLIED {content.cut(' ').0}") == "OK"
    expect send(kiosk, "POLL") == "OK keep {content}"
  }
}

test "a revert that DESCRIBE could call off isn't given until it's saved" {
  with saved_state.Store = database.open_in("data") {
    (door, east, west) = add_gallery_kiosks()
    expect send(none, "RELEASE spring /spring {digest} 40 first=west") == "OK 1"
    pass_trial([west], 1, gap: 9s)
    pass_trial([door, east], 1, gap: 9s)
    expect send(none, "STATUS") == "OK idle"
    expect send(none, "DESCRIBE door touch fr lobby") == "OK"

    Disk.free_bytes = 0
    while send(east, "FAILED 1") != "ERR down" {}
    expect send(east, "POLL") == "OK revert factory"
    expect send(door, "POLL") == "ERR down"

    Disk.free_bytes = 1_000_000_000
    expect send(none, "DESCRIBE door touch en lobby") == "OK"
    expect send(door, "POLL") == "OK keep 1 /spring {digest} 40"
  }
}

test "with room on the disk, a revert can't be confirmed before it's collected" {
  with saved_state.Store = database.open_in("data") {
    (kiosk, content) = recalled_kiosk(each(Recall.all))
    before = send(none, "KIOSKS")
    expect send(kiosk, "APPLIED {content.cut(' ').0}") == "ERR stale"
    expect send(none, "KIOSKS") == before
  }
}

// Each kiosk is its own model, so all of them are in release 2's first wave. Release 1 is only for
// k0, which is returned.
fn queue_wave_of(size: Int) -> KioskPass {
  fleet = List.filled_by(size, i => add_kiosk("k{i} m{i} en r{i}"))
  expect send(none, "RELEASE spring /spring {digest} 60 rooms=r0") == "OK 1"
  expect send(none, "RELEASE summer /summer {digest} 60") == "OK 2"
  fleet[0]
}

test "a withdrawal is saved when there's no room to start the next release" {
  set_time_limit(120s)
  is_restarted = each(true, false)
  with saved_state.Store = database.open_in("data") {
    _ = queue_wave_of(5_000)
    Disk.free_bytes = 0
    expect send(none, "WITHDRAW 1") == "OK"
    expect send(none, "RELEASES").contains("\n1 spring /spring {digest} 60 withdrawn")
    expect send(none, "STATUS") == "OK blocked release=2"
    Disk.free_bytes = 1_000_000_000
    if not is_restarted { expect send(none, "RESUME") == "OK" }
  }

  with saved_state.Store = database.open_in("data") {
    if is_restarted { resume_queue() }
    expect send(none, "STATUS") == "OK rolling wave=1 release=2 passed=0 waiting=5000"
  }
}

test "a failure and its revert are saved when there's no room to start the next release" {
  set_time_limit(120s)
  with saved_state.Store = database.open_in("data") {
    kiosk = queue_wave_of(5_000)
    expect send(kiosk, "POLL") == "OK install 1 /spring {digest} 60"
    Disk.free_bytes = 0
    expect send(kiosk, "FAILED 1") == "OK"
    expect send(kiosk, "POLL") == "OK revert factory"
    expect send(kiosk, "APPLIED factory") == "OK"
    expect send(none, "KIOSKS").contains("\nk0 m0 en r0 factory running")
  }
}

// Ends release 1 on a full disk in one of the ways that free the queue. Returns how many more
// failures can then be saved.
fn room_after_recall(size: Int, way: Str, has_next: Bool) -> Int {
  Disk.free_bytes = 1_000_000_000
  with saved_state.Store = database.open_in(if has_next { "with" } else { "without" }) {
    kiosk = queue_wave_of(size)
    noisy = add_kiosk("noisy m0 en r0")
    _ = add_kiosk("spare m0 en r0")
    if not has_next { expect send(none, "WITHDRAW 2") == "OK" }
    if way != "withdrawal" { expect send(kiosk, "POLL").starts_with("OK install 1") }
    if way == "failure" { expect send(none, "AWAY k0") == "OK" }
    if way is "revert" | "retirement" { _ = (send(kiosk, "FAILED 1"), send(kiosk, "POLL")) }

    Disk.free_bytes = 0
    reply = match way {
      "withdrawal" => send(none, "WITHDRAW 1")
      "failure" => send(kiosk, "FAILED 1")
      "retirement" => send(none, "RETIRE k0")
      else => send(kiosk, "APPLIED factory")
    }

    expect reply == "OK"
    var saved = 0
    while send(noisy, "FAILED factory") == "OK" { saved += 1 }
    saved
  }
}

test "a full disk saves as many recalls whatever is queued next" {
  set_time_limit(120s)
  (size, way) = (each(2_000, 2), each("withdrawal", "failure", "revert", "retirement"))
  expect room_after_recall(size, way, has_next: true)
    >= room_after_recall(size, way, has_next: false)
}

test "recalls that come at once are all saved, though a large release doesn't fit beside them" {
  set_time_limit(120s)
  with saved_state.Store = database.open_in("data") {
    kiosk = queue_wave_of(100)
    Disk.free_bytes = each(0, 4_096)
    replies = simulate(
      only: [],
      () => tasks.all(
        () => send(none, "WITHDRAW 1"),
        () => send(none, "WITHDRAW 1"),
        () => send(kiosk, "FAILED factory"),
        () => send(none, "PAUSE"),
      ),
    )
    expect replies == ("OK", "OK", "OK", "OK")
  }
}

// The store takes back every change that's being saved along with one that doesn't fit. With this
// much room, it goes on trying to write the wave.
test "no recall is lost with another caller's try at starting the next release" {
  set_time_limit(300s)
  with saved_state.Store = database.open_in("data") {
    _ = queue_wave_of(5_000)
    Disk.free_bytes = 100_000
    _ = tasks.map(["RESUME", "RESUME", "WITHDRAW 1", "WITHDRAW 1", "WITHDRAW 1"], line => {
      for _ in 0..4 {
        reply = send(none, line)
        expect reply == "OK" or (line == "RESUME" and reply == "ERR down")
      }
    })

    expect send(none, "STATUS") == "OK blocked release=2"
  }
}

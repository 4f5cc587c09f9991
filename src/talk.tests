// These tests save to a real store on a fake disk. A scene's full disk refuses every write, but
// this one gets back the space that the store has kept in reserve.
import system { FakeDisk }
import server/saved_state
import ./museum { digest }

with Fs, Disk, FileInfo, FileControl = FakeDisk.new()

fn send(pass: KioskPass?, line: Str) -> Text {
  match (pass, protocol.parse(line)) {
    (none, :command(command)) => run_command(command)
    (some(kiosk), :call(call)) => run_call(kiosk, call)
    else => panic("{line} isn't for this caller")
  } catch error.Error { status: 507, .. } {
    "full"
  }
}

fn add_kiosk(name: Str) -> KioskPass {
  KioskPass(name, send(none, "ADD {name} touch en hall").trim_prefix("OK "))
}

test "a failure, a withdrawal and a revert are saved when the disk is full" {
  is_failure = each(true, false)
  with saved_state.Store = database.open_in("data") {
    (tester, spare) = (add_kiosk("a"), add_kiosk("b"))
    for name in ["spring", "summer"] { _ = send(none, "RELEASE {name} /{name} {digest} 60") }
    expect send(tester, "POLL") == "OK install 1 /spring {digest} 60"

    Disk.free_bytes = 0
    expect send(none, "ADD c touch en hall") == "full"
    expect (if is_failure { send(tester, "FAILED 1") } else { send(none, "WITHDRAW 1") }) == "OK"

    // A kiosk that has nothing to revert doesn't draw on the reserve by polling.
    expect send(spare, "POLL") == "full"
    expect send(tester, "POLL") == "OK revert factory"
    expect send(tester, "APPLIED factory") == "OK"
  }

  Disk.restart(0)
  with saved_state.Store = database.open_in("data") {
    expect queries.run(database.state(), :status, Clock.now())
      == "OK rolling wave=1 release=2 passed=0 waiting=1"
  }
}

test "a pause is saved when the disk is full" {
  with saved_state.Store = database.open_in("data") {
    _ = add_kiosk("a")
    Disk.free_bytes = 0
    expect send(none, "ADD b touch en hall") == "full"
    expect send(none, "PAUSE") == "OK"
  }

  Disk.restart(0)
  with saved_state.Store = database.open_in("data") { expect database.state().is_paused }
}

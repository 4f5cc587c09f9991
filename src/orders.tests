import tasks
import ./museum { digest, Museum }

// Every kiosk has passed release 1. A release's waves here are a, then b and c, and then d.
fn hall() -> Museum {
  var museum = Museum.of(["a m en hall", "b m en hall", "c m en hall", "d m en hall"])
  museum.roll_out("first")
  museum
}

test "a failure withdraws the release, and each updated kiosk goes back to its own last good one" {
  var museum = Museum.of(["a m en hall", "b m fr hall", "c m en hall", "d m en hall"])
  museum.roll_out("english", "languages=en")
  _ = museum.queue("bad")
  expect museum.waiting() == "a b"
  museum.pass("a")
  expect museum.poll("b") == "install 2"
  for _ in 0..2 { expect museum.call("b", "FAILED 2") == "OK" }

  expect museum.staff("RELEASES 1") == "OK 1\n2 bad /bad {digest} 60 withdrawn failed_on=b"
  expect museum.call("a", "POLL") == "OK revert 1 /english {digest} 60"
  expect museum.poll("b") == "revert factory"
  expect museum.poll("c") == "keep 1"
}

test "a kiosk that was gone when its wave opened never gets the withdrawn release" {
  var museum = hall()
  _ = museum.queue("bad")
  expect museum.pass_wave() == "a"
  expect museum.apply("b") == "2"
  _ = museum.call("b", "FAILED 2")
  museum.now += 400 * 24h
  expect museum.poll("c") == "keep 1"
}

test "good news about a withdrawn release is refused" {
  var museum = hall()
  _ = museum.queue("bad")
  expect museum.apply("a") == "2"
  expect museum.staff("WITHDRAW 2") == "OK"
  for report in ["APPLIED 2", "HEALTHY 2"] { expect museum.call("a", report) == "ERR stale" }
  expect museum.staff("WAITING").contains("a m en hall 2 recalled good=1")
}

test "a revert is repeated until it's confirmed, and the next release waits for that" {
  var museum = hall()
  for name in ["bad", "fix"] { _ = museum.queue(name) }
  _ = museum.poll("a")
  _ = museum.call("a", "FAILED 2")
  for _ in 0..2 { expect museum.poll("a") == "revert 1" }
  expect museum.call("a", "HEALTHY 1") == "ERR unapplied"
  expect museum.staff("RELEASES 2").ends_with("queued")

  expect museum.call("a", "APPLIED 1") == "OK"
  expect museum.poll("a") == "install 3"
}

test "a revert skips releases that have been withdrawn, even after it was ordered" {
  var museum = hall()
  for name in ["second", "third"] { museum.roll_out(name) }
  _ = museum.staff("WITHDRAW 3")
  expect museum.poll("a") == "revert 2"
  _ = museum.staff("WITHDRAW 2")
  expect museum.call("a", "APPLIED 2") == "ERR stale"
  for name in ["a", "b"] { expect museum.poll(name) == "revert 1" }
}

test "a queued release that's withdrawn is skipped" {
  var museum = hall()
  for name in ["second", "third", "fourth"] { _ = museum.queue(name) }
  for id in [3, 2] { _ = museum.staff("WITHDRAW {id}") }
  expect museum.poll("a") == "install 4"
}

test "a failure of a live release sends only that kiosk back, until there's a newer one" {
  var museum = hall()
  museum.roll_out("second")
  _ = museum.call("a", "FAILED 2")
  expect museum.apply("a") == "1"
  expect museum.poll("a") == "keep 1"
  expect museum.poll("b") == "keep 2"

  _ = museum.call("a", "FAILED 1")
  expect museum.apply("a") == "factory"
  expect museum.poll("a") == "keep factory"
  _ = museum.queue("third")
  expect museum.poll("a") == "install 3"
}

test "withdrawn releases don't make a kiosk forget its last good one" {
  var museum = hall()
  for id in 2..70 {
    _ = museum.queue("bad-{id}")
    expect museum.pass_wave() == "a"
    _ = museum.staff("WITHDRAW {id}")
    expect museum.apply("a") == "1"
  }
}

test "a kiosk remembers its last 64 good releases" {
  var museum = Museum.of(["a m en hall"])
  for id in 1..=65 { museum.roll_out("release-{id}") }
  for id in 3..=65 { _ = museum.staff("WITHDRAW {id}") }
  expect museum.poll("a") == "revert 2"
  _ = museum.staff("WITHDRAW 2")
  expect museum.poll("a") == "revert factory"
}

test "a kiosk that was put in a wave by mistake still isn't given a release that isn't for it" {
  var museum = Museum.of(["a m en hall", "b m fr hall"])
  _ = museum.queue("english", "languages=en")
  museum.state.edit_kiosk("b", kiosk => { kiosk.member_of = ReleaseId(1) })
  expect museum.poll("b") == "keep factory"
}

test "a POLL spends no time on a long history of releases that the kiosk can't have" {
  set_time_limit(120s)
  (status, audience): (releases.Status, Str) = each(
    (:queued, ""),
    (:withdrawn(none), ""),
    (:live, "rooms=foyer,shop"),
    (:live, "models=wall"),
    (:live, "languages=fr rooms=foyer,hall"),
  )
  var museum = Museum.of(["a m en hall", "b wall fr foyer"])
  expect museum.staff("PAUSE") == "OK" and museum.queue("r1", audience) == "OK 1"
  release = museum.state.release(ReleaseId(1))
  for id in 1..=5_000 {
    museum.state.releases.put(ReleaseId(id), releases.Release { ..release, name: "r{id}", status })
  }

  order = tasks.isolated(limits: tasks.Limits { cpu: :total(1ms) }, () => {
    next_order(museum.state, "a", museum.state.kiosk("a"), museum.now)
  })

  expect order == Order { action: :keep, content: none }
}

test "a new kiosk gets the newest live release for it, however each one's audience was given" {
  audiences = ["", "rooms=hall", "rooms=hall,loft models=m,wall", "rooms=hall,loft,nook,shed"]
  var museum = Museum.of(["a m en hall", "b m en loft"])
  for name in ["first", "second"] { museum.roll_out(name, each(audiences)) }
  for name, rooms in Map.of_pairs([("few", "loft"), ("many", "loft,nook,shed,shop")]) {
    museum.roll_out(name, "rooms={rooms}")
  }

  _ = museum.staff("ADD c m en hall")
  expect museum.poll("c") == "install 2"
}

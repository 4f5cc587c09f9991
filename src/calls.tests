import ./museum { digest, Museum }

// `a` is the first wave of release 1.
fn hall() -> Museum {
  var museum = Museum.of(["a touch en hall", "b touch en hall"])
  expect museum.queue("spring") == "OK 1"
  museum
}

test "a kiosk in the wave is told to install until it confirms, and the spare isn't" {
  var museum = hall()
  for _ in 0..2 {
    expect museum.call("a", "POLL") == "OK install 1 /spring {digest} 60"
  }

  expect museum.call("a", "APPLIED 1") == "OK"
  expect museum.call("a", "POLL") == "OK keep 1 /spring {digest} 60"
  expect museum.call("b", "POLL") == "OK keep factory"
}

test "reports only count for content that was collected and applied" {
  var museum = hall()
  expect museum.call("a", "APPLIED 1") == "ERR stale"
  expect museum.call("b", "HEALTHY 1") == "ERR stale"
  expect museum.poll("a") == "install 1"
  expect museum.call("a", "HEALTHY 1") == "ERR unapplied"
  expect museum.call("a", "HEALTHY factory") == "ERR stale"
}

test "a kiosk passes after a waiting period of healthy reports, counted from its last APPLIED" {
  var museum = hall()
  expect museum.apply("a") == "1"
  expect museum.report_healthy("a", "1", times: 4) == "OK trying"
  expect museum.call("a", "APPLIED 1") == "OK"
  expect museum.report_healthy("a", "1", times: 4) == "OK trying"
  expect museum.staff("WAITING")
    == "OK 1\na touch en hall 1 trying good=factory seen=1970-01-01T00:02:00.000Z"
  expect museum.report_healthy("a", "1", times: 1) == "OK passed"
  expect not museum.names("WAITING").has("a")
}

test "polling isn't a healthy report" {
  var museum = hall()
  expect museum.apply("a") == "1"
  for _ in 0..10 {
    museum.now += 15s
    expect museum.poll("a") == "keep 1"
  }

  expect museum.call("a", "HEALTHY 1") == "OK trying"
}

test "the first wave goes to a kiosk that has called in lately" {
  var museum = Museum.of(["a touch en hall", "b touch en hall", "c touch en hall"])
  _ = museum.poll("a")
  museum.now += 11m
  for name in ["b", "c"] { _ = museum.poll(name) }
  _ = museum.queue("spring")
  expect museum.waiting() == "b"
}

test "a withdrawal only names the kiosk that failed if its failure came first" {
  var museum = Museum.galleries()
  expect museum.queue("spring", "first=west") == "OK 1"
  expect museum.poll("west") == "install 1"
  is_failure_first = each(true, false)
  if is_failure_first { expect museum.call("west", "FAILED 1") == "OK" }
  expect museum.staff("WITHDRAW 1") == "OK"
  if not is_failure_first { expect museum.call("west", "FAILED 1") == "OK" }
  status = if is_failure_first { "withdrawn failed_on=west" } else { "withdrawn" }
  expect museum.staff("RELEASES").ends_with(" 40 {status} first=west")
}

test "a healthy report for factory content does nothing for the kiosk's wave" {
  var museum = Museum.galleries()
  expect museum.queue("spring", "first=west") == "OK 1"
  expect museum.call("west", "HEALTHY factory") == "OK passed"
  expect museum.staff("STATUS") == "OK rolling wave=1 release=1 passed=0 waiting=1"
  expect museum.call("door", "POLL") == "OK keep factory"
}

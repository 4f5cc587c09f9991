// A museum for tests to send requests to. It runs them as the server does, but with no network or
// disk, and it fails the test if a change breaks one of the State's rules.
import server/saved_state
import ./calls
import ./commands
import ./protocol
import ./queries
import ./rejection { Rejection }
import ./state { State }
import ./trial { Reading }

pub const digest = "0123456789abcdef0123456789abcdef0123456789abcdef0123456789abcdef"

// Left to itself, the server sends a release to door, then east, then west.
pub const gallery_kiosks = ["door touch en lobby", "east touch en atrium", "west touch en atrium"]

pub data Museum {
  state: State = State {},
  now: Moment = Moment.epoch(),
  wait_seconds: Int = 60,  // The waiting period that `queue` gives each release.
}

// A museum's two clocks always agree. main.tests and trial.tests set one of them.
pub fn reading_at(now: Moment) -> Reading {
  Reading { wall: now, steady: MonotonicTime.distant_past() + (now - Moment.epoch()) }
}

// Each line is a kiosk's name, model, language and room.
pub fn Museum.of(lines: [Str]) -> Museum {
  var museum = Museum {}
  for line in lines { expect museum.staff("ADD {line}").starts_with("OK") }
  museum
}

// Has door, east, west and any others, and a waiting period of 40 seconds.
pub fn Museum.galleries(others: [Str] = []) -> Museum {
  Museum { ..Museum.of(gallery_kiosks + others), wait_seconds: 40 }
}

pub fn Museum.staff(edit self, line: Str) -> Text {
  request = protocol.parse(line) catch reason { return "ERR {reason.name}" }
  match request {
    :query(query) => queries.run(@state, query, @now) catch reason { "ERR {reason.name}" }
    :command(command) => @change((state, now) => commands.run(edit state, command, now))
    else => panic("{line} isn't for staff")
  }
}

pub fn Museum.call(edit self, kiosk: Str, line: Str) -> Text {
  :call(call) = protocol.parse(line) else panic("{line} isn't for a kiosk")
  @change((state, now) => calls.run(edit state, kiosk, call, now, reading_at(now)))
}

fn Museum.change(edit self, apply: fn(edit State, Moment) -> Text fails Rejection) -> Text {
  var draft = copy @state, tx = saved_state.fake_tx("", @now)
  reply = apply(edit draft, @now) catch reason { return "ERR {reason.name}" }
  saved_state.run_rules(@state, draft, edit tx)
  expect tx.broken_rule?.text() is none
  @state = draft
  reply
}

// Tries an edit on a copy of the State, and returns the name of the first rule that it breaks.
pub fn Museum.rule_broken_by(self, make_edit: fn(edit State)) -> Text? {
  var after = copy @state, tx = saved_state.fake_tx("", @now)
  make_edit(edit after)
  saved_state.run_rules(@state, after, edit tx)
  tx.broken_rule.map(rule => copy Str(rule.text()))
}

pub fn Museum.queue(edit self, name: Str, options: Str = "") -> Text {
  @staff("RELEASE {name} /{name} {digest} {@wait_seconds} {options}")
}

// The first word of each line of a listing.
pub fn Museum.names(edit self, query: Str) -> List<Text> {
  @staff(query).lines()[1..].map(line => copy line.cut(' ').0)
}

// The kiosks that the queue is waiting for.
pub fn Museum.waiting(edit self) -> Text { @names("WAITING").join(" ") }

// Returns just the order's action and content, as in "install 2".
pub fn Museum.poll(edit self, kiosk: Str) -> Text {
  @call(kiosk, "POLL").words().list()[1..3].join(" ")
}

// The kiosk collects its order and confirms it. Returns the content.
pub fn Museum.apply(edit self, kiosk: Str) -> Text {
  content: Text = @poll(kiosk).words().list()[1]
  expect @call(kiosk, "APPLIED {content}") == "OK"
  content
}

// Time passes, in which just these kiosks go on calling.
pub fn Museum.wait(edit self, seconds: Int, calling: [Str] = []) {
  for _ in 0..seconds {
    @now += 1s
    for kiosk in calling { _ = @poll(kiosk) }
  }
}

// Each report follows the longest silence that's allowed, so five of them pass a trial. Returns the
// last reply.
pub fn Museum.report_healthy(edit self, kiosk: Str, content: Str, times: Int) -> Text {
  var reply = ""
  for _ in 0..times {
    @now += 1s * @wait_seconds / 4
    reply = @call(kiosk, "HEALTHY {content}")
  }

  reply
}

// The kiosk takes its order, and reports healthy for just the waiting period.
pub fn Museum.pass(edit self, kiosk: Str, calling: [Str] = []) {
  content = @apply(kiosk)
  for _ in 0..@wait_seconds by 5 {
    expect @call(kiosk, "HEALTHY {content}") == "OK trying"
    @wait(5, calling)
  }

  expect @call(kiosk, "HEALTHY {content}") == "OK passed"
}

// Has each kiosk that the queue is waiting for pass, and returns their names.
pub fn Museum.pass_wave(edit self) -> Text {
  wave = @names("WAITING")
  for kiosk in wave { @pass(kiosk) }
  wave.join(" ")
}

// Queues a release, and takes it through all of its waves.
pub fn Museum.roll_out(edit self, name: Str, options: Str = "") {
  expect @queue(name, options).starts_with("OK")
  while @pass_wave() != "" {}
}

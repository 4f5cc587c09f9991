// Runs random histories, and holds the server to the rules in NOTES.md. The Observer keeps its own
// record of what was said, and judges the replies by that.
import ./museum { Museum }
import ./names { content_name }

type Seat = Int where 0 <= it <= 5
type Kind = Int where 0 <= it <= 1
type Room = Int where 0 <= it <= 2
type Number = Int where 1 <= it <= 4
type Watch = Int where 1 <= it <= 300
type Seats = List<Seat> where it.size <= 3
data Place { model: Kind, language: Kind, room: Room }
type Target = everyone | model(Kind) | language(Kind) | room(Room)

type Step =
  | add(Seat, Place)
  | describe(Seat, Place)
  | retire(Seat)
  | away(Seat)
  | back(Seat)
  | queue(Target, Watch?)
  | queue_named(Target, Watch?, Seats)
  | withdraw(Number)
  | set_paused(Bool)
  | poll(Seat)
  | applied(Seat)
  | healthy(Seat)
  | failed(Seat)
  | pass(Seat)
  | pass_wave
  | finish
  | sleep(seconds: u8)

data Screen {
  place: Place,
  is_away: Bool = false,
  given: Text = "factory",
  has_failed: Bool = false,
  is_reverting: Bool = false,
  reports: List<Moment> = [],  // The healthy ones since it last applied anything.
  passed: List<Text> = [],
  heard: Moment = Moment.epoch(),  // When a call of its own last got OK.
}

data Observer {
  museum: Museum = Museum {},
  screens: Map<Text, Screen> = Map(),
  targets: List<Target> = [],
  named: List<List<Text>> = [],  // Each release's first=.
  watches: Map<Text, Watch> = Map(),
  withdrawn: Set<Text> = Set(),
  is_paused: Bool = false,
  statuses: List<Text> = [],  // Each release's, after the last request.
  release: Text = "",         // The release that was rolling out at the last check,
  wave: Text = "",            // its open wave,
  reached: List<Text> = [],   // and the kiosks that the release had reached.
}

fn Place.words(self) -> Text { "m{@model} l{@language} r{@room}" }

fn Target.words(self) -> Text {
  match self {
    :everyone => ""
    :model(model) => "models=m{model}"
    :language(language) => "languages=l{language}"
    :room(room) => "rooms=r{room}"
  }
}

fn Target.includes(self, place: Place) -> Bool {
  match self {
    :everyone => true
    :model(model) => place.model == model
    :language(language) => place.language == language
    :room(room) => place.room == room
  }
}

fn Observer.accepts(edit self, command: Str) -> Bool { @museum.staff(command).starts_with("OK") }

fn Observer.run(edit self, step: Step) {
  match step {
    :add(seat, place) => if @accepts("ADD k{seat} {place.words()}") {
      @screens["k{seat}"] = Screen { place }
    }
    :describe(seat, place) => if @accepts("DESCRIBE k{seat} {place.words()}") {
      @screen("k{seat}").place = place
    }
    :retire(seat) => if @accepts("RETIRE k{seat}") { _ = @screens.swap_remove("k{seat}") }
    :away(seat) => if @accepts("AWAY k{seat}") { @screen("k{seat}").is_away = true }
    :back(seat) => if @accepts("BACK k{seat}") { @screen("k{seat}").is_away = false }
    :queue(target, watch) => @queue(target, watch, [])
    :queue_named(target, watch, seats) => @queue(target, watch, seats.map(seat => "k{seat}"))
    :set_paused(is_paused) => {
      expect @accepts(if is_paused { "PAUSE" } else { "RESUME" })
      @is_paused = is_paused
    }
    :withdraw(id) => if @accepts("WITHDRAW {id}") { @withdrawn.add("{id}") }
    :poll(seat) => if @screens.has("k{seat}") { @poll("k{seat}") }
    :applied(seat) => if @screens.has("k{seat}") { @applied("k{seat}") }
    :healthy(seat) => if @screens.has("k{seat}") { @healthy("k{seat}") }
    :failed(seat) => if @screens.has("k{seat}") { @failed("k{seat}") }
    :pass(seat) => if @screens.has("k{seat}") { @pass("k{seat}") }
    :pass_wave => for name in @museum.names("WAITING") {
      @pass(name)
      @check_waves()
    }
    :finish => @finish()
    :sleep(seconds) => @museum.now += 1s * seconds
  }

  @check_hold()
  @check_waves()
  @check_blocked()
}

fn Observer.queue(edit self, target: Target, watch: Watch?, named: [Text]) {
  options = target.words()
    + (if watch is some(seconds) { " watch={seconds}" } else { "" })
    + if named.is_empty() { "" } else { " first={named.join(",")}" }
  reply = @museum.queue("r{@targets.size}", options)
  expect reply == @reply_to_queue(target, named)
  if not reply.starts_with("OK") { return }
  @targets.push(target)
  @named.push(named)
  if watch is some(seconds) { @watches["{@targets.size}"] = seconds }
}

fn Observer.reply_to_queue(self, target: Target, named: [Text]) -> Text {
  if named.any(name => not @screens.has(name)) { return "ERR missing" }
  if not @screens.any((_, screen) => target.includes(screen.place)) { return "ERR nobody" }
  if @has_safe_first_wave(target, named) { "OK {@targets.size + 1}" } else { "ERR no_safe_wave" }
}

// The named kiosks that have to be in the first wave of a release that starts now.
fn Observer.due_first(self, target: Target, named: [Text]) -> List<Text> {
  named.filter(name => {
    @screens.get(name) is some(it) and not it.is_away and target.includes(it.place)
  })
}

// Notes that a call of the kiosk's got OK.
fn Observer.hear(edit self, name: Str) {
  @screen(name).heard = @museum.now
  @check_hold()
}

// The kiosks that are dark, if this release is rolling out.
fn Observer.dark(self, id: Str) -> List<Text> {
  watch = @watches.get(id) else return []
  @screens.keys().filter(name => {
    @screens.get(name) is some(it)
      and not it.is_away
      and it.given == id
      and it.heard + 1s * watch < @museum.now
  })
}

fn Observer.is_on_hold(self, id: Str) -> Bool { @is_paused or not @dark(id).is_empty() }

fn Observer.screen(edit self, name: Str) -> edit Screen {
  edit screen = @screens.get(name) else panic("the server accepted an unknown kiosk")
  screen
}

// Whether a release is still meant for a kiosk, going by its line in RELEASES.
fn Observer.suits(edit self, id: Str, place: Place) -> Bool {
  line = @museum.staff("RELEASES")
      .lines()
      .first_where(line => line.starts_with("{id} "))
      .map(line => copy line)
    else panic("there's no release {id}")
  [
    ("models=", "m{place.model}"),
    ("languages=", "l{place.language}"),
    ("rooms=", "r{place.room}"),
  ].all(((key, name)) => line.words().all(word => not word.starts_with(key) or word.contains(name)))
}

fn Observer.rolling(edit self) -> Text? {
  ["OK", "rolling", _, release, ..] =
    @museum.staff("STATUS").words().list().map(word => copy word)[..] else return none
  copy release.trim_prefix("release=")
}

fn Observer.is_due_revert(edit self, screen: Screen) -> Bool {
  screen.has_failed
    or screen.is_reverting
    or @withdrawn.has(screen.given)
    or (screen.given != "factory" and not @suits(screen.given, screen.place))
}

fn Observer.neighbors_in_service(self, name: Str) -> List<Text> {
  room = @screens.get(name)?.place.room
  @screens.keys().filter(other => {
    other != name and @screens.get(other) is some(it) and it.place.room == room and not it.is_away
  })
}

// Whether the kiosk has neighbors in service, and none of them is steady.
fn Observer.is_uncovered(edit self, name: Str) -> Bool {
  neighbors = @neighbors_in_service(name)
  for neighbor in neighbors {
    screen = copy @screen(neighbor)
    is_on_trial = not screen.passed.has(screen.given) and screen.given == @rolling()
    if not is_on_trial and not @is_due_revert(screen) { return false }
  }

  not neighbors.is_empty()
}

fn Observer.poll(edit self, name: Str) {
  order = @museum.poll(name)
  content: Text = order.words().list()[1]
  expect not @withdrawn.has(content)

  screen = copy @screen(name)
  if screen.has_failed or @withdrawn.has(screen.given) {
    var last_good = "factory"
    for id in screen.passed.sorted_by(id => id.to_int() else panic("that isn't an id")) {
      if not @withdrawn.has(id) and @suits(id, screen.place) { last_good = id }
    }

    expect order == "revert {last_good}"
  }

  if content.to_int() is some(id) { expect @targets[id - 1].includes(screen.place) }
  if content == @rolling() and content != screen.given {
    expect not @is_uncovered(name) and not @is_on_hold(content)
  }

  @screen(name).is_reverting = order.starts_with("revert")
  @screen(name).given = content
  @screen(name).has_failed = false
  @hear(name)
}

fn Observer.applied(edit self, name: Str) {
  given = copy @screen(name).given
  if @museum.call(name, "APPLIED {given}") == "OK" {
    @screen(name).reports.clear()
    @screen(name).is_reverting = false
    @hear(name)
  }
}

fn Observer.healthy(edit self, name: Str) {
  @museum.now += 15s
  now = @museum.now
  screen = copy @screen(name)
  reply = @museum.call(name, "HEALTHY {screen.given}")
  if reply.starts_with("ERR") { return }
  @hear(name)
  if screen.given == "factory" or screen.passed.has(screen.given) { return }

  // Every stretch of 15 seconds in the last minute needs a report, and so does the time before it.
  reports = screen.reports + [now]
  was_heard = every ago in 0..61 { reports.any(report => 0s <= now - 1s * ago - report < 15s) }
  expect reply == if was_heard { "OK passed" } else { "OK trying" }
  @screen(name).reports = reports
  if was_heard { @screen(name).passed.push(screen.given) }
}

fn Observer.failed(edit self, name: Str) {
  given = copy @screen(name).given
  if @museum.staff("STATUS").starts_with("OK rolling")
      and @museum.staff("STATUS").contains("release={given} ") {
    @withdrawn.add(given)
  }

  expect @museum.call(name, "FAILED {given}") == "OK"
  @screen(name).has_failed = true
  @screen(name).passed.retain(id => id != given)
  @hear(name)
}

fn Observer.pass(edit self, name: Str) {
  @poll(name)
  @applied(name)
  for _ in 0..5 { @healthy(name) }
}

// Each dark kiosk calls in.
fn Observer.end_darkness(edit self) {
  id = @rolling() else return
  for name in @dark(id) {
    @poll(name)
    @check_waves()
  }
}

// With kiosks that behave, the queue always empties, or reaches a release with no safe first wave.
fn Observer.finish(edit self) {
  @run(:set_paused(false))
  @end_darkness()
  for _ in 0..=10 * (@targets.size + 1) {
    for name in @museum.names("WAITING") {
      @pass(name)
      @check_waves()
      @end_darkness()
    }

    @check_waves()
    @check_blocked()
  }

  status = @museum.staff("STATUS")
  expect status == "OK idle" or status.starts_with("OK blocked")
}

// Whether the kiosk would be told to run a release, if it were the next to call.
fn Observer.is_offered(self, name: Str, id: Str) -> Bool {
  var probe = copy @museum
  order = probe.poll(name)
  if not order.starts_with("revert") { return order.ends_with(" {id}") }
  _ = probe.apply(name)
  probe.poll(name).ends_with(" {id}")
}

fn Observer.is_member(self, name: Str, id: Str) -> Bool {
  content_name(@museum.state.kiosk(name).member_of) == id
}

// A release only starts or spreads in a request that leaves it clear of any hold.
fn Observer.check_hold(edit self) {
  statuses = @museum.staff("RELEASES").lines()[1..].map(line => {
    line.words()
      .list()[5..]
      .filter(word => not word.contains("=") or word.starts_with("wave="))
      .join(" ")
  })

  for i, status in statuses {
    is_spreading = status == "live" or status.starts_with("rolling")
    if is_spreading and @statuses.get(i) != status { expect not @is_on_hold("{i + 1}") }
  }

  @statuses = statuses
}

// The release is offered to just the kiosks in its waves, apart from those that have to wait.
fn Observer.check_waves(edit self) {
  ["OK", "rolling", wave, release, ..] =
    @museum.staff("STATUS").words().list().map(word => copy word)[..] else return
  id = release.trim_prefix("release=")
  var inside = List<Screen>(), outside = List<Screen>()
  for name, screen in copy @screens {
    is_member = @is_member(name, id)
    is_free = is_member and (screen.given == id or not (@is_uncovered(name) or @is_on_hold(id)))
    expect @is_offered(name, id) == is_free
    if is_member { inside.push(screen) } else { outside.push(screen) }
  }

  members = @screens.keys().filter(name => @is_member(name, id))
  @check_waiting(id, members)
  earlier = replace(edit @reached, members)
  is_new = replace(edit @wave, wave) != wave
  has_just_started = replace(edit @release, id) != id
  if wave != "wave=1" {
    joined = members.filter(name => not earlier.has(name))
    expect members.size == earlier.size + joined.size
    expect joined.is_empty() != is_new
    if is_new { @check_later_wave(id, earlier, joined) }
    return
  }

  at = (id.to_int() else panic("that isn't an id")) - 1
  expect is_safe_first_wave(@targets[at], inside, outside)
  due = if has_just_started { @due_first(@targets[at], @named[at]) } else { earlier }
  @check_places(members, due)
}

// A first wave has the kiosks that are due a place, and others only for what those leave untried.
fn Observer.check_places(self, members: [Text], due: [Text]) {
  expect due.all(name => members.has(name))
  testers = due.filter_map(name => {
    if @screens.get(name) is some(it) and not it.is_away { some(it.place) } else { none }
  })

  for name, screen in @screens {
    if due.has(name) or not members.has(name) { continue }
    expect testers.all(place => place.model != screen.place.model)
      or testers.all(place => place.language != screen.place.language)
  }
}

// A later wave takes no whole room, and is as large as it can be without doing so.
fn Observer.check_later_wave(edit self, id: Str, earlier: [Text], joined: [Text]) {
  var allowed = 0
  for room in 0..=2 {
    var in_service = 0, in_need = 0, taken = 0
    for name, screen in copy @screens {
      if screen.place.room != room or screen.is_away { continue }
      in_service += 1
      if not earlier.has(name) and @suits(id, screen.place) { in_need += 1 }
      if joined.has(name) { taken += 1 }
    }

    expect in_service < 2 or taken < in_service
    allowed += if in_service < 2 { in_need } else { min(in_need, in_service - 1) }
  }

  expect joined.size == min(allowed, 2 * @screens.count((_, screen) => screen.passed.has(id)))
}

// Staff see each member in service that hasn't passed, the neighbors of one that has to wait for
// them, and the dark kiosks. With none of those and no pause, the queue should have moved on.
fn Observer.check_waiting(edit self, id: Str, members: [Text]) {
  dark = @dark(id)
  var expected = Set.of(dark)
  for name in members {
    screen = copy @screen(name)
    if screen.is_away or screen.passed.has(id) { continue }
    expected.add(name)
    if screen.given != id and @is_uncovered(name) { expected.extend(@neighbors_in_service(name)) }
  }

  expect @museum.names("WAITING") == expected.keys().sorted()
  expect @is_paused or expected.size > 0
  ending = " waiting={expected.size}"
    + (if dark.is_empty() { "" } else { " dark={dark.size}" })
    + if @is_paused { " paused" } else { "" }
  expect @museum.staff("STATUS").ends_with(ending)
}

// The queue may only be blocked if no set of kiosks would make a safe first wave.
fn Observer.check_blocked(edit self) {
  status = @museum.staff("STATUS")
  expect status.ends_with(" paused") == @is_paused
  expect not status.starts_with(if @is_paused { "OK blocked" } else { "OK queued" })
  id = status.strip_prefix("OK blocked release=")?.to_int() else return
  expect not @has_safe_first_wave(@targets[id - 1], @named[id - 1])
}

fn Observer.has_safe_first_wave(self, target: Target, named: [Text]) -> Bool {
  due = @due_first(target, named)
  entries = @screens.entry_list()
  for bits in 1..1 << entries.size {
    var inside = List<Screen>(), outside = List<Screen>()
    for i, entry in entries {
      is_inside = (bits >> i) % 2 == 1 or due.has(entry.key)
      if is_inside { inside.push(entry.value) } else { outside.push(entry.value) }
    }

    if is_safe_first_wave(target, inside, outside) { return true }
  }

  false
}

fn is_safe_first_wave(target: Target, inside: [Screen], outside: [Screen]) -> Bool {
  fleet = inside + outside
  testers = inside.filter(screen => not screen.is_away)
  covers = every screen in fleet {
    if target.includes(screen.place) {
      testers.any(tester => tester.place.model == screen.place.model)
        and testers.any(tester => tester.place.language == screen.place.language)
    }
  }

  spares = every member in inside {
    fleet.count(screen => screen.place.room == member.place.room) == 1
      or outside.any(spare => spare.place.room == member.place.room and not spare.is_away)
  }

  covers and spares and inside.all(member => target.includes(member.place))
}

type Steps = List<Step> where it.size <= 60

test "no history breaks a rule" (places: [Place; 5], watch: Watch?, steps: Steps) {
  set_time_limit(120s)
  var observer = Observer {}
  for seat, place in places { observer.run(:add(seat, place)) }
  for step in [Step.queue(:everyone, none), :finish, :queue(:everyone, watch)] {
    observer.run(step)
  }

  for step in steps { observer.run(step) }
  observer.finish()
}

// The pause lets the fleet change between the naming and the start.
test "no history breaks a rule for a release that names kiosks" (
  places: [Place; 6],
  target: Target,
  seats: Seats,
  steps: Steps,
) {
  set_time_limit(120s)
  var observer = Observer {}
  for seat, place in places { observer.run(:add(seat, place)) }
  observer.run(:set_paused(true))
  observer.run(:queue_named(target, none, seats))
  for step in steps { observer.run(step) }
  observer.finish()
}

type Upsets = List<Upset> where it.size <= 20
type Upset = away(Seat) | back(Seat) | poll(Seat) | break_down(Seat) | pass(Seat) | pause

// Nothing here withdraws the release, so it has to get through to everyone.
test "a release that has started becomes live once every kiosk in service behaves" (
  rooms: [Room; 6],
  watch: Watch?,
  seats: Seats,
  upsets: Upsets,
) {
  set_time_limit(120s)
  var observer = Observer {}
  for seat, room in rooms {
    observer.run(:add(seat, Place { model: 0, language: 0, room }))
  }

  // If the names fill a room, they're refused, and the release goes without.
  observer.run(:queue_named(:everyone, watch, seats))
  if observer.targets.is_empty() { observer.run(:queue(:everyone, watch)) }
  for upset in upsets {
    match upset {
      :away(seat) => observer.run(:away(seat))
      :back(seat) => observer.run(:back(seat))
      :poll(seat) => observer.run(:poll(seat))
      :pass(seat) => observer.run(:pass(seat))
      :pause => observer.run(:set_paused(true))
      :break_down(seat) => if observer.screen("k{seat}").given == "factory" {
        observer.run(:failed(seat))
      }
    }
  }

  observer.run(:set_paused(false))
  observer.end_darkness()

  // One round confirms the reverts, and in each of the others a kiosk passes. Those that are away
  // stay silent, and the rest call in whatever WAITING says.
  for _ in 0..=rooms.size {
    for seat in 0..rooms.size {
      if not observer.screen("k{seat}").is_away { observer.run(:pass(seat)) }
      observer.end_darkness()
    }
  }

  expect observer.museum.staff("RELEASES").contains(" live ")
  expect observer.screens.all((_, screen) => screen.is_away or screen.passed.has("1"))
}

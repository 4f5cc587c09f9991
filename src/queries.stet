// The staff's commands that only read.
import ./kiosks { Kiosk, Profile }
import ./names { content_name, Name, ReleaseId }
import ./protocol { Query }
import ./releases { Release, Selection }
import ./state { State }
import ./waiting { WaitingList }

const page_size = 100

// Returns the reply.
pub fn run(state: State, query: Query, now: Moment) -> Text {
  match query {
    :status => "OK {status(state, now)}" + if state.is_paused { " paused" } else { "" }
    :kiosks(after) => {
      page = state.kiosks.all().after(after else "").limit(page_size)
      listing(page.map(row => kiosk_line(state, row.key(), row.value())))
    }
    :waiting(after) => listing(waiting_lines(state, after, now))
    :releases(after) => {
      page = state.releases.all().after(after else ReleaseId(0)).limit(page_size)
      listing(page.map(row => release_line(row.key(), row.value())))
    }
  }
}

// What the queue is doing, or why it isn't moving.
fn status(state: State, now: Moment) -> Text {
  fleet = state.kiosks.all().values()
  list = WaitingList(state, now)
  waiting = fleet.count(kiosk => list.has(state, kiosk))
  if state.rolling() is some(id) {
    passed = fleet.count(kiosk => kiosk.has_passed(id))
    dark = fleet.count(kiosk => list.is_dark(kiosk))
    return "{state.release(id).status.describe()} release={id} passed={passed} waiting={waiting}"
      + if dark > 0 { " dark={dark}" } else { "" }
  }

  if waiting > 0 { return "reverting waiting={waiting}" }
  id = state.head_of_queue() else return "idle"
  if state.is_paused { "queued release={id}" } else { "blocked release={id}" }
}

fn listing(lines: [Text]) -> Text {
  var reply = "OK {lines.size}"
  for line in lines { reply.add("\n{line}") }
  reply
}

fn kiosk_line(state: State, name: Name, kiosk: Kiosk) -> Text {
  Profile { model, language, room } = kiosk.profile
  stage = match kiosk.stage {
    :failed => "failed"
    _ if state.has_bad_content(kiosk) => "recalled"
    :installing => "installing"
    :reverting => "reverting"
    :running => "running"
    :trying(_) => "trying"
  }

  seen = if kiosk.last_call is some(moment) { "{moment}" } else { "never" }
  "{name} {model} {language} {room} {content_name(kiosk.content)} {stage}"
    + " good={content_name(state.good_releases(kiosk).last())} seen={seen}"
    + if kiosk.is_away { " away" } else { "" }
}

fn waiting_lines(state: State, after: Name?, now: Moment) -> List<Text> {
  var lines = List<Text>()
  list = WaitingList(state, now)
  for row in state.kiosks.all().after(after else "") {
    if lines.size == page_size { break }
    kiosk = row.value()
    if list.has(state, kiosk) { lines.push(kiosk_line(state, row.key(), kiosk)) }
  }

  lines
}

fn release_line(id: ReleaseId, release: Release) -> Text {
  "{id} {release.name} {release.location} {release.digest} {release.wait} {release.status.describe()}"
    + selection_field("models", release.audience.models)
    + selection_field("languages", release.audience.languages)
    + selection_field("rooms", release.audience.rooms)
    + (if release.first.is_empty() { "" } else { names_field("first", release.first) })
    + if release.watch is some(seconds) { " watch={seconds}" } else { "" }
}

fn selection_field(kind: Str, selection: Selection) -> Text {
  match selection {
    :any_name => ""
    :only(names) => names_field(kind, names)
  }
}

fn names_field(kind: Str, names: Set<Name>) -> Text { " {kind}={names.keys().sorted().join(",")}" }

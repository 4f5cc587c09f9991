// The staff's commands that only read.
import ./kiosks { Kiosk, Profile }
import ./names { Name }
import ./protocol { Query }
import ./state { State }

const page_size = 100

// Returns the reply.
pub fn run(state: State, query: Query) -> Text {
  match query {
    :kiosks(after) => {
      page = state.kiosks.all().after(after else "").limit(page_size)
      listing(page.map(row => kiosk_line(row.key(), row.value())))
    }
  }
}

fn listing(lines: [Text]) -> Text {
  var reply = "OK {lines.size}"
  for line in lines { reply.add("\n{line}") }
  reply
}

fn kiosk_line(name: Name, kiosk: Kiosk) -> Text {
  Profile { model, language, room } = kiosk.profile
  "{name} {model} {language} {room}"
}

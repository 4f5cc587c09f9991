// Parses a line into a request. README.md lists the commands.
import ./kiosks { Profile }
import ./names { Digest, factory, Location, Name, ReleaseId, WaitSeconds }
import ./rejection { Rejection }
import ./releases { Audience, Release, Selection }

pub type Request = sign_in(SignIn) | query(Query) | command(Command) | call(Call)

pub type SignIn = staff(token: Text) | kiosk(name: Name, token: Text)

pub type Query = status | kiosks(after: Name?) | waiting(after: Name?) | releases(after: ReleaseId?)

pub type Command =
  | change_fleet(kiosk: Name, change: FleetChange)
  | new_token(kiosk: Name)
  | queue(Release)
  | withdraw(ReleaseId)
  | pause
  | resume

pub type FleetChange = add(Profile) | describe(Profile) | retire | away | back

pub type Call = poll | report(report: Report, content: ReleaseId?)
pub type Report = applied | healthy | failed

pub fn parse(line: [u8]) -> Request {
  text = line.utf8() else fail Rejection.unknown
  words = text.words().list()
  match words[..] {
    ["STAFF", token] => :sign_in(:staff(token))
    ["KIOSK", name, token] => :sign_in(:kiosk(parse_name(name), token))
    ["ADD", kiosk, model, language, room] =>
      fleet_change(kiosk, :add(parse_profile(model, language, room)))
    ["DESCRIBE", kiosk, model, language, room] =>
      fleet_change(kiosk, :describe(parse_profile(model, language, room)))
    ["RETIRE", kiosk] => fleet_change(kiosk, :retire)
    ["AWAY", kiosk] => fleet_change(kiosk, :away)
    ["BACK", kiosk] => fleet_change(kiosk, :back)
    ["TOKEN", kiosk] => :command(:new_token(parse_name(kiosk)))
    ["RELEASE", name, location, digest, wait, ..] => {
      (audience, watch, first) = parse_options(words[5..])
      :command(:queue(Release {
        name: parse_name(name),
        location: Location.of(location) else fail Rejection.bad,
        digest: Digest.of(digest.lower_ascii()) else fail Rejection.bad,
        wait: parse_seconds(wait),
        audience,
        watch,
        first,
      }))
    }
    ["WITHDRAW", id] => :command(:withdraw(parse_id(id)))
    ["PAUSE"] => :command(:pause)
    ["RESUME"] => :command(:resume)
    ["STATUS"] => :query(:status)
    ["KIOSKS"] => :query(:kiosks(none))
    ["KIOSKS", after] => :query(:kiosks(parse_name(after)))
    ["WAITING"] => :query(:waiting(none))
    ["WAITING", after] => :query(:waiting(parse_name(after)))
    ["RELEASES"] => :query(:releases(none))
    ["RELEASES", after] => :query(:releases(parse_id(after)))
    ["POLL"] => :call(:poll)
    ["APPLIED", content] => :call(:report(:applied, parse_content(content)))
    ["HEALTHY", content] => :call(:report(:healthy, parse_content(content)))
    ["FAILED", content] => :call(:report(:failed, parse_content(content)))
    [word, ..] if is_command(word) => fail Rejection.args
    else => fail Rejection.unknown
  }
}

fn is_command(word: Str) -> Bool {
  word is "STAFF" | "KIOSK" | "ADD" | "DESCRIBE" | "RETIRE" | "AWAY" | "BACK" | "TOKEN" | "RELEASE"
    | "WITHDRAW" | "PAUSE" | "RESUME" | "STATUS" | "KIOSKS" | "WAITING" | "RELEASES" | "POLL"
    | "APPLIED" | "HEALTHY" | "FAILED"
}

fn fleet_change(kiosk: Str, change: FleetChange) -> Request {
  :command(:change_fleet(parse_name(kiosk), change))
}

fn parse_name(word: Str) -> Name { Name.of(word) else fail Rejection.bad }

fn parse_profile(model: Str, language: Str, room: Str) -> Profile {
  Profile { model: parse_name(model), language: parse_name(language), room: parse_name(room) }
}

fn parse_number(word: Str) -> Int { word.parse_digits(10) else fail Rejection.bad }

fn parse_seconds(word: Str) -> WaitSeconds {
  WaitSeconds.of(parse_number(word)) else fail Rejection.bad
}

fn parse_id(word: Str) -> ReleaseId {
  number = parse_number(word)
  if number < 1 { fail Rejection.bad }
  ReleaseId(number)
}

fn parse_content(word: Str) -> ReleaseId? {
  if word == factory { none } else { parse_id(word) }
}

// Each word is like "models=touch,wall" or "watch=60", and each kind may be given once.
fn parse_options(words: [Str]) -> (Audience, WaitSeconds?, Set<Name>) {
  var audience = Audience {}, watch: WaitSeconds? = none, first = Set<Name>()
  for word in words {
    (kind, rest) = word.cut('=')
    value = rest else fail Rejection.bad
    match kind {
      "models" if audience.models is :any_name => audience.models = parse_selection(value)
      "languages" if audience.languages is :any_name => audience.languages = parse_selection(value)
      "rooms" if audience.rooms is :any_name => audience.rooms = parse_selection(value)
      "watch" if watch is none => watch = parse_seconds(value)
      "first" if first.is_empty() => first = parse_names(value)
      else => fail Rejection.bad
    }
  }

  (audience, watch, first)
}

fn parse_selection(list: Str) -> Selection { :only(parse_names(list)) }

// Returns at least one name.
fn parse_names(list: Str) -> Set<Name> {
  var names = Set<Name>()
  for name in list.split(',') { names.add(parse_name(name)) }
  names
}

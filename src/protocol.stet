// Parses a line into a request. README.md lists the commands.
import ./kiosks { Profile }
import ./names { Name }
import ./rejection { Rejection }

pub type Request = sign_in(SignIn) | query(Query) | command(Command)

pub type SignIn = staff(token: Text) | kiosk(name: Name, token: Text)

pub type Query = kiosks(after: Name?)

pub type Command = add(kiosk: Name, profile: Profile) | new_token(kiosk: Name)

pub fn parse(line: [u8]) -> Request {
  text = line.utf8() else fail Rejection.unknown
  match text.words().list()[..] {
    ["STAFF", token] => :sign_in(:staff(token))
    ["KIOSK", name, token] => :sign_in(:kiosk(parse_name(name), token))
    ["ADD", kiosk, model, language, room] =>
      :command(:add(parse_name(kiosk), parse_profile(model, language, room)))
    ["TOKEN", kiosk] => :command(:new_token(parse_name(kiosk)))
    ["KIOSKS"] => :query(:kiosks(none))
    ["KIOSKS", after] => :query(:kiosks(parse_name(after)))
    [word, ..] if is_command(word) => fail Rejection.args
    else => fail Rejection.unknown
  }
}

fn is_command(word: Str) -> Bool { word is "STAFF" | "KIOSK" | "ADD" | "TOKEN" | "KIOSKS" }

fn parse_name(word: Str) -> Name { Name.of(word) else fail Rejection.bad }

fn parse_profile(model: Str, language: Str, room: Str) -> Profile {
  Profile { model: parse_name(model), language: parse_name(language), room: parse_name(room) }
}

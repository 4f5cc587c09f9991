// What the server knows about one kiosk.
import ./names { Name }
import ./tokens { TokenHash }

pub data Profile { model: Name, language: Name, room: Name }

pub data Kiosk { profile: Profile, token: TokenHash }

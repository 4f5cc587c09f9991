// What the server knows about one kiosk.
import ./names { Name, ReleaseId }
import ./tokens { TokenHash }

pub data Profile { model: Name, language: Name, room: Name }

pub data Placement { release: ReleaseId, wave: Int }

pub data Kiosk {
  profile: Profile,
  token: TokenHash,
  placement: Placement? = none,  // The latest wave that it was put in.
}

pub fn Kiosk.is_member_of(self, id: ReleaseId) -> Bool { @placement?.release == id }

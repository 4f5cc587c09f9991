// The secrets that kiosks sign in with. Only their hashes are saved.
import codec
import sha256

pub data TokenHash { bytes: [u8; 32] }

pub fn new_token() -> Text { codec.hex(Random.bytes(16)) }

pub fn hash(token: Str) -> TokenHash { TokenHash { bytes: sha256.sha256(token) } }

pub fn TokenHash.matches(self, other: TokenHash) -> Bool {
  sha256.constant_time_eq(@bytes, other.bytes)
}

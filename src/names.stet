// The values that come from clients. Each one's limits are part of its type, so they're checked
// once, where it's read from a request or from the disk.

// Names a kiosk, a model, a language, a room or a release. Capitals are refused so that one room
// can't be spelled as two.
pub type Name = Text where is_name(it)

// Where a kiosk fetches a release from, such as a URL.
pub type Location = Text where 1 <= it.size <= 1_024 and it.bytes.all(c => c is '!'..='~')

// The SHA-256 of a release's content.
pub type Digest = Text where it.size == 64 and it.bytes.all(c => c is '0'..='9' | 'a'..='f')

pub type WaitSeconds = Int where 1 <= it <= 30 * 24 * 60 * 60

// Releases count from 1, in the order that they were queued.
pub type ReleaseId = distinct Int

// A kiosk that has no release runs the content that it came with.
pub const factory = "factory"

pub fn content_name(content: ReleaseId?) -> Text {
  if content is some(id) { "{id}" } else { factory }
}

fn is_name(text: Str) -> Bool {
  1 <= text.size <= 64 and text.bytes.all(c => c is 'a'..='z' | '0'..='9' | '-' | '_' | '.')
}

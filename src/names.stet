// The values that come from clients. Each one's limits are part of its type, so they're checked
// once, where it's read from a request or from the disk.

// Names a kiosk, a model, a language, a room or a release. Capitals are refused so that one room
// can't be spelled as two.
pub type Name = Text where is_name(it)

fn is_name(text: Str) -> Bool {
  1 <= text.size <= 64 and text.bytes.all(c => c is 'a'..='z' | '0'..='9' | '-' | '_' | '.')
}

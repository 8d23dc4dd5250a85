// Names and IDs. A name is checked once, where it's read.

pub type ShiftId = distinct Int
pub type ItemId = distinct Int
pub type HandoverId = distinct Int

pub type Name = Text where is_name(it)

// All who can sign in. A shift puts its person on duty only while they're among these.
pub type Everyone = Frozen<Set<Text>>

// A name can't begin with "-", since a reply uses that for "nobody".
fn is_name(text: Str) -> Bool {
  1 <= text.size <= 40
    and text[0] is 'a'..='z' | '0'..='9'
    and text.bytes.all(c => c is 'a'..='z' | '0'..='9' | '-' | '.' | '_')
}

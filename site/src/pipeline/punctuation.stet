// The punctuation of a typed line. Each mark has one role, and each set below is made from those.

// An opening mark or a dash goes with the word after it, and a closing mark with the word before.
type Role = gap | dash | opening | closing

table role_of(byte: u8) -> Role? {
  ' ' or '\t' or ',' or ';' => :gap
  '-'                       => :dash
  '(' or '[' or '{' or '<'  => :opening
  ')' or ']' or '}' or '>'  => :closing
  '.' or ':' or '!' or '?'  => :closing
  else                      => none
}

pub const punctuation = ascii_set_where(c => role_of(c) is not none)
pub const marks = ascii_set_where(c => role_of(c) is some(:dash | :opening | :closing))
pub const gaps = ascii_set_where(c => role_of(c) is some(:gap))
pub const closing_marks = ascii_set_where(c => role_of(c) is some(:closing))

// What sets a field off from the words before it, and from those after it.
pub const before_a_field = ascii_set_where(c => role_of(c) is some(:gap | :dash | :opening))
pub const after_a_field = ascii_set_where(c => role_of(c) is some(:gap | :dash | :closing))

// Each of these takes three bytes, so everything stays where it was.
pub fn with_ascii_marks(text: Str) -> Text {
  text.replace("–", "---").replace("—", "---").replace("…", "...")
}

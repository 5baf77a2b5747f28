// Tells a typed line's words from its punctuation and from its notes.
import ./cells { next_quote }

pub const word_breaks = ascii_set(" \t,;")

// These are no part of a word, unless they're inside a number or a "p.m.".
pub const marks = ascii_set("()[]\{}<>.-:!?")

// These go with the word before them, and the other marks with the word after.
pub const closing_marks = ascii_set(")]}>.:!?")

// Some of a typed line. What's in quotes is a note, so it's one word and has no keywords.
pub data Piece { text: Text, is_quoted: Bool = false }

pub fn pieces_of(text: Str) -> List<Piece> {
  plain = with_ascii_marks(text)
  var pieces = List<Piece>(), start: Size = 0, open: Size = 0
  while open < text.size {
    if text[open] == '"'
        and (open == 0 or ends_a_word(plain[open - 1]))
        and next_quote(text, open + 1) is some(close)
        and ends_a_word(plain.get(close + 1) else ' ') {
      pieces.push(Piece { text: text[start..open] })
      pieces.push(Piece { text: text[open..close + 1], is_quoted: true })
      start = close + 1
    }

    open = max(open + 1, start)
  }

  pieces + [Piece { text: text[start..] }]
}

fn ends_a_word(byte: u8) -> Bool { word_breaks.has(byte) or marks.has(byte) }

// Each of these takes three bytes, so everything stays where it was.
fn with_ascii_marks(text: Str) -> Text {
  text.replace("–", "---").replace("—", "---").replace("…", "...")
}

// The text in lower case and with plain marks, with what's in quotes blanked out and everything
// else where it was.
pub fn masked(text: Str) -> Text {
  pieces_of(text)
    .map(it => if it.is_quoted {
      "_".repeat(it.text.size)
    } else {
      with_ascii_marks(it.text).lower_ascii()
    })
    .join("")
}

// `mark` is in lower case, and is found in either.
pub fn cut_outside_quotes(text: Str, mark: Str) -> (Str, Str?) {
  at = masked(text).find_bytes(mark) else return (text, none)
  (text[..at], text[at + mark.size..])
}

pub fn without_last_marks(text: Str) -> Str {
  text[..1 + (masked(text).bytes.find_last_where(byte => not ends_a_word(byte)) else -1)]
}

// A word, with the spaces and the marks that were written on each side of it.
pub data Word { before: Text, text: Text, after: Text }

// Returns a line's first word, with any marks that it has, and then the rest.
pub fn name_and_words(line: Str) -> (Text, List<Word>) {
  text = outside_quotes(line, piece => single_spaced(piece).replace(" – ", " - ")).trim()
  end = masked(text).replace(" - ", "---").find(' ') else text.size
  rest = outside_quotes(spaced_after_range(text[end..]), piece => piece.replace("–", "-"))
  (text[..end].replace(" - ", "-").replace("–", "-"), words_of(rest))
}

fn outside_quotes(text: Str, change: fn(Str) -> Text) -> Text {
  pieces_of(text).map(it => if it.is_quoted { copy it.text } else { change(it.text) }).join("")
}

fn single_spaced(text: Str) -> Text {
  var spaced = text.replace(",", " ").replace(";", " ").replace("\t", " ")
  while spaced.contains("  ") { spaced = spaced.replace("  ", " ") }
  spaced
}

pub const digit_bytes = ascii_set("0123456789")
const spaces_and_dashes = ascii_set(" -")

// An en dash may be inside a range or a date, but the second one in "1–96–2 foxes" isn't.
fn spaced_after_range(text: Str) -> Text {
  mask = masked(text)
  first_end = mask.skip(mask.skip(0, word_breaks), digit_bytes)
  end = mask.skip(mask.skip(first_end, spaces_and_dashes), digit_bytes)
  if text[end..].starts_with("–") { "{text[..end]} {text[end..]}" } else { text }
}

fn words_of(text: Str) -> List<Word> {
  mask = masked(text).into_bytes()
  var words = List<Word>(), from: Size = 0, start: Size = 0
  for at in 0..=mask.size {
    if at < mask.size and is_in_a_word(mask, at) { continue }
    if start < at {
      end = text.skip(at, closing_marks)
      words.push(Word { before: text[from..start], text: text[start..at], after: text[at..end] })
      from = end
    }

    start = at + 1
  }

  if not words.is_empty() { words[words.size - 1].after.add(text[from..]) }
  words
}

fn is_in_a_word(mask: [u8], at: Size) -> Bool {
  if not ends_a_word(mask[at]) { return true }
  if at == 0 { return false }
  match mask[at - 1..] {
    ['0'..='9', '-' | '.' | ':', '0'..='9', ..] => true
    ['a' | 'p', '.', 'm', ..] => ends_a_word(mask.get(at + 2) else ' ')
    else => false
  }
}

// Writes the words as they were typed, less any dash in front.
pub fn as_typed(words: [Word]) -> Text {
  text = words.map(word => "{word.before}{word.text}{word.after}").join("")
  text[with_ascii_marks(text).skip(0, spaces_and_dashes)..]
}

// Tells a typed line's words from its punctuation and from its notes.
import ./cells { next_quote }
import ./punctuation { closing_marks, gaps, punctuation, with_ascii_marks }

// Some of a typed line. What's in quotes is a note, so it's one word and has no keywords.
pub data Piece { text: Text, is_quoted: Bool = false }

pub fn pieces_of(text: Str) -> List<Piece> {
  plain = with_ascii_marks(text)
  var pieces = List<Piece>(), start: Size = 0, open: Size = 0
  while open < text.size {
    if text[open] == '"'
        and (open == 0 or punctuation.has(plain[open - 1]))
        and next_quote(text, open + 1) is some(close)
        and punctuation.has(plain.get(close + 1) else ' ') {
      pieces.push(Piece { text: text[start..open] })
      pieces.push(Piece { text: text[open..close + 1], is_quoted: true })
      start = close + 1
    }

    open = max(open + 1, start)
  }

  pieces + [Piece { text: text[start..] }]
}

// The text in lower case and with plain marks, with what's in quotes blanked out and everything
// else where it was.
pub fn masked(text: Str) -> Text {
  pieces_of(text)
    .map(it => if it.is_quoted {
      "_".repeat(it.text.size)
    } else {
      with_ascii_marks(it.text).lower_ascii()
    })
    .join("")
}

// `mark` is in lower case, and is found in either.
pub fn cut_outside_quotes(text: Str, mark: Str) -> (Str, Str?) {
  at = masked(text).find_bytes(mark) else return (text, none)
  (text[..at], text[at + mark.size..])
}

pub fn without_last_marks(text: Str) -> Str {
  text[..1 + (masked(text).bytes.find_last_where(byte => not punctuation.has(byte)) else -1)]
}

// A word, with the spaces and the marks that were written on each side of it.
pub data Word { before: Text, text: Text, after: Text }

// Returns the shot's name, with any marks that it has, and then the words after it. Editors turn
// hyphens into en dashes, so those are read as hyphens, in a name, a range or a date.
pub fn name_and_words(line: Str) -> (Text, List<Word>) {
  text = outside_quotes(line, piece => evenly_spaced(piece)).trim()
  end = name_end(masked(text))
  name = with_hyphens(text[..end].replace(spaced_dash, "-"))
  rest = outside_quotes(spaced_after_range(text[end..]), piece => with_hyphens(piece))
  (name, words_of(rest))
}

pub fn with_hyphens(text: Str) -> Text { text.replace("–", "-") }

// This joins the parts of a name or a range, as in "sq01 - sh010 1001 - 1012".
pub const spaced_dash = " - "

// Each run of gaps becomes one space, and a dash between spaces becomes a `spaced_dash`.
fn evenly_spaced(text: Str) -> Text {
  var spaced = "", at: Size = 0
  while text.bytes[at..].find_in(gaps) is some(length) {
    spaced.add(text[at..at + length])
    spaced.push(' ')
    at = text.skip(at + length, gaps)
  }

  (spaced + text[at..]).replace(" – ", spaced_dash)
}

// The name runs to the first space that isn't a `spaced_dash`'s.
fn name_end(mask: Str) -> Size {
  var end: Size = 0
  loop {
    end += mask[end..].find(' ') else return mask.size
    if not mask[end..].starts_with(spaced_dash) { return end }
    end += spaced_dash.size
  }
}

fn outside_quotes(text: Str, change: fn(Str) -> Text) -> Text {
  pieces_of(text).map(it => if it.is_quoted { copy it.text } else { change(it.text) }).join("")
}

pub const digit_bytes = ascii_set("0123456789")
const spaces_and_dashes = ascii_set(" -")

// An en dash may be inside a range or a date, but the second one in "1–96–2 foxes" isn't.
fn spaced_after_range(text: Str) -> Text {
  mask = masked(text)
  first_end = mask.skip(mask.skip(0, gaps), digit_bytes)
  end = mask.skip(mask.skip(first_end, spaces_and_dashes), digit_bytes)
  if text[end..].starts_with("–") { "{text[..end]} {text[end..]}" } else { text }
}

fn words_of(text: Str) -> List<Word> {
  mask = masked(text).into_bytes()
  var words = List<Word>(), from: Size = 0, start: Size = 0
  for at in 0..=mask.size {
    if at < mask.size and is_in_a_word(mask, at) { continue }
    if start < at {
      end = text.skip(at, closing_marks)
      words.push(Word { before: text[from..start], text: text[start..at], after: text[at..end] })
      from = end
    }

    start = at + 1
  }

  if not words.is_empty() { words[words.size - 1].after.add(text[from..]) }
  words
}

// Punctuation is no part of a word, unless it's inside a number or a "p.m".
fn is_in_a_word(mask: [u8], at: Size) -> Bool {
  if not punctuation.has(mask[at]) { return true }
  if at == 0 { return false }
  match mask[at - 1..] {
    ['0'..='9', '-' | '.' | ':', '0'..='9', ..] => true
    ['a' | 'p', '.', 'm', ..] => punctuation.has(mask.get(at + 2) else ' ')
    else => false
  }
}

// Writes the words as they were typed, less any dash in front.
pub fn as_typed(words: [Word]) -> Text {
  text = words.map(word => "{word.before}{word.text}{word.after}").join("")
  text[with_ascii_marks(text).skip(0, spaces_and_dashes)..]
}

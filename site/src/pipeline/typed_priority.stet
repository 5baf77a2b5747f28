// Finds the "priority 1" of a typed line. This works on the text and not on its words, since the
// number is kept as it was written, marks and all, for the warning about "-1" or "1.5".
import ./punctuation { after_a_field, before_a_field, gaps, marks }
import ./typed_words { masked }

const keyword = "priority"
const keyword_gap = ascii_set(" \t:")
const name_bytes = ascii_set_where(c => c is 'a'..='z' | '0'..='9' | '_')

// Returns the line without its priorities and the marks around them, and the first one's number.
pub fn cut_priority(text: Str) -> (Text, Text) {
  mask = masked(text).into_bytes()
  var rest = "", priority: Text? = none, kept: Size = 0

  // The line's first word is its shot's name, even if that's "priority".
  for at in mask.skip(0, gaps) + 1..mask.size {
    (start, end) = number_after_keyword(mask, at) else continue
    is_bracketed = mask[start] is '(' | '[' and mask.get(end) is some(')' | ']')
    if priority is none { priority = text[start + Int(is_bracketed)..end] }
    rest.add("{text[kept..kept + mask[kept..at].trim_end_chars(before_a_field).size]} ")
    kept = mask.skip(end, after_a_field)
  }

  (rest + text[kept..], priority else "")
}

// If the keyword is at `at` and has a number, this is where that starts and ends.
fn number_after_keyword(mask: [u8], at: Size) -> (Size, Size)? {
  if name_bytes.has(mask[at - 1]) or not mask[at..].starts_with(keyword) { return none }
  start = mask.skip(at + keyword.size, keyword_gap)
  number = leading_number(mask[start..])
  if start == at + keyword.size or not looks_like_a_number(number) { return none }
  (start, start + number.size)
}

// The first word, without the marks that end it or another word that they join to it.
fn leading_number(text: [u8]) -> [u8] {
  word = text[..text.find_in(gaps) else text.size]
  letter = word.find_where(byte => byte is 'a'..='z' | '_') else word.size
  number = word[..letter].trim_end_chars(marks)
  if number.size < letter { number } else { word }
}

// This takes in "-1" and "1.5", so that they're reported and not passed over.
fn looks_like_a_number(word: [u8]) -> Bool {
  word.any(byte => byte.is_digit()) and not word.any(byte => byte is 'a'..='z')
}

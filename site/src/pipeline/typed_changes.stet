// Finds the "changed 2027-01-07 18:30" of a typed line, and any change that's written another way.
import time
import ./amounts { half_day_start }
import ./punctuation { gaps }
import ./typed_words { Word, digit_bytes, masked }
import ./words { words_in }

pub fn is_changed_keyword(word: Str) -> Bool { word.equals_no_case_ascii("changed") }

// If the words begin with "changed" and a date, this returns those of the date and its time. It
// takes in more than can be read, so that it's reported and not passed over.
pub fn leading_change(words: [Word]) -> List<Text>? {
  [keyword, _, ..] = words else return none

  // "It has changed. 2 owls watch" has no change.
  if not is_changed_keyword(keyword.text) or keyword.after.has('.') { return none }
  rest = words[1..].first_items(4).map(word => word.text)
  if looks_like_a_date(rest) { rest[..1 + clock_length(rest[1..])].list() } else { none }
}

fn looks_like_a_date(words: [Text]) -> Bool {
  starts_with_digit(words) or (is_month(words[0]) and starts_with_digit(words[1..]))
}

// How many of the first words are meant as a time, as in "18:30", "at 6" or "6 PM".
fn clock_length(words: [Text]) -> Size {
  start: Size = if (words.first() else "").equals_no_case_ascii("at") { 1 } else { 0 }
  if not starts_with_digit(words[start..]) { return 0 }
  if half_day_start(words.get(start + 1) else "") is not none { return start + 2 }
  rest = words[start][words[start].skip(0, digit_bytes)..]
  is_clock = rest.bytes is [':' | '.' | 'h', ..] or half_day_start(rest) is not none
  if start == 1 or is_clock { start + 1 } else { 0 }
}

fn starts_with_digit(words: [Text]) -> Bool { words.first() is some(word) and word[0].is_digit() }

// Outside its quotes, the text has "changed" and a date. This is the net for whatever
// `leading_change` let by, so it cuts words finer, as "changed=7-Jan" and "fur_changed" need.
pub fn tells_of_a_change(text: Str) -> Bool {
  mask = masked(text)
  words = words_in(mask).filter(word => word != "of")
  if not words.has("changed") { return false }
  for at in 1..words.size {
    if is_day_and_month(words[at - 1], words[at]) or is_day_and_month(words[at], words[at - 1]) {
      return true
    }
  }

  mask.split_in(gaps).any(word => has_a_date_in_digits(word))
}

// It's like "2027-01-07", "7.1.2027", "1/7" or "20270107", and not like a range or a decimal.
fn has_a_date_in_digits(word: Str) -> Bool {
  var joints = 0
  for at in 0..word.size {
    if word.bytes[at..] is ['0'..='9', '/', '0'..='9', ..] { return true }
    if word.bytes[at..] is ['0'..='9', '-' | '.', '0'..='9', ..] { joints += 1 }
  }

  joints >= 2 or words_in(word).any(it => it.size == 8 and it.parse_digits(10) is not none)
}

fn is_day_and_month(day: Str, month: Str) -> Bool {
  1 <= day.skip(0, digit_bytes) <= 2 and is_month(month)
}

fn is_month(word: Str) -> Bool {
  word.size >= 3
    and time.month_names.any(name => name.lower_ascii().starts_with(word.lower_ascii()))
}

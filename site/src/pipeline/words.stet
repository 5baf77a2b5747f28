// Splits a name into words, so that it's matched however it's punctuated. Saved work is filed
// under names that these gave (see former_names.stet), so their answers can't change.

// Splits at ASCII punctuation and spaces, so a name in any alphabet stays whole.
pub fn words_in(text: Str) -> List<Text> {
  var spaced = ""
  for char in text.lower_ascii().chars {
    spaced.push_char(if char is 'a'..='z' | '0'..='9' or Int(char) > 127 { char } else { ' ' })
  }

  spaced.words().list().map(word => Text(word))
}

// Returns the words on each side of the last place where `part` is.
pub fn around(part: [Text], words: [Text]) -> ([Text], [Text])? {
  for start in reverse 0..words.size {
    if words[start..].starts_with(part) { return (words[..start], words[start + part.size..]) }
  }

  none
}

pub fn unnumbered(words: [Text]) -> List<Text> { words.filter(word => not is_bare_number(word)) }

pub fn is_bare_number(word: Str) -> Bool { word.bytes.all(c => c.is_digit()) }

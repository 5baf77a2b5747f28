// Splits an image's path into its frame number and all the rest.
import ./editions { edition_number }
import ./paths { folder_and_name }
import ./ranges { Frame }
import ./words { words_in }

// What the files of one sequence have in common, which is all of their path but the frame number.
pub data Pattern {
  folder: Text,
  stem: Text,
  // The fewest digits that a frame number is written with.
  padding: Size = 4,
  suffix: Text = "",
  format: Text,
}

pub fn Pattern.unpadded(self) -> Pattern { Pattern { ..self, padding: 0 } }

pub fn Pattern.name(self) -> Text { "{@stem}.{@suffix}" }

// Writes the path as "sh010/comp/sh010_comp.####.exr".
pub fn Pattern.path(self) -> Text {
  name = "{@stem}{"#".repeat(@padding)}{@suffix}.{@format}"
  if @folder.is_empty() { name } else { "{@folder}/{name}" }
}

// Returns a path's pattern and the digits of its frame number.
pub fn split_path(path: Str) -> (Pattern, Str)? {
  (folder, name) = folder_and_name(path)
  (base, some(format)) = name.cut_last('.') else return none

  // A Mac leaves a hidden twin beside each file that it copies to a server.
  if name.starts_with(".") { return none }

  (start, end) = try frame_position(base)
  pattern = Pattern {
    folder,
    stem: base[..start],
    padding: end - start,
    suffix: base[end..],
    format,
  }

  (pattern, base[start..end])
}

// The frame number usually ends the name, as in "comp.1001" or "comp1001", but some renderers put
// the layer after it, as in "sh010.1001.light2" or "sh010_1001_beauty".
fn frame_position(name: Str) -> (Size, Size)? {
  last_word = words_in(name).last() else ""
  if last_word.parse_digits(10) is none and name.cut_last('.') is (before, some(_)) {
    (_, between_dots) = before.cut_last('.')
    if between_dots is some(digits) and digits.parse_digits(10) is not none {
      return (before.size - digits.size, before.size)
    }
  }

  start = (name.bytes.find_last_where(c => not c.is_digit()) else -1) + 1
  if start < name.size and edition_number(last_word) is none { return (start, name.size) }

  // A shorter number in the middle of a name is more likely a shot's.
  number =
    try words_in(name).last_where(word => word.size >= 4 and word.parse_digits(10) is not none)
  for at in reverse 0..name.size {
    if name.bytes[at..].starts_with(number) { return (at, at + number.size) }
  }

  panic("a name has its own words")
}

pub fn frame_numbered(digits: Str) -> Frame? { Frame.of(try digits.parse_digits(10)) }

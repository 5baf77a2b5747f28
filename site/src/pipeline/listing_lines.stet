// Reads one line of a listing, other than a heading.
part of listing

import ./amounts { is_size_unit, read_clock, read_size }
import ./dates { Calendar }
import ./paths { folder_and_name }
import ./prompts { has_prompt_arrow }

// A path as it's written, and what its line says of it. It may be an image, another file or a
// folder. `name_end` is the position of the word after it.
data Entry { path: Text, facts: FileFacts, name_end: Size }

// What a line names. `other_path` is only for a line with no image, whose path may show a folder.
data Line { images: List<Image> = [], other_files: List<Text> = [], other_path: Entry? = none }

// Returns none if the line is a tool's error, or has an image and makes no sense.
fn read_line(whole: [Text], calendar: Calendar) -> Line? {
  if whole is ["ls:" | "find:", ..] { return none }
  arrow = whole.find("->")
  words = whole[..arrow else whole.size]
  var image_names = List<Text>(), other_names = List<Text>()
  for word in words {
    if is_image(word) {
      image_names.push(word)
    } else if is_file_name(folder_and_name(word).1) {
      other_names.push(word)
    }
  }

  if image_names.is_empty() {
    return read_other_line(words, other_names, last_slash_in(whole), calendar)
  }

  // A plain ls puts several names on each line.
  if image_names.size > 1 or words.all(word => is_file_name(word)) {
    return Line { images: image_names.map(name => Image { path: name }), other_files: other_names }
  }

  entry = try read_entry(words, 1 + (try words.find(image_names[0])), calendar)

  // A link's size and time are its own, and say nothing about the picture.
  image = if arrow is some(at) {
    Image { path: entry.path, target: whole[at + 1..].join(" ") }
  } else {
    Image { path: entry.path, facts: entry.facts }
  }

  Line { images: [image], other_files: other_names }
}

// The last word that has a slash, if the line could show a folder. A prompt can't, and nor can a
// link, since the files that it leads to aren't listed.
fn last_slash_in(words: [Text]) -> Size? {
  at = try words.find_last_where(word => word.has('/') or word.has('\\'))
  if has_prompt_arrow(words) { none } else { at }
}

// Reads a line that has no image. `names` are those of its words that look like files' names.
fn read_other_line(words: [Text], names: [Text], last_slash: Size?, calendar: Calendar) -> Line {
  permissions = permissions_in(words)
  is_folder = permissions is some(it) and it.starts_with("d")
  if is_folder and last_slash is none { return Line {} }
  entry = shortest_entry(words, 1, calendar) else return Line {}
  other_files = if permissions is none {
    files_in_columns(entry, names)
  } else if is_folder {
    []
  } else {
    [entry.path]
  }

  // A folder's path has to take in every slash on its line.
  slash = last_slash else return Line { other_files }
  if entry.name_end > slash { return Line { other_files, other_path: entry } }
  Line { other_files, other_path: shortest_entry(words, slash + 1, calendar) }
}

fn files_in_columns(entry: Entry, names: [Text]) -> List<Text> {
  // A plain ls puts several names on each line.
  if names.size > 1 and entry.facts == FileFacts {} { return names.list() }

  // Here a folder is only told from a file by dir's <DIR>, or by its having no extension.
  is_file = not entry.path.starts_with("<") and folder_and_name(entry.path).1.has('.')
  if is_file { [entry.path] } else { [] }
}

// A name may have spaces, so it runs on for as long as the rest of the line makes no sense.
fn shortest_entry(words: [Text], earliest_end: Size, calendar: Calendar) -> Entry? {
  if permissions_in(words) is not none { return read_long_line(words, calendar) }
  for name_end in earliest_end..=words.size {
    if read_columns(words, name_end, calendar) is some(entry) { return entry }
  }

  none
}

fn read_entry(words: [Text], name_end: Size, calendar: Calendar) -> Entry? {
  if permissions_in(words) is none {
    read_columns(words, name_end, calendar)
  } else {
    read_long_line(words[..name_end], calendar)
  }
}

// Reads a line from ls -l or find -ls, where the date has the size before it and the name after.
fn read_long_line(words: [Text], calendar: Calendar) -> Entry? {
  for at in 1..words.size {
    size = read_size(words[at - 1]) else continue
    dated = calendar.read(words[at..]) else continue
    path = words[at + dated.length..].join(" ")
    if not path.is_empty() {
      return Entry { path, facts: FileFacts { size, written: dated.moment }, name_end: words.size }
    }
  }

  none
}

// Reads a path that has its size and date on either side, in any order.
fn read_columns(words: [Text], name_end: Size, calendar: Calendar) -> Entry? {
  var facts = FileFacts {}
  after = words[name_end..]
  if facts.read(after, calendar) < after.size { return none }

  path = words[facts.read(words[..name_end - 1], calendar)..name_end]

  // A time in the path means that it has a date which wasn't understood.
  if path.any(word => read_clock(word) is not none) { return none }
  Entry { path: path.join(" "), facts, name_end }
}

// Fills in what's unknown from the start of the words, and returns how many it used.
fn FileFacts.read(edit self, words: [Text], calendar: Calendar) -> Size {
  var at: Size = 0
  while at < words.size {
    if @written is none and calendar.read(words[at..]) is some(dated) {
      @written = dated.moment
      at += dated.length
    } else if @size is none and leading_size(words[at..]) is some((size, length)) {
      @size = size
      at += length
    } else {
      break
    }
  }

  at
}

fn leading_size(words: [Text]) -> (Bytes, Size)? {
  if words is [number, unit, ..] and is_size_unit(unit) {
    return (try read_size("{number}{unit}"), 2)
  }

  // Some regions write "1 204 224".
  first = try words.first()
  var length: Size = 1
  if first.size <= 3 and first.parse_digits(10) is some(1..=999) {
    while words.get(length) is some(group)
        and group.size == 3
        and group.parse_digits(10) is not none {
      length += 1
    }
  }

  (try read_size(words[..length].join("")), length)
}

// Like a comma, each of these may mark a size's thousands, or else the end of a word.
const other_commas: List<Text> = ["'", "’", "\u{a0}", "\u{202f}"]

// Splits a line at its spaces and tabs, and at any commas or semicolons that aren't in a size.
fn words_of(line: Str) -> List<Text> {
  var words = List<Text>()
  var spaced = line.replace("\"", " ").replace(";", " ")
  for mark in other_commas {
    if spaced.contains(mark) { spaced = spaced.replace(mark, ",") }
  }

  for word in spaced.words() {
    if not word.has(',') or read_size(word) is not none {
      add_word(edit words, word)
    } else {
      for part in word.split(',') { add_word(edit words, part) }
    }
  }

  words
}

// ls -F puts a star after a file that can be run, and an @ after a link.
fn add_word(edit words: List<Text>, word: Str) {
  unmarked = if word.bytes is [.., '*' | '@'] { word[..word.size - 1] } else { word }
  if not unmarked.is_empty() { words.push(unmarked) }
}

// It has an extension and no folder, as "render.log" does and "comp.v2" doesn't.
fn is_file_name(word: Str) -> Bool {
  (_, some(extension)) = word.cut_last('.') else return false
  not word.has('/')
    and not word.has('\\')
    and extension.bytes is ['a'..='z' | 'A'..='Z', ..]
    and edition_number(extension) is none
}

fn is_image(word: Str) -> Bool {
  (_, some(extension)) = word.cut_last('.') else return false
  image_formats.has(extension.lower_ascii())
}

const permission_bytes = ascii_set("-rwxsStTld")

// A line from ls -l or find -ls has these near its start.
fn permissions_in(words: [Text]) -> read Text? {
  words.first_items(3).first_where(word => word.skip(0, permission_bytes) >= 10)
}

// The first stage, which reads pasted text into image files.
import json { Json }
import time { Date }
import ./amounts { Bytes, is_size_unit, read_clock, read_size }
import ./dates { Calendar, calendar_for }
import ./editions { version_number }
import ./paths { folder_and_name, followed, plain_path }
import ./prompts { has_prompt_arrow, is_placed_like_a_prompt, is_windows_prompt }

// When one sequence is on disk in several formats, the earliest of these is the one that's checked,
// except that previews come last.
pub const image_formats: List<Text> = [
  "exr", "dpx", "cin", "tif", "tiff", "hdr", "tga", "png", "bmp", "webp", "jpg", "jpeg", "vdb",
]

// What a listing says about one file. A listing of bare names says neither.
pub data FileFacts is Json { size: Bytes? = none, written: Moment? = none }

// `target` is the path that it leads to, if it's a link.
pub data Image { path: Text, facts: FileFacts = FileFacts {}, target: Text? = none }

pub data Listing {
  images: List<Image> = [],
  // The folders that have a heading of their own, as they do from ls -R and dir /s.
  folders: List<Text> = [],
  // Those that a path shows, as in find's line for a folder or for a log that's in one.
  other_folders: Set<Text> = Set(),
  // The paths of the files that aren't in an image format.
  other_files: Set<Text> = Set(),
  // The numbers of the lines that name an image but can't be read, or are a tool's own errors.
  unreadable_lines: List<Int> = [],
}

pub fn read_listing(text: Str, today: Date) -> Listing {
  lines = text.lines()
  line_words = lines.map(line => words_of(line))
  calendar = calendar_for(line_words, today)
  var listing = Listing {}, entries = List<Image>()
  for index, line in lines {
    if folder_heading(line.trim()) is some(folder) {
      listing.folders.push(folder)
      continue
    }

    images = read_line(line_words[index], calendar) else {
      listing.unreadable_lines.push(index + 1)
      continue
    }

    if images.is_empty() and other_entry(line_words[index], calendar) is some(entry) {
      entries.push(entry)
    }

    for other in other_files_on(line_words[index], not images.is_empty(), calendar) {
      _ = listing.other_files.add(full_path(listing.folders.last(), without_branches(other)))
    }

    for image in images {
      path = full_path(listing.folders.last(), without_branches(image.path))
      listing.images.push(Image {
        ..image,
        path,
        target: image.target.map(it => followed(path, it)),
      })
    }
  }

  listing.other_folders = folders_shown(entries, listing.images)
  listing
}

// Leaves off the branches that tree draws, and the details that it may put in brackets after them.
fn without_branches(path: Str) -> Str {
  var start: Size = 0
  for char in path.chars {
    if char is not (' ' | '|' | '`' | '+' | '-' | '\u{a0}' | '─'..='╿') { break }
    start += char.utf8_size()
  }

  // A branch has a space after it, and the minus of "-001.exr" doesn't.
  if not path[..start].ends_with(" ") { return path }
  rest = path[start..]
  if rest.starts_with("[") { rest.cut_text("] ").1 else rest } else { rest }
}

fn folder_heading(line: Str) -> Text? {
  plain_path(line.strip_prefix("Directory of ") else ls_folder(line) else (try dir_folder(line)))
}

// At a terminal, ls puts quotes around a path that has a space or a "$".
fn ls_folder(line: Str) -> Str? {
  path = try line.strip_suffix(":")
  if path.bytes is ['\'', .., '\''] | ['"', .., '"'] { path[1..path.size - 1] } else { path }
}

// Before a path, these mean that the line has a file's size, date or other columns.
const column_bytes = ascii_set("0123456789/\",;\t")

// In other languages, dir's heading is still a few words and then a Windows path.
fn dir_folder(line: Str) -> Str? {
  start = try windows_path_start(line)
  (label, folder) = (line[..start], line[start..])
  if label.is_empty() or label.bytes.find_in(column_bytes) is not none { return none }
  if is_windows_prompt(label, folder) or words_of(folder).any(word => is_image(word)) {
    return none
  }

  // This is a share's volume line, such as "Volume in drive \\nas\show is Data".
  if folder.strip_prefix(`\\`) is some(share) and share.count(`\`) == 1 and share.has(' ') {
    return none
  }

  folder
}

// Where a line's first "D:\" or "\\" is, if that has its first backslash.
fn windows_path_start(line: Str) -> Size? {
  slash = try line.find('\\')
  if line.bytes[..slash] is [.., 'A'..='Z' | 'a'..='z', ':'] { return slash - 2 }
  if line[slash..].starts_with(`\\`) { slash } else { none }
}

fn full_path(folder: Text?, path: Str) -> Text {
  plain = plain_path(path)
  if folder is some(parent) and not plain.has('/') { plain_path("{parent}/{plain}") } else { plain }
}

// Returns the images that a line names, or none if it's an error or makes no sense.
fn read_line(line: [Text], calendar: Calendar) -> List<Image>? {
  if line is ["ls:" | "find:", ..] { return none }
  link_arrow = line.find("->")
  words = line[..link_arrow else line.size]
  names = words.filter(word => is_image(word))

  // A plain ls puts several names on each line.
  if names.size != 1 or words.all(word => is_file_name(word)) {
    return names.map(name => Image { path: name })
  }

  name_end = 1 + (try words.find(names[0]))
  image = try read_entry(words, name_end, calendar)

  arrow = link_arrow else return [image]

  // A link's size and time are its own, and say nothing about the picture.
  [Image { path: image.path, target: line[arrow + 1..].join(" ") }]
}

// The path on a line that has no image.
fn other_entry(words: [Text], calendar: Calendar) -> Image? {
  last_slash = try words.find_last_where(word => word.has('/') or word.has('\\'))
  if has_prompt_arrow(words) { return none }

  // A name may have spaces, so it runs on for as long as the rest of the line makes no sense.
  earliest_end = if is_long_line(words) { words.size } else { last_slash + 1 }
  for name_end in earliest_end..=words.size {
    if read_entry(words, name_end, calendar) is some(entry) { return entry }
  }

  none
}

// The folders that these entries are for, or that their files are in.
fn folders_shown(entries: [Image], images: [Image]) -> Set<Text> {
  in_use = Set.of(images.filter(it => it.path.has('/')).map(it => Text(it.path.cut_last('/').0)))
  known = Set.of(in_use.keys().flat_map(folder => folder.split('/').list().map(part => Text(part))))
  Set.of(entries.filter_map(entry => {
    // A prompt never has both a size and a time.
    has_facts = entry.facts.size is not none and entry.facts.written is not none
    if not has_facts and is_placed_like_a_prompt(entry.path, known) { return none }
    path = plain_path(without_branches(entry.path))
    (parent, some(name)) = path.cut_last('/') else return none
    is_file = name.cut_last('.').1 is some(extension) and version_number(extension) is none
    if is_file { Text(parent) } else { path }
  }))
}

// The files that a line names, apart from its images.
fn other_files_on(line: [Text], has_images: Bool, calendar: Calendar) -> List<Text> {
  words = line[..line.find("->") else line.size]
  names = words.filter(word => not is_image(word) and is_file_name(folder_and_name(word).1))
  if has_images { return names }
  if words.first_items(3).first_where(word => is_permissions(word)) is some(permissions) {
    if permissions.starts_with("d") { return [] }
    return [read_long_line(words, calendar)?.path else return []]
  }

  for name_end in 1..=words.size {
    entry = read_columns(words, name_end, calendar) else continue

    // A plain ls puts several names on each line.
    if names.size > 1 and entry.facts == FileFacts {} { return names }

    // Here a folder is only told from a file by dir's <DIR>, or by its having no extension.
    if not entry.path.starts_with("<") and folder_and_name(entry.path).1.has('.') {
      return [entry.path]
    }

    break
  }

  []
}

fn is_long_line(words: [Text]) -> Bool { words.first_items(3).any(word => is_permissions(word)) }

fn read_entry(words: [Text], name_end: Size, calendar: Calendar) -> Image? {
  if is_long_line(words) {
    read_long_line(words[..name_end], calendar)
  } else {
    read_columns(words, name_end, calendar)
  }
}

// Reads a line from ls -l or find -ls, where the date has the size before it and the name after.
fn read_long_line(words: [Text], calendar: Calendar) -> Image? {
  for at in 1..words.size {
    size = read_size(words[at - 1]) else continue
    dated = calendar.read(words[at..]) else continue
    path = words[at + dated.length..].join(" ")
    if not path.is_empty() {
      return Image { path, facts: FileFacts { size, written: dated.moment } }
    }
  }

  none
}

// Reads a path that has its size and date on either side, in any order.
fn read_columns(words: [Text], name_end: Size, calendar: Calendar) -> Image? {
  var facts = FileFacts {}
  after = words[name_end..]
  if facts.read(after, calendar) < after.size { return none }

  path = words[facts.read(words[..name_end - 1], calendar)..name_end]

  // A time in the path means that it has a date which wasn't understood.
  if path.any(word => read_clock(word) is not none) { return none }
  Image { path: path.join(" "), facts }
}

// Fills in what's unknown from the start of the words, and returns how many it used.
fn FileFacts.read(edit self, words: [Text], calendar: Calendar) -> Size {
  var at: Size = 0
  while at < words.size {
    if @written is none and calendar.read(words[at..]) is some(dated) {
      @written = dated.moment
      at += dated.length
    } else if @size is none and leading_size(words[at..]) is some((size, length)) {
      @size = size
      at += length
    } else {
      break
    }
  }

  at
}

fn leading_size(words: [Text]) -> (Bytes, Size)? {
  if words is [number, unit, ..] and is_size_unit(unit) {
    return (try read_size("{number}{unit}"), 2)
  }

  // Some regions write "1 204 224".
  first = try words.first()
  var length: Size = 1
  if first.size <= 3 and first.parse_digits(10) is some(1..=999) {
    while words.get(length) is some(group)
        and group.size == 3
        and group.parse_digits(10) is not none {
      length += 1
    }
  }

  (try read_size(words[..length].join("")), length)
}

// Like a comma, each of these may mark a size's thousands, or else the end of a word.
const other_commas: List<Text> = ["'", "’", "\u{a0}", "\u{202f}"]

// Splits a line at its spaces and tabs, and at any commas or semicolons that aren't in a size.
fn words_of(line: Str) -> List<Text> {
  var words = List<Text>()
  var spaced = line.replace("\"", " ").replace(";", " ")
  for mark in other_commas {
    if spaced.contains(mark) { spaced = spaced.replace(mark, ",") }
  }

  for word in spaced.words() {
    if not word.has(',') or read_size(word) is not none {
      add_word(edit words, word)
    } else {
      for part in word.split(',') { add_word(edit words, part) }
    }
  }

  words
}

// ls -F puts a star after a file that can be run, and an @ after a link.
fn add_word(edit words: List<Text>, word: Str) {
  unmarked = if word.bytes is [.., '*' | '@'] { word[..word.size - 1] } else { word }
  if not unmarked.is_empty() { words.push(unmarked) }
}

// It has an extension and no folder, as "render.log" does and "comp.v2" doesn't.
fn is_file_name(word: Str) -> Bool {
  (_, some(extension)) = word.cut_last('.') else return false
  not word.has('/')
    and not word.has('\\')
    and extension.bytes is ['a'..='z' | 'A'..='Z', ..]
    and version_number(extension) is none
}

fn is_image(word: Str) -> Bool {
  (_, some(extension)) = word.cut_last('.') else return false
  image_formats.has(extension.lower_ascii())
}

const permission_bytes = ascii_set("-rwxsStTld")

fn is_permissions(word: Str) -> Bool { word.skip(0, permission_bytes) >= 10 }

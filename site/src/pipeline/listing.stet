// The first stage, which reads pasted text into image files.
import json { Json }
import time { Date }
import ./amounts { Bytes }
import ./dates { calendar_for }
import ./editions { edition_number }
import ./paths { followed, plain_path }
import ./prompts { is_placed_like_a_prompt, is_windows_prompt }

part listing_lines

// When one sequence is on disk in several formats, the earliest of these is the one that's checked,
// except that previews come last.
pub const image_formats: List<Text> = [
  "exr", "dpx", "cin", "tif", "tiff", "hdr", "tga", "png", "bmp", "webp", "jpg", "jpeg", "vdb",
]

// What a listing says about one file. A listing of bare names says neither.
pub data FileFacts is Json { size: Bytes? = none, written: Moment? = none }

// `target` is the path that it leads to, if it's a link.
pub data Image { path: Text, facts: FileFacts = FileFacts {}, target: Text? = none }

pub data Listing {
  images: List<Image> = [],
  // The folders that have a heading of their own, as they do from ls -R and dir /s.
  folders: List<Text> = [],
  // Those that a path shows, as in find's line for a folder or for a log that's in one.
  other_folders: Set<Text> = Set(),
  // The paths of the files that aren't in an image format.
  other_files: Set<Text> = Set(),
  // The numbers of the lines that name an image but can't be read, or are a tool's own errors.
  unreadable_lines: List<Int> = [],
}

pub fn read_listing(text: Str, today: Date) -> Listing {
  lines = text.lines()
  line_words = lines.map(line => words_of(line))
  calendar = calendar_for(line_words, today)
  var listing = Listing {}, other_paths = List<Entry>()
  for index, written in lines {
    if folder_heading(written.trim()) is some(folder) {
      listing.folders.push(folder)
    } else if read_line(line_words[index], calendar) is some(line) {
      listing.add_files(line)
      if line.other_path is some(entry) { other_paths.push(entry) }
    } else {
      listing.unreadable_lines.push(index + 1)
    }
  }

  listing.other_folders = folders_shown(other_paths, listing.images)
  listing
}

fn Listing.add_files(edit self, line: Line) {
  for written in line.other_files { _ = @other_files.add(@full_path(written)) }
  for image in line.images {
    path = @full_path(image.path)
    @images.push(Image { ..image, path, target: image.target.map(it => followed(path, it)) })
  }
}

// A name with no folder is in that of the last heading.
fn Listing.full_path(self, written: Str) -> Text {
  plain = plain_path(without_branches(written))
  folder = @folders.last() else return plain
  if plain.has('/') { plain } else { plain_path("{folder}/{plain}") }
}

// Leaves off the branches that tree draws, and the details that it may put in brackets after them.
fn without_branches(path: Str) -> Str {
  var start: Size = 0
  for char in path.chars {
    if char is not (' ' | '|' | '`' | '+' | '-' | '\u{a0}' | '─'..='╿') { break }
    start += char.utf8_size()
  }

  // A branch has a space after it, and the minus of "-001.exr" doesn't.
  if not path[..start].ends_with(" ") { return path }
  rest = path[start..]
  if rest.starts_with("[") { rest.cut_text("] ").1 else rest } else { rest }
}

fn folder_heading(line: Str) -> Text? {
  plain_path(line.strip_prefix("Directory of ") else ls_folder(line) else (try dir_folder(line)))
}

// At a terminal, ls puts quotes around a path that has a space or a "$".
fn ls_folder(line: Str) -> Str? {
  path = try line.strip_suffix(":")
  if path.bytes is ['\'', .., '\''] | ['"', .., '"'] { path[1..path.size - 1] } else { path }
}

// Before a path, these mean that the line has a file's size, date or other columns.
const column_bytes = ascii_set("0123456789/\",;\t")

// In other languages, dir's heading is still a few words and then a Windows path.
fn dir_folder(line: Str) -> Str? {
  start = try windows_path_start(line)
  (label, folder) = (line[..start], line[start..])
  if label.is_empty() or label.bytes.find_in(column_bytes) is not none { return none }
  if is_windows_prompt(label, folder) or words_of(folder).any(word => is_image(word)) {
    return none
  }

  // This is a share's volume line, such as "Volume in drive \\nas\show is Data".
  if folder.strip_prefix(`\\`) is some(share) and share.count(`\`) == 1 and share.has(' ') {
    return none
  }

  folder
}

// Where a line's first "D:\" or "\\" is, if that has its first backslash.
fn windows_path_start(line: Str) -> Size? {
  slash = try line.find('\\')
  if line.bytes[..slash] is [.., 'A'..='Z' | 'a'..='z', ':'] { return slash - 2 }
  if line[slash..].starts_with(`\\`) { slash } else { none }
}

// The folders that these entries are for, or that their files are in.
fn folders_shown(entries: [Entry], images: [Image]) -> Set<Text> {
  in_use = Set.of(images.filter(it => it.path.has('/')).map(it => Text(it.path.cut_last('/').0)))
  known = Set.of(in_use.keys().flat_map(folder => folder.split('/').list().map(part => Text(part))))
  Set.of(entries.filter_map(entry => {
    // A prompt never has both a size and a time.
    has_facts = entry.facts.size is not none and entry.facts.written is not none
    if not has_facts and is_placed_like_a_prompt(entry.path, known) { return none }
    path = plain_path(without_branches(entry.path))
    (parent, some(name)) = path.cut_last('/') else return none
    is_file = name.cut_last('.').1 is some(extension) and edition_number(extension) is none
    if is_file { Text(parent) } else { path }
  }))
}

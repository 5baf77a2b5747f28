// Finds numbered files that look like a layer's frames, but weren't read as any.
import ./listing { Image, Listing }
import ./naming { ShotNames }
import ./paths { folder_and_name }
import ./patterns { frame_numbered, split_path }
import ./sequences { Sequence }
import ./words { words_in }

const least_files = 4
const least_digits = 4
const passed_over_endings: List<Text> = [".log", ".txt", ".tmp"]

// What's on each side of a number in a path.
data Around { folder: Text, before: Text, after: Text }

// Returns their paths, such as "sh010/char.####.iff".
pub fn unread_runs(listing: Listing, sequences: [Sequence], names: ShotNames) -> List<Text> {
  // A folder that has a dot in its name looks like a file, until something is listed in it.
  folders =
    Set.of(listing.folders + listing.other_folders.keys() + sequences.map(it => it.pattern.folder))
  paths = listing.other_files.keys() + unread_images(listing.images, sequences)
  var numbers = Map<Around, Set<Text>>()
  for path in paths {
    (folder, name) = folder_and_name(path)
    if folders.has(path) or is_passed_over(name) { continue }
    for (start, end) in long_numbers(name) {
      around = Around { folder, before: name[..start], after: name[end..] }
      _ = numbers.get_or_insert(around, Set()).add(name[start..end])
    }
  }

  numbers.filter_map((around, found) => around.run_of(found.keys(), names)).sorted()
}

// The paths of the images that weren't taken for frames of any sequence.
fn unread_images(images: [Image], sequences: [Sequence]) -> List<Text> {
  // Splitting a path is slow, so a folder is skipped if all its images are accounted for.
  var left_over = Map<Text, Int>()
  for image in images {
    left_over.get_or_insert(folder_and_name(image.path).0, 0) += 1
  }

  for sequence in sequences {
    left_over.get_or_insert(sequence.pattern.folder, 0) -= sequence.files.size
  }

  patterns = Set.of(sequences.map(sequence => sequence.pattern.unpadded()))
  images.filter_map(image => {
    if left_over[folder_and_name(image.path).0] == 0 { return none }
    is_read = split_path(image.path) is some((pattern, digits))
      and frame_numbered(digits) is not none
      and patterns.has(pattern.unpadded())
    if is_read { none } else { image.path }
  })
}

// The number may be the shot's own, as in "0010.mov", and then each file is another shot's.
fn Around.run_of(self, numbers: [Text], names: ShotNames) -> Text? {
  if numbers.size < least_files { return none }
  folder_words = words_in(@folder)
  shots = numbers.filter_map(
    number => names.listed_shot(folder_words, words_in("{@before}{number}{@after}"))
  )
  if shots.group_by(shot => Text(shot)).all((_, files) => files.size < least_files) { return none }
  name = "{@before}{"#".repeat(try numbers.map(number => number.size).min())}{@after}"
  if @folder.is_empty() { name } else { "{@folder}/{name}" }
}

fn is_passed_over(name: Str) -> Bool {
  name.starts_with(".") or passed_over_endings.any(ending => name.lower_ascii().ends_with(ending))
}

const digit_bytes = ascii_set("0123456789")

// Where each number that could be a frame's starts and ends.
fn long_numbers(name: Str) -> List<(Size, Size)> {
  var found = List<(Size, Size)>(), start: Size = 0
  while start < name.size {
    end = name.skip(start, digit_bytes)
    if end - start >= least_digits { found.push((start, end)) }
    start = end + 1
  }

  found
}

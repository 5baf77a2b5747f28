// The second stage, which folds numbered files into sequences.
import ./editions { Edition, version_number }
import ./listing { FileFacts, Image, Listing }
import ./naming { Identity, LayerNames, ShotNames, edition_in, version_lender, words_in }
import ./ranges { Frame }

const preview_formats: List<Text> = ["jpg", "jpeg", "webp"]

// What the files of one sequence have in common, which is all of their path but the frame number.
pub data Pattern {
  folder: Text,
  stem: Text,
  // The fewest digits that a frame number is written with.
  padding: Size = 4,
  suffix: Text = "",
  format: Text,
}

pub data Sequence { pattern: Pattern, identity: Identity, files: Map<Frame, FileFacts> = Map() }

// `asked_layers` are those that the shot list names.
pub fn find_sequences(listing: Listing, names: ShotNames, asked_layers: [Text]) -> List<Sequence> {
  sequences = fold_images(listing.images, names)
  folders = Set.of(listing.folders + listing.other_folders.keys()).keys()
  without_lent_versions(sequences + empty_versions(folders, sequences, names, asked_layers))
}

// The v7 of "fox_v7" isn't a version of a layer that has its own versions in that folder.
fn without_lent_versions(sequences: [Sequence]) -> List<Sequence> {
  sequences.filter_map(it => {
    if it.lender() is none or not sequences.any(other => it.gives_way_to(other)) { return it }
    if it.files.is_empty() { return none }
    Sequence { ..it, identity: Identity { ..it.identity, edition: Edition {} } }
  })
}

fn Sequence.gives_way_to(self, other: Sequence) -> Bool {
  @identity.shot == other.identity.shot
    and @identity.layer == other.identity.layer
    and @lender() is some(folder)
    and other.is_under(folder)
    and other.lender() != folder
}

fn Sequence.lender(self) -> Text? {
  version_lender(@pattern.folder, @pattern.name(), @identity.shot, @identity.layer)
}

pub fn Sequence.recency(self) -> (Int, Int, Int) { @identity.edition.recency() }

fn Pattern.unpadded(self) -> Pattern { Pattern { ..self, padding: 0 } }

pub fn Pattern.name(self) -> Text { "{@stem}.{@suffix}" }

// The layers, such as "sh010 comp", that have a frame's name listed more than once, with neither a
// folder nor a version to tell the files apart.
pub fn mixed_layers(listing: Listing, names: ShotNames) -> List<Text> {
  bare = listing.images.filter_map(image => Image { path: try image.bare_name() })
  var seen = Set<Text>(), repeated = Set<Pattern>()
  for image in bare {
    if not seen.add(image.path) and split_path(image.path) is some((pattern, _)) {
      _ = repeated.add(pattern.unpadded())
    }
  }

  if repeated.is_empty() { return [] }
  mixed = fold_images(bare, names)
    .filter(it => repeated.has(it.pattern.unpadded()) and it.identity.edition.pin == 0)
  Set.of(mixed.map(it => "{it.identity.shot} {it.identity.layer}")).keys().sorted()
}

// The paths of the images that weren't taken for frames of any sequence.
pub fn unread_images(images: [Image], sequences: [Sequence]) -> List<Text> {
  // Splitting a path is slow, so a folder is skipped if all its images are accounted for.
  var left_over = Map<Text, Int>()
  for image in images {
    left_over.get_or_insert(folder_and_name(image.path).0, 0) += 1
  }

  for sequence in sequences {
    left_over.get_or_insert(sequence.pattern.folder, 0) -= sequence.files.size
  }

  patterns = Set.of(sequences.map(sequence => sequence.pattern.unpadded()))
  images.filter_map(image => {
    if left_over[folder_and_name(image.path).0] == 0 { return none }
    is_read = split_path(image.path) is some((pattern, digits))
      and frame_numbered(digits) is not none
      and patterns.has(pattern.unpadded())
    if is_read { none } else { image.path }
  })
}

fn frame_numbered(digits: Str) -> Frame? { Frame.of(try digits.parse_digits(10)) }

fn fold_images(images: [Image], names: ShotNames) -> List<Sequence> {
  var by_pattern = Map<Pattern, Sequence>()
  for image in images {
    (pattern, digits) = split_path(image.path) else continue
    frame = frame_numbered(digits) else continue
    if not by_pattern.has(pattern) {
      identity = names.identify(pattern.folder, pattern.name())
      by_pattern[pattern] = Sequence { pattern, identity }
    }

    if not links_to_older(image, by_pattern[pattern].identity, names) {
      by_pattern[pattern].add(frame, image.facts)
    }
  }

  without_stills(joined_across_widths(by_pattern.values()))
}

// 10 carries on from 9, and 1000 from 999. But 0010 is padded, so it's from another render.
fn joined_across_widths(take parts: List<Sequence>) -> List<Sequence> {
  var found = List<Sequence>()
  for _, group in parts.group_by(it => it.pattern.unpadded()) {
    for at, part in group.sorted_by(it => it.pattern.padding) {
      if at == 0 or part.files.any((frame, _) => "{frame}".size < part.pattern.padding) {
        found.push(part)
      } else {
        for frame, facts in part.files { found[found.size - 1].add(frame, facts) }
      }
    }
  }

  found
}

// A file with no version isn't known to be older, since a version may be published as links to it.
fn links_to_older(image: Image, own: Identity, names: ShotNames) -> Bool {
  target = image.target else return false
  (pattern, _) = split_path(target) else return false
  other = names.identify(pattern.folder, pattern.name())
  if other.shot != own.shot or other.layer != own.layer or other.edition.pin == 0 { return false }

  // Nor is a take with no version, unless its number is below the version's.
  if other.edition.version == 0 and own.edition.version != 0 {
    return other.edition.pin < own.edition.pin
  }

  other.edition.recency() < own.edition.recency()
}

// A render that stopped after one frame looks like a still. It's told from one by its layer having
// frames of that format in another version or shot.
fn without_stills(take sequences: List<Sequence>) -> List<Sequence> {
  kinds = Set.of(sequences.filter_map(it => if it.looks_like_a_still() { none } else { it.kind() }))
  sequences.retain(
    it => not it.looks_like_a_still() or (it.kind() is some(kind) and kinds.has(kind))
  )
  sequences
}

fn Sequence.kind(self) -> (Text, Text)? {
  if @identity.is_listed { (@identity.layer, @pattern.format) } else { none }
}

pub fn folder_and_name(path: Str) -> (Str, Str) {
  if path.cut_last('/') is (parent, some(child)) { (parent, child) } else { ("", path) }
}

// Returns a path's pattern and the digits of its frame number.
fn split_path(path: Str) -> (Pattern, Str)? {
  (folder, name) = folder_and_name(path)
  (base, some(format)) = name.cut_last('.') else return none

  // A Mac leaves a hidden twin beside each file that it copies to a server.
  if name.starts_with(".") { return none }

  (start, end) = try frame_position(base)
  pattern = Pattern {
    folder,
    stem: base[..start],
    padding: end - start,
    suffix: base[end..],
    format,
  }

  (pattern, base[start..end])
}

// The frame number usually ends the name, as in "comp.1001" or "comp1001", but some renderers put
// the layer after it, as in "sh010.1001.light2" or "sh010_1001_beauty".
fn frame_position(name: Str) -> (Size, Size)? {
  last_word = words_in(name).last() else ""
  if last_word.parse_digits(10) is none and name.cut_last('.') is (before, some(_)) {
    (_, between_dots) = before.cut_last('.')
    if between_dots is some(digits) and digits.parse_digits(10) is not none {
      return (before.size - digits.size, before.size)
    }
  }

  start = (name.bytes.find_last_where(c => not c.is_digit()) else -1) + 1
  if start < name.size and version_number(last_word) is none { return (start, name.size) }

  // A shorter number in the middle of a name is more likely a shot's.
  number =
    try words_in(name).last_where(word => word.size >= 4 and word.parse_digits(10) is not none)
  for at in reverse 0..name.size {
    if name.bytes[at..].starts_with(number) { return (at, at + number.size) }
  }

  panic("a name has its own words")
}

// If a listing has a frame twice, the file that was written later is the one on disk.
fn Sequence.add(edit self, frame: Frame, facts: FileFacts) {
  if @files.get(frame)?.written is some(known) and facts.written is some(new) and new < known {
    return
  }

  @files[frame] = facts
}

// A lone "sh010.png" is a thumbnail, and not frame 10 of "sh". So is "sh010_2027_poster.png".
fn Sequence.looks_like_a_still(self) -> Bool {
  follows_a_letter = @pattern.stem.lower_ascii().bytes.last() is some('a'..='z')
  is_between_dots = @pattern.stem.ends_with(".") and @pattern.suffix.starts_with(".")
  @files.size == 1 and (follows_a_letter or not (@pattern.suffix.is_empty() or is_between_dots))
}

// A version whose render failed outright is just a folder with no frames. It gets an empty
// sequence, so that old frames aren't taken for the new ones. It needs none if frames as new are
// elsewhere. A folder of previews is empty too, where those are named as another layer's.
fn empty_versions(
  folders: [Text],
  sequences: [Sequence],
  names: ShotNames,
  asked_layers: [Text],
) -> List<Sequence> {
  in_use = Set.of(sequences.flat_map(sequence => sequence.enclosing_folders()))
  empty_folders = folders.filter(folder => not in_use.has(folder))
  with_renders =
    Set.of(sequences.filter(it => not it.is_preview()).flat_map(it => it.enclosing_folders()))
  preview_folders = in_use.keys().filter(folder => not with_renders.has(folder))
  var found = empty_folders.flat_map(folder => successors(folder, sequences))

  listed = sequences.filter(sequence => sequence.identity.is_listed)
  var layers = LayerNames(listed.map(sequence => sequence.identity.layer) + asked_layers)
  for sequence in listed { layers.learn(sequence.pattern.folder, sequence.identity) }

  rendered = listed.group_by(it => (it.identity.shot, it.identity.layer))
  var seen = Set.of(found.map(sequence => (sequence.identity, sequence.lender())))
  for folder in empty_folders + preview_folders {
    var identity = names.identify_empty(folder, layers) else continue
    others = rendered.get((identity.shot, identity.layer)) else []
    if in_use.has(folder) and not others.any(it => it.is_render()) { continue }
    if others.max_by(it => it.recency()) is some(newest) {
      identity.edition = newest.completing(identity.edition)
    }

    empty = Sequence { pattern: Pattern { folder, stem: "", format: "*" }, identity }
    is_newest = others.all(it => it.recency() < empty.recency() or it.gives_way_to(empty))
    if is_newest and seen.add((identity, empty.lender())) { found.push(empty) }
  }

  found
}

// An empty folder that's called just "v002" stands for each layer of the version before it.
fn successors(folder: Str, sequences: [Sequence]) -> List<Sequence> {
  (parent, some(name)) = folder.cut_last('/') else return []
  if version_number(name) is none { return [] }
  siblings = sequences.filter(sequence => sequence.is_under(parent))
  newest = siblings.max_by(sibling => sibling.recency())?.identity.edition else return []
  found = siblings.filter_map(sibling => {
    identity = sibling.identity
    if identity.edition.outermost() != newest.outermost() { return none }
    edition = sibling.completing(try edition_in(folder, "", identity.shot, identity.layer))
    if edition.recency() <= newest.recency() { return none }
    Sequence {
      pattern: Pattern { folder, stem: "", format: sibling.pattern.format },
      identity: Identity { ..identity, edition },
    }
  })

  // A layer's takes all lead to the same sequence.
  Map.of(found, it => ((it.identity, it.pattern), it)).values()
}

// Beside "take1/comp_v002.####.exr", an empty folder that's called take2 is for v002 too.
fn Sequence.completing(self, empty: Edition) -> Edition {
  in_folder = edition_in(@pattern.folder, "", @identity.shot, @identity.layer) else return empty
  if empty.version != 0 or in_folder.version != 0 { return empty }
  whole = @identity.edition
  Edition {
    version: whole.version,
    rev: if empty.rev is none and in_folder.rev is none { whole.rev } else { empty.rev },
    take_number: empty.take_number,
    pin: if whole.version == 0 { empty.pin } else { whole.pin },
  }
}

fn Sequence.enclosing_folders(self) -> List<Text> {
  parts = @pattern.folder.split('/').list()
  List.filled_by(parts.size, at => parts[..at + 1].join("/"))
}

fn Sequence.is_under(self, folder: Str) -> Bool {
  @pattern.folder.strip_prefix(folder) is some(rest) and (rest.is_empty() or rest[0] == '/')
}

pub fn Sequence.is_preview(self) -> Bool { preview_formats.has(@pattern.format.lower_ascii()) }

pub fn Sequence.is_render(self) -> Bool { not @is_preview() and not @files.is_empty() }

pub fn Sequence.frames(self) -> List<Frame> { @files.keys().sorted() }

// Writes the path as "sh010/comp/sh010_comp.####.exr".
pub fn Pattern.path(self) -> Text {
  name = "{@stem}{"#".repeat(@padding)}{@suffix}.{@format}"
  if @folder.is_empty() { name } else { "{@folder}/{name}" }
}

pub fn Sequence.path(self) -> Text { @pattern.path() }

// The second stage, which folds numbered files into sequences.
import ./editions { Edition }
import ./listing { FileFacts, Image, Listing }
import ./naming { Identity, ShotNames, version_lender }
import ./paths { is_under }
import ./patterns { Pattern, frame_numbered, split_path }
import ./ranges { Frame }

part empty_versions

const preview_formats: List<Text> = ["jpg", "jpeg", "webp"]

pub data Sequence { pattern: Pattern, identity: Identity, files: Map<Frame, FileFacts> = Map() }

pub fn Sequence.recency(self) -> (Int, Int, Int) { @identity.edition.recency() }

pub fn Sequence.is_preview(self) -> Bool { preview_formats.has(@pattern.format.lower_ascii()) }

pub fn Sequence.is_render(self) -> Bool { not @is_preview() and not @files.is_empty() }

pub fn Sequence.frames(self) -> List<Frame> { @files.keys().sorted() }

pub fn Sequence.path(self) -> Text { @pattern.path() }

// `asked_layers` are those that the shot list names.
pub fn find_sequences(listing: Listing, names: ShotNames, asked_layers: [Text]) -> List<Sequence> {
  sequences = fold_images(listing.images, names)
  folders = Set.of(listing.folders + listing.other_folders.keys()).keys()
  without_lent_versions(sequences + empty_versions(folders, sequences, names, asked_layers))
}

// The v7 of "fox_v7" isn't a version of a layer that has its own versions in that folder.
fn without_lent_versions(sequences: [Sequence]) -> List<Sequence> {
  sequences.filter_map(it => {
    if it.lender() is none or not sequences.any(other => it.gives_way_to(other)) { return it }
    if it.files.is_empty() { return none }
    Sequence { ..it, identity: Identity { ..it.identity, edition: Edition {} } }
  })
}

fn Sequence.gives_way_to(self, other: Sequence) -> Bool {
  @identity.shot == other.identity.shot
    and @identity.layer == other.identity.layer
    and @lender() is some(folder)
    and is_under(other.pattern.folder, folder)
    and other.lender() != folder
}

fn Sequence.lender(self) -> Text? {
  version_lender(@pattern.folder, @pattern.name(), @identity.shot, @identity.layer)
}

pub fn fold_images(images: [Image], names: ShotNames) -> List<Sequence> {
  var by_pattern = Map<Pattern, Sequence>()
  for image in images {
    (pattern, digits) = split_path(image.path) else continue
    frame = frame_numbered(digits) else continue
    if not by_pattern.has(pattern) {
      identity = names.identify(pattern.folder, pattern.name())
      by_pattern[pattern] = Sequence { pattern, identity }
    }

    if not links_to_older(image, by_pattern[pattern].identity, names) {
      by_pattern[pattern].add(frame, image.facts)
    }
  }

  without_stills(joined_across_widths(by_pattern.values()))
}

// 10 carries on from 9, and 1000 from 999. But 0010 is padded, so it's from another render.
fn joined_across_widths(take parts: List<Sequence>) -> List<Sequence> {
  var found = List<Sequence>()
  for _, group in parts.group_by(it => it.pattern.unpadded()) {
    for at, part in group.sorted_by(it => it.pattern.padding) {
      if at == 0 or part.files.any((frame, _) => "{frame}".size < part.pattern.padding) {
        found.push(part)
      } else {
        for frame, facts in part.files { found[found.size - 1].add(frame, facts) }
      }
    }
  }

  found
}

// A file with no version isn't known to be older, since a version may be published as links to it.
fn links_to_older(image: Image, own: Identity, names: ShotNames) -> Bool {
  target = image.target else return false
  (pattern, _) = split_path(target) else return false
  other = names.identify(pattern.folder, pattern.name())
  if other.shot != own.shot or other.layer != own.layer or other.edition.pin == 0 { return false }

  // Nor is a take with no version, unless its number is below the version's.
  if other.edition.version == 0 and own.edition.version != 0 {
    return other.edition.pin < own.edition.pin
  }

  other.edition.recency() < own.edition.recency()
}

// A render that stopped after one frame looks like a still. It's told from one by its layer having
// frames of that format in another version or shot.
fn without_stills(take sequences: List<Sequence>) -> List<Sequence> {
  kinds = Set.of(sequences.filter_map(it => if it.looks_like_a_still() { none } else { it.kind() }))
  sequences.retain(
    it => not it.looks_like_a_still() or (it.kind() is some(kind) and kinds.has(kind))
  )
  sequences
}

fn Sequence.kind(self) -> (Text, Text)? {
  if @identity.is_listed { (@identity.layer, @pattern.format) } else { none }
}

// If a listing has a frame twice, the file that was written later is the one on disk.
fn Sequence.add(edit self, frame: Frame, facts: FileFacts) {
  if @files.get(frame)?.written is some(known) and facts.written is some(new) and new < known {
    return
  }

  @files[frame] = facts
}

// A lone "sh010.png" is a thumbnail, and not frame 10 of "sh". So is "sh010_2027_poster.png".
fn Sequence.looks_like_a_still(self) -> Bool {
  follows_a_letter = @pattern.stem.lower_ascii().bytes.last() is some('a'..='z')
  is_between_dots = @pattern.stem.ends_with(".") and @pattern.suffix.starts_with(".")
  @files.size == 1 and (follows_a_letter or not (@pattern.suffix.is_empty() or is_between_dots))
}

// The second stage, which folds numbered files into sequences.
import ./editions { Edition, version_number }
import ./listing { FileFacts, Image, Listing }
import ./naming { Identity, LayerNames, ShotNames, edition_in, version_lender }
import ./patterns { Pattern, frame_numbered, split_path }
import ./ranges { Frame }

const preview_formats: List<Text> = ["jpg", "jpeg", "webp"]

pub data Sequence { pattern: Pattern, identity: Identity, files: Map<Frame, FileFacts> = Map() }

// `asked_layers` are those that the shot list names.
pub fn find_sequences(listing: Listing, names: ShotNames, asked_layers: [Text]) -> List<Sequence> {
  sequences = fold_images(listing.images, names)
  folders = Set.of(listing.folders + listing.other_folders.keys()).keys()
  without_lent_versions(sequences + empty_versions(folders, sequences, names, asked_layers))
}

// The v7 of "fox_v7" isn't a version of a layer that has its own versions in that folder.
fn without_lent_versions(sequences: [Sequence]) -> List<Sequence> {
  sequences.filter_map(it => {
    if it.lender() is none or not sequences.any(other => it.gives_way_to(other)) { return it }
    if it.files.is_empty() { return none }
    Sequence { ..it, identity: Identity { ..it.identity, edition: Edition {} } }
  })
}

fn Sequence.gives_way_to(self, other: Sequence) -> Bool {
  @identity.shot == other.identity.shot
    and @identity.layer == other.identity.layer
    and @lender() is some(folder)
    and other.is_under(folder)
    and other.lender() != folder
}

fn Sequence.lender(self) -> Text? {
  version_lender(@pattern.folder, @pattern.name(), @identity.shot, @identity.layer)
}

pub fn Sequence.recency(self) -> (Int, Int, Int) { @identity.edition.recency() }

pub fn fold_images(images: [Image], names: ShotNames) -> List<Sequence> {
  var by_pattern = Map<Pattern, Sequence>()
  for image in images {
    (pattern, digits) = split_path(image.path) else continue
    frame = frame_numbered(digits) else continue
    if not by_pattern.has(pattern) {
      identity = names.identify(pattern.folder, pattern.name())
      by_pattern[pattern] = Sequence { pattern, identity }
    }

    if not links_to_older(image, by_pattern[pattern].identity, names) {
      by_pattern[pattern].add(frame, image.facts)
    }
  }

  without_stills(joined_across_widths(by_pattern.values()))
}

// 10 carries on from 9, and 1000 from 999. But 0010 is padded, so it's from another render.
fn joined_across_widths(take parts: List<Sequence>) -> List<Sequence> {
  var found = List<Sequence>()
  for _, group in parts.group_by(it => it.pattern.unpadded()) {
    for at, part in group.sorted_by(it => it.pattern.padding) {
      if at == 0 or part.files.any((frame, _) => "{frame}".size < part.pattern.padding) {
        found.push(part)
      } else {
        for frame, facts in part.files { found[found.size - 1].add(frame, facts) }
      }
    }
  }

  found
}

// A file with no version isn't known to be older, since a version may be published as links to it.
fn links_to_older(image: Image, own: Identity, names: ShotNames) -> Bool {
  target = image.target else return false
  (pattern, _) = split_path(target) else return false
  other = names.identify(pattern.folder, pattern.name())
  if other.shot != own.shot or other.layer != own.layer or other.edition.pin == 0 { return false }

  // Nor is a take with no version, unless its number is below the version's.
  if other.edition.version == 0 and own.edition.version != 0 {
    return other.edition.pin < own.edition.pin
  }

  other.edition.recency() < own.edition.recency()
}

// A render that stopped after one frame looks like a still. It's told from one by its layer having
// frames of that format in another version or shot.
fn without_stills(take sequences: List<Sequence>) -> List<Sequence> {
  kinds = Set.of(sequences.filter_map(it => if it.looks_like_a_still() { none } else { it.kind() }))
  sequences.retain(
    it => not it.looks_like_a_still() or (it.kind() is some(kind) and kinds.has(kind))
  )
  sequences
}

fn Sequence.kind(self) -> (Text, Text)? {
  if @identity.is_listed { (@identity.layer, @pattern.format) } else { none }
}

// If a listing has a frame twice, the file that was written later is the one on disk.
fn Sequence.add(edit self, frame: Frame, facts: FileFacts) {
  if @files.get(frame)?.written is some(known) and facts.written is some(new) and new < known {
    return
  }

  @files[frame] = facts
}

// A lone "sh010.png" is a thumbnail, and not frame 10 of "sh". So is "sh010_2027_poster.png".
fn Sequence.looks_like_a_still(self) -> Bool {
  follows_a_letter = @pattern.stem.lower_ascii().bytes.last() is some('a'..='z')
  is_between_dots = @pattern.stem.ends_with(".") and @pattern.suffix.starts_with(".")
  @files.size == 1 and (follows_a_letter or not (@pattern.suffix.is_empty() or is_between_dots))
}

// A version whose render failed outright is just a folder with no frames. It gets an empty
// sequence, so that old frames aren't taken for the new ones. It needs none if frames as new are
// elsewhere. A folder of previews is empty too, where those are named as another layer's.
fn empty_versions(
  folders: [Text],
  sequences: [Sequence],
  names: ShotNames,
  asked_layers: [Text],
) -> List<Sequence> {
  in_use = Set.of(sequences.flat_map(sequence => sequence.enclosing_folders()))
  empty_folders = folders.filter(folder => not in_use.has(folder))
  with_renders =
    Set.of(sequences.filter(it => not it.is_preview()).flat_map(it => it.enclosing_folders()))
  preview_folders = in_use.keys().filter(folder => not with_renders.has(folder))
  var found = empty_folders.flat_map(folder => successors(folder, sequences))

  listed = sequences.filter(sequence => sequence.identity.is_listed)
  var layers = LayerNames(listed.map(sequence => sequence.identity.layer) + asked_layers)
  for sequence in listed { layers.learn(sequence.pattern.folder, sequence.identity) }

  rendered = listed.group_by(it => (it.identity.shot, it.identity.layer))
  var seen = Set.of(found.map(sequence => (sequence.identity, sequence.lender())))
  for folder in empty_folders + preview_folders {
    var identity = names.identify_empty(folder, layers) else continue
    others = rendered.get((identity.shot, identity.layer)) else []
    if in_use.has(folder) and not others.any(it => it.is_render()) { continue }
    if others.max_by(it => it.recency()) is some(newest) {
      identity.edition = newest.completing(identity.edition)
    }

    empty = Sequence { pattern: Pattern { folder, stem: "", format: "*" }, identity }
    is_newest = others.all(it => it.recency() < empty.recency() or it.gives_way_to(empty))
    if is_newest and seen.add((identity, empty.lender())) { found.push(empty) }
  }

  found
}

// An empty folder that's called just "v002" stands for each layer of the version before it.
fn successors(folder: Str, sequences: [Sequence]) -> List<Sequence> {
  (parent, some(name)) = folder.cut_last('/') else return []
  if version_number(name) is none { return [] }
  siblings = sequences.filter(sequence => sequence.is_under(parent))
  newest = siblings.max_by(sibling => sibling.recency())?.identity.edition else return []
  found = siblings.filter_map(sibling => {
    identity = sibling.identity
    if identity.edition.outermost() != newest.outermost() { return none }
    edition = sibling.completing(try edition_in(folder, "", identity.shot, identity.layer))
    if edition.recency() <= newest.recency() { return none }
    Sequence {
      pattern: Pattern { folder, stem: "", format: sibling.pattern.format },
      identity: Identity { ..identity, edition },
    }
  })

  // A layer's takes all lead to the same sequence.
  Map.of(found, it => ((it.identity, it.pattern), it)).values()
}

// Beside "take1/comp_v002.####.exr", an empty folder that's called take2 is for v002 too.
fn Sequence.completing(self, empty: Edition) -> Edition {
  in_folder = edition_in(@pattern.folder, "", @identity.shot, @identity.layer) else return empty
  if empty.version != 0 or in_folder.version != 0 { return empty }
  whole = @identity.edition
  Edition {
    version: whole.version,
    rev: if empty.rev is none and in_folder.rev is none { whole.rev } else { empty.rev },
    take_number: empty.take_number,
    pin: if whole.version == 0 { empty.pin } else { whole.pin },
  }
}

fn Sequence.enclosing_folders(self) -> List<Text> {
  parts = @pattern.folder.split('/').list()
  List.filled_by(parts.size, at => parts[..at + 1].join("/"))
}

fn Sequence.is_under(self, folder: Str) -> Bool {
  @pattern.folder.strip_prefix(folder) is some(rest) and (rest.is_empty() or rest[0] == '/')
}

pub fn Sequence.is_preview(self) -> Bool { preview_formats.has(@pattern.format.lower_ascii()) }

pub fn Sequence.is_render(self) -> Bool { not @is_preview() and not @files.is_empty() }

pub fn Sequence.frames(self) -> List<Frame> { @files.keys().sorted() }

pub fn Sequence.path(self) -> Text { @pattern.path() }

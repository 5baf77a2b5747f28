// A version whose render failed outright is just a folder with no frames. It gets an empty
// sequence, so that old frames aren't taken for the new ones.
part of sequences

import ./editions { edition_number }
import ./layer_names { LayerNames }
import ./naming { edition_in }
import ./path_words { ShotWords }
import ./paths { enclosing_folders }

// There are two ways to tell which layers a folder was for: by what the version beside it has, and
// by its own path. Both may find the same one, as they do for "sh010/comp/v002". Then the first is
// kept, since it knows the format.
fn empty_versions(
  folders: [Text],
  sequences: [Sequence],
  names: ShotNames,
  asked_layers: [Text],
) -> List<Sequence> {
  with_frames = folders_holding(sequences)
  empty_folders = folders.filter(folder => not with_frames.has(folder))
  var found = empty_folders.flat_map(folder => told_by_siblings(folder, sequences))

  known = KnownLayers(sequences, asked_layers)
  by_path = empty_folders.filter_map(folder => known.told_by_path(folder, names))
    + preview_folders(sequences, with_frames)
      .filter_map(folder => known.told_by_path(folder, names))
      .filter(empty => known.versions_of(empty.identity).any(it => it.is_render()))

  var seen = Set.of(found.map(it => (it.identity, it.lender())))
  for empty in by_path {
    if seen.add((empty.identity, empty.lender())) { found.push(empty) }
  }

  found
}

fn folders_holding(sequences: [Sequence]) -> Set<Text> {
  Set.of(sequences.flat_map(it => enclosing_folders(it.pattern.folder)))
}

// A folder that has only previews is empty too, for a layer that has been rendered in another
// format. This matters where the previews are named as another layer's, as in "comp/v002/preview".
fn preview_folders(sequences: [Sequence], with_frames: Set<Text>) -> List<Text> {
  with_renders = folders_holding(sequences.filter(it => not it.is_preview()))
  with_frames.keys().filter(folder => not with_renders.has(folder))
}

// An empty folder that's called just "v002" stands for each layer of the version before it.
fn told_by_siblings(folder: Str, sequences: [Sequence]) -> List<Sequence> {
  (parent, some(name)) = folder.cut_last('/') else return []
  if edition_number(name) is none { return [] }
  siblings = sequences.filter(sequence => is_under(sequence.pattern.folder, parent))
  newest = siblings.max_by(sibling => sibling.recency())?.identity.edition else return []
  found = siblings.filter_map(sibling => {
    identity = sibling.identity
    if identity.edition.outermost() != newest.outermost() { return none }
    edition = sibling.completing(try edition_in(folder, "", identity.shot, identity.layer))
    if edition.recency() <= newest.recency() { return none }
    empty_sequence(folder, sibling.pattern.format, Identity { ..identity, edition })
  })

  // A layer's takes all lead to the same sequence.
  Map.of(found, it => ((it.identity, it.pattern), it)).values()
}

// The layers that a folder may be named for, and the sequences that each shot has of them.
data KnownLayers { names: LayerNames, by_shot_and_layer: Map<(Text, Text), List<Sequence>> }

fn KnownLayers.new(sequences: [Sequence], asked_layers: [Text]) -> KnownLayers {
  listed = sequences.filter(it => it.identity.is_listed)
  var names = LayerNames(listed.map(it => it.identity.layer) + asked_layers)
  for it in listed {
    names.learn(ShotWords(it.identity.shot), it.pattern.folder, it.identity.layer)
  }

  KnownLayers {
    names,
    by_shot_and_layer: listed.group_by(it => (it.identity.shot, it.identity.layer)),
  }
}

fn KnownLayers.versions_of(self, identity: Identity) -> [Sequence] {
  from self

  @by_shot_and_layer.get((identity.shot, identity.layer)) else []
}

// A folder stands for the shot, the layer and the version that its path names, unless frames as new
// are elsewhere.
fn KnownLayers.told_by_path(self, folder: Str, shots: ShotNames) -> Sequence? {
  var identity = try shots.identify_empty(folder, @names)
  others = @versions_of(identity)
  if others.max_by(it => it.recency()) is some(newest) {
    identity.edition = newest.completing(identity.edition)
  }

  empty = empty_sequence(folder, "*", identity)
  is_newest = others.all(it => it.recency() < empty.recency() or it.gives_way_to(empty))
  if is_newest { empty } else { none }
}

fn empty_sequence(folder: Str, format: Str, take identity: Identity) -> Sequence {
  Sequence { pattern: Pattern { folder, stem: "", format }, identity }
}

// Beside "take1/comp_v002.####.exr", an empty folder that's called take2 is for v002 too.
fn Sequence.completing(self, empty: Edition) -> Edition {
  in_folder = edition_in(@pattern.folder, "", @identity.shot, @identity.layer) else return empty
  if empty.version != 0 or in_folder.version != 0 { return empty }
  whole = @identity.edition
  Edition {
    version: whole.version,
    rev: if empty.rev is none and in_folder.rev is none { whole.rev } else { empty.rev },
    take_number: empty.take_number,
    pin: if whole.version == 0 { empty.pin } else { whole.pin },
  }
}

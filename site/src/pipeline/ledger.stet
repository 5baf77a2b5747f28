// Files the rulings under their files' paths. A layer's name on the page won't do, since that
// changes with the shot list's spelling and with the folder that's listed.
import json { Json }
import ./naming { Identity, ShotNames }
import ./overrules { Overrule, overruled }
import ./paths { folder_and_name }
import ./ranges { Frame }
import ./rulings { Ruling, Rulings, track_name }
import ./sequences { Sequence }
import ./tracks { FrameId, Show }
import ./words { words_in }

// Each path is like "sh010/comp/sh010_comp.####.exr".
pub data Ledger is Json { by_path: Map<Text, Map<Frame, Ruling>> = Map() }

// How a listed path is like a filed one, from the least alike to the most. It may be another copy
// of the same layer and version, or the same but for beginning in a higher or a lower folder.
type Likeness = other_copy | same_ending | same_path

// A listed sequence that a filed path may stand for. `at` is its position among the sequences.
data Match {
  at: Size,
  track: Text,
  likeness: Likeness,
  shared_parts: Size = 0,
  is_longer: Bool = false,
}

// Of two paths that end as the filed one does, the closer shares more of it.
fn Match.closeness(self) -> (Int, Size) { (Int(@likeness), @shared_parts) }

// A ruling, with the sequences that are taken to have its file.
data Entry { path: Text, frame: Frame, ruling: Ruling, homes: List<Match> }

fn Ledger.entries(self, sequences: [Sequence], names: ShotNames) -> List<Entry> {
  var entries = List<Entry>()
  for path, frames in @by_path {
    matches = matches_for(path, sequences, names)
    for frame, ruling in frames {
      fitting =
        matches.filter(it => ruling.applies_to(sequences[it.at].files.get(frame) else return false))
      closest = fitting.map(it => it.closeness()).max()
      entries.push(Entry {
        path,
        frame,
        ruling,
        homes: fitting.filter(it => it.closeness() == closest),
      })
    }
  }

  entries
}

fn matches_for(path: Str, sequences: [Sequence], names: ShotNames) -> List<Match> {
  (folder, name) = folder_and_name(path)
  (filed, identity) = (parts_of(path), names.identify(folder, name))
  var matches = List<Match>()
  for at, sequence in sequences {
    if sequence.identity.shot != identity.shot { continue }
    (listed, track) = (parts_of(sequence.path()), track_of(sequence.identity))
    if listed.ends_with(filed) or filed.ends_with(listed) {
      matches.push(Match {
        at,
        track,
        likeness: if listed == filed { :same_path } else { :same_ending },
        shared_parts: min(listed.size, filed.size),
        is_longer: listed.size > filed.size,
      })
    } else if track == track_of(identity) {
      matches.push(Match { at, track, likeness: :other_copy })
    }
  }

  matches
}

// Tools differ in the capitals and the quotes that they give a path, and may begin it with "..".
fn parts_of(path: Str) -> List<List<Text>> {
  path.split('/').list().map(part => words_in(part)).filter(words => not words.is_empty())
}

fn track_of(identity: Identity) -> Text {
  track_name(identity.shot, identity.layer, identity.edition)
}

// The rulings on the files that are listed, under the names that their layers have now.
pub fn Ledger.rulings(self, sequences: [Sequence], names: ShotNames) -> Rulings {
  var rulings = Rulings {}

  // If a file could be either of two, a rejection of one outweighs a keep of the other.
  for entry in @entries(sequences, names).sorted_by(it => it.ruling.decision == :reject) {
    for home in entry.homes { rulings.set(home.track, entry.frame, entry.ruling) }
  }

  rulings
}

// Moves each ruling to its file's fuller path, if the listing gives one. That keeps it from a
// look-alike that's listed later, and lets it be taken back from one that's listed now.
pub fn Ledger.lengthened(self, sequences: [Sequence], names: ShotNames) -> Ledger {
  var ledger = Ledger {}
  for entry in @entries(sequences, names) {
    longer = entry.homes.filter(it => it.is_longer)
    if longer.is_empty() { ledger.add_if_absent(entry.path, entry.frame, entry.ruling) }
    for home in longer {
      ledger.overwrite(sequences[home.at].path(), entry.frame, entry.ruling)
    }
  }

  ledger
}

// What's said of these frames replaces what was said of their files, under whichever paths.
pub fn Ledger.overrule(
  edit self,
  sequences: [Sequence],
  names: ShotNames,
  show: Show,
  frames: [FrameId],
  overrule: Overrule,
) {
  on_disk = frames.filter(id => show.tracks[id.track].file_at(id.index) is not none)
  ruled = Set.of(on_disk.map(id => (show.tracks[id.track].name(), show.frame_number(id))))
  @forget(sequences, names, ruled)

  // `overruled` is proved to make rulings that the survey heeds. It puts them under their tracks'
  // names, so they're moved from there to their files' paths.
  said = overruled(Rulings {}, show, on_disk, overrule)
  for id in on_disk {
    (track, frame) = (show.tracks[id.track], show.frame_number(id))
    if said.by_track.get(track.name())?.get(frame) is some(ruling) {
      pattern = track.chosen.pattern else panic("a file has a path")
      @overwrite(pattern.path(), frame, ruling)
    }
  }

  @by_path.retain((_, filed) => not filed.is_empty())
}

// Drops each ruling that applies to one of these frames, which are given with their tracks' names.
fn Ledger.forget(edit self, sequences: [Sequence], names: ShotNames, frames: Set<(Text, Frame)>) {
  for entry in @entries(sequences, names) {
    if entry.homes.any(home => frames.has((home.track, entry.frame))) {
      _ = @by_path[entry.path].swap_remove(entry.frame)
    }
  }
}

fn Ledger.overwrite(edit self, path: Str, frame: Frame, ruling: Ruling) {
  @by_path.get_or_insert(path, Map())[frame] = ruling
}

pub fn Ledger.add_if_absent(edit self, path: Str, frame: Frame, ruling: Ruling) {
  _ = @by_path.get_or_insert(path, Map()).get_or_insert(frame, ruling)
}

// Work that was saved under names that layers and takes used to have, and how it's filed today.
import json { Json }
import ./editions { Edition }
import ./former_names { NameInV1, layer_in_v2, name_in_v1 }
import ./layers { LayerChoice }
import ./ledger { Ledger }
import ./rulings { Rulings, track_name }
import ./sequences { Sequence }
import ./versions { choose_render, format_rank }
import ./words { words_in }

pub data FormerWork is Json {
  layers: Map<Text, LayerChoice> = Map(),
  rulings: Rulings = Rulings {},
}

// Which version of a Project the work was saved as.
pub type SavedAs = v1 | v2

// Moves each ruling to the path that has its file. One whose file isn't listed waits here.
pub fn FormerWork.move_rulings(
  edit self,
  saved_as: SavedAs,
  sequences: [Sequence],
  edit ledger: Ledger,
) {
  if @rulings.by_track.is_empty() { return }
  by_name =
    sequences.filter(it => it.identity.is_listed).group_by(it => words_in(track_of(it, saved_as)))
  for name in @rulings.by_track.keys() {
    sharing = checked_first(by_name.get(words_in(name)) else continue, saved_as)
    waiting = @rulings.by_track.swap_remove(name) else panic("it's one of the keys")
    for frame, ruling in waiting {
      at = sharing.find_where(
        it => it.files.get(frame) is some(file) and ruling.applies_to(file)
      ) else {
        @rulings.set(name, frame, ruling)
        continue
      }

      ledger.add_if_absent(sharing[at].path(), frame, ruling)
    }
  }
}

// The shot, and version 2's edition, are read as they are today, since those rules haven't changed.
// If they do, former_names.stet needs a copy of the old ones.
fn track_of(sequence: Sequence, saved_as: SavedAs) -> Text {
  edition = match saved_as {
    :v1 => Edition { version: v1_name_of(sequence).version }
    :v2 => sequence.identity.edition
  }

  track_name(sequence.identity.shot, layer_of(sequence, saved_as), edition)
}

fn layer_of(sequence: Sequence, saved_as: SavedAs) -> Text {
  match saved_as {
    :v1 => v1_name_of(sequence).layer
    :v2 => layer_in_v2(sequence.pattern.folder, sequence.pattern.name(), sequence.identity.shot)
  }
}

// Of the sequences that shared a name, the one that was checked comes first.
fn checked_first(sharing: [Sequence], saved_as: SavedAs) -> List<Sequence> {
  if saved_as == :v1 {
    return sharing.sorted_by(it => (-v1_name_of(it).revision, format_rank(it), -it.files.size))
  }

  checked = choose_render(sharing, none).pattern
  sharing.sorted_by(it => checked != it.pattern)
}

// What was said of light goes for key_light and fill_light, and what was built from it is built
// from both.
pub fn FormerWork.move_choices(
  edit self,
  saved_as: SavedAs,
  sequences: [Sequence],
  edit layers: Map<Text, LayerChoice>,
) {
  if @layers.is_empty() { return }
  renamed = Set.of(
    sequences.filter(it => it.files.size > 0).map(it => (layer_of(it, saved_as), it.identity.layer))
  ).keys()
  var choices = replace(edit @layers, Map())
  for name, _ in copy choices {
    inputs = choices[name].inputs else continue
    added = renamed.filter(it => inputs.has(it.0)).map(it => it.1)
    choices[name].inputs = Set.of(inputs + added).keys()
  }

  for name, choice in choices { _ = layers.get_or_insert(name, choice) }
  for (was, now) in renamed {
    choice = choices.get(was) else continue

    // If other shots had a layer of the new name, it only takes settings that would be lost
    // otherwise, and never stops being checked.
    is_lost = not renamed.has((was, was))
    if not renamed.has((now, now)) or (is_lost and choice.need != :ignored) {
      _ = layers.get_or_insert(now, choice)
    }
  }
}

fn v1_name_of(sequence: Sequence) -> NameInV1 {
  name = name_in_v1(sequence.pattern.folder, sequence.pattern.name(), sequence.identity.shot)

  // Its path may have the show's version, which it isn't given.
  if sequence.identity.edition == Edition {} { NameInV1 { ..name, version: 0 } } else { name }
}

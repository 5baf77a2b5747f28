// Work that was saved while layers and takes had shorter names, and how it gets today's.
import json { Json }
import ./editions { Edition }
import ./layers { LayerChoice }
import ./naming { FormerName, former_name }
import ./rulings { Rulings, track_name }
import ./sequences { Sequence }
import ./versions { format_rank }

pub data FormerWork is Json {
  layers: Map<Text, LayerChoice> = Map(),
  rulings: Rulings = Rulings {},
}

// Moves each ruling to the sequence that has its file. One whose file isn't listed waits here.
pub fn FormerWork.move_rulings(edit self, sequences: [Sequence], edit rulings: Rulings) {
  // Of the sequences that shared a name, the one that was checked comes first.
  by_name = sequences
    .filter(it => it.identity.is_listed)
    .sorted_by(it => (-name_of(it).revision, format_rank(it), -it.files.size))
    .group_by(it => {
      track_name(it.identity.shot, name_of(it).layer, Edition { version: name_of(it).version })
    })

  for name, sharing in by_name {
    waiting = @rulings.by_track.swap_remove(name) else continue
    for frame, ruling in waiting {
      at = sharing.find_where(
        it => it.files.get(frame) is some(file) and ruling.applies_to(file)
      ) else {
        @rulings.set(name, frame, ruling)
        continue
      }

      // A ruling that has been made since then stands.
      identity = sharing[at].identity
      track = track_name(identity.shot, identity.layer, identity.edition)
      _ = rulings.by_track.get_or_insert(track, Map()).get_or_insert(frame, ruling)
    }
  }
}

// What was said of light goes for key_light and fill_light, and what was built from it is built
// from both.
pub fn FormerWork.move_choices(
  edit self,
  sequences: [Sequence],
  edit layers: Map<Text, LayerChoice>,
) {
  renamed = Set.of(
    sequences.filter(it => it.files.size > 0).map(it => (name_of(it).layer, it.identity.layer))
  ).keys()
  var choices = replace(edit @layers, Map())
  for name, _ in copy choices {
    inputs = choices[name].inputs else continue
    added = renamed.filter(it => inputs.has(it.0)).map(it => it.1)
    choices[name].inputs = Set.of(inputs + added).keys()
  }

  for name, choice in choices { _ = layers.get_or_insert(name, choice) }
  for (was, now) in renamed {
    if choices.get(was) is some(choice) { _ = layers.get_or_insert(now, choice) }
  }
}

fn name_of(sequence: Sequence) -> FormerName {
  name = former_name(sequence.pattern.folder, sequence.pattern.name(), sequence.identity.shot)

  // Its path may have the show's version, which it isn't given.
  if sequence.identity.edition == Edition {} { FormerName { ..name, version: 0 } } else { name }
}

// The notes on each shot's card, and the role that each sequence was given.
import ./cadence { common_start, evidence }
import ./layers { Recipe }
import ./sequences { Sequence }
import ./shots { Shot }
import ./tracks { Show, Track }

// This guess could hide real gaps, so it's shown with the warnings as well as on the shot.
pub fn is_guessed_twos(shot: Shot, tracks: [Track]) -> Bool {
  shot.step is none and tracks.any(track => {
    track.shot == shot.name and track.range.step == 2 and shot.request_for(track.layer).step is none
  })
}

// `tracks` and `sequences` are the shot's own.
pub fn shot_notes(shot: Shot, tracks: [Track], sequences: [Sequence]) -> List<Text> {
  var notes = List<Text>()
  if is_guessed_twos(shot, tracks) {
    notes.push(
      "All its files are on every second frame, so it's taken to be on twos. If it isn't, write “on ones” in the shot list."
    )
  }

  for track in tracks {
    notes.append(
      track_notes(shot, track, sequences.filter(found => found.identity.layer == track.layer))
    )
  }

  notes
}

fn track_notes(shot: Shot, track: Track, candidates: [Sequence]) -> List<Text> {
  var notes = List<Text>()
  frames = track.chosen.files.keys().sorted()
  if frames.is_empty() and not candidates.is_empty() {
    has_previews = candidates.any(other => role_in(other, track) == :preview)
    lack = if has_previews { "has only previews" } else { "has no frames at all" }
    version = track.chosen.edition.label()
    notes.push(
      "{track.layer} {version} {lack}. To deliver another version, write “layers: {track.layer}:v1” or the like in the shot list."
    )
  } else if not frames.is_empty() and frames.all(frame => not (shot.first <= frame <= shot.last)) {
    notes.push("{track.layer} is numbered from {frames[0]}, and has no frame inside the shot.")
  }

  is_chosen_step = shot.request_for(track.layer).step is not none
  if track.range.step == 1
      and not is_chosen_step
      and common_start(shot, evidence(shot, frames), 2) is not none {
    notes.push(
      "{track.layer} has only every second frame. If that's deliberate, write “layers: {track.layer}:twos” in the shot list."
    )
  }

  for other in candidates {
    if role_in(other, track) == :other_copy {
      notes.push("{other.path()} is a second copy of {track.layer}, and isn't counted.")
    }
  }

  notes
}

// The layers that a shot is taken not to need, although nearly all the others have them.
pub fn absent_layers(tracks: [Track], recipe: Recipe, shot_count: Size) -> List<Text> {
  usual = recipe.layers.filter(
    layer => layer.need == :where_found and layer.shot_count * 3 >= shot_count * 2
  )
  usual.filter(layer => tracks.all(track => track.layer != layer.name)).map(layer => {
    "It has no {layer.name}, which most shots do. If it should, write “layers: {layer.name}” in the shot list."
  })
}

pub table Role | label: Str {
  checked      | "Checked"
  older        | "Older version"
  newer        | "Newer than pinned"
  other_copy   | "Second copy"
  preview      | "Only a preview"
  ignored      | "Ignored layer"
  unlisted     | "Not in the shot list"
}

pub fn role_of(sequence: Sequence, show: Show) -> Role {
  identity = sequence.identity
  if not identity.is_listed { return :unlisted }
  track = show.tracks.first_where(it => it.shot == identity.shot and it.layer == identity.layer)
    else return :ignored
  role_in(sequence, track)
}

// A copy in another format is a preview. One in the same format may be a newer render, or a layer
// that its path didn't tell apart.
pub fn unchecked_copies(sequences: [Sequence], show: Show) -> List<Text> {
  by_layer = sequences.group_by(found => (found.identity.shot, found.identity.layer))
  show.tracks.flat_map(track => {
    format = track.chosen.pattern?.format else ""
    (by_layer.get((track.shot, track.layer)) else [])
      .filter(it => role_in(it, track) == :other_copy and it.files.size > 0)
      .filter(it => it.pattern.format.equals_no_case_ascii(format))
      .map(it => it.path())
  })
}

fn role_in(sequence: Sequence, track: Track) -> Role {
  if sequence.recency() < track.chosen.edition.recency() { return :older }
  if sequence.recency() > track.chosen.edition.recency() { return :newer }
  if track.chosen.pattern is none and sequence.is_preview() { return :preview }
  if track.chosen.pattern == sequence.pattern { :checked } else { :other_copy }
}

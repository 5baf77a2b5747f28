// What a show's tracks have to be, going by the shot list and the sequences. None of this runs.
part of tracks

// Every version of every layer that was found for a shot.
spec fn sequences_for(shot: Shot, sequences: [Sequence]) -> [Sequence] {
  sequences
    .filter(found => found.identity.is_listed)
    .filter(found => found.identity.shot == shot.name)
}

// Here and below, `sequences` are the shot's own.
spec fn is_track_of(track: Track, shot: Shot, sequences: [Sequence], recipe: Recipe) -> Bool {
  track.shot == shot.name
    and is_checked(track.layer, recipe)
    and track.changed == shot.changed
    and has_its_version(track, shot, sequences)
    and has_one_versions_files(track, sequences)
    and has_its_range(track, shot, sequences, recipe)
}

// That's the newest that the layer has, of those that the shot list's pin allows.
spec fn has_its_version(track: Track, shot: Shot, sequences: [Sequence]) -> Bool {
  spec pinned = shot.request_for(track.layer).version

  (if pinned is some(pin) { track.chosen.edition.pin == pin })
    and (every found in sequences {
      if is_allowed(found, track, pinned) {
        not is_newer(found.identity.edition, track.chosen.edition)
      }
    })
    and if any found in sequences { is_allowed(found, track, pinned) } {
      any found in sequences { is_version_of(found, track) }
    } else {
      track.chosen.edition == Edition { version: pinned else 0, pin: pinned else 0 }
    }
}

spec fn is_allowed(found: Sequence, track: Track, pinned: Int?) -> Bool {
  found.identity.layer == track.layer
    and if pinned is some(pin) { found.identity.edition.pin == pin }
}

// The version counts most, then the rev, then the take.
spec fn is_newer(one: Edition, other: Edition) -> Bool {
  if one.version != other.version { return one.version > other.version }
  if (one.rev else -1) != (other.rev else -1) { return (one.rev else -1) > (other.rev else -1) }
  (one.take_number else -1) > (other.take_number else -1)
}

// Its files are all those of one sequence of that layer, version, rev and take, if there is one,
// and no copy was written later. It has none if there are only previews, and an earlier render has
// another format.
spec fn has_one_versions_files(track: Track, sequences: [Sequence]) -> Bool {
  if any found in sequences { is_version_of(found, track) } {
    any found in sequences {
      is_version_of(found, track)
        and (every other in sequences {
          if is_version_of(other, track) {
            not is_later_copy(other, found) and if found.is_preview() { other.is_preview() }
          }
        })
        and if found.is_preview() and follows_a_render(track, sequences) {
          track.chosen.files.is_empty()
        } else {
          identical(found.files, track.chosen.files)
        }
    }
  } else {
    track.chosen.files.is_empty()
  }
}

spec fn follows_a_render(track: Track, sequences: [Sequence]) -> Bool {
  any found in sequences {
    found.identity.layer == track.layer
      and found.is_render()
      and is_newer(track.chosen.edition, found.identity.edition)
  }
}

spec fn is_version_of(found: Sequence, track: Track) -> Bool {
  found.identity.layer == track.layer and found.identity.edition == track.chosen.edition
}

// An ignored layer has no say in whether its shot is on twos.
spec fn has_its_range(track: Track, shot: Shot, sequences: [Sequence], recipe: Recipe) -> Bool {
  is_range_for(
    track.range,
    shot,
    track.layer,
    track.chosen.files.keys(),
    numbers_in(sequences.filter(found => found.identity.layer == track.layer)),
    numbers_in(sequences.filter(found => is_checked(found.identity.layer, recipe))),
  )
}

spec fn numbers_in(sequences: [Sequence]) -> [Frame] {
  sequences.flat_map(found => found.files.keys())
}

spec fn is_checked(name: Str, recipe: Recipe) -> Bool {
  any layer in recipe.layers { layer.name == name and layer.need != :ignored }
}

// The layers that a shot has to deliver. If nothing names any, it's all that aren't ignored.
spec fn needed_layers(shot: Shot, sequences: [Sequence], recipe: Recipe) -> [Layer] {
  spec rendered = sequences.filter(found => not found.files.is_empty())
  spec is_unknown = every layer in recipe.layers { not is_called_for(layer, shot, rendered) }

  recipe.layers.filter(
    layer => is_called_for(layer, shot, sequences) or (is_unknown and layer.need != :ignored)
  )
}

spec fn is_called_for(layer: Layer, shot: Shot, sequences: [Sequence]) -> Bool {
  layer.need != :ignored
    and (layer.need == :every_shot
      or (any found in sequences { found.identity.layer == layer.name })
      or (any request in shot.layers { request.name == layer.name }))
}

// A track has its layer's settings, and is built from just those of its own shot that feed that
// layer.
spec fn follows_the_recipe(
  track: Track,
  earlier: [Track],
  needed: [Layer],
  recipe: Recipe,
) -> Bool {
  any layer in needed {
    follows_layer(track, earlier, layer, needed.map(it => it.name), recipe)
  }
}

spec fn follows_layer(
  track: Track,
  earlier: [Track],
  layer: Layer,
  present: [Text],
  recipe: Recipe,
) -> Bool {
  track.layer == layer.name
    and track.seconds == layer.seconds
    and track.redoes_to_end == layer.redoes_to_end
    and track.wave == layer.wave
    and (every input in track.inputs {
      input < earlier.size
        and earlier[input].shot == track.shot
        and recipe.feeds(earlier[input].layer, layer, present, 0)
    })
    and every name in present {
      if recipe.feeds(name, layer, present, 0) {
        any input in track.inputs { input < earlier.size and earlier[input].layer == name }
      }
    }
}

spec fn is_in_place(
  track: Track,
  earlier: [Track],
  shot: Shot,
  sequences: [Sequence],
  recipe: Recipe,
) -> Bool {
  track.shot == shot.name
    and follows_the_recipe(track, earlier, needed_layers(shot, sequences, recipe), recipe)
}

spec fn names_for(shot: Shot, sequences: [Sequence], recipe: Recipe) -> [(Text, Text)] {
  needed_layers(shot, sequences, recipe).map(layer => (shot.name, layer.name))
}

// These are the harms, said of the whole show's sequences and without the rules above.
spec fn has_no_borrowed_file(track: Track, sequences: [Sequence]) -> Bool {
  every frame, file in track.chosen.files {
    any found in sequences {
      is_found_for(found, track)
        and found.identity.edition == track.chosen.edition
        and found.files.get(frame) == file
    }
  }
}

spec fn hides_no_newer_version(track: Track, shots: [Shot], sequences: [Sequence]) -> Bool {
  every found in sequences {
    if is_found_for(found, track) and is_newer(found.identity.edition, track.chosen.edition) {
      is_pinned(track, shots) and found.identity.edition.pin != track.chosen.edition.pin
    }
  }
}

spec fn is_found_for(found: Sequence, track: Track) -> Bool {
  found.identity.is_listed
    and found.identity.shot == track.shot
    and found.identity.layer == track.layer
}

spec fn is_pinned(track: Track, shots: [Shot]) -> Bool {
  any shot in shots {
    shot.name == track.shot and any request in shot.layers {
      request.name == track.layer and request.version == track.chosen.edition.pin
    }
  }
}

// A render that has each frame that the list asks for is whole, however short it is.
spec fn has_no_false_gap(track: Track, shot: Shot) -> Bool {
  given = shot.request_for(track.layer).step else shot.step
  step = given else return true
  spec asked = FrameRange { first: shot.first, last: shot.last, step }

  if every frame: Frame {
    if asked.has(frame) { track.chosen.files.has(frame) }
  } {
    every frame: Frame {
      if track.range.has(frame) { track.chosen.files.has(frame) }
    }
  }
}

// Unless the list says so, no frame is skipped in a render that has two in a row.
spec fn hides_no_gap(track: Track, shot: Shot) -> Bool {
  if shot.request_for(track.layer).step is none
      and shot.step is none
      and any frame, _ in track.chosen.files {
        shot.first <= frame < shot.last - 1 and track.chosen.files.has(frame + 1)
      } {
    every frame in shot.first..=shot.last { track.range.has(frame) }
  }
}

// What a show's tracks have to be, going by the shot list and the sequences. None of this runs.
part of tracks

// Every version of every layer that was found for a shot.
spec fn sequences_for(shot: Shot, sequences: [Sequence]) -> [Sequence] {
  sequences
    .filter(found => found.identity.is_listed)
    .filter(found => found.identity.shot == shot.name)
}

// Here and below, `sequences` are the shot's own.
spec fn is_track_of(track: Track, shot: Shot, sequences: [Sequence]) -> Bool {
  track.shot == shot.name
    and track.changed == shot.changed
    and has_its_version(track, shot, sequences)
    and has_one_versions_files(track, sequences)
}

// That's the version that the shot list pins, or else the newest that the layer has.
spec fn has_its_version(track: Track, shot: Shot, sequences: [Sequence]) -> Bool {
  if shot.request_for(track.layer).version is some(pinned) { return track.chosen.version == pinned }
  versions = sequences
    .filter(found => found.identity.layer == track.layer)
    .map(found => found.identity.version)
  track.chosen.version == (versions.max() else 0)
}

// Its files are all those of one sequence of that layer and version, if there is one.
spec fn has_one_versions_files(track: Track, sequences: [Sequence]) -> Bool {
  if any found in sequences { is_version_of(found, track) } {
    any found in sequences {
      is_version_of(found, track) and identical(found.files, track.chosen.files)
    }
  } else {
    track.chosen.files.is_empty()
  }
}

spec fn is_version_of(found: Sequence, track: Track) -> Bool {
  found.identity.layer == track.layer and found.identity.version == track.chosen.version
}

// These are the harms, said of the whole show's sequences and without the rules above.
spec fn has_no_borrowed_file(track: Track, sequences: [Sequence]) -> Bool {
  every frame, file in track.chosen.files {
    any found in sequences {
      is_found_for(found, track)
        and found.identity.version == track.chosen.version
        and found.files.get(frame) == file
    }
  }
}

spec fn hides_no_newer_version(track: Track, shots: [Shot], sequences: [Sequence]) -> Bool {
  is_pinned(track, shots) or every found in sequences {
    if is_found_for(found, track) { found.identity.version <= track.chosen.version }
  }
}

spec fn is_found_for(found: Sequence, track: Track) -> Bool {
  found.identity.is_listed
    and found.identity.shot == track.shot
    and found.identity.layer == track.layer
}

spec fn is_pinned(track: Track, shots: [Shot]) -> Bool {
  any shot in shots {
    shot.name == track.shot and any request in shot.layers {
      request.name == track.layer and request.version == track.chosen.version
    }
  }
}

proof fn mixes_no_versions(track: Track, shots: [Shot], sequences: [Sequence]) {
  require any shot in shots { is_track_of(track, shot, sequences_for(shot, sequences)) }
  claim has_no_borrowed_file(track, sequences)
  claim hides_no_newer_version(track, shots, sequences)
}

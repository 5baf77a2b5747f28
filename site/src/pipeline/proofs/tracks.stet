// The lemmas which show that tracks that follow the rules do no harm.
part of tracks

proof fn does_no_harm(track: Track, shots: [Shot], sequences: [Sequence], recipe: Recipe) {
  require any shot in shots {
    is_track_of(track, shot, sequences_for(shot, sequences), recipe)
  }

  claim has_no_borrowed_file(track, sequences) and hides_no_newer_version(track, shots, sequences)
  claim any shot in shots {
    shot.name == track.shot and has_no_false_gap(track, shot) and hides_no_gap(track, shot)
  }

  if shots.first_where(shot => is_track_of(track, shot, sequences_for(shot, sequences), recipe))
      is some(shot) {
    mixes_no_versions(track, shots, shot, sequences, recipe)
    judges_the_right_frames(track, shot, sequences_for(shot, sequences), recipe)
  }
}

proof fn mixes_no_versions(
  track: Track,
  shots: [Shot],
  shot: Shot,
  sequences: [Sequence],
  recipe: Recipe,
) {
  require shots.has(shot) and is_track_of(track, shot, sequences_for(shot, sequences), recipe)
  claim has_no_borrowed_file(track, sequences)
  claim hides_no_newer_version(track, shots, sequences)

  if sequences_for(shot, sequences).first_where(
    found => is_version_of(found, track) and identical(found.files, track.chosen.files)
  ) is some(found) {
    prove sequences.has(found) and is_found_for(found, track)
  }
}

proof fn judges_the_right_frames(track: Track, shot: Shot, sequences: [Sequence], recipe: Recipe) {
  require is_track_of(track, shot, sequences, recipe)
  claim has_no_false_gap(track, shot)
  claim hides_no_gap(track, shot)

  spec in_layer = numbers_in(sequences.filter(found => found.identity.layer == track.layer))
  spec in_shot = numbers_in(sequences.filter(found => is_checked(found.identity.layer, recipe)))
  prove every frame, _ in track.chosen.files { in_layer.has(frame) }
  prove every frame, _ in track.chosen.files { in_shot.has(frame) }
}

proof fn has_one_sequence(track: Track, sequences: [Sequence], candidates: [Sequence]) {
  require identical(candidates, sequences.filter(found => found.identity.layer == track.layer))
  require if any found in candidates { found.identity.edition == track.chosen.edition } {
    any found in candidates { is_chosen_from(track.chosen, found, candidates) }
  } else {
    track.chosen.files.is_empty()
  }

  claim has_one_versions_files(track, sequences)

  if candidates.first_where(found => is_chosen_from(track.chosen, found, candidates))
      is some(found) {
    prove sequences.has(found) and is_version_of(found, track)
  }
}

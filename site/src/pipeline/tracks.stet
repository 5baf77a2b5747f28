// Lays the sequences against the shot list. A track is one layer of one shot, as it's to be
// delivered.
import ./cadence { evidence, is_evidence, is_range_for, layer_range }
import ./editions { Edition }
import ./layers { Layer, Recipe, Seconds }
import ./listing { FileFacts }
import ./ranges { Frame, FrameRange }
import ./rulings { track_name }
import ./sequences { Sequence }
import ./shots { Shot }
import ./versions { ChosenRender, choose_render, is_later_copy, is_chosen_from }

part delivery
part proofs/tracks

pub data Track {
  shot: Text,
  layer: Text,
  chosen: ChosenRender,
  range: FrameRange,
  // The positions in the show of the tracks that it's built from.
  inputs: List<Size> = [],
  wave: Size = 0,
  seconds: Seconds,
  redoes_to_end: Bool = false,
  changed: Moment? = none,
}

pub fn Track.name(self) -> Text { track_name(@shot, @layer, @chosen.edition) }

pub fn Track.file_at(self, index: Size) -> FileFacts? {
  require index < @range.count()
  claim never panics
  claim result == @chosen.files.get(@range.first + index * @range.step)

  @chosen.files.get(@range.frame_at(index))
}

// The `index`th frame of a track's range.
pub data FrameId { track: Size, index: Size }

pub type Show { pub readonly tracks: List<Track> = [] }
  claim every at, track in @tracks { follows_its_inputs(track, @tracks[..at]) }

fn follows_its_inputs(track: Track, earlier: [Track]) -> Bool {
  track.inputs.all(input => {
    input < earlier.size and earlier[input].shot == track.shot and earlier[input].wave < track.wave
  })
}

pub fn Show.new(shots: [Shot], sequences: [Sequence], recipe: Recipe) -> Show {
  // Each track has the version and the range that its own shot's line and sequences call for.
  claim every track in result.tracks {
    any shot in shots {
      is_track_of(track, shot, sequences_for(shot, sequences), recipe)
    }
  }

  // There's a track for each layer that each shot needs, and no other.
  claim result.tracks.map(track => (track.shot, track.layer))
    == shots.flat_map(shot => names_for(shot, sequences_for(shot, sequences), recipe))
  claim if shots.all_distinct(shot => shot.name)
      and recipe.layers.all_distinct(layer => layer.name) {
    result.tracks.all_distinct(track => (track.shot, track.layer))
  }

  // Each is built from the layers that feed it in its own shot.
  claim every at, track in result.tracks {
    any shot in shots {
      is_in_place(track, result.tracks[..at], shot, sequences_for(shot, sequences), recipe)
    }
  }

  // An older version never fills a hole, and is only delivered if it's pinned.
  claim every track in result.tracks {
    has_no_borrowed_file(track, sequences) and hides_no_newer_version(track, shots, sequences)
  } by {
    does_no_harm(track, shots, sequences, recipe)
  }

  // Twos show no false gaps, and hide no real ones.
  claim every track in result.tracks {
    any shot in shots {
      shot.name == track.shot and has_no_false_gap(track, shot) and hides_no_gap(track, shot)
    }
  } by {
    does_no_harm(track, shots, sequences, recipe)
  }

  by_shot =
    sequences.filter(found => found.identity.is_listed).group_by(found => found.identity.shot)
  var show = Show {}
  for done, shot in shots {
    invariant show.tracks.map(track => (track.shot, track.layer)) == shots[..done].flat_map(
      listed => names_for(listed, sequences_for(listed, sequences), recipe)
    )
    invariant every at, track in show.tracks {
      any listed in shots {
        is_in_place(track, show.tracks[..at], listed, sequences_for(listed, sequences), recipe)
      }
    }

    invariant every track in show.tracks {
      any listed in shots {
        is_track_of(track, listed, sequences_for(listed, sequences), recipe)
      }
    }

    invariant every track in show.tracks {
      any listed in shots[..done] { listed.name == track.shot }
    }

    invariant if shots.all_distinct(it => it.name)
        and recipe.layers.all_distinct(layer => layer.name) {
      show.tracks.all_distinct(track => (track.shot, track.layer))
    }

    own = by_shot.get(shot.name) else []
    prove identical(own, sequences_for(shot, sequences))
    show.add_shot(shot, own, recipe)
  }

  show
}

fn Show.add_shot(edit self, shot: Shot, sequences: [Sequence], recipe: Recipe) {
  claim (old @tracks).size <= @tracks.size and identical(@tracks[..(old @tracks).size], old @tracks)
  claim every at in (old @tracks).size..@tracks.size {
    is_track_of(@tracks[at], shot, sequences, recipe)
  }

  claim @tracks.map(track => (track.shot, track.layer))
    == (old @tracks).map(track => (track.shot, track.layer)) + names_for(shot, sequences, recipe)
  claim every at in (old @tracks).size..@tracks.size {
    is_in_place(@tracks[at], @tracks[..at], shot, sequences, recipe)
  }

  claim if recipe.layers.all_distinct(layer => layer.name) {
    every at in (old @tracks).size..@tracks.size {
      every other in (old @tracks).size..at { @tracks[at].layer != @tracks[other].layer }
    }
  }

  layers = layers_for(shot, sequences, recipe)
  prove if recipe.layers.all_distinct(layer => layer.name) {
    layers.all_distinct(layer => layer.name)
  }

  names = layers.map(layer => layer.name)
  checked = sequences.filter(found => names.has(found.identity.layer))
  prove every found in sequences {
    names.has(found.identity.layer) == is_checked(found.identity.layer, recipe)
  }

  prove identical(checked, sequences.filter(found => is_checked(found.identity.layer, recipe)))
  shot_frames = frames_on_disk(shot, checked)
  start = @tracks.size
  for done, layer in layers {
    invariant @tracks.size == start + done and identical(@tracks[..start], old @tracks)
    invariant every at in start..@tracks.size {
      @tracks[at].shot == shot.name and @tracks[at].layer == names[at - start]
    }

    invariant every at in start..@tracks.size {
      follows_layer(@tracks[at], @tracks[..at], layers[at - start], names, recipe)
    }

    invariant every at in start..@tracks.size { is_track_of(@tracks[at], shot, sequences, recipe) }

    candidates = sequences.filter(found => found.identity.layer == layer.name)
    chosen = choose_render(candidates, shot.request_for(layer.name).version)
    own_frames = evidence(shot, chosen.files.keys())

    track = Track {
      shot: shot.name,
      layer: layer.name,
      chosen,
      range: layer_range(
        shot,
        layer.name,
        own_frames,
        frames_on_disk(shot, candidates),
        shot_frames,
      ),
      inputs: input_positions(layer, names, recipe, start),
      wave: layer.wave,
      seconds: layer.seconds,
      redoes_to_end: layer.redoes_to_end,
      changed: shot.changed,
    }

    proof has_one_sequence(track, sequences, candidates)

    // allow(slow-guard): The check only looks at the track's own few inputs.
    @add(track)
  }
}

// Where a layer's inputs are in the show, if its shot's layers are `names` and begin at `start`.
fn input_positions(layer: Layer, names: [Text], recipe: Recipe, start: Size) -> List<Size> {
  claim every input in result {
    0 <= input - start < names.size and recipe.feeds(names[input - start], layer, names, 0)
  }

  claim every name in names {
    if recipe.feeds(name, layer, names, 0) {
      any input in result { names.get(input - start) == name }
    }
  }

  inputs = recipe.inputs_among(layer, names)
  positions = inputs.filter_map(name => names.find(name))
  positions.map(position => Size(start + position))
}

fn Show.add(edit self, take track: Track) {
  require follows_its_inputs(track, @tracks)

  @tracks.push(track)
}

// If nothing says which layers a shot has, it needs them all, so that it can't go unnoticed. An
// empty folder adds its own layer, and says nothing about the rest.
fn layers_for(shot: Shot, sequences: [Sequence], recipe: Recipe) -> List<Layer> {
  claim result == needed_layers(shot, sequences, recipe)

  rendered = sequences.filter(found => not found.files.is_empty())
  if recipe.layers.any(layer => is_needed(layer, shot, rendered)) {
    recipe.layers.filter(layer => is_needed(layer, shot, sequences))
  } else {
    recipe.layers.filter(layer => layer.need != :ignored)
  }
}

fn is_needed(layer: Layer, shot: Shot, sequences: [Sequence]) -> Bool {
  match layer.need {
    :every_shot => true
    :ignored => false
    :where_found => sequences.any(found => found.identity.layer == layer.name)
      or shot.layers.any(request => request.name == layer.name)
  }
}

fn frames_on_disk(shot: Shot, sequences: [Sequence]) -> List<Frame> {
  claim is_evidence(result, shot, numbers_in(sequences))

  evidence(shot, sequences.flat_map(found => found.files.keys()))
}

pub fn Show.has(self, id: FrameId) -> Bool {
  id.track < @tracks.size and id.index < @tracks[id.track].range.count()
}

pub fn Show.frame_number(self, id: FrameId) -> Frame {
  require @has(id)
  claim never panics
  claim result == @tracks[id.track].range.first + id.index * @tracks[id.track].range.step

  @tracks[id.track].range.frame_at(id.index)
}

// A frame is built from the picture that each of its track's inputs has on screen just then.
pub spec fn Show.is_built_from(self, id: FrameId, source: FrameId) -> Bool {
  @has(id)
    and @has(source)
    and @tracks[id.track].inputs.has(source.track)
    and source.index == @tracks[source.track].range.index_showing(@frame_number(id))
}

// In a layer that's redone to the end, a frame also carries on from the one before it on its step.
pub spec fn Show.carries_on_from(self, id: FrameId, before: FrameId) -> Bool {
  @has(id)
    and @tracks[id.track].redoes_to_end
    and before.track == id.track
    and before.index + 1 == id.index
}

pub fn Show.frame_before(self, id: FrameId) -> FrameId? {
  require @has(id)
  claim every before: FrameId { (result == before) == @carries_on_from(id, before) }

  if @tracks[id.track].redoes_to_end and id.index > 0 {
    FrameId { ..id, index: id.index - 1 }
  } else {
    none
  }
}

pub fn Show.sources(self, id: FrameId) -> List<FrameId> {
  require @has(id)
  claim every source: FrameId { result.has(source) == @is_built_from(id, source) }
  claim every source in result { @has(source) and source.track < id.track }
  claim every source in result { @tracks[source.track].wave < @tracks[id.track].wave }

  frame = @frame_number(id)
  @tracks[id.track].inputs.map(input => FrameId {
    track: input,
    index: @tracks[input].range.index_showing(frame),
  })
}

// Settles which of a shot's frames a layer is meant to have.
import ./ranges { Frame, FrameRange, Step }
import ./shots { Shot }

part proofs/cadence

// Fewer files than this could be on every second frame by chance.
const least_evidence = 4

// The rule, in terms of the frame numbers of a version's files, of its layer's and of its shot's.
// A number may be there twice, or be outside the shot.
pub spec fn is_range_for(
  range: FrameRange,
  shot: Shot,
  layer: Str,
  own: [Frame],
  in_layer: [Frame],
  in_shot: [Frame],
) -> Bool {
  spec step = shot.request_for(layer).step
    else shot.step
    else if is_on_one_beat(shot, in_shot, 2) { 2 } else { 1 }
  spec deciding = if count_in(shot, own) >= 4 {
    own
  } else if count_in(shot, in_layer) >= 4 {
    in_layer
  } else {
    in_shot
  }

  range.step == step
    and range.last == shot.last
    and 0 <= range.first - shot.first < step
    and if is_on_one_beat(shot, deciding, step) {
      every frame in deciding {
        if is_counted(shot, frame) { range.has(frame) }
      }
    } else {
      range.first == shot.first
    }
}

// A shot's last frame says nothing about its step.
spec fn is_counted(shot: Shot, frame: Int) -> Bool { shot.first <= frame < shot.last }

spec fn count_in(shot: Shot, frames: [Frame]) -> Int {
  range_list(shot.first, shot.last).count(number => has_number(frames, number))
}

spec fn has_number(frames: [Frame], number: Int) -> Bool {
  Frame.of(number) is some(frame) and frames.has(frame)
}

spec fn is_on_one_beat(shot: Shot, frames: [Frame], step: Step) -> Bool {
  count_in(shot, frames) >= 4 and share_a_beat(shot, frames, step)
}

spec fn share_a_beat(shot: Shot, frames: [Frame], step: Step) -> Bool {
  every one in frames {
    every other in frames {
      if is_counted(shot, one) and is_counted(shot, other) {
        (one - shot.first) % step == (other - shot.first) % step
      }
    }
  }
}

// `seen` has each of the frames that count, once.
pub spec fn is_evidence(seen: [Frame], shot: Shot, frames: [Frame]) -> Bool {
  seen.size == count_in(shot, frames)
    and (every frame in seen { frames.has(frame) and is_counted(shot, frame) })
    and every frame in frames {
      if is_counted(shot, frame) { seen.has(frame) }
    }
}

// The frames of the shot that are on disk. The last is left out, since it's often rendered as well
// when it isn't on the step.
pub fn evidence(shot: Shot, frames: [Frame]) -> List<Frame> {
  claim is_evidence(result, shot, frames)

  seen = Set.of(frames.filter(frame => shot.first <= frame < shot.last)).keys()
  proof counts_each_once(seen, shot, frames)
  seen
}

// If all of the frames are a whole number of steps apart, returns the first such frame of the shot.
pub fn common_start(shot: Shot, frames: [Frame], step: Step) -> Frame? {
  claim if result is some(start) {
    shot.first <= start <= shot.last and start - shot.first < step
  }

  claim if result is some(start) {
    every frame in frames {
      if is_counted(shot, frame) { start <= frame and (frame - start) % step == 0 }
    }
  }

  claim if every frame in frames { is_counted(shot, frame) } {
    (result is not none) == (frames.size >= 4 and share_a_beat(shot, frames, step))
  }

  if frames.size < least_evidence { return none }
  offset = (frames[0] - shot.first).floor_mod(step)
  if frames.any(frame => (frame - shot.first).floor_mod(step) != offset) { return none }
  if shot.first + offset <= shot.last { shot.first + offset } else { none }
}

// If the list doesn't say, a shot is on twos when no file of any layer or version says otherwise.
pub fn shot_step(shot: Shot, shot_frames: [Frame]) -> Step {
  claim if shot.step is some(step) { result == step }

  shot.step else if common_start(shot, shot_frames, 2) is none { 1 } else { 2 }
}

// A layer on twos starts at the shot's first frame, unless all of its files are on the other beat.
// Those are the files of the version to be delivered. If it has too few to tell, they're those of
// all the layer's versions, or failing that the whole shot's.
pub fn layer_range(
  shot: Shot,
  layer: Str,
  own_frames: [Frame],
  layer_frames: [Frame],
  shot_frames: [Frame],
) -> FrameRange {
  claim if shot.request_for(layer).step is some(step) { result.step == step }
  claim if shot.request_for(layer).step is none and shot.step is some(step) { result.step == step }
  claim 0 <= result.first - shot.first < result.step and result.last == shot.last

  // A version that has four frames in the shot, and keeps to the step, is judged on its own beat.
  claim if own_frames.size >= 4 and every frame in own_frames {
    shot.first <= frame <= shot.last and (frame - own_frames[0]) % result.step == 0
  } {
    every frame in own_frames { result.has(frame) }
  }

  step = shot.request_for(layer).step else shot_step(shot, shot_frames)
  known_frames = if own_frames.size >= least_evidence {
    own_frames
  } else if layer_frames.size >= least_evidence {
    layer_frames
  } else {
    shot_frames
  }

  FrameRange {
    first: common_start(shot, known_frames, step) else shot.first,
    last: shot.last,
    step,
  }
}

// Given the step, a version with four frames has the range that it would have if it were alone.
pub proof fn other_versions_move_no_frame(
  shot: Shot,
  layer: Str,
  own_frames: [Frame],
  layer_frames: [Frame],
  shot_frames: [Frame],
) {
  require own_frames.size >= 4
  require shot.step is not none or shot.request_for(layer).step is not none
  claim layer_range(shot, layer, own_frames, layer_frames, shot_frames)
    == layer_range(shot, layer, own_frames, own_frames, own_frames)
}

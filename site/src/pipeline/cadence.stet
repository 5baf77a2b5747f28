// Settles which of a shot's frames a layer is meant to have.
import ./ranges { Frame, FrameRange, Step }
import ./shots { Shot }

// Fewer files than this could be on every second frame by chance.
const least_evidence = 4

// The frames of the shot that are on disk. The last is left out, since it's often rendered as well
// when it isn't on the step.
pub fn evidence(shot: Shot, frames: [Frame]) -> List<Frame> {
  Set.of(frames.filter(frame => shot.first <= frame < shot.last)).keys()
}

// If all of the frames are a whole number of steps apart, returns the first such frame of the shot.
pub fn common_start(shot: Shot, frames: [Frame], step: Step) -> Frame? {
  claim if result is some(start) {
    shot.first <= start <= shot.last and start - shot.first < step
  }

  if frames.size < least_evidence { return none }
  offset = (frames[0] - shot.first).floor_mod(step)
  if frames.any(frame => (frame - shot.first).floor_mod(step) != offset) { return none }
  if shot.first + offset <= shot.last { shot.first + offset } else { none }
}

// If the list doesn't say, a shot is on twos when no file of any layer or version says otherwise.
pub fn shot_step(shot: Shot, shot_frames: [Frame]) -> Step {
  claim if shot.step is some(step) { result == step }

  shot.step else if common_start(shot, shot_frames, 2) is none { 1 } else { 2 }
}

// A layer on twos starts at the shot's first frame, unless all of its files are on the other beat.
pub fn layer_range(
  shot: Shot,
  layer: Str,
  layer_frames: [Frame],
  shot_frames: [Frame],
) -> FrameRange {
  claim if shot.request_for(layer).step is some(step) { result.step == step }
  claim if shot.request_for(layer).step is none and shot.step is some(step) { result.step == step }
  claim 0 <= result.first - shot.first < result.step and result.last == shot.last

  step = shot.request_for(layer).step else shot_step(shot, shot_frames)
  known_frames = if layer_frames.size < least_evidence { shot_frames } else { layer_frames }
  FrameRange {
    first: common_start(shot, known_frames, step) else shot.first,
    last: shot.last,
    step,
  }
}

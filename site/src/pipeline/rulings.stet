// The coordinator's own decisions about frames, which overrule the page's.
import json { Json }
import ./listing { FileFacts }
import ./ranges { Frame }

// A frame is kept in view of what it was built from then, so it's judged again if that changes.
pub type Decision = reject | keep(sources_written: Moment?)

// A ruling is about one file, so it lapses once the frame has been rendered again.
pub data Ruling { file: FileFacts, decision: Decision }

pub data Rulings is Json { by_track: Map<Text, Map<Frame, Ruling>> = Map() }

pub spec fn Rulings.on(self, track: Str, frame: Frame) -> Ruling? {
  if @by_track.get(track) is some(frames) { frames.get(frame) } else { none }
}

pub fn Rulings.decision_on(self, track: Str, frame: Frame, file: FileFacts) -> Decision? {
  claim result
    == if @on(track, frame) is some(ruling) and ruling.file == file {
      some(ruling.decision)
    } else {
      none
    }

  ruling = try (try @by_track.get(track)).get(frame)
  if ruling.file == file { ruling.decision } else { none }
}

pub fn Rulings.set(edit self, track: Str, frame: Frame, ruling: Ruling?) {
  claim @on(track, frame) == ruling
  claim every other_track: Text {
    every other: Frame {
      (other_track == track and other == frame)
        or @on(other_track, other) == (old self).on(other_track, other)
    }
  }

  edit frames = @by_track.get_or_insert(track, Map())
  if ruling is some(made) { frames[frame] = made } else { _ = frames.swap_remove(frame) }
}

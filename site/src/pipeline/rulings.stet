// The coordinator's own decisions about frames, which overrule the page's.
import json { Json }
import ./editions { Edition }
import ./listing { FileFacts }
import ./ranges { Frame }

// A frame is kept in view of what it was built from then, so it's judged again if that changes.
pub type Decision = reject | keep(sources_written: Moment?)

// A ruling is about one file, so it lapses once the frame has been rendered again.
pub data Ruling { file: FileFacts, decision: Decision }

// Where the listings leave it in doubt, the frame is rendered: a rejection stands, and a keep
// lapses.
pub fn Ruling.applies_to(self, file: FileFacts) -> Bool {
  claim if @file == file { result }

  if @decision == :reject { not is_rewritten(@file, file) } else { @file == file }
}

// Another tool may round a file's size, or leave out that, its time or just the seconds.
fn is_rewritten(before: FileFacts, after: FileFacts) -> Bool {
  if before.written is some(was) and after.written is some(now) {
    return was.ms().floor_div(60_000) != now.ms().floor_div(60_000)
  }

  before.size is not none and after.size is not none and before.size != after.size
}

// What a layer of a shot is called on the page, and what its rulings are looked up by.
pub fn track_name(shot: Str, layer: Str, edition: Edition) -> Text {
  text = edition.text()
  if text.is_empty() { "{shot} {layer}" } else { "{shot} {layer} {text}" }
}

pub data Rulings is Json { by_track: Map<Text, Map<Frame, Ruling>> = Map() }

pub spec fn Rulings.on(self, track: Str, frame: Frame) -> Ruling? {
  if @by_track.get(track) is some(frames) { frames.get(frame) } else { none }
}

pub fn Rulings.decision_on(self, track: Str, frame: Frame, file: FileFacts) -> Decision? {
  claim result
    == if @on(track, frame) is some(ruling) and ruling.applies_to(file) {
      some(ruling.decision)
    } else {
      none
    }

  ruling = try (try @by_track.get(track)).get(frame)
  if ruling.applies_to(file) { ruling.decision } else { none }
}

pub fn Rulings.set(edit self, track: Str, frame: Frame, ruling: Ruling?) {
  claim @on(track, frame) == ruling
  claim every other_track: Text {
    every other: Frame {
      (other_track == track and other == frame)
        or @on(other_track, other) == (old self).on(other_track, other)
    }
  }

  edit frames = @by_track.get_or_insert(track, Map())
  if ruling is some(made) { frames[frame] = made } else { _ = frames.swap_remove(frame) }
}

// Where the coordinator is looking.
import ./pipeline/ranges { Frame }
import ./pipeline/tracks { FrameId, Show }
import ./project

pub table Stage | label: Str {
  paste         | "Paste"
  sequences     | "Sequences"
  layers        | "Layers"
  damage        | "Damage"
  jobs          | "Jobs"
}

pub var stage = Stage.damage

pub fn go_to(next: Stage) { @stage = next }

// The frame is kept by name, since its position changes along with the listing.
data Selection { shot: Text, layer: Text, frame: Frame }

var selection: Selection? = none

pub live selected: FrameId? = locate(@selection, project.show)

fn locate(selection: Selection?, show: Show) -> FrameId? {
  Selection { shot, layer, frame } = try selection
  track = try show.tracks.find_where(it => it.shot == shot and it.layer == layer)
  FrameId { track, index: show.tracks[track].range.index_showing(frame) }
}

pub fn select(id: FrameId) {
  track = project.show.tracks[id.track]
  @selection = Selection {
    shot: track.shot,
    layer: track.layer,
    frame: project.show.frame_number(id),
  }
}

// Selects a frame and brings its shot into view.
pub fn jump_to(id: FrameId) {
  select(id)
  Window.reveal_row("shots", project.show.tracks[id.track].shot)
}

// Selects the frame before or after, if there is one.
pub fn step(id: FrameId, offset: Int) {
  next = FrameId { ..id, index: Size.of(id.index + offset) else return }
  if project.show.has(next) { select(next) }
}

pub fn deselect() { @selection = none }

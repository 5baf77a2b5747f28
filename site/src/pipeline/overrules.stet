// Turns what the coordinator says about some frames into rulings on their files.
import ./ranges { Frame }
import ./rulings { Ruling, Rulings }
import ./survey { is_kept, is_rejected, sources_written }
import ./tracks { FrameId, Show }

pub type Overrule = keep | reject | undo

// The survey will find that this is what was said about a frame, if that has a file.
spec fn is_heeded(overrule: Overrule, rulings: Rulings, show: Show, id: FrameId) -> Bool {
  show.has(id)
    and (show.tracks[id.track].file_at(id.index) is none
      or (is_rejected(show, rulings, id) == (overrule == :reject)
        and is_kept(show, rulings, id) == (overrule == :keep)))
}

spec fn has_frame(frames: [FrameId], show: Show, track: Text, frame: Frame) -> Bool {
  any id in frames {
    show.has(id) and show.tracks[id.track].name() == track and show.frame_number(id) == frame
  }
}

pub fn overruled(
  take rulings: Rulings,
  show: Show,
  frames: [FrameId],
  overrule: Overrule,
) -> Rulings {
  // The page only ever rules on one track at a time.
  claim if every id in frames { show.has(id) and id.track == frames[0].track } {
    every id in frames { is_heeded(overrule, result, show, id) }
  }

  // What was said about any other frame still stands.
  claim every track: Text {
    every frame: Frame {
      has_frame(frames, show, track, frame) or result.on(track, frame) == rulings.on(track, frame)
    }
  }

  var changed = rulings
  for at, id in frames {
    invariant if every it in frames { show.has(it) and it.track == frames[0].track } {
      every done in frames[..at] { is_heeded(overrule, changed, show, done) }
    }

    track = show.tracks[id.track]
    file = track.file_at(id.index) else continue
    changed.set(track.name(), show.frame_number(id), match overrule {
      :keep => Ruling { file, decision: :keep(sources_written(show, id)) }
      :reject => Ruling { file, decision: :reject }
      :undo => none
    })
  }

  changed
}

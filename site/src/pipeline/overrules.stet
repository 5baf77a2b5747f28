// Turns what the coordinator says about some frames into rulings on their files.
import ./rulings { Ruling, Rulings }
import ./survey { sources_written }
import ./tracks { FrameId, Show }

pub type Overrule = keep | reject | undo

pub fn overruled(
  take rulings: Rulings,
  show: Show,
  frames: [FrameId],
  overrule: Overrule,
) -> Rulings {
  var changed = rulings
  for id in frames {
    track = show.tracks[id.track]
    file = track.file_at(id.index) else continue
    changed.set(track.name(), show.frame_number(id), match overrule {
      :keep => Ruling { file, decision: :keep(sources_written(show, id)) }
      :reject => Ruling { file, decision: :reject }
      :undo => none
    })
  }

  changed
}

// Draws renders of a few shots, layers and versions, and lists them in each of several layouts.
import ./fixtures { folder, show_of, twelve }
import ./tracks { Track }

// Ways that a studio might name a render's folder.
pub table Layout   | path: Str {
  version_last     | "SHOT/LAYER/VERSION"
  layer_last       | "SHOT/VERSION/LAYER"
  shot_last        | "LAYER/VERSION/SHOT"
  joined           | "SHOT/LAYER_VERSION"
  like_its_files   | "SHOT/LAYER/SHOT_LAYER_VERSION"
  flat             | "SHOT_LAYER_VERSION"
  with_format      | "fox/renders/SHOT/LAYER/VERSION/1920x1080/exr"
  under_a_sequence | "LAYER/sq01/SHOT_VERSION"
}

pub type ShotName = sh010 | sh020 | sh030
pub type LayerName = light | key_light | comp
pub type Version = Int where 1 <= it <= 3
pub type Outcome = failed | holed | whole
pub data Render { shot: ShotName, layer: LayerName, version: Version, outcome: Outcome }

pub fn Render.frames(self) -> List<Int> {
  match @outcome {
    :failed => []
    :holed => twelve(lost: [1005])
    :whole => twelve()
  }
}

pub fn Render.folder(self, layout: Layout) -> Text {
  path = layout.path.replace("SHOT", @shot.name).replace("LAYER", @layer.name)
  path.replace("VERSION", "v00{@version}")
}

pub fn Render.listed(self, layout: Layout) -> Text {
  folder(@folder(layout), "{@shot.name}_{@layer.name}", @frames())
}

pub fn Render.is_for(self, track: Track) -> Bool {
  track.shot == @shot.name and track.layer == @layer.name
}

pub fn one_of_each(renders: [Render]) -> List<Render> {
  Map.of(renders, it => ((it.shot, it.layer, it.version), it)).values()
}

pub fn tracks_of(renders: [Render], layout: Layout, requests: Str = "") -> List<Track> {
  shot_list = ShotName.all.map(shot => "{shot.name} 1001-1012 {requests}").join("\n")
  show_of(shot_list, renders.map(render => render.listed(layout))).tracks
}

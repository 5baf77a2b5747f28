// A slow, plain version of README.md's rules, which works on a film and uses none of the pipeline.
import ./films { File, Film, LayerName, Render, Request, Scene }

pub data Picture { shot: Text, layer: LayerName, frame: Int }

// What the coordinator has set on the page.
pub data Settings {
  small_percent: Int = 50,
  ignored: LayerName? = none,
  seconds: Map<LayerName, Int> = Map(),
  // A layer is only ever given inputs that are above it in LayerName, so there's no loop.
  inputs: Map<LayerName, List<LayerName>> = Map(),
  redone_to_end: List<LayerName> = [],
  rejected: List<Picture> = [],
  kept: List<Picture> = [],
}

// A frame that needs rendering, and those of its sources that do too. In a redone layer, `before`
// is the frame before it, if that does.
pub data Due {
  version: Int,
  seconds: Int,
  sources: List<Picture>,
  is_redone: Bool,
  before: Picture?,
}

// A layer of a shot, with the frames that it should have and the files that it has.
data Strip { layer: LayerName, version: Int, frames: List<Int>, files: List<File> }

pub fn due_in(film: Film, settings: Settings) -> Map<Picture, Due> {
  var due = Map<Picture, Due>()
  for scene in film.scenes {
    layers = layers_in(scene, film, settings)
    strips = layers.map(layer => strip_of(layer, scene, film, settings))
    for strip in strips {
      feeding = feeders(strip.layer, layers, film, settings)
      inputs = strips.filter(other => feeding.has(other.layer))
      for frame in strip.frames {
        picture = Picture { shot: scene.name, layer: strip.layer, frame }
        sources = inputs
          .map(input => Picture { ..picture, layer: input.layer, frame: input.showing(frame) })
          .filter(source => due.has(source))
        hours = inputs.filter_map(input => input.file(input.showing(frame))?.hour)
          + [scene.changed_hour else 0]
        is_redone = settings.redone_to_end.has(strip.layer)
        before = strip.frames
          .map(other => Picture { ..picture, frame: other })
          .last_where(other => is_redone and other.frame < frame and due.has(other))
        if sources.size > 0 or before is not none or strip.is_bad(picture, hours, film, settings) {
          seconds = settings.seconds.get(strip.layer) else strip.layer.seconds
          due[picture] = Due { version: strip.version, seconds, sources, is_redone, before }
        }
      }
    }
  }

  due
}

fn Strip.file(self, frame: Int) -> File? { @files.first_where(file => file.frame == frame) }

fn Strip.showing(self, frame: Int) -> Int {
  @frames.last_where(held => held <= frame) else @frames[0]
}

// `hours` are when its sources were written and its shot was changed.
fn Strip.is_bad(self, picture: Picture, hours: [Int], film: Film, settings: Settings) -> Bool {
  file = @file(picture.frame) else return true
  if settings.rejected.has(picture) { return true }
  if not film.tool.has_facts { return false }
  if file.weight == :empty { return true }
  if settings.kept.has(picture) { return false }

  // A tiny file is 19.5% of a full one, and passes if over three quarters of its layer are tiny.
  weights = @frames.filter_map(frame => @file(frame)?.weight)
  is_small = file.weight == :tiny
    and settings.small_percent >= 20
    and 3 * weights.count(it => it == :full) >= weights.count(it => it == :tiny)
  is_small or hours.any(hour => hour > file.hour)
}

fn Scene.has_files(self, layer: LayerName) -> Bool {
  @renders.any(render => render.layer == layer and render.files.size > 0)
}

fn Scene.request(self, layer: LayerName) -> Request? {
  @requests.first_where(it => it.layer == layer)
}

fn Scene.renders_of(self, layer: LayerName) -> List<Render> {
  @renders.filter(it => it.layer == layer)
}

pub fn layers_of(film: Film) -> List<LayerName> {
  LayerName.all.filter(
    layer => film.scenes.any(it => it.has_files(layer) or it.request(layer) is not none)
  )
}

fn is_in_every_shot(layer: LayerName, film: Film) -> Bool {
  total = film.scenes.count(scene => scene.renders.any(render => render.files.size > 0))
  count = film.scenes.count(scene => scene.has_files(layer))
  count > 0 and (count == total or (layer is :comp | :grade and 2 * count >= total))
}

fn layers_in(scene: Scene, film: Film, settings: Settings) -> List<LayerName> {
  checked = layers_of(film).filter(layer => settings.ignored != layer)
  named = checked.filter(layer => {
    is_in_every_shot(layer, film) or scene.has_files(layer) or scene.request(layer) is not none
  })

  if named.is_empty() { return checked }
  checked.filter(layer => named.has(layer) or scene.renders_of(layer).size > 0)
}

// Where a shot skips an input, that input's own inputs take its place.
fn feeders(
  layer: LayerName,
  present: [LayerName],
  film: Film,
  settings: Settings,
) -> List<LayerName> {
  earlier =
    layers_of(film).filter(other => other.stage < layer.stage and layer is not (:bg | :char))
  guessed = earlier.filter(other => earlier.all(it => it.stage <= other.stage))
  (settings.inputs.get(layer) else guessed).flat_map(input => {
    if present.has(input) { [input].list() } else { feeders(input, present, film, settings) }
  })
}

fn strip_of(layer: LayerName, scene: Scene, film: Film, settings: Settings) -> Strip {
  renders = scene.renders_of(layer)
  version = scene.request(layer)?.pin else renders.map(it => it.version).max() else 0
  delivered = renders.filter(it => it.version == version)

  in_shot = counted(scene, scene.renders.filter(it => settings.ignored != it.layer))
  step = scene.request(layer)?.step
    else scene.step
    else if beat_of(in_shot, 2) is none { 1 } else { 2 }
  deciding = [counted(scene, delivered), counted(scene, renders)].first_where(it => it.size >= 4)
    else in_shot
  beat = beat_of(deciding, step) else scene.first
  frames = scene.frames().filter(frame => (frame - beat) % step == 0)
  Strip { layer, version, frames, files: delivered.flat_map(it => it.files) }
}

// The shot's frames that any of the renders has, its last frame aside.
fn counted(scene: Scene, renders: [Render]) -> List<Int> {
  scene.frames().filter(frame => {
    frame < scene.last and renders.any(render => render.files.any(file => file.frame == frame))
  })
}

fn beat_of(frames: [Int], step: Int) -> Int? {
  if frames.size >= 4 and frames.all(it => (it - frames[0]) % step == 0) { frames[0] } else { none }
}

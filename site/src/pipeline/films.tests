// Draws whole films, with all kinds of damage, and writes them out as a coordinator would paste
// them.
import random { Rng }
import ./fixtures { sequences_of }
import ./shots { read_shots }

// Each layer is at the stage of the work that its name suggests.
pub table LayerName | stage: Int | seconds: Int {
  fx_sim            | 0          | 90
  bg                | 1          | 300
  char              | 1          | 300
  fx                | 1          | 300
  precomp           | 2          | 30
  comp              | 3          | 45
  grade             | 4          | 10
}

// These sizes survive ls -h's rounding.
pub table Weight | bytes: Int | rounded: Str | grouped: Str {
  empty          | 0          | "0"          | "0"
  tiny           | 409_600    | "400K"       | "409,600"
  full           | 2_097_152  | "2.0M"       | "2,097,152"
}

// All the files were written on one day.
pub data File { frame: Int, weight: Weight, hour: Int }

pub data Render { layer: LayerName, version: Int, files: List<File> }
pub data Request { layer: LayerName, step: Int?, pin: Int? }

pub data Scene {
  name: Text,
  first: Int,
  last: Int,
  step: Int?,
  changed_hour: Int?,
  requests: List<Request>,
  renders: List<Render>,
}

pub fn Scene.frames(self) -> List<Int> { List.filled_by(@last - @first + 1, at => @first + at) }

pub table Tool | has_facts: Bool {
  ls_long      | true
  ls_human     | true
  ls_names     | false
  dir          | true
  german_dir   | true
  find_ls      | true
  find_names   | false
  columns      | true
  csv          | true
}

table Layout  | folder: Str                     | stem: Str             | padding: Int {
  nested      | "fox/SHOT/LAYER/VERSION"        | "SHOT_LAYER_VERSION." | 4
  joined      | "SHOT/LAYER_VERSION/exr"        | "SHOT_LAYER_"         | 5
  numbers     | "my renders/SHOT/VERSION/LAYER" | ""                    | 1
  layer_first | "fox/03_LAYER/SHOT/VERSION"     | "SHOT."               | 4
}

pub data Film { scenes: List<Scene>, tool: Tool, layout: Layout, is_spreadsheet: Bool }

pub fn pick<T: Copy>(edit rng: Rng, choices: [T]) -> T { choices[rng.below(choices.size)] }

fn sometimes(edit rng: Rng, odds: F64, low: Int, high: Int) -> Int? {
  if rng.chance(odds) { low + rng.below(high - low + 1) } else { none }
}

pub fn draw_film(edit rng: Rng) -> Film {
  layers = LayerName.all.filter(_ => rng.chance(0.7))
  names: List<Text> = ["sh010", "sh010_b", "sh020", "SH0100"]
  Film {
    scenes: rng.sample(names, 1 + rng.below(3)).map(name => draw_scene(edit rng, name, layers)),
    tool: pick(edit rng, Tool.all),
    layout: pick(edit rng, Layout.all),
    is_spreadsheet: rng.chance(0.5),
  }
}

fn draw_scene(edit rng: Rng, name: Text, layers: [LayerName]) -> Scene {
  first = pick(edit rng, [1, 996, 1001])
  step = pick(edit rng, [1, 1, 2, 2, 3])
  var scene = Scene {
    name,
    first,
    last: first + rng.below(14),
    step: if rng.chance(0.6) { step } else { none },
    changed_hour: sometimes(edit rng, 0.3, 10, 13),
    requests: [],
    renders: [],
  }

  for layer in layers {
    request = Request {
      layer,
      step: sometimes(edit rng, 0.1, 1, 3),
      pin: sometimes(edit rng, 0.15, 9, 11),
    }

    if request.step is not none or request.pin is not none or rng.chance(0.1) {
      scene.requests.push(request)
    }

    for version in 9..=11 {
      if not rng.chance(0.45) { continue }
      files = draw_files(edit rng, scene, layer, request.step else step)
      scene.renders.push(Render { layer, version, files })
    }
  }

  rng.shuffle(edit scene.renders)
  scene
}

// A render may be on another beat, run past the shot's ends, or have failed outright.
fn draw_files(edit rng: Rng, scene: Scene, layer: LayerName, step: Int) -> List<File> {
  if rng.chance(0.05) { return [] }
  beat = scene.first + (sometimes(edit rng, 0.15, 1, 2) else 0)
  handles = sometimes(edit rng, 0.2, 1, 1) else 0
  damage = pick(edit rng, [0.0, 0.0, 0.03, 0.2])
  var files = List<File>()
  for frame in scene.first - handles..=scene.last + handles {
    is_meant = (frame - beat) % step == 0 or (frame == scene.last and rng.chance(0.3))
    if not is_meant or rng.chance(damage) { continue }
    weight = if rng.chance(2.0 * damage) {
      pick(edit rng, [Weight.empty, :tiny, :tiny])
    } else {
      :full
    }

    hour = if rng.chance(damage) { 9 + rng.below(8) } else { 11 + layer.stage }
    files.push(File { frame, weight, hour })
  }

  rng.shuffle(edit files)
  files
}

fn Request.text(self) -> Text {
  "{@layer.name}{@step.map(step => ":{step}s") else ""}{@pin.map(pin => ":v{pin}") else ""}"
}

pub fn Film.shot_list(self) -> Text {
  rows = @scenes.map(it => {
    step = it.step.map(step => "on {["ones", "twos", "threes"][step - 1]}") else ""
    changed = it.changed_hour.map(hour => "2027-01-07 {hour}:00") else ""
    layers = it.requests.map(request => request.text()).join(" ")
    if @is_spreadsheet {
      return "{it.name}\t{it.first}\t{it.last}\t{step}\t{changed}\t{layers}"
    }

    keyword = if changed.is_empty() { "" } else { "changed" }
    "{it.name} {it.first}-{it.last} {step} {keyword} {changed} layers: {layers}"
  })

  "{if @is_spreadsheet { "Shot\tFirst\tLast\tStep\tChanged\tLayers\n" } else { "" }}{rows.join("\n")}"
}

pub fn Film.listing(self) -> Text {
  var text = ""
  for scene in @scenes {
    for render in scene.renders {
      folder = filled_in(@layout.folder, scene, render)
      text.add(heading(@tool, folder))
      for file in render.files {
        name = "{filled_in(@layout.stem, scene, render)}{file.frame.zero_pad(@layout.padding)}.exr"
        text.add("{line(@tool, folder, name, file)}\n")
      }

      text.add("{line(@tool, folder, "render.log", File { frame: 0, weight: :tiny, hour: 23 })}\n")
    }
  }

  text
}

fn filled_in(pattern: Str, scene: Scene, render: Render) -> Text {
  version = "v{render.version}"
  pattern
    .replace("SHOT", scene.name)
    .replace("LAYER", render.layer.name)
    .replace("VERSION", version)
}

fn heading(tool: Tool, folder: Str) -> Text {
  match tool {
    :ls_long | :ls_human => "\n./{folder}:\ntotal 96\n"
    :ls_names => "\n./{folder}:\n"
    :dir => "\r\n Directory of D:\\{folder.replace("/", "\\")}\r\n\r\n"
    :german_dir => "\r\n Verzeichnis von \\\\nas\\show\\{folder.replace("/", "\\")}\r\n\r\n"
    :find_ls | :find_names | :columns | :csv => ""
  }
}

fn line(tool: Tool, folder: Str, name: Str, file: File) -> Text {
  (weight, clock) = (file.weight, "{file.hour.zero_pad(2)}:00")
  half_day =
    "{((file.hour + 11) % 12 + 1).zero_pad(2)}:00 {if file.hour < 12 { "AM" } else { "PM" }}"
  match tool {
    :ls_long => "-rw-r--r-- 1 ana render {weight.bytes} Jan  7 {clock} {name}"
    :ls_human => "-rw-r--r--@ 1 ana staff {weight.rounded}  7 Jan {clock} {name}"
    :ls_names => name
    :dir => "01/07/2027  {half_day}    {weight.grouped} {name}\r"
    :german_dir => "07.01.2027  {clock}    {weight.grouped.replace(",", ".")} {name}\r"
    :find_ls => " 9181 2048 -rw-r--r-- 1 ana render {weight.bytes} Jan  7 {clock} ./{folder}/{name}"
    :find_names => "./{folder}/{name}"
    :columns => "2027-01-07+{clock}:00.0000000000 {weight.bytes} ./{folder}/{name}"
    :csv => "\"{folder}/{name}\",\"{weight.bytes}\",\"2027-01-07 {clock}\""
  }
}

test "whatever tool lists a film, each file is read as its own shot, layer, version and frame" (
  seed: u32,
) {
  var rng = random.new(seed)
  film = draw_film(edit rng)
  expect read_shots(film.shot_list()).problems.is_empty()

  var drawn = List<Text>(), read = List<Text>()
  for scene in film.scenes {
    for render in scene.renders {
      for file in render.files {
        facts = if film.tool.has_facts {
          "{file.weight.bytes} 2027-01-07T{file.hour.zero_pad(2)}:00:00.000Z"
        } else {
          "-1 ?"
        }

        drawn.push("{scene.name} {render.layer.name} {render.version} {file.frame} {facts}")
      }
    }
  }

  for found in sequences_of(film.shot_list(), [film.listing()]) {
    name = "{found.identity.shot} {found.identity.layer} {found.identity.edition.version}"
    for frame, facts in found.files {
      read.push(
        "{name} {frame} {facts.size else -1} {facts.written.map(moment => "{moment}") else "?"}"
      )
    }
  }

  expect read.sorted() == drawn.sorted()
}

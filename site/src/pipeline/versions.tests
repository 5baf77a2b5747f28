import ./fixtures {
  dir_lines, empty_folder, folder, jobs_of, rows, sequences_of, show_of, twelve, undotted,
}
import ./tracks { Track }

test "an empty folder that's named like its files is the newest version, unless one is pinned" {
  listing = [
    folder("sh010/comp/sh010_comp_v001", "sh010_comp_v001", twelve()),
    empty_folder("sh010/comp/sh010_comp_v002"),
  ]
  expect jobs_of("sh010 1001-1012", listing) == ["sh010 comp v002 1001-1012"]
  expect jobs_of("sh010 1001-1012 layers: comp:v1", listing).is_empty()
}

test "an empty folder counts for its own layer alone, and only if the show has that" {
  listing = [
    folder("sh010/bg_v001", "sh010_bg_v001", twelve()),
    folder("sh010/comp_v001", "sh010_comp_v001", twelve()),
    empty_folder("sh010/comp_v002"),
    empty_folder("sh010/notes_v009"),
  ]
  expect jobs_of("sh010 1001-1012", listing) == ["sh010 comp v002 1001-1012"]
  expect show_of("sh010 1001-1012", listing).tracks.map(track => track.name())
    == ["sh010 bg v001", "sh010 comp v002"]
}

test "a layer's empty folder may be inside the version's" {
  listing = [
    folder("sh010/v001/bg", "sh010_bg", twelve()),
    folder("sh010/v001/comp", "sh010_comp", twelve()),
    folder("sh010/v002/bg", "sh010_bg", twelve()),
    empty_folder("sh010/v002/comp"),
  ]
  expect jobs_of("sh010 1001-1012", listing) == ["sh010 comp v002 1001-1012"]
}

test "an empty folder gives its shot a layer that only other shots have files for" {
  listing = [
    folder("sh010/bg/v001", "sh010_bg_v001", twelve()),
    folder("sh010/char/v001", "sh010_char_v001", twelve()),
    folder("sh020/bg/v001", "sh020_bg_v001", twelve()),
    empty_folder("sh020/char/v001"),
  ]
  expect jobs_of("sh010 1001-1012\nsh020 1001-1012", listing)
    == ["sh020 char v001 1001-1006", "sh020 char v001 1007-1012"]
}

test "a layer that only the shot list names can have an empty version" {
  listing = [
    folder("a/bg_v1", "a_bg", [1]),
    folder("b/bg_v1", "b_bg", [1]),
    empty_folder("b/fx_v2"),
  ]
  expect jobs_of("a 1-1 layers: fx\nb 1-1", listing) == ["a fx 1 + b fx v002 1"]
}

test "a shot that has only an empty folder still needs the other layers" {
  shot_list = "a 1-1\nb 1-1\nc 1-1"
  listing = [
    folder("a/bg_v1", "a_bg", [1]),
    folder("b/fx_v1", "b_fx", [1]),
    empty_folder("c/fx_v2"),
  ]
  expect jobs_of(shot_list, listing) == ["c bg 1 + c fx v002 1"]
  expect jobs_of(shot_list, listing + [folder("b/bg_v1", "b_bg", [1])]) == ["c bg 1 + c fx v002 1"]
}

test "an empty folder that names no new version of a layer changes nothing" {
  listing = [folder("a/comp_v2/exr", "a_comp", [1]), folder("sh9/fx_v1", "sh9_fx", [1])]
  for path in [
    "a/comp_v2", "a/comp_v2/jpg", "a/comp_v1", "a/comp", "a/comp/scripts_v9", "a/fx_v9", "a_v9",
    "sh9/comp_v9", "comp_v9",
  ] {
    expect sequences_of("a 1-1", listing + [empty_folder(path)]) == sequences_of("a 1-1", listing)
  }
}

test "an empty version is one sequence, however many of its folders are listed" {
  for version in ["a/comp/v2", "a/comp_v2"] {
    listing = [folder("a/comp/v1", "a", [1]), empty_folder(version), empty_folder("{version}/exr")]
    expect sequences_of("a 1-1", listing).map(found => found.identity.edition.version) == [1, 2]
  }
}

test "a folder that's called just v2 is empty for each layer of v1" {
  listing = [folder("a/v1", "bg", [1]), folder("a/v1", "fx", [1]), empty_folder("a/v2")]
  expect jobs_of("a 1-1", listing) == ["a bg v002 1 + a fx v002 1"]
}

test "a longer name before the shot is only a layer's if its files are kept under that" {
  light = folder("light/a_v1", "a_light", [1])
  expect jobs_of("a 1-1", [light, empty_folder("key_light/a_v2")]).is_empty()
  comp = folder("04_comp/a_v1", "a", [1])
  expect jobs_of("a 1-1", [comp, empty_folder("04_comp/a_v2")]) == ["a comp v002 1"]
}

test "a show whose paths name no layer can have an empty version" {
  expect jobs_of("a 1-1", [folder("a_v1", "a", [1]), empty_folder("a_v2")]) == ["a main v002 1"]
}

test "a thumbnail doesn't hide that a version has no frames" {
  listing = [folder("a/comp_v1", "a_comp", [1]), "./a/comp_v2:\nthumbnail.png\n"]
  expect jobs_of("a 1-1", listing) == ["a comp v002 1"]
}

test "a version that stopped after one frame isn't taken for a thumbnail" {
  for path in ["sh010/comp/VERSION/comp", "sh010/VERSION/sh010_comp", "sh010_VERSION_comp"] {
    older = undotted(path.replace("VERSION", "v001"), twelve())
    newer = undotted(path.replace("VERSION", "v002"), [1001])
    expect jobs_of("sh010 1001-1012", [older, newer]) == ["sh010 comp v002 1002-1012"]
  }
}

test "a layer that stopped after one frame is found if another shot has it" {
  listing = [
    undotted("a/bg", [1, 2]),
    undotted("a/fx", [1, 2]),
    undotted("b/bg", [1, 2]),
    undotted("b/fx", [1]),
  ]
  expect jobs_of("a 1-2\nb 1-2", listing) == ["b fx 2"]
}

test "a lone image is still a thumbnail if no layer has frames like it" {
  listing = [undotted("a/comp/v1/comp", [1, 2])]
  for still in ["a/comp/v2/comp1.jpg", "a/comp/v2/poster1.exr", "sh9/comp/v2/comp1.exr"] {
    expect sequences_of("a 1-2", listing + [still]) == sequences_of("a 1-2", listing)
  }
}

// These are in order, from the oldest to the newest.
const takes: List<(Int, Int)> = [(1, 1), (1, 3), (2, 1), (2, 2), (4, 1)]

fn take_name(path: Str, at: Size) -> Text {
  "v00{takes[at].0}_{if path.contains("revN") { "rev" } else { "take" }}{takes[at].1}"
}

fn take_folder(path: Str, at: Size, frames: [Int]) -> Text {
  (version, revision) = takes[at]
  filled = path.replace("VERSION", "v00{version}").replace("N", "{revision}")
  (parent, name) = filled.cut(' ')
  folder(parent, name else "sh010_comp", frames)
}

test "a take or a rev counts within its version, so an older version's later take stays old" {
  path = each(
    "sh010/comp/VERSION/takeN",
    "sh010/comp_VERSION_revN",
    "sh010/takeN/comp/VERSION",
    "comp/VERSION/sh010/takeN",
    "comp_VERSION sh010_comp_takeN",
    "sh010/comp/VERSION sh010_comp_takeN",
  )
  newer = each(1..takes.size)
  for older in 0..newer {
    listing = [take_folder(path, older, twelve()), take_folder(path, newer, twelve(lost: [1005]))]
    for order in [listing.list(), listing.reversed()] {
      expect jobs_of("sh010 1001-1012", order) == ["sh010 comp {take_name(path, newer)} 1005"]
    }
  }
}

test "an empty take is delivered just if it's the newest" {
  path = each("sh010/comp/VERSION/takeN", "sh010/comp_VERSION_revN")
  (full, empty) = (each(0..takes.size), each(0..takes.size))
  listing = [take_folder(path, full, twelve()), take_folder(path, empty, [])]
  expect jobs_of("sh010 1001-1012", listing).join("")
    == if empty > full { "sh010 comp {take_name(path, empty)} 1001-1012" } else { "" }
}

test "a folder that's called just v2 is empty for each layer of v1, whatever their takes" {
  listing = [folder("a/v1", "bg_take1", [1]), folder("a/v1", "fx_take3", [1]), empty_folder("a/v2")]
  expect jobs_of("a 1-1", listing) == ["a bg v002 1 + a fx v002 1"]
}

test "a take stands alone, and can be pinned, if the path's only version is the show's" {
  listing = [folder("fox_v7/a/comp/take1", "a", [1]), empty_folder("fox_v7/a/comp/take2")]
  expect jobs_of("a 1-1", listing) == ["a comp take2 1"]
  expect jobs_of("a 1-1 layers: comp:v1", listing).is_empty()
}

test "dir /s keeps versions apart in German and Spanish, on a drive or a share" {
  for words in ["Verzeichnis von", "Directorio de"] {
    for root in [`D:\show`, `\\nas\show`] {
      heading = " {words} {root}\\sh010\\comp"
      listing = [
        "{heading}\\v001\r\n",
        dir_lines("sh010_comp", twelve(), "11:00"),
        "{heading}\\v002\r\n",
        dir_lines("sh010_comp", twelve(lost: [1005]), "12:00"),
      ]
      expect jobs_of("sh010 1001-1012", listing) == ["sh010 comp v002 1005"]
    }
  }
}

// Ways that a studio might name a render's folder.
table Layout       | path: Str {
  version_last     | "SHOT/LAYER/VERSION"
  layer_last       | "SHOT/VERSION/LAYER"
  shot_last        | "LAYER/VERSION/SHOT"
  joined           | "SHOT/LAYER_VERSION"
  like_its_files   | "SHOT/LAYER/SHOT_LAYER_VERSION"
  flat             | "SHOT_LAYER_VERSION"
  with_format      | "fox/renders/SHOT/LAYER/VERSION/1920x1080/exr"
  under_a_sequence | "LAYER/sq01/SHOT_VERSION"
}

type ShotName = sh010 | sh020 | sh030
type LayerName = light | key_light | comp
type Version = Int where 1 <= it <= 3
type Outcome = failed | holed | whole
data Render { shot: ShotName, layer: LayerName, version: Version, outcome: Outcome }

fn Render.frames(self) -> List<Int> {
  match @outcome {
    :failed => []
    :holed => twelve(lost: [1005])
    :whole => twelve()
  }
}

fn Render.folder(self, layout: Layout) -> Text {
  path = layout.path.replace("SHOT", @shot.name).replace("LAYER", @layer.name)
  path.replace("VERSION", "v00{@version}")
}

fn Render.listed(self, layout: Layout) -> Text {
  folder(@folder(layout), "{@shot.name}_{@layer.name}", @frames())
}

fn Render.is_for(self, track: Track) -> Bool {
  track.shot == @shot.name and track.layer == @layer.name
}

fn one_of_each(renders: [Render]) -> List<Render> {
  Map.of(renders, it => ((it.shot, it.layer, it.version), it)).values()
}

fn tracks_of(renders: [Render], layout: Layout, requests: Str = "") -> List<Track> {
  shot_list = ShotName.all.map(shot => "{shot.name} 1001-1012 {requests}").join("\n")
  show_of(shot_list, renders.map(render => render.listed(layout))).tracks
}

test "however folders are named, a layer has the frames of its newest or pinned one" (
  drawn: List<Render>,
  layout: Layout,
  comp_pin: Version?,
) {
  renders = one_of_each(drawn)
  tracks = tracks_of(renders, layout, requests: comp_pin.map(pin => "layers: comp:v{pin}") else "")
  for render in renders {
    pin = if render.layer == :comp { comp_pin } else { none }
    found = tracks.first_where(track => render.is_for(track))
    if pin is none
        and renders.all(other => other.layer != render.layer or other.outcome == :failed) {
      expect found is none
      continue
    }

    track = found else panic("a layer was dropped")
    versions = renders.filter(other => other.is_for(track))
    wanted = pin else versions.map(other => other.version).max() else render.version
    expect track.chosen.edition.version == wanted
    expect track.chosen.files.keys()
      == versions.filter(other => other.version == wanted).flat_map(other => other.frames())
  }
}

test "an empty folder leaves every other layer of every shot as it was" (
  drawn: List<Render>,
  extra: Render,
  layout: Layout,
) {
  failed = Render { ..extra, outcome: :failed }
  renders = one_of_each(drawn)
  [before, after] = [renders, renders + [failed]].map(listed => {
    tracks_of(listed, layout)
      .filter(track => not failed.is_for(track))
      .map(track => (track.name(), track.range, track.chosen.files.size))
  }) else panic("there are two")

  expect before == after
}

test "find and dir /s /b show an empty version too, by its own line or a log's" {
  older = undotted("sh010/comp/v001/comp.", twelve())
  for line in [
    "./sh010/comp/v002",
    "./sh010/comp/v002/render.log",
    `D:\fox\sh010\comp\v002`,
    "./sh010/comp v002",
    "./sh010/comp v002 4096 2027-01-07 22:04",
    "./sh010/comp.v002/",
    " 9181 4 drwxr-xr-x 2 ana render 4096 Jan  7 22:04 ./sh010/comp/v002",
  ] {
    expect jobs_of("sh010 1001-1012", [older, line]) == ["sh010 comp v002 1001-1012"]
  }
}

test "a render with no version doesn't outrank v002 by borrowing the show's" {
  listing = [
    folder("fox_v7/sh010/comp", "comp", twelve()),
    folder("fox_v7/sh010/comp/v002", "comp", twelve(lost: [1005])),
  ]
  expect jobs_of("sh010 1001-1012", listing) == ["sh010 comp v002 1005"]
}

test "a version in the show's folder changes nothing for a layer that has its own" (
  renders: List<(Version?, Outcome)>,
) {
  if renders.all(it => it.0 is none) { return }
  [plain, versioned] = ["fox", "fox_v2"].map(show => {
    listing = renders.map(((version, outcome)) => {
      frames = Render { shot: :sh010, layer: :comp, version: 1, outcome }.frames()
      folder("{show}/sh010/comp/{version.map(it => "v{it}") else "exr"}", "comp", frames)
    })

    jobs_of("sh010 1001-1012", listing)
  }) else panic("there are two")

  expect plain == versioned
}

test "a folder above the shot gives the version if the layer has no other" {
  older = folder("delivery_v1/a/comp", "comp", [1, 2])
  expect jobs_of("a 1-2", [older, folder("delivery_v2/a/comp", "comp", [1])]) == ["a comp v002 2"]
  expect jobs_of("a 1-2", [older, empty_folder("delivery_v2/a/comp")]) == ["a comp v002 1-2"]
}

test "a version whose frame numbers are between underscores isn't passed over" {
  newer = twelve(lost: [1005]).map(frame => "./sh010/comp/v002/sh010_{frame}_v002.exr\n")
  expect jobs_of("sh010 1001-1012", newer + [undotted("sh010/comp/v001/sh010.", twelve())])
    == ["sh010 comp v002 1005"]
}

fn link(path: Str, target: Str) -> Text {
  "lrwxrwxrwx 1 ana render 9 Jan  7 12:00 {path} -> {target}\n"
}

test "a link to an older version's frame doesn't fill a hole" {
  listing = [folder("a/comp/v2", "comp", [1]), link("comp.2.exr", "../v1/comp.2.exr")]
  expect jobs_of("a 1-2", listing) == ["a comp v002 2"]
}

test "in any layout, a link is a frame unless it leads to an older version of its own layer" (
  own: Render,
  target: Render,
  layout: Layout,
  is_absolute: Bool,
) {
  root = if is_absolute { "/mnt/" } else { "../".repeat(layout.path.count("/") + 1) }
  listing = [
    Render { ..own, outcome: :holed }.listed(layout),
    link(
      "{own.shot.name}_{own.layer.name}.1005.exr",
      "{root}{target.folder(layout)}/{target.shot.name}_{target.layer.name}.1005.exr",
    ),
  ]
  is_older = target.shot == own.shot and target.layer == own.layer and target.version < own.version
  expect jobs_of("{own.shot.name} 1001-1012", listing).join("")
    == if is_older { "{own.shot.name} {own.layer.name} v00{own.version} 1005" } else { "" }
}

test "an empty folder's numbers are left out of its layer's name, as they would be if it had frames" {
  listing = [folder("comp/a/v1", "a", [1]), empty_folder("04_comp/a/v2")]
  expect jobs_of("a 1-1", listing) == ["a comp v002 1"]
  listing_with_no_grade = [
    folder("a/v1", "bg", [1]),
    folder("b/v1", "bg", [1]),
    empty_folder("03_grade/a/v9"),
  ]
  expect jobs_of("a 1-1\nb 1-1 layers: grade", listing_with_no_grade)
    == ["a grade v009 1 + b grade 1"]
}

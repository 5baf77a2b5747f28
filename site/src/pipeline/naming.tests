import ./fixtures { empty_folder, jobs_of, render, rows, sequences_of, show_of, twelve }
import ./notes { unchecked_copies }

fn identified(folder: Str, stem: Str) -> Text {
  names = ShotNames(["SH010", "sh010_b", "sq02_020", "Forêt"])
  identity = names.identify(folder, stem)
  "{identity.shot}{if identity.is_listed { "" } else { "?" }} {identity.layer} {identity.edition.pin}"
}

expect identified("fox/sh010/comp/v003/1920x1080", "fox_sh010_comp_v003.") == "SH010 comp 3"
expect identified("", "sh010_key_light_V12_") == "SH010 key_light 12"
expect identified("sh010/beauty/take2/exr", "render.") == "SH010 beauty 2"
expect identified("renders/comp/sh010", "") == "SH010 comp 0"
expect identified("renders", "comp_sh010_v2.") == "SH010 comp 2"
expect identified("sq02/020/fx", "020.") == "sq02_020 fx 0"
expect identified("forêt", "forêt_décor.") == "Forêt décor 0"
expect identified("", "sh010.") == "SH010 main 0"

test "a shot isn't mistaken for one whose name begins the same way" {
  expect identified("sh010_b", "sh010_b_comp.") == "sh010_b comp 0"
  expect identified("sh0100", "sh0100_comp.") == "sh0100? comp 0"
}

test "layers that share a folder or a name stay apart" {
  expect identified("sh010/light/v1", "bg.") == "SH010 light_bg 1"
  expect identified("sh010/comp/v1/proxy", "sh010_comp_v1.") == "SH010 comp_proxy 1"
}

test "an old frame that was copied into a new version's folder is still old" {
  expect identified("sh010/comp/v004", "sh010_comp_v003.") == "SH010 comp 3"
}

test "a shot that isn't listed gets a likely name" {
  expect identified("fox", "fox_sq09_sh900_comp_v1.") == "sq09_sh900? comp 1"
  expect identified("2027/fox/sh900/v2", "comp.") == "sh900? comp 2"
  expect identified("", "opening_comp.") == "opening? comp 0"
}

test "key_light and fill_light are two layers, and 04_comp is comp" {
  listing = [
    rows("key_light/sh010/v001/sh010.####.exr", frames: twelve(lost: [1005])),
    rows("fill_light/sh010/v002/sh010.####.exr"),
  ]
  expect jobs_of("sh010 1001-1012", listing) == ["sh010 key_light v001 1005"]
  expect unchecked_copies(
    sequences_of("sh010 1001-1012", listing),
    show_of("sh010 1001-1012", listing),
  ).is_empty()
  expect identified("04_comp/sh010", "sh010.") == "SH010 comp 0"
}

// A folder's name has at most 255 bytes.
type Picks = List<u8> where it.size <= 20

test "a folder before the shot gives its whole name, less numbers and what's always left out" (
  picks: Picks,
) {
  telling: List<Text> = ["key", "fill", "light", "light2"]
  words = telling + ["04", "v001", "renders", "exr", "1920x1080"]
  drawn = ["bg"].list().map(word => Text(word)) + picks.map(pick => words[Int(pick) % words.size])
  layer = Set.of(drawn.filter(word => word == "bg" or telling.has(word))).keys().join("_")
  for path in ["fox/NAME/a/V", "NAME/V/a", "NAME_a_V", "NAME/V", "NAME/02/a/V", "NAME/a/a_V"] {
    for between in ["_", "-", " "] {
      named = path.replace("NAME", drawn.join(between))
      holed = rows("{named.replace("V", "v002")}/a.####.exr", frames: [1001])
      expect jobs_of("a 1001-1002", [holed]) == ["a {layer} v002 1002"]
      if not path.contains("a") { continue }
      empty = empty_folder(named.replace("V", "v003"))
      expect jobs_of("a 1001-1002", [holed, empty]) == ["a {layer} v003 1001-1002"]
    }
  }
}

test "a layer keeps a word that's in its shot's name" {
  holed = twelve(lost: [1005])
  shadows = [
    render("fox_shadow", holed, shot: "fox_010"),
    render("shadow", shot: "fox_010", version: "v002"),
  ]
  expect jobs_of("fox_010 1001-1012", shadows) == ["fox_010 fox_shadow v001 1005"]
  forest = [render("forest", shot: "forest_010"), render("comp", shot: "forest_010")]
  expect jobs_of("forest_010 1001-1012 layers: forest", forest).is_empty()
}

test "a file that has only part of its shot's name doesn't give that to its layer" {
  listing = [rows("ep01/sh010/comp/v001/sh010_comp_v001.####.exr", twelve(lost: [1005]))]
  expect jobs_of("ep01_sh010 1001-1012", listing) == ["ep01_sh010 comp v001 1005"]
}

// A shot's name, the folders that it may be in, and what its files may call it.
table Called | name: Str        | folder: Str      | short: Str {
  plain      | "sh010"          | "sh010"          | "sh010"
  word_first | "fox_010"        | "fox/010"        | "010"
  word_last  | "sh010_fox"      | "sh010_fox"      | "sh010"
  episode    | "ep01_sh010"     | "ep01/sh010"     | "sh010"
  long       | "ep01_fox_sh010" | "ep01/fox_sh010" | "fox_sh010"
}

type LayerWord = fox | ep01 | shadow | red
type LayerWords = List<LayerWord> where 1 <= it.size <= 3

fn layer_of(words: LayerWords) -> Text {
  Set.of(words.map(word => Text(word.name))).keys().join("_")
}

// A holed v001 gets its job under the layer's whole name, and so does an empty v002.
fn expect_layer(shot: Str, path: Str, layer: Str) {
  holed = rows("{path.replace("V", "v001")}.####.exr", [1001])
  expect jobs_of("{shot} 1001-1002", [holed]) == ["{shot} {layer} v001 1002"]
  empty = empty_folder(path.cut_last('/').0.replace("V", "v002"))
  expect jobs_of("{shot} 1001-1002", [holed, empty]) == ["{shot} {layer} v002 1001-1002"]
}

test "whatever a shot is called, what follows it in a path is its layer's whole name" (
  shot: Called,
  words: LayerWords,
) {
  layer = layer_of(words)
  for path in [
    "SHOT/LAYER/V/SHOT_LAYER_V", "SHOT/LAYER_V/frame", "SHOT/V/LAYER", "SHOT_LAYER_V/SHOT",
    "FOLDER/LAYER/V/SHORT_LAYER_V", "SHOT/V/SHORT_LAYER", "FOLDER/LAYER/SHORT_LAYER_V/SHORT",
    "fox/FOLDER/LAYER/V/render_SHORT",
  ] {
    // In sh010_fox, "sh010_fox_shadow" is the path of a layer that's called just shadow.
    if path.contains("SHORT") and "{shot.short}_{layer}".starts_with(shot.name) { continue }
    named =
      path.replace("SHOT", shot.name).replace("FOLDER", shot.folder).replace("SHORT", shot.short)
    expect_layer(shot.name, named.replace("LAYER", layer), layer)
  }
}

test "a layer keeps its whole name if that has the shot's number, or all of a name that has none" (
  words: LayerWords,
) {
  layer = layer_of(words)
  expect_layer("fox", "fox/{layer}/V/fox_{layer}_V", layer)
  expect_layer("owl_01", "owl_01/{layer}_01_V/owl_01", "{layer}_01")
}

test "a folder before the shot keeps its whole name, unless it has only the shot's words" (
  shot: Called,
  words: LayerWords,
) {
  layer = layer_of(words)
  is_the_shots = words.all(word => shot.name.contains(word.name))
  expect_layer(
    shot.name,
    "comp/{layer}/{shot.folder}/V/{shot.name}",
    if is_the_shots { "comp" } else { layer },
  )
}

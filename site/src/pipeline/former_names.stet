// How paths were read when work was saved as version 1 or 2 of a Project. That work is filed under
// these names, so they can't change. This file has its own copy of each rule that it needs, even
// where today's is still the same, and former_names.tests pins the names that they give.
import ./editions { last_number }
import ./words { around, unnumbered, words_in }

const version_prefixes: List<Text> = ["v", "ver", "version"]
const revision_prefixes: List<Text> = ["rev", "take"]
const edition_prefixes = version_prefixes + revision_prefixes

const fillers_and_formats: List<Text> = [
  "render", "renders", "frame", "frames", "image", "images", "img", "out", "output", "publish",
  "layers", "shots", "exr", "dpx", "cin", "tif", "tiff", "hdr", "tga", "png", "bmp", "webp", "jpg",
  "jpeg", "vdb",
]

const unnamed_layer = "main"

// Beside a version, the last rev or take was the `revision`. Otherwise it was the version.
pub data NameInV1 { layer: Text, version: Int, revision: Int = 0 }

pub fn name_in_v1(folder: Str, stem: Str, shot: Str) -> NameInV1 {
  layer = layer_in_v1(words_in(shot), words_in(folder), words_in(stem))
  own = own_words(folder, stem, words_in("{shot} {layer}"))
  if last_number(version_prefixes, own) is some(version)
      and last_number(revision_prefixes, own) is some(revision) {
    return NameInV1 { layer, version, revision }
  }

  NameInV1 { layer, version: last_number(edition_prefixes, words_in("{folder} {stem}")) else 0 }
}

// A folder before the shot gave only its last word.
fn layer_in_v1(shot: [Text], folder_words: [Text], stem_words: [Text]) -> Text {
  (above, below) = around(shot, folder_words) else (folder_words, [])
  (prefix, suffix) = around(shot, stem_words) else ([], stem_words)
  if joined(below + suffix, shot) is some(name) { return name }
  last_word = above.filter(word => is_telling(word)).last_items(1).list()
  joined(last_word + prefix, shot) else unnamed_layer
}

// In version 2, it gave its whole name.
pub fn layer_in_v2(folder: Str, stem: Str, shot_name: Str) -> Text {
  (shot, folder_words, stem_words) = (words_in(shot_name), words_in(folder), words_in(stem))
  (_, below) = around(shot, folder_words) else (folder_words, [])
  (prefix, suffix) = around(shot, stem_words) else ([], stem_words)
  if joined(below + suffix, shot) is some(name) { return name }
  names = folder.split('/').list().filter_map(part => joined(unnumbered(words_in(part)), shot))
  joined(words_in(names.last() else "") + prefix, shot) else unnamed_layer
}

// Leaves out each folder that's named for something other than the shot or the layer.
fn own_words(folder: Str, stem: Str, names: [Text]) -> List<Text> {
  folders = folder.split('/').list().map(part => words_in(part))
  own = folders.filter(words => words.any(word => names.has(word)) or not words.any(is_telling))
  own.flatten() + words_in(stem)
}

// A layer lost every word that was in its shot's name.
fn joined(words: [Text], shot: [Text]) -> Text? {
  var kept = List<Text>()
  for word in words {
    if not shot.has(word) and is_telling(word) and not kept.has(word) { kept.push(word) }
  }

  if kept.is_empty() { none } else { kept.join("_") }
}

fn is_telling(word: Text) -> Bool {
  is_edition = edition_prefixes.any(it => word.strip_prefix(it) is some(rest) and is_number(rest))
  is_resolution = word.cut('x') is (width, some(height)) and is_number(width) and is_number(height)
  not (is_edition or is_resolution or fillers_and_formats.has(word))
}

fn is_number(text: Str) -> Bool { text.parse_digits(10) is not none }

// Works out a sequence's shot, layer and version from the words in its path.
import ./editions {
  Edition, last_number, read_edition, revision_prefixes, version_number, version_prefixes,
}
import ./listing { image_formats }

part former_names

// These say nothing about which layer a file is.
const filler_words: List<Text> = [
  "render", "renders", "frame", "frames", "image", "images", "img", "out", "output", "publish",
  "layers", "shots",
]

const unnamed_layer = "main"

pub data Identity { shot: Text, is_listed: Bool, layer: Text, edition: Edition }

// The shot list's names, under their words, so that "SQ01_010" is found in "sq01/010".
pub type ShotNames { by_words: Map<List<Text>, Text> }

pub fn ShotNames.new(names: [Text]) -> ShotNames {
  ShotNames { by_words: Map.of(names, name => (words_in(name), name)) }
}

// `stem` is a file's name, without its frame number or its extension.
pub fn ShotNames.identify(self, folder: Str, stem: Str) -> Identity {
  (folder_words, stem_words) = (words_in(folder), words_in(stem))
  listed = @listed_shot(folder_words, stem_words)
  shot = listed else guess_shot(folder_words, stem_words)
  layer = layer_name(words_in(shot), folder, stem_words)
  edition = edition_in(folder, stem, shot, layer) else Edition {}
  Identity { shot, is_listed: listed is not none, layer, edition }
}

pub fn ShotNames.listed_shot(self, folder_words: [Text], stem_words: [Text]) -> Text? {
  @found_in(stem_words).first() else @found_in(folder_words).last()
}

// The name outranks the folder, so old frames that were copied into a new folder stay old.
pub fn edition_in(folder: Str, stem: Str, shot: Str, layer: Str) -> Edition? {
  if version_lender(folder, stem, shot, layer) is not none {
    return read_edition(words_in("{folder} {stem}"))
  }

  read_edition(own_words(folder, stem, shot, layer))
}

// A folder that's named for something else, such as "fox_v7", has no say in a layer's own takes.
fn own_words(folder: Str, stem: Str, shot: Str, layer: Str) -> List<Text> {
  names = words_in("{shot} {layer}")
  folders = folder.split('/').list().map(part => words_in(part))
  folders.filter(words => is_named_for(words, names)).flatten() + words_in(stem)
}

fn is_named_for(folder: [Text], names: [Text]) -> Bool {
  folder.any(word => names.has(word)) or not folder.any(is_telling)
}

// If a render only has its version from a folder such as "fox_v7", this is that folder's path.
pub fn version_lender(folder: Str, stem: Str, shot: Str, layer: Str) -> Text? {
  if names_a_version(stem) { return none }
  parts = folder.split('/').list()
  at = try parts.find_last_where(part => names_a_version(part))
  names = words_in("{shot} {layer}")
  if is_named_for(words_in(parts[at]), names) { none } else { parts[..at + 1].join("/") }
}

fn names_a_version(text: Str) -> Bool {
  words_in(text).any(word => version_number(word) is not none)
}

// What a folder with no frames was meant for, if its path names a listed shot, a version, and one
// of `layers`.
pub fn ShotNames.identify_empty(self, folder: Str, layers: LayerNames) -> Identity? {
  shot = try @found_in(words_in(folder)).last()
  layer = try layers.found_in(folder, words_in(shot))
  Identity { shot, is_listed: true, layer, edition: try edition_in(folder, "", shot, layer) }
}

// The shots that the words name, in order.
fn ShotNames.found_in(self, words: [Text]) -> List<Text> {
  var found = List<Text>(), start = 0
  while start < words.size {
    shot = @leading_shot(words[start..])
    if shot is some(name) { found.push(name) }
    start += shot.map(name => words_in(name).size) else 1
  }

  found
}

// Where "sh010" and "sh010_b" both fit, it's the longer.
fn ShotNames.leading_shot(self, words: [Text]) -> Text? {
  for length in reverse 1..=words.size {
    if @by_words.get(words[..length].list()) is some(name) { return name }
  }

  none
}

// A shot's name is usually the words that have digits in them, such as "sq01_sh010".
fn guess_shot(folder_words: [Text], stem_words: [Text]) -> Text {
  if numbered_runs(stem_words).first() is some(name) { return name }
  numbered_runs(folder_words).last() else stem_words.first() else folder_words.last() else "shot"
}

fn numbered_runs(words: [Text]) -> List<Text> {
  runs = words.split_where(word => not is_telling(word) or not word.bytes.any(c => c.is_digit()))
  runs.filter(run => not run.is_empty()).map(run => run.join("_"))
}

// A layer is named by what follows the shot, in the folders and in the file's name. If nothing
// does, it's named by the nearest folder and by what the file's name has before the shot.
fn layer_name(shot: [Text], folder: Str, stem_words: [Text]) -> Text {
  folder_words = words_in(folder)
  (_, below) = around(shot, folder_words) else (folder_words, [])
  (prefix, suffix) = around(shot, stem_words) else ([], stem_words)
  if joined(below + suffix, shot) is some(name) { return name }
  joined(words_in(nearest_name(folder, shot) else "") + prefix, shot) else unnamed_layer
}

// The name of the last folder that has one, once its bare numbers are left out too.
fn nearest_name(path: Str, shot: [Text]) -> Text? {
  path.split('/').list().filter_map(part => joined(unnumbered(words_in(part)), shot)).last()
}

fn unnumbered(words: [Text]) -> List<Text> {
  words.filter(word => not word.bytes.all(c => c.is_digit()))
}

// A show's layers, under the names that a folder may have for them.
pub type LayerNames { by_name: Map<Text, Text> }

pub fn LayerNames.new(layers: [Text]) -> LayerNames {
  LayerNames { by_name: Map.of(layers, layer => (layer, layer)) }
}

// A longer name, such as "key_light", stands for a layer once that layer's files are found under
// it.
pub fn LayerNames.learn(edit self, folder: Str, identity: Identity) {
  for name in folder_names(folder, words_in(identity.shot)) {
    if not @by_name.has(name) and around(words_in(identity.layer), words_in(name)) is not none {
      @by_name[name] = identity.layer
    }
  }
}

// As with a file, what follows the shot is the layer's whole name, so "comp/scripts" isn't comp. If
// nothing does, it's the nearest folder that's named for a layer.
fn LayerNames.found_in(self, folder: Str, shot: [Text]) -> Text? {
  words = words_in(folder)
  (_, below) = try around(shot, words)
  if joined(below, shot) is some(name) { return @by_name.get(name) }
  if nearest_name(folder, shot) is none { return @by_name.get(unnamed_layer) }
  folder_names(folder, shot)
    .filter_map(name => @by_name.get(name) else @by_name.get(unnumbered(words_in(name)).join("_")))
    .last()
}

fn folder_names(path: Str, shot: [Text]) -> List<Text> {
  path.split('/').list().filter_map(part => joined(words_in(part), shot))
}

// Returns the words on each side of the last place where `part` is.
fn around(part: [Text], words: [Text]) -> ([Text], [Text])? {
  for start in reverse 0..words.size {
    if words[start..].starts_with(part) { return (words[..start], words[start + part.size..]) }
  }

  none
}

fn joined(words: [Text], shot: [Text]) -> Text? {
  var kept = List<Text>()
  for word in words {
    if is_telling(word) and not shot.has(word) and not kept.has(word) { kept.push(word) }
  }

  if kept.is_empty() { none } else { kept.join("_") }
}

fn is_telling(word: Text) -> Bool {
  version_number(word) is none
    and not filler_words.has(word)
    and not image_formats.has(word)
    and not is_resolution(word)
}

fn is_resolution(word: Str) -> Bool {
  (width, some(height)) = word.cut('x') else return false
  width.parse_digits(10) is not none and height.parse_digits(10) is not none
}

// Splits at ASCII punctuation and spaces, so a name in any alphabet stays whole.
pub fn words_in(text: Str) -> List<Text> {
  var spaced = ""
  for char in text.lower_ascii().chars {
    spaced.push_char(if char is 'a'..='z' | '0'..='9' or Int(char) > 127 { char } else { ' ' })
  }

  spaced.words().list().map(word => Text(word))
}

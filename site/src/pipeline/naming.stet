// Works out a sequence's shot, layer and version from the words in its path.
import ./editions { Edition, read_edition, version_number }
import ./listing { image_formats }
import ./words { around, is_bare_number, unnumbered, words_in }

// These say nothing about which layer a file is.
const filler_words: List<Text> = [
  "render", "renders", "frame", "frames", "image", "images", "img", "out", "output", "publish",
  "layers", "shots",
]

const unnamed_layer = "main"

pub data Identity { shot: Text, is_listed: Bool, layer: Text, edition: Edition }

// The shot list's names, under their words, so that "SQ01_010" is found in "sq01/010".
pub type ShotNames { by_words: Map<List<Text>, Text> }

pub fn ShotNames.new(names: [Text]) -> ShotNames {
  ShotNames { by_words: Map.of(names, name => (words_in(name), name)) }
}

// `stem` is a file's name, without its frame number or its extension.
pub fn ShotNames.identify(self, folder: Str, stem: Str) -> Identity {
  (folder_words, stem_words) = (words_in(folder), words_in(stem))
  listed = @listed_shot(folder_words, stem_words)
  shot = listed else guess_shot(folder_words, stem_words)
  layer = layer_name(words_in(shot), folder, stem_words)
  edition = edition_in(folder, stem, shot, layer) else Edition {}
  Identity { shot, is_listed: listed is not none, layer, edition }
}

pub fn ShotNames.listed_shot(self, folder_words: [Text], stem_words: [Text]) -> Text? {
  @found_in(stem_words).first() else @found_in(folder_words).last()
}

// The name outranks the folder, so old frames that were copied into a new folder stay old.
pub fn edition_in(folder: Str, stem: Str, shot: Str, layer: Str) -> Edition? {
  if version_lender(folder, stem, shot, layer) is not none {
    return read_edition(words_in("{folder} {stem}"))
  }

  read_edition(own_words(folder, stem, shot, layer))
}

// A folder that's named for something else, such as "fox_v7", has no say in a layer's own takes.
fn own_words(folder: Str, stem: Str, shot: Str, layer: Str) -> List<Text> {
  names = words_in("{shot} {layer}")
  folders = folder.split('/').list().map(part => words_in(part))
  folders.filter(words => is_named_for(words, names)).flatten() + words_in(stem)
}

fn is_named_for(folder: [Text], names: [Text]) -> Bool {
  folder.any(word => names.has(word)) or not folder.any(is_telling)
}

// If a render only has its version from a folder such as "fox_v7", this is that folder's path.
pub fn version_lender(folder: Str, stem: Str, shot: Str, layer: Str) -> Text? {
  if names_a_version(stem) { return none }
  parts = folder.split('/').list()
  at = try parts.find_last_where(part => names_a_version(part))
  names = words_in("{shot} {layer}")
  if is_named_for(words_in(parts[at]), names) { none } else { parts[..at + 1].join("/") }
}

fn names_a_version(text: Str) -> Bool {
  words_in(text).any(word => version_number(word) is not none)
}

// What a folder with no frames was meant for, if its path names a listed shot, a version, and one
// of `layers`.
pub fn ShotNames.identify_empty(self, folder: Str, layers: LayerNames) -> Identity? {
  shot = try @found_in(words_in(folder)).last()
  layer = try layers.found_in(folder, words_in(shot))
  Identity { shot, is_listed: true, layer, edition: try edition_in(folder, "", shot, layer) }
}

// The shots that the words name, in order.
fn ShotNames.found_in(self, words: [Text]) -> List<Text> {
  var found = List<Text>(), start = 0
  while start < words.size {
    shot = @leading_shot(words[start..])
    if shot is some(name) { found.push(name) }
    start += shot.map(name => words_in(name).size) else 1
  }

  found
}

// Where "sh010" and "sh010_b" both fit, it's the longer.
fn ShotNames.leading_shot(self, words: [Text]) -> Text? {
  for length in reverse 1..=words.size {
    if @by_words.get(words[..length].list()) is some(name) { return name }
  }

  none
}

// A shot's name is usually the words that have digits in them, such as "sq01_sh010".
fn guess_shot(folder_words: [Text], stem_words: [Text]) -> Text {
  if numbered_runs(stem_words).first() is some(name) { return name }
  numbered_runs(folder_words).last() else stem_words.first() else folder_words.last() else "shot"
}

fn numbered_runs(words: [Text]) -> List<Text> {
  runs = words.split_where(word => not is_telling(word) or not word.bytes.any(c => c.is_digit()))
  runs.filter(run => not run.is_empty()).map(run => run.join("_"))
}

// A layer is named by what follows the shot, in the folders and in the file's name. If nothing
// does, it's named by the nearest folder and by what the file's name has before the shot.
fn layer_name(shot: [Text], folder: Str, stem_words: [Text]) -> Text {
  (above, below) = folders_around(shot, folder)
  (prefix, suffix) = match around(shot, stem_words) {
    some((before, after)) => (without_shot(before, shot), without_shot(after, shot))
    none => (List<Text>(), without_number(stem_words, shot))
  }

  if joined(with_second_mention(shot, stem_words) + below + suffix) is some(name) { return name }
  before = if has_own_word(prefix, shot) { prefix } else { [] }
  joined(nearest_name(above, shot) + before) else unnamed_layer
}

// Returns the words of each folder before the shot, and all those after it, less any other mention
// of the shot. If the path doesn't name it, they're all before.
fn folders_around(shot: [Text], path: Str) -> (List<List<Text>>, List<Text>) {
  words = words_in(path)
  start = around(shot, words).map(it => it.0.size) else words.size
  var above = List<List<Text>>(), below = List<Text>(), at = 0
  for part in path.split('/') {
    end = at + words_in(part).size
    if at < start { above.push(without_shot(words[at..min(end, start)], shot)) }
    if start + shot.size < end {
      below.append(without_shot(words[max(at, start + shot.size)..end], shot))
    }

    at = end
  }

  (above, below)
}

// A bare number after a word of its own, as in "light_010", is the layer's and not the shot's.
fn without_shot(name: [Text], shot: [Text]) -> List<Text> {
  if around(shot, name) is some((before, after)) {
    return without_shot(before, shot) + without_shot(after, shot)
  }

  is_the_layers = number_at(name, shot) is some(at)
    and is_bare_number(name[at])
    and has_own_word(name[..at], shot)
  if is_the_layers { name.list() } else { without_number(name, shot) }
}

// A name may have just part of the shot's, as "sh010_comp" has of ep01_sh010. That part ends with
// the shot's number.
fn without_number(name: [Text], shot: [Text]) -> List<Text> {
  at = number_at(name, shot) else return name.list()
  name[..at].filter(word => not shot.has(word)) + name[at + 1..]
}

fn number_at(name: [Text], shot: [Text]) -> Size? { name.find(try number_of(shot)) }

// That's the last of its words that has a digit.
fn number_of(shot: [Text]) -> Text? { shot.last_where(word => word.bytes.any(c => c.is_digit())) }

// If a shot has no number, its name may be an ordinary word, as the second one in "fox_fox_shadow"
// is. This returns what follows the first, if there are two.
fn with_second_mention(shot: [Text], words: [Text]) -> List<Text> {
  if number_of(shot) is not none { return [] }
  (before, _) = around(shot, words) else return []
  (first, _) = around(shot, before) else return []
  words[first.size + shot.size..].list()
}

// A folder that has only the shot's words, as in "comp/fox/fox_010", is its sequence's or its
// show's.
fn has_own_word(name: [Text], shot: [Text]) -> Bool {
  name.any(word => is_telling(word) and not shot.has(word))
}

// The last folder that has a name, once its bare numbers are left out too.
fn nearest_name(folders: [List<Text>], shot: [Text]) -> List<Text> {
  folders.map(words => unnumbered(words)).last_where(words => has_own_word(words, shot)) else []
}

// A show's layers, under the names that a folder may have for them.
pub type LayerNames { by_name: Map<Text, Text> }

pub fn LayerNames.new(layers: [Text]) -> LayerNames {
  LayerNames { by_name: Map.of(layers, layer => (layer, layer)) }
}

// A longer name, such as "key_light", stands for a layer once that layer's files are found under
// it.
pub fn LayerNames.learn(edit self, folder: Str, identity: Identity) {
  shot = words_in(identity.shot)
  for name in folder_names(folders_around(shot, folder).0, shot) {
    if not @by_name.has(name) and around(words_in(identity.layer), words_in(name)) is not none {
      @by_name[name] = identity.layer
    }
  }
}

// As with a file, what follows the shot is the layer's whole name, so "comp/scripts" isn't comp. If
// nothing does, it's the nearest folder that's named for a layer.
fn LayerNames.found_in(self, folder: Str, shot: [Text]) -> Text? {
  if joined(with_second_mention(shot, words_in(folder))) is some(name) and @by_name.has(name) {
    return @by_name[name]
  }

  (above, below) = folders_around(shot, folder)
  if joined(below) is some(name) { return @by_name.get(name) }
  if nearest_name(above, shot).is_empty() { return @by_name.get(unnamed_layer) }
  folder_names(above, shot)
    .filter_map(name => @by_name.get(name) else @by_name.get(unnumbered(words_in(name)).join("_")))
    .last()
}

fn folder_names(folders: [List<Text>], shot: [Text]) -> List<Text> {
  folders.filter(words => has_own_word(words, shot)).filter_map(words => joined(words))
}

fn joined(words: [Text]) -> Text? {
  var kept = List<Text>()
  for word in words {
    if is_telling(word) and not kept.has(word) { kept.push(word) }
  }

  if kept.is_empty() { none } else { kept.join("_") }
}

fn is_telling(word: Text) -> Bool {
  version_number(word) is none
    and not filler_words.has(word)
    and not image_formats.has(word)
    and not is_resolution(word)
}

fn is_resolution(word: Str) -> Bool {
  (width, some(height)) = word.cut('x') else return false
  width.parse_digits(10) is not none and height.parse_digits(10) is not none
}

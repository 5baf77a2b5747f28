// Works out a sequence's shot, layer and version from the words in its path.
import ./editions { Edition, read_edition, edition_number }
import ./layer_names { LayerNames, layer_name }
import ./path_words { ShotWords, is_telling }
import ./words { words_in }

pub data Identity { shot: Text, is_listed: Bool, layer: Text, edition: Edition }

// The shot list's names, under their words, so that "SQ01_010" is found in "sq01/010".
pub type ShotNames { by_words: Map<List<Text>, Text> }

pub fn ShotNames.new(names: [Text]) -> ShotNames {
  ShotNames { by_words: Map.of(names, name => (words_in(name), name)) }
}

// `stem` is a file's name, without its frame number or its extension.
pub fn ShotNames.identify(self, folder: Str, stem: Str) -> Identity {
  (folder_words, stem_words) = (words_in(folder), words_in(stem))
  listed = @listed_shot(folder_words, stem_words)
  shot = listed else guess_shot(folder_words, stem_words)
  layer = layer_name(ShotWords(shot), folder, stem_words)
  edition = edition_in(folder, stem, shot, layer) else Edition {}
  Identity { shot, is_listed: listed is not none, layer, edition }
}

pub fn ShotNames.listed_shot(self, folder_words: [Text], stem_words: [Text]) -> Text? {
  @found_in(stem_words).first() else @found_in(folder_words).last()
}

// The name outranks the folder, so old frames that were copied into a new folder stay old.
pub fn edition_in(folder: Str, stem: Str, shot: Str, layer: Str) -> Edition? {
  if version_lender(folder, stem, shot, layer) is not none {
    return read_edition(words_in("{folder} {stem}"))
  }

  read_edition(own_words(folder, stem, shot, layer))
}

// A folder that's named for something else, such as "fox_v7", has no say in a layer's own takes.
fn own_words(folder: Str, stem: Str, shot: Str, layer: Str) -> List<Text> {
  names = words_in("{shot} {layer}")
  folders = folder.split('/').list().map(part => words_in(part))
  folders.filter(words => is_named_for(words, names)).flatten() + words_in(stem)
}

fn is_named_for(folder: [Text], names: [Text]) -> Bool {
  folder.any(word => names.has(word)) or not folder.any(is_telling)
}

// If a render only has its version from a folder such as "fox_v7", this is that folder's path.
pub fn version_lender(folder: Str, stem: Str, shot: Str, layer: Str) -> Text? {
  if names_an_edition(stem) { return none }
  parts = folder.split('/').list()
  at = try parts.find_last_where(part => names_an_edition(part))
  names = words_in("{shot} {layer}")
  if is_named_for(words_in(parts[at]), names) { none } else { parts[..at + 1].join("/") }
}

fn names_an_edition(text: Str) -> Bool {
  words_in(text).any(word => edition_number(word) is not none)
}

// What a folder with no frames was meant for, if its path names a listed shot, a version, and one
// of `layers`.
pub fn ShotNames.identify_empty(self, folder: Str, layers: LayerNames) -> Identity? {
  shot = try @found_in(words_in(folder)).last()
  layer = try layers.found_in(ShotWords(shot), folder)
  Identity { shot, is_listed: true, layer, edition: try edition_in(folder, "", shot, layer) }
}

// The shots that the words name, in order.
fn ShotNames.found_in(self, words: [Text]) -> List<Text> {
  var found = List<Text>(), start = 0
  while start < words.size {
    shot = @leading_shot(words[start..])
    if shot is some(name) { found.push(name) }
    start += shot.map(name => words_in(name).size) else 1
  }

  found
}

// Where "sh010" and "sh010_b" both fit, it's the longer.
fn ShotNames.leading_shot(self, words: [Text]) -> Text? {
  for length in reverse 1..=words.size {
    if @by_words.get(words[..length].list()) is some(name) { return name }
  }

  none
}

// A shot's name is usually the words that have digits in them, such as "sq01_sh010".
fn guess_shot(folder_words: [Text], stem_words: [Text]) -> Text {
  if numbered_runs(stem_words).first() is some(name) { return name }
  numbered_runs(folder_words).last() else stem_words.first() else folder_words.last() else "shot"
}

fn numbered_runs(words: [Text]) -> List<Text> {
  runs = words.split_where(word => not is_telling(word) or not word.bytes.any(c => c.is_digit()))
  runs.filter(run => not run.is_empty()).map(run => run.join("_"))
}

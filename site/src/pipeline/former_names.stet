// How paths were read when work was saved as version 1 or 2 of a Project. That work is filed under
// these names, so they can't change.
part of naming

// This is version 1's. Beside a version, the last rev or take was the `revision`. Otherwise it was
// the version.
pub data FormerName { layer: Text, version: Int, revision: Int = 0 }

pub fn former_name(folder: Str, stem: Str, shot: Str) -> FormerName {
  layer = former_layer(words_in(shot), words_in(folder), words_in(stem))
  own = own_words(folder, stem, shot, layer)
  if last_number(version_prefixes, own) is some(version)
      and last_number(revision_prefixes, own) is some(revision) {
    return FormerName { layer, version, revision }
  }

  numbers = words_in("{folder} {stem}").filter_map(word => version_number(word))
  FormerName { layer, version: numbers.last() else 0 }
}

// A folder before the shot gave only its last word.
fn former_layer(shot: [Text], folder_words: [Text], stem_words: [Text]) -> Text {
  (above, below) = around(shot, folder_words) else (folder_words, [])
  (prefix, suffix) = around(shot, stem_words) else ([], stem_words)
  if former_joined(below + suffix, shot) is some(name) { return name }
  last_word = above.filter(word => is_telling(word)).last_items(1).list()
  former_joined(last_word + prefix, shot) else unnamed_layer
}

// In version 2, it gave its whole name.
pub fn layer_in_v2(folder: Str, stem: Str, shot_name: Str) -> Text {
  (shot, folder_words, stem_words) = (words_in(shot_name), words_in(folder), words_in(stem))
  (_, below) = around(shot, folder_words) else (folder_words, [])
  (prefix, suffix) = around(shot, stem_words) else ([], stem_words)
  if former_joined(below + suffix, shot) is some(name) { return name }
  names =
    folder.split('/').list().filter_map(part => former_joined(unnumbered(words_in(part)), shot))
  former_joined(words_in(names.last() else "") + prefix, shot) else unnamed_layer
}

// A layer lost every word that was in its shot's name.
fn former_joined(words: [Text], shot: [Text]) -> Text? {
  joined(words.filter(word => not shot.has(word)))
}

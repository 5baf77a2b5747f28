// Names the layer that a path is for, whether it has frames or is an empty folder.
import ./path_words { ShotWords, is_telling }
import ./words { around, unnumbered, words_in }

const unnamed_layer = "main"

// The name that a path gives, and where. One that's before the shot comes with all the folders
// that are there.
type Given = after_shot(name: Text) | before_shot(name: Text, folders: List<List<Text>>) | nothing

// A layer is named by what follows the shot, in the folders and in the file's name. If nothing
// does, it's named by the nearest folder and by what the file's name has before the shot. Words
// that are all the shot's don't count there, since the fox of "comp/fox/fox_010" is its show's.
fn given_by(shot: ShotWords, folder: Str, stem_words: [Text]) -> Given {
  sides = shot.sides_of(folder, stem_words)
  if joined(sides.after) is some(name) { return :after_shot(name) }
  folders = sides.folders_before
  nearest = folders.map(it => unnumbered(it)).last_where(it => shot.has_own_word(it)) else []
  prefix = if shot.has_own_word(sides.name_before) { sides.name_before } else { [] }
  :before_shot(joined(nearest + prefix) else return :nothing, folders)
}

pub fn layer_name(shot: ShotWords, folder: Str, stem_words: [Text]) -> Text {
  match given_by(shot, folder, stem_words) {
    :after_shot(name) | :before_shot(name, _) => name
    :nothing => unnamed_layer
  }
}

// A show's layers, under the names that a folder may have for them.
pub type LayerNames { by_name: Map<Text, Text> }

pub fn LayerNames.new(layers: [Text]) -> LayerNames {
  LayerNames { by_name: Map.of(layers, layer => (layer, layer)) }
}

// A longer name, such as "key_light", stands for a layer once that layer's files are found under
// it.
pub fn LayerNames.learn(edit self, shot: ShotWords, folder: Str, layer: Str) {
  for name in folder_names(shot, shot.sides_of(folder, []).folders_before) {
    if not @by_name.has(name) and around(words_in(layer), words_in(name)) is not none {
      @by_name[name] = layer
    }
  }
}

// The layer that a folder with no frames was for. Unlike a file, it can't make a new one, so
// "comp/scripts" is for none, and a folder before the shot is passed over unless it's a layer's.
pub fn LayerNames.found_in(self, shot: ShotWords, folder: Str) -> Text? {
  if joined(shot.reused_in(words_in(folder))) is some(name) and @by_name.has(name) {
    return @by_name[name]
  }

  match given_by(shot, folder, []) {
    :after_shot(name) => @by_name.get(name)
    :before_shot(_, folders) => folder_names(shot, folders).filter_map(it => @layer_for(it)).last()
    :nothing => @by_name.get(unnamed_layer)
  }
}

fn LayerNames.layer_for(self, folder_name: Text) -> Text? {
  @by_name.get(folder_name) else @by_name.get(unnumbered(words_in(folder_name)).join("_"))
}

fn folder_names(shot: ShotWords, folders: [List<Text>]) -> List<Text> {
  folders.filter(words => shot.has_own_word(words)).filter_map(words => joined(words))
}

// Makes a name of the telling words, each once.
fn joined(words: [Text]) -> Text? {
  var kept = List<Text>()
  for word in words {
    if is_telling(word) and not kept.has(word) { kept.push(word) }
  }

  if kept.is_empty() { none } else { kept.join("_") }
}

// Sorts a path's words into those that mention its shot, those that tell nothing, and the rest,
// which may name its layer.
import ./editions { edition_number }
import ./listing { image_formats }
import ./words { around, is_bare_number, words_in }

// These say nothing about which layer a file is.
const filler_words: List<Text> = [
  "render", "renders", "frame", "frames", "image", "images", "img", "out", "output", "publish",
  "layers", "shots",
]

// The word could be part of a shot's name or a layer's.
pub fn is_telling(word: Text) -> Bool {
  edition_number(word) is none
    and not filler_words.has(word)
    and not image_formats.has(word)
    and not is_resolution(word)
}

fn is_resolution(word: Str) -> Bool {
  (width, some(height)) = word.cut('x') else return false
  width.parse_digits(10) is not none and height.parse_digits(10) is not none
}

// A shot's number is the last of its words that has a digit.
pub type ShotWords { words: List<Text>, number: Text? }

pub fn ShotWords.new(name: Str) -> ShotWords {
  words = words_in(name)
  number = words.last_where(word => word.bytes.any(c => c.is_digit())).map(word => Text(word))
  ShotWords { words, number }
}

// How a folder's or a file's name mentions the shot. It may have just the part that ends with the
// shot's number, as "sh010_comp" has of ep01_sh010. Then `rest` is the name without that part.
type Mention = whole(before: [Text], after: [Text]) | partial(at: Size, rest: List<Text>) | absent

fn ShotWords.mention_in(self, name: [Text]) -> Mention {
  from name, self

  if around(@words, name) is some((before, after)) { return :whole(before, after) }
  at = name.find(@number else return :absent) else return :absent
  :partial(at, name[..at].filter(word => not @words.has(word)) + name[at + 1..])
}

fn ShotWords.without_mentions(self, name: [Text]) -> List<Text> {
  match @mention_in(name) {
    :whole(before, after) => @without_mentions(before) + @without_mentions(after)
    // A bare number after a word of its own, as in "light_010", is the layer's and not the shot's.
    :partial(at, _) if is_bare_number(name[at]) and @has_own_word(name[..at]) => name.list()
    :partial(_, rest) => rest
    :absent => name.list()
  }
}

// The name has a telling word that isn't one of the shot's.
pub fn ShotWords.has_own_word(self, name: [Text]) -> Bool {
  name.any(word => is_telling(word) and not @words.has(word))
}

// A path's words on each side of its shot, less any other mention of that.
pub data Sides { folders_before: List<List<Text>>, name_before: List<Text>, after: List<Text> }

// `name` has the words of the file's name. A folder's own path has none.
pub fn ShotWords.sides_of(self, folder: Str, name: [Text]) -> Sides {
  (folders_before, below) = @cut_folders(folder)
  (name_before, name_after) = match @mention_in(name) {
    :whole(before, after) => (@without_mentions(before), @without_mentions(after))
    :partial(_, rest) => (List<Text>(), rest)
    :absent => (List<Text>(), name.list())
  }

  Sides { folders_before, name_before, after: @reused_in(name) + below + name_after }
}

// Returns the words of each folder before the shot, and all those after it. If the path doesn't
// name it, they're all before.
fn ShotWords.cut_folders(self, path: Str) -> (List<List<Text>>, List<Text>) {
  all = words_in(path)
  start = around(@words, all).map(it => it.0.size) else all.size
  shot_end = start + @words.size
  var above = List<List<Text>>(), below = List<Text>(), at = 0
  for part in path.split('/') {
    end = at + words_in(part).size
    if at < start { above.push(@without_mentions(all[at..min(end, start)])) }
    if shot_end < end { below.append(@without_mentions(all[max(at, shot_end)..end])) }
    at = end
  }

  (above, below)
}

// If a shot has no number, a layer may reuse its name as an ordinary word, as "fox_fox_shadow"
// does. Where such a shot is named twice, this returns all that follows the first time.
pub fn ShotWords.reused_in(self, name: [Text]) -> List<Text> {
  if @number is not none { return [] }
  (before, _) = around(@words, name) else return []
  (first, _) = around(@words, before) else return []
  name[first.size + @words.size..].list()
}

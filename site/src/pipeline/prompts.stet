// Tells a shell's prompt from a path. A pasted session has prompts that name folders, and one of
// those mustn't be taken for a heading or for an empty version.

// A prompt ends with one of these, but a folder's name may have one too.
const ends = ascii_set("$#%")

// Or it has one of these, which no folder's name is taken to have.
const arrows: List<Text> = [">", "❯", "➜"]

// A link's "->" counts too.
pub fn has_prompt_arrow(words: [Text]) -> Bool {
  words.any(word => arrows.any(arrow => word.contains(arrow)))
}

// Whether a line that ends with a Windows path is a prompt, as "D:\fox> dir" and "$ tree D:\fox"
// are. `label` is what comes before that path.
pub fn is_windows_prompt(label: Str, path: Str) -> Bool {
  label.bytes.find_in(ends) is not none or label.has('>') or path.has('>')
}

// "100% Wolf/v002" looks just like "farm% ls a/v002". But a prompt's marks aren't in the `known`
// names, which are those of the folders that images are under.
pub fn is_placed_like_a_prompt(path: Str, known: Set<Text>) -> Bool {
  parts = path.replace("\\", "/").split('/').list().map(part => Text(part))
  rest = parts.map(part => if known.has(part) { "_" } else { copy part }).join("/")
  words = rest.words().list()
  ends.has(rest[0])
    or (words[0].has('@') and rest.bytes.find_in(ends) is not none)
    or words.any(
      word => ends.has(word[word.size - 1]) or word.starts_with("~") or word.contains(":~")
    )
}

// An edition says which render of a layer a path is for, as in "v002_rev2_take1".

const version_prefixes: List<Text> = ["v", "ver", "version"]
const revision_prefixes: List<Text> = ["rev", "take"]

pub data Edition {
  // This is 0 if the path has no version.
  version: Int = 0,
  rev: Int? = none,
  take_number: Int? = none,
  // The 2 of the pin "comp:v2" that chooses it. With no version, it's the last rev or take written.
  pin: Int = 0,
}

// This is larger for a newer render.
pub fn Edition.recency(self) -> (Int, Int, Int) { (@version, @rev else -1, @take_number else -1) }

// Leaves off whatever counts within something else, such as the take of "v002_take3".
pub fn Edition.outermost(self) -> Edition {
  if @version != 0 { return Edition { version: @version } }
  if @rev is not none { Edition { rev: @rev } } else { Edition { take_number: @take_number } }
}

// This is empty if the path has no version, rev or take.
pub fn Edition.text(self) -> Text {
  var parts = List<Text>()
  if @version != 0 { parts.push("v{@version.zero_pad(3)}") }
  if @rev is some(number) { parts.push("rev{number}") }
  if @take_number is some(number) { parts.push("take{number}") }
  parts.join("_")
}

pub fn Edition.label(self) -> Text {
  if @text().is_empty() { "no version" } else { @text() }
}

// Of two versions, two revs or two takes, the last counts.
pub fn read_edition(words: [Text]) -> Edition? {
  last = try words.filter_map(word => edition_number(word)).last()
  version = last_number(version_prefixes, words)
  Edition {
    version: version else 0,
    rev: last_number(["rev"], words),
    take_number: last_number(["take"], words),
    pin: version else last,
  }
}

// The number of a version, a rev or a take.
pub fn edition_number(word: Str) -> Int? {
  number_after(version_prefixes, word) else number_after(revision_prefixes, word)
}

// former_names.stet rests on this too.
pub fn last_number(prefixes: [Text], words: [Text]) -> Int? {
  words.filter_map(word => number_after(prefixes, word)).last()
}

fn number_after(prefixes: [Text], word: Str) -> Int? {
  lowered = word.lower_ascii()
  prefixes.filter_map(prefix => (try lowered.strip_prefix(prefix)).parse_digits(10)).first()
}

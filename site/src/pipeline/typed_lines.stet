// Reads a line such as "sh010 1001-1096 on twos changed 2027-01-07 18:30 layers: fx # The leap".
part of shot_rows

import ./amounts { read_stamp }
import ./punctuation { closing_marks, gaps, marks }
import ./step_words { is_spelled_step, step_named }
import ./typed_changes { is_changed_keyword, leading_change, tells_of_a_change }
import ./typed_priority { cut_priority }
import ./typed_words {
  Word, as_typed, cut_outside_quotes, name_and_words, pieces_of, spaced_dash, without_last_marks,
}

// A line's parts. `details` has the name, the range, the step, the change and the description.
data Sections { details: Text, priority: Text, layers: Text, comment: Text }

// A priority may be anywhere, so it's cut out before it could be taken for layers or for the range.
fn sections_of(text: Str) -> Sections {
  (fields, comment) = cut_outside_quotes(text, " #")
  (rest, priority) = cut_priority(fields)
  (details, layers) = cut_outside_quotes(rest, "layers:")
  Sections { details, priority, layers: layers else "", comment: (comment else "").trim() }
}

// `cells` are the same line, split at its commas or tabs.
fn typed_row(line: Size, text: Str, cells: [Text]) -> Row {
  sections = sections_of(text)
  (name, words) = name_and_words(sections.details)
  var row = Row { line, name, priority: sections.priority }
  var at = row.read_frames(words)
  at += row.read_leading_step(words[at..].map(word => word.text), cells)
  description = row.read_details(words[at..])
  notes = row.read_layers(sections.layers)
  row.description = "{([description].list() + notes).join(" ")} {sections.comment}".trim()
  row
}

// Takes the range that follows the name, and returns where it ends.
fn Row.read_frames(edit self, words: [Word]) -> Size {
  length: Size = if words.first() is some(word) and word.text.has('-') { 1 } else { 2 }
  if words.size < length { return words.size }

  // A mark in front may be a minus, so it stays and is reported.
  written = words[..length].map(word => "{word.before}{word.text}").join("")
  @frames = written.trim().replace(spaced_dash, "-").replace(" ", "-")
  length
}

// A step may follow the range. A plain number has to stand apart, or it could be "2 foxes cross".
fn Row.read_leading_step(edit self, words: [Text], cells: [Text]) -> Size {
  length: Size = if (words.first() else "").equals_no_case_ascii("on") { 2 } else { 1 }
  step = words.get(length - 1) else return 0
  stands_apart = cells.any(cell => cell.trim_chars(marks) == words[..length].join(" "))
    or words.size == length
    or is_changed_keyword(words[length])
  if not is_spelled_step(step) and not (stands_apart and step_named(step) is not none) { return 0 }
  @step = step
  length
}

// Takes each step and change, and returns the other words, which are the description.
fn Row.read_details(edit self, words: [Word]) -> Text {
  var others = List<Word>(), at: Size = 0
  while at < words.size {
    length = @read_step(words[at..]) else @read_change(words[at..])
    if length is none { others.push(words[at]) }
    at += length else 1
  }

  description = as_typed(others)
  if @changed.is_empty() and tells_of_a_change(description) { @has_unread_change = true }
  description
}

// Takes an "on twos" from the front, and returns how many words that was.
fn Row.read_step(edit self, words: [Word]) -> Size? {
  [keyword, step, ..] = words else return none

  // "Lights on (2s fade)" has no step.
  is_joined = keyword.after.is_empty() and step.before == " "
  if not (keyword.text.equals_no_case_ascii("on") and is_joined and is_spelled_step(step.text)) {
    return none
  }

  @step = step.text
  2
}

// Takes a "changed 2027-01-07" from the front, and returns how many words that was.
fn Row.read_change(edit self, words: [Word]) -> Size? {
  written = try leading_change(words)
  stamp = written.join(" ")
  if read_stamp(stamp) is none {
    @has_unread_change = true
    return none
  }

  @changed = stamp
  1 + written.size
}

// Takes the layers, and returns the notes that are among them.
fn Row.read_layers(edit self, text: Str) -> List<Text> {
  var listed = Text(text), notes = List<Text>()
  if tells_of_a_change(text) {
    @has_unread_change = true
    listed = cut_outside_quotes(text, "changed").0
  }

  for piece in pieces_of(without_last_marks(listed)) {
    // Quotes that come straight after "layers:" are around the layers themselves.
    if piece.is_quoted and not @layers.is_blank() {
      notes.push(piece.text)
    } else {
      @layers.add(piece.text.split_in(gaps).map(it => it.trim_end_chars(closing_marks)).join(" "))
    }
  }

  notes
}

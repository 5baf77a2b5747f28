// Splits a shot list into its fields, whether it was typed by hand or copied from a spreadsheet.
import csv
import time
import ./amounts { half_day_start, read_stamp }
import ./cells { Record, first_record }
import ./naming { words_in }
import ./punctuation { after_a_field, before_a_field, closing_marks, gaps, marks }
import ./ranges { Step }
import ./typed_words {
  Word, as_typed, cut_outside_quotes, digit_bytes, masked, name_and_words, pieces_of, spaced_dash,
  with_hyphens, without_last_marks,
}

// One shot's fields, as they were written. Those that were left out are empty.
pub data Row {
  line: Size,
  name: Text = "",
  frames: Text = "",
  step: Text = "",
  changed: Text = "",
  layers: Text = "",
  priority: Text = "",
  description: Text = "",
  // A typed line seems to give a change that couldn't be read.
  has_unread_change: Bool = false,
}

type Column =
  | name
  | frames
  | first
  | last
  | step
  | changed
  | layers
  | priority
  | description
  | other

table column_named(heading: Str) -> Column {
  "shot" or "shot name" or "shot code" or "name" or "code" => :name
  "range" or "frame range" or "frames"   => :frames
  "first" or "first frame" or "start" or "start frame" or "in" or "cut in" => :first
  "last" or "last frame" or "end" or "end frame" or "out" or "cut out" => :last
  "step" or "frame step" or "on" or "by" => :step
  "changed" or "last changed"            => :changed
  "layers"                               => :layers
  "priority"                             => :priority
  "description" or "notes"               => :description
  else                                   => :other
}

table step_word(word: Str) -> Step? {
  "ones" or "1s" or "x1" or "1"   => 1
  "twos" or "2s" or "x2" or "2"   => 2
  "threes" or "3s" or "x3" or "3" => 3
  "fours" or "4s" or "x4" or "4"  => 4
  else                            => none
}

pub fn step_named(text: Str) -> Step? {
  lowered = text.trim().lower_ascii()
  step_word(lowered.strip_prefix("on ") else lowered)
}

// How the rows under some headings are laid out.
data Sheet { columns: List<Column>, separator: csv.Separator }

pub fn read_rows(text: Str) -> List<Row> {
  whole = text.lines().map(line => line.trim_prefix("\u{feff}")).join("\n")
  var rows = List<Row>(), sheet: Sheet? = none
  var start: Size = 0, line: Size = 1
  while start < whole.size {
    record = next_record(whole[start..], sheet)
    row = row_of(line, record, sheet)
    start += record.text.size + 1
    line += record.text.count("\n") + 1
    if record.text.trim().starts_with("#") or record.cells.all(cell => cell.is_empty()) { continue }
    if not row.has_range() and read_headings(record.cells) is some(columns) {
      sheet = Sheet { columns, separator: record.separator }
    } else {
      rows.push(row)
    }
  }

  rows
}

fn next_record(text: Str, sheet: Sheet?) -> Record {
  record = first_record(text, sheet?.separator)
  [first_line, .., last_line] = record.text.lines() else return record
  (first, last) =
    (first_record(first_line, record.separator), first_record(last_line, record.separator))
  if sheet is some(headed) and are_two_rows(first.cells, last.cells, headed.columns) {
    first
  } else {
    record
  }
}

// Two stray quotes can look like one cell with the rows between them. Their lines have to be whole
// rows, and the quotes either ditto marks or ahead of the range, since a note could quote a row.
fn are_two_rows(first: [Text], last: [Text], columns: [Column]) -> Bool {
  at = first.find_last_where(cell => cell.starts_with("\"")) else return false
  [first, last].all(
    cells => cells.size == columns.size and table_row(0, columns, cells).has_range()
  )
    and ((first[at] == "\"" and last[at] == "\"")
      or not table_row(0, columns, first[..at]).has_range())
}

fn row_of(line: Size, record: Record, sheet: Sheet?) -> Row {
  if sheet is some(headed) and record.cells.size > 1 {
    table_row(line, headed.columns, record.cells)
  } else {
    typed_row(line, record.text.replace("\n", " "), record.cells)
  }
}

fn Row.has_range(self) -> Bool {
  (first, some(last)) = @frames.cut('x').0.cut('-') else return false
  first.trim().parse_digits(10) is not none and last.trim().parse_digits(10) is not none
}

fn read_headings(cells: [Text]) -> List<Column>? {
  columns = cells.map(cell => column_named(cell.lower_ascii().replace("_", " ")))
  if columns.has(:name) and (columns.has(:frames) or columns.has(:first)) { columns } else { none }
}

fn table_row(line: Size, columns: [Column], cells: [Text]) -> Row {
  // A sheet that has a first and a last frame may use "Frames" for how many there are.
  frames = if columns.has(:first) {
    "{cell_under(:first, columns, cells)}-{cell_under(:last, columns, cells)}"
  } else {
    with_hyphens(cell_under(:frames, columns, cells))
  }

  Row {
    line,
    name: cell_under(:name, columns, cells),
    frames,
    step: cell_under(:step, columns, cells),
    changed: cell_under(:changed, columns, cells),
    layers: cell_under(:layers, columns, cells),
    priority: cell_under(:priority, columns, cells),
    description: cell_under(:description, columns, cells),
  }
}

fn cell_under(column: Column, columns: [Column], cells: [Text]) -> Text {
  cells.get(columns.find(column) else return "") else ""
}

// Reads a line such as "sh010 1001-1096 on twos changed 2027-01-07 18:30 layers: fx # The leap".
fn typed_row(line: Size, text: Str, cells: [Text]) -> Row {
  (fields, comment) = cut_outside_quotes(text, " #")
  (rest, priority) = cut_priority(fields)
  (details, layers) = cut_outside_quotes(rest, "layers:")
  (name, words) = name_and_words(details)
  var row = Row { line, name, priority }

  var at = row.read_frames(words), others = List<Word>()
  at += row.read_leading_step(words[at..].map(word => word.text), cells)
  while at < words.size {
    length = row.read_detail(words[at..])
    if length == 0 { others.push(words[at]) }
    at += max(length, 1)
  }

  description = as_typed(others)
  if row.changed.is_empty() and tells_of_a_change(description) { row.has_unread_change = true }
  notes = row.read_layers(layers else "")
  row.description = "{([description].list() + notes).join(" ")} {(comment else "").trim()}".trim()
  row
}

// Returns the notes that are among them.
fn Row.read_layers(edit self, text: Str) -> List<Text> {
  var listed = Text(text), notes = List<Text>()
  if tells_of_a_change(text) {
    @has_unread_change = true
    listed = cut_outside_quotes(text, "changed").0
  }

  for piece in pieces_of(without_last_marks(listed)) {
    // Quotes that come straight after "layers:" are around the layers themselves.
    if piece.is_quoted and not @layers.is_blank() {
      notes.push(piece.text)
    } else {
      @layers.add(piece.text.split_in(gaps).map(it => it.trim_end_chars(closing_marks)).join(" "))
    }
  }

  notes
}

const priority_keyword = "priority"
const keyword_gap = ascii_set(" \t:")
const name_bytes = ascii_set_where(c => c is 'a'..='z' | '0'..='9' | '_')

// Returns the line without its "priority 1", and the number as it was written. This is done before
// the line is split into fields, which would take it for layers or for the range.
fn cut_priority(text: Str) -> (Text, Text) {
  lowered = masked(text).into_bytes()
  var rest = "", priority: Text? = none, kept: Size = 0
  for at in lowered.skip(0, gaps) + 1..lowered.size {
    if name_bytes.has(lowered[at - 1]) or not lowered[at..].starts_with(priority_keyword) {
      continue
    }

    start = lowered.skip(at + priority_keyword.size, keyword_gap)
    end = start + leading_number(lowered[start..]).size
    if start == at + priority_keyword.size or not looks_like_a_number(lowered[start..end]) {
      continue
    }

    is_bracketed = lowered[start] is '(' | '[' and lowered.get(end) is some(')' | ']')
    if priority is none { priority = text[start + Int(is_bracketed)..end] }
    rest.add("{text[kept..kept + lowered[kept..at].trim_end_chars(before_a_field).size]} ")
    kept = lowered.skip(end, after_a_field)
  }

  (rest + text[kept..], priority else "")
}

// The first word, without the marks that end it or another word that they join to it.
fn leading_number(text: [u8]) -> [u8] {
  word = text[..text.find_in(gaps) else text.size]
  letter = word.find_where(byte => byte is 'a'..='z' | '_') else word.size
  number = word[..letter].trim_end_chars(marks)
  if number.size < letter { number } else { word }
}

// This takes in "-1" and "1.5", so that they're reported and not passed over.
fn looks_like_a_number(word: [u8]) -> Bool {
  word.any(byte => byte.is_digit()) and not word.any(byte => byte is 'a'..='z')
}

// Takes the range that follows the name, and returns where it ends.
fn Row.read_frames(edit self, words: [Word]) -> Size {
  length: Size = if words.first() is some(word) and word.text.has('-') { 1 } else { 2 }
  if words.size < length { return words.size }

  // A mark in front may be a minus, so it stays and is reported.
  written = words[..length].map(word => "{word.before}{word.text}").join("")
  @frames = written.trim().replace(spaced_dash, "-").replace(" ", "-")
  length
}

// A step may follow the range. A plain number has to stand apart, or it could be "2 foxes cross".
fn Row.read_leading_step(edit self, words: [Text], cells: [Text]) -> Size {
  length: Size = if (words.first() else "").equals_no_case_ascii("on") { 2 } else { 1 }
  step = words.get(length - 1) else return 0
  stands_apart = cells.any(cell => cell.trim_chars(marks) == words[..length].join(" "))
    or words.size == length
    or is_changed_keyword(words[length])
  if not is_spelled_step(step) and not (stands_apart and step_named(step) is not none) { return 0 }
  @step = step
  length
}

pub fn is_spelled_step(word: Str) -> Bool { step_named(word) is not none and word.to_int() is none }

pub fn is_changed_keyword(word: Str) -> Bool { word.equals_no_case_ascii("changed") }

// Takes an "on twos" or a "changed 2027-01-07" from the front, and returns how many words that was.
fn Row.read_detail(edit self, words: [Word]) -> Size {
  [keyword, value, ..] = words else return 0

  // "Lights on (2s fade)" has no step, and "It has changed. 2 owls watch" no change.
  is_joined = keyword.after.is_empty() and value.before == " "
  if keyword.text.equals_no_case_ascii("on") and is_joined and is_spelled_step(value.text) {
    @step = value.text
    return 2
  }

  if not is_changed_keyword(keyword.text) or keyword.after.has('.') { return 0 }
  rest = words[1..].first_items(4).map(word => word.text)
  if not looks_like_a_date(rest) { return 0 }
  length = 1 + clock_length(rest[1..])
  stamp = rest[..length].join(" ")
  if read_stamp(stamp) is none {
    @has_unread_change = true
    return 0
  }

  @changed = stamp
  1 + length
}

// This and the next few take in more than can be read, so that it's reported and not passed over.
fn looks_like_a_date(words: [Text]) -> Bool {
  starts_with_digit(words) or (is_month(words[0]) and starts_with_digit(words[1..]))
}

// Outside its quotes, the text has "changed" and a date.
fn tells_of_a_change(text: Str) -> Bool {
  mask = masked(text)
  words = words_in(mask).filter(word => word != "of")
  if not words.has("changed") { return false }
  for at in 1..words.size {
    if is_day_and_month(words[at - 1], words[at]) or is_day_and_month(words[at], words[at - 1]) {
      return true
    }
  }

  mask.split_in(gaps).any(word => has_a_date_in_digits(word))
}

// It's like "2027-01-07", "7.1.2027", "1/7" or "20270107", and not like a range or a decimal.
fn has_a_date_in_digits(word: Str) -> Bool {
  var joints = 0
  for at in 0..word.size {
    if word.bytes[at..] is ['0'..='9', '/', '0'..='9', ..] { return true }
    if word.bytes[at..] is ['0'..='9', '-' | '.', '0'..='9', ..] { joints += 1 }
  }

  joints >= 2 or words_in(word).any(it => it.size == 8 and it.parse_digits(10) is not none)
}

fn is_day_and_month(day: Str, month: Str) -> Bool {
  1 <= day.skip(0, digit_bytes) <= 2 and is_month(month)
}

fn is_month(word: Str) -> Bool {
  word.size >= 3
    and time.month_names.any(name => name.lower_ascii().starts_with(word.lower_ascii()))
}

// How many of the first words are meant as a time, as in "18:30", "at 6" or "6 PM".
fn clock_length(words: [Text]) -> Size {
  start: Size = if (words.first() else "").equals_no_case_ascii("at") { 1 } else { 0 }
  if not starts_with_digit(words[start..]) { return 0 }
  if half_day_start(words.get(start + 1) else "") is not none { return start + 2 }
  rest = words[start][words[start].skip(0, digit_bytes)..]
  is_clock = rest.bytes is [':' | '.' | 'h', ..] or half_day_start(rest) is not none
  if start == 1 or is_clock { start + 1 } else { 0 }
}

fn starts_with_digit(words: [Text]) -> Bool { words.first() is some(word) and word[0].is_digit() }

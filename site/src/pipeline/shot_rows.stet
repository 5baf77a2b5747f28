// Splits a shot list into its fields, whether it was typed by hand or copied from a spreadsheet.
import csv
import time
import ./amounts { half_day_start }
import ./cells { Record, first_record, next_quote }
import ./ranges { Step }

// One shot's fields, as they were written. Those that were left out are empty.
pub data Row {
  line: Size,
  name: Text = "",
  frames: Text = "",
  step: Text = "",
  changed: Text = "",
  layers: Text = "",
  priority: Text = "",
  description: Text = "",
}

type Column =
  | name
  | frames
  | first
  | last
  | step
  | changed
  | layers
  | priority
  | description
  | other

table column_named(heading: Str) -> Column {
  "shot" or "shot name" or "shot code" or "name" or "code" => :name
  "range" or "frame range" or "frames"   => :frames
  "first" or "first frame" or "start" or "start frame" or "in" or "cut in" => :first
  "last" or "last frame" or "end" or "end frame" or "out" or "cut out" => :last
  "step" or "frame step" or "on" or "by" => :step
  "changed" or "last changed"            => :changed
  "layers"                               => :layers
  "priority"                             => :priority
  "description" or "notes"               => :description
  else                                   => :other
}

table step_word(word: Str) -> Step? {
  "ones" or "1s" or "x1" or "1"   => 1
  "twos" or "2s" or "x2" or "2"   => 2
  "threes" or "3s" or "x3" or "3" => 3
  "fours" or "4s" or "x4" or "4"  => 4
  else                            => none
}

pub fn step_named(text: Str) -> Step? {
  lowered = text.trim().lower_ascii()
  step_word(lowered.strip_prefix("on ") else lowered)
}

// How the rows under some headings are laid out.
data Sheet { columns: List<Column>, separator: csv.Separator }

pub fn read_rows(text: Str) -> List<Row> {
  whole = text.lines().map(line => line.trim_prefix("\u{feff}")).join("\n")
  var rows = List<Row>(), sheet: Sheet? = none
  var start: Size = 0, line: Size = 1
  while start < whole.size {
    record = next_record(whole[start..], sheet)
    row = row_of(line, record, sheet)
    start += record.text.size + 1
    line += record.text.count("\n") + 1
    if record.text.trim().starts_with("#") or record.cells.all(cell => cell.is_empty()) { continue }
    if not row.has_range() and read_headings(record.cells) is some(columns) {
      sheet = Sheet { columns, separator: record.separator }
    } else {
      rows.push(row)
    }
  }

  rows
}

fn next_record(text: Str, sheet: Sheet?) -> Record {
  record = first_record(text, sheet?.separator)
  [first_line, .., last_line] = record.text.lines() else return record
  (first, last) =
    (first_record(first_line, record.separator), first_record(last_line, record.separator))
  if sheet is some(headed) and are_two_rows(first.cells, last.cells, headed.columns) {
    first
  } else {
    record
  }
}

// Two stray quotes can look like one cell with the rows between them. Their lines have to be whole
// rows, and the quotes either ditto marks or ahead of the range, since a note could quote a row.
fn are_two_rows(first: [Text], last: [Text], columns: [Column]) -> Bool {
  at = first.find_last_where(cell => cell.starts_with("\"")) else return false
  [first, last].all(
    cells => cells.size == columns.size and table_row(0, columns, cells).has_range()
  )
    and ((first[at] == "\"" and last[at] == "\"")
      or not table_row(0, columns, first[..at]).has_range())
}

fn row_of(line: Size, record: Record, sheet: Sheet?) -> Row {
  if sheet is some(headed) and record.cells.size > 1 {
    table_row(line, headed.columns, record.cells)
  } else {
    typed_row(line, record.text.replace("\n", " "), record.cells)
  }
}

fn Row.has_range(self) -> Bool {
  (first, some(last)) = @frames.cut('x').0.cut('-') else return false
  first.trim().parse_digits(10) is not none and last.trim().parse_digits(10) is not none
}

fn read_headings(cells: [Text]) -> List<Column>? {
  columns = cells.map(cell => column_named(cell.lower_ascii().replace("_", " ")))
  if columns.has(:name) and (columns.has(:frames) or columns.has(:first)) { columns } else { none }
}

fn table_row(line: Size, columns: [Column], cells: [Text]) -> Row {
  // A sheet that has a first and a last frame may use "Frames" for how many there are.
  frames = if columns.has(:first) {
    "{cell_under(:first, columns, cells)}-{cell_under(:last, columns, cells)}"
  } else {
    cell_under(:frames, columns, cells).replace("–", "-")
  }

  Row {
    line,
    name: cell_under(:name, columns, cells),
    frames,
    step: cell_under(:step, columns, cells),
    changed: cell_under(:changed, columns, cells),
    layers: cell_under(:layers, columns, cells),
    priority: cell_under(:priority, columns, cells),
    description: cell_under(:description, columns, cells),
  }
}

fn cell_under(column: Column, columns: [Column], cells: [Text]) -> Text {
  cells.get(columns.find(column) else return "") else ""
}

// Reads a line such as "sh010 1001-1096 on twos changed 2027-01-07 18:30 layers: fx # The leap".
fn typed_row(line: Size, text: Str, cells: [Text]) -> Row {
  (fields, comment) = cut_outside_quotes(text, " #")
  (rest, priority) = cut_priority(fields)
  (details, layers) = cut_outside_quotes(rest, "layers:")
  words = pieces_of(details).flat_map(piece => piece.words())
  var row = Row { line, name: words.first() else "", priority }

  var at = row.read_frames(words), others = List<Text>()
  at += row.read_leading_step(words[at..], cells)
  while at < words.size {
    length = row.read_detail(words[at..])
    if length == 0 { others.push(words[at]) }
    at += max(length, 1)
  }

  for piece in pieces_of(layers else "") {
    // Quotes that come straight after "layers:" are around the layers themselves.
    if piece.is_quoted and not row.layers.is_blank() {
      others.push(piece.text)
    } else {
      row.layers.add(piece.text)
    }
  }

  row.description = "{others.join(" ")} {(comment else "").trim()}".trim()
  row
}

// Some of a typed line. What's in quotes is a note, so it's one word and has no keywords.
data Piece { text: Text, is_quoted: Bool = false }

fn pieces_of(text: Str) -> List<Piece> {
  var pieces = List<Piece>(), start: Size = 0, open: Size = 0
  while open < text.size {
    if text[open] == '"'
        and (open == 0 or word_breaks.has(text[open - 1]))
        and next_quote(text, open + 1) is some(close)
        and word_breaks.has(text.get(close + 1) else ' ') {
      pieces.push(Piece { text: text[start..open] })
      pieces.push(Piece { text: text[open..close + 1], is_quoted: true })
      start = close + 1
    }

    open = max(open + 1, start)
  }

  pieces + [Piece { text: text[start..] }]
}

const word_breaks = ascii_set(" \t,;")

fn Piece.words(self) -> List<Text> {
  if @is_quoted { return [@text] }
  spaced = @text.replace("–", "-").replace(" - ", "-").replace(",", " ").replace(";", " ")
  spaced.words().list().map(word => Text(word))
}

// `mark` is in lower case, and is found in either.
fn cut_outside_quotes(text: Str, mark: Str) -> (Str, Str?) {
  at = masked(text).find_bytes(mark) else return (text, none)
  (text[..at], text[at + mark.size..])
}

// The text in lower case, with what's in quotes blanked out and everything else where it was.
fn masked(text: Str) -> Text {
  pieces_of(text)
    .map(it => if it.is_quoted { "_".repeat(it.text.size) } else { it.text.lower_ascii() })
    .join("")
}

const priority_keyword = "priority"
const keyword_gap = ascii_set(" \t:")
const name_bytes = ascii_set_where(c => c is 'a'..='z' | '0'..='9' | '_')

// Returns the line without its "priority 1", and the number as it was written. This is done before
// the line is split into words, which would take it for layers, or join it to a dash beside it.
fn cut_priority(text: Str) -> (Text, Text) {
  lowered = masked(text).into_bytes()
  var rest = "", priority: Text? = none, kept: Size = 0
  for at in lowered.skip(0, word_breaks) + 1..lowered.size {
    if name_bytes.has(lowered[at - 1]) or not lowered[at..].starts_with(priority_keyword) {
      continue
    }

    start = lowered.skip(at + priority_keyword.size, keyword_gap)
    end = start + (lowered[start..].find_in(word_breaks) else (lowered.size - start))
    if start == at + priority_keyword.size or not looks_like_a_number(lowered[start..end]) {
      continue
    }

    if priority is none { priority = text[start..end].trim_suffix(".") }
    rest.add("{text[kept..at].trim_end().trim_suffix(" -")} ")
    kept = if text[end..].starts_with(" - ") { end + 2 } else { end }
  }

  (rest + text[kept..], priority else "")
}

// This takes in "-1" and "1.5", so that they're reported and not passed over.
fn looks_like_a_number(word: [u8]) -> Bool {
  word.any(byte => byte.is_digit()) and not word.any(byte => byte is 'a'..='z')
}

// Takes the range that follows the name, and returns where it ends.
fn Row.read_frames(edit self, words: [Text]) -> Size {
  length: Size = if (words.get(1) else "").has('-') { 2 } else { 3 }
  if words.size < length { return words.size }
  @frames = words[1..length].join("-")
  length
}

// A step may follow the range. A plain number has to stand apart, or it could be "2 foxes cross".
fn Row.read_leading_step(edit self, words: [Text], cells: [Text]) -> Size {
  length: Size = if (words.first() else "").equals_no_case_ascii("on") { 2 } else { 1 }
  step = words.get(length - 1) else return 0
  stands_apart = cells.has(words[..length].join(" "))
    or words.size == length
    or is_changed_keyword(words[length])
  if not is_spelled_step(step) and not (stands_apart and step_named(step) is not none) { return 0 }
  @step = step
  length
}

pub fn is_spelled_step(word: Str) -> Bool { step_named(word) is not none and word.to_int() is none }

pub fn is_changed_keyword(word: Str) -> Bool {
  word.trim_suffix(":").equals_no_case_ascii("changed")
}

// Takes an "on twos" or a "changed 2027-01-07" from the front, and returns how many words that was.
fn Row.read_detail(edit self, words: [Text]) -> Size {
  [keyword, value, ..] = words else return 0
  if keyword.equals_no_case_ascii("on") and is_spelled_step(value) {
    @step = value
    return 2
  }

  if not (is_changed_keyword(keyword) and looks_like_a_date(words[1..])) { return 0 }
  length = 2 + clock_length(words[2..])
  @changed = words[1..length].join(" ")
  length
}

// This and clock_length take in more than can be read, so that it's reported and not passed over.
fn looks_like_a_date(words: [Text]) -> Bool {
  is_month = time.month_names.any(name => name.lower_ascii().starts_with(words[0].lower_ascii()))
  starts_with_digit(words) or (is_month and words[0].size >= 3 and starts_with_digit(words[1..]))
}

const digit_bytes = ascii_set("0123456789")

// How many of the first words are meant as a time, as in "18:30", "at 6" or "6 PM".
fn clock_length(words: [Text]) -> Size {
  start: Size = if (words.first() else "").equals_no_case_ascii("at") { 1 } else { 0 }
  if not starts_with_digit(words[start..]) { return 0 }
  if half_day_start(words.get(start + 1) else "") is not none { return start + 2 }
  rest = words[start][words[start].skip(0, digit_bytes)..]
  is_clock = rest.bytes is [':' | '.' | 'h', ..] or half_day_start(rest) is not none
  if start == 1 or is_clock { start + 1 } else { 0 }
}

fn starts_with_digit(words: [Text]) -> Bool { words.first() is some(word) and word[0].is_digit() }

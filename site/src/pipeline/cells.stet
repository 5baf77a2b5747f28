// Splits a sheet's row into cells. Rows that are copied from a sheet may have quotes as they were
// typed, which isn't valid CSV, so a quote only counts if it's closed at the end of a cell.
import csv { Separator }

// `text` is the whole row, which may be several lines.
pub data Record { text: Text, cells: List<Text>, separator: Separator }

// Reads the row that `text` begins with. `usual` is the separator that its sheet's headings have.
pub fn first_record(text: Str, usual: Separator?) -> Record {
  // What's in a note says nothing about the separator.
  line = text.cut('\n').0.replace("\t", " ")
  guessed = csv.guess_separator(if line.starts_with("\"") { line } else { line.cut('"').0 })

  // A line that ends inside a quoted cell is guessed to have commas, so semicolons get a try too.
  for separator in [usual else guessed, guessed, ';'] {
    (record, has_bare_tab) = split_row(text, separator)
    if record.cells.size > 1 and not has_bare_tab { return record }
  }

  split_row(text, '\t').0
}

// Also says whether there's a tab in a cell that isn't quoted.
fn split_row(text: Str, separator: Separator) -> (Record, Bool) {
  var cells = List<Text>(), start: Size = 0, has_bare_tab = false
  loop {
    open = after_spaces(text, start)
    close = closing_quote(text, open, separator)
    end = cell_end(text, close else start, separator)
    cell = if close is some(at) {
      text[open + 1..at].replace("\"\"", "\"").replace("\n", " ")
    } else {
      has_bare_tab = has_bare_tab or text[start..end].has('\t')
      Text(text[start..end])
    }

    cells.push(cell.trim())
    if text.get(end) != separator {
      return (Record { text: text[..end], cells, separator }, has_bare_tab)
    }

    start = end + 1
  }
}

fn cell_end(text: Str, from: Size, separator: Separator) -> Size {
  from + (text.bytes[from..].find_where(c => c == separator or c == '\n') else text.size - from)
}

// If a quoted cell opens at `open`, this is where it closes.
fn closing_quote(text: Str, open: Size, separator: Separator) -> Size? {
  if text.get(open) != '"' { return none }
  close = try next_quote(text, open + 1)
  if not ends_a_cell(text, close, separator) { return none }
  if text[open..close].has('\n') and opens_another(text, close, separator) { none } else { close }
}

// The quote that opens a later row's note looks like a closing one if the note begins with a
// separator or a line break. It's told from one by how the quotes after it pair up.
fn opens_another(text: Str, quote: Size, separator: Separator) -> Bool {
  var next: Size? = quote, unsure = 0
  while next is some(at)
      and begins_a_cell(text, at, separator)
      and ends_a_cell(text, at, separator) {
    unsure += 1
    next = next_quote(text, at + 1)
  }

  unsure > 0 and (unsure % 2 == 1) == (next is some(at) and ends_a_cell(text, at, separator))
}

// Passes over quotes that are doubled.
pub fn next_quote(text: Str, from: Size) -> Size? {
  var at = from
  loop {
    at += try text[at..].find('"')
    if text.get(at + 1) != '"' { return at }
    at += 2
  }
}

fn begins_a_cell(text: Str, quote: Size, separator: Separator) -> Bool {
  before = text.bytes[..quote].last_where(c => c != '"') else return true
  before == separator or before == '\n'
}

fn ends_a_cell(text: Str, quote: Size, separator: Separator) -> Bool {
  after = text.get(after_spaces(text, quote + 1)) else return true
  after == separator or after == '\n'
}

const spaces = ascii_set(" \r")

fn after_spaces(text: Str, from: Size) -> Size { text.skip(from, spaces) }

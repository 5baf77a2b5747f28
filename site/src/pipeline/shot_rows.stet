// Splits a shot list into rows. It reads those under a sheet's headings, and leaves the others to
// typed_lines.stet.
import csv
import ./cells { Record, first_record }
import ./typed_words { with_hyphens }

part typed_lines

// One shot's fields, as they were written. Those that were left out are empty.
pub data Row {
  line: Size,
  name: Text = "",
  frames: Text = "",
  step: Text = "",
  changed: Text = "",
  layers: Text = "",
  priority: Text = "",
  description: Text = "",
  // A typed line seems to give a change that couldn't be read.
  has_unread_change: Bool = false,
}

// The two numbers of "1001-1096" or "1001-1096x2".
pub fn Row.ends(self) -> (Int, Int)? {
  (first, some(last)) = @frames.cut('x').0.cut('-') else return none
  (try first.trim().parse_digits(10), try last.trim().parse_digits(10))
}

fn Row.has_range(self) -> Bool { @ends() is not none }

type Column =
  | name
  | frames
  | first
  | last
  | step
  | changed
  | layers
  | priority
  | description
  | other

table column_named(heading: Str) -> Column {
  "shot" or "shot name" or "shot code" or "name" or "code" => :name
  "range" or "frame range" or "frames"   => :frames
  "first" or "first frame" or "start" or "start frame" or "in" or "cut in" => :first
  "last" or "last frame" or "end" or "end frame" or "out" or "cut out" => :last
  "step" or "frame step" or "on" or "by" => :step
  "changed" or "last changed"            => :changed
  "layers"                               => :layers
  "priority"                             => :priority
  "description" or "notes"               => :description
  else                                   => :other
}

// How the rows under some headings are laid out.
data Sheet { columns: List<Column>, separator: csv.Separator }

pub fn read_rows(text: Str) -> List<Row> {
  whole = text.lines().map(line => line.trim_prefix("\u{feff}")).join("\n")
  var rows = List<Row>(), sheet: Sheet? = none
  var start: Size = 0, line: Size = 1
  while start < whole.size {
    record = next_record(whole[start..], sheet)
    row = row_of(line, record, sheet)
    start += record.text.size + 1
    line += record.text.count("\n") + 1
    if record.text.trim().starts_with("#") or record.cells.all(cell => cell.is_empty()) { continue }
    if not row.has_range() and read_headings(record.cells) is some(columns) {
      sheet = Sheet { columns, separator: record.separator }
    } else {
      rows.push(row)
    }
  }

  rows
}

fn next_record(text: Str, sheet: Sheet?) -> Record {
  record = first_record(text, sheet?.separator)
  [first_line, .., last_line] = record.text.lines() else return record
  (first, last) =
    (first_record(first_line, record.separator), first_record(last_line, record.separator))
  if sheet is some(headed) and are_two_rows(first.cells, last.cells, headed.columns) {
    first
  } else {
    record
  }
}

// Two stray quotes can look like one cell with the rows between them. Their lines have to be whole
// rows, and the quotes either ditto marks or ahead of the range, since a note could quote a row.
fn are_two_rows(first: [Text], last: [Text], columns: [Column]) -> Bool {
  at = first.find_last_where(cell => cell.starts_with("\"")) else return false
  [first, last].all(
    cells => cells.size == columns.size and table_row(0, columns, cells).has_range()
  )
    and ((first[at] == "\"" and last[at] == "\"")
      or not table_row(0, columns, first[..at]).has_range())
}

fn row_of(line: Size, record: Record, sheet: Sheet?) -> Row {
  if sheet is some(headed) and record.cells.size > 1 {
    table_row(line, headed.columns, record.cells)
  } else {
    typed_row(line, record.text.replace("\n", " "), record.cells)
  }
}

fn read_headings(cells: [Text]) -> List<Column>? {
  columns = cells.map(cell => column_named(cell.lower_ascii().replace("_", " ")))
  if columns.has(:name) and (columns.has(:frames) or columns.has(:first)) { columns } else { none }
}

fn table_row(line: Size, columns: [Column], cells: [Text]) -> Row {
  // A sheet that has a first and a last frame may use "Frames" for how many there are.
  frames = if columns.has(:first) {
    "{cell_under(:first, columns, cells)}-{cell_under(:last, columns, cells)}"
  } else {
    with_hyphens(cell_under(:frames, columns, cells))
  }

  Row {
    line,
    name: cell_under(:name, columns, cells),
    frames,
    step: cell_under(:step, columns, cells),
    changed: cell_under(:changed, columns, cells),
    layers: cell_under(:layers, columns, cells),
    priority: cell_under(:priority, columns, cells),
    description: cell_under(:description, columns, cells),
  }
}

fn cell_under(column: Column, columns: [Column], cells: [Text]) -> Text {
  cells.get(columns.find(column) else return "") else ""
}

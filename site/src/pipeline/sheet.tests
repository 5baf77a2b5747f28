import ./fixtures { files, show_of }
import ./layers { Seconds }
import ./rulings { Rulings }
import ./survey { Survey }

test "the sheet lists each job's frames, its time and what it waits for" {
  show = show_of("a 1-6", [files("a_bg_v2", "9..99."), files("a_comp", "999999")])
  plan = Plan(Survey(show, Rulings {}, 50), 900)
  expect sheet_text(plan, show) == """
    Job 1 (15m)
      a bg v002  2-3,6

    Job 2 (2m 15s, after 1)
      a comp  2-3,6

    """
  expect sheet_csv(plan, show) == """
    job,after,shot,layer,version,frames,frame_count,seconds
    1,,a,bg,v002,"2-3,6",3,900
    2,1,a,comp,,"2-3,6",3,135

    """
}

type Condition = sound | gone | empty | older

// One frame of each layer. The comp is built from the other two.
data Column { bg: Condition, char: Condition, comp: Condition }

fn marks(conditions: [Condition]) -> Text {
  conditions
    .map(condition => match condition {
      :sound => "9"
      :gone => "."
      :empty => "0"
      :older => "o"
    })
    .join("")
}

// Maps a frame such as "comp 4" to its job and the jobs that that waits for.
fn read_back(sheet: Str) -> Map<Text, (Text, List<Text>)> {
  var found = Map<Text, (Text, List<Text>)>()
  for row in csv.rows(sheet, ',')[1..] {
    for range in row[5].split(',') {
      numbers = range.replace("x", "-")
        .split('-')
        .list()
        .map(digits => digits.to_int() else panic("no number"))
      var frame = numbers[0]
      while frame <= (numbers.get(1) else numbers[0]) {
        expect not found.has("{row[3]} {frame}")
        found["{row[3]} {frame}"] = (row[0], row[1].words().list().map(word => Text(word)))
        frame += numbers.get(2) else 1
      }
    }
  }

  found
}

test "from listing to CSV, the jobs agree with a plain model" (
  drawn: List<Column>,
  is_on_twos: Bool,
  target: u8,
) {
  columns = [Column { bg: :sound, char: :sound, comp: :sound }] + drawn
  listing = [
    files("a_bg_v1", "9".repeat(columns.size)),
    files("a_bg_v2", marks(columns.map(column => column.bg))),
    files("a_char", marks(columns.map(column => column.char))),
    files("a_comp", marks(columns.map(column => column.comp))),
  ]
  show =
    show_of("a 1-{columns.size} on ones layers: char:{if is_on_twos { 2 } else { 1 }}", listing)
  jobs =
    read_back(sheet_csv(Plan(Survey(show, Rulings {}, 50), Seconds(1 + Int(target) * 5)), show))

  var expected = Set<Text>()
  for at, column in columns {
    held = if is_on_twos { at - at % 2 } else { at }
    sources = [("bg {at + 1}", column.bg), ("char {held + 1}", columns[held].char)]
    is_stale = column.comp == :older and sources.any(((_, condition)) => condition == :sound)
    if column.comp is :gone | :empty or is_stale { _ = expected.add("comp {at + 1}") }
    for (source, condition) in sources {
      if condition is :sound | :older { continue }
      _ = (expected.add(source), expected.add("comp {at + 1}"))
      expect jobs["comp {at + 1}"].1.has(jobs[source].0)
    }
  }

  expect jobs.keys().sorted() == expected.keys().sorted()
}

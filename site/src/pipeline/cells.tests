// Quoted cells in a shot list.
import ./fixtures { jobs_of, render, twelve }
import ./shots { read_shots }

test "a line break in a cell doesn't lose the rest of its row" {
  sheet = "Shot,Description,First,Last,Layers\nsh010,\"Fox runs.\nAdd dust.\",1001,1012,comp:v1"
  shot_list = sheet.replace(",", each(",", "\t"))
  listing = [render("comp", twelve(lost: [1005])), render("comp", version: "v002")]
  expect jobs_of(shot_list, listing) == ["sh010 comp v001 1005"]
  expect read_shots(shot_list).problems.is_empty()
}

// What each shot asks for, and then each line that's reported.
fn asked(shot_list: Str) -> List<Text> {
  list = read_shots(shot_list)
  shots = list.shots.map(shot => {
    layers = shot.layers.map(it => "{it.name}:{it.version else 0}").join(" ")
    "{shot.name} {shot.first}-{shot.last}x{shot.step else 0} {shot.changed is none} {layers}"
  })

  shots + list.problems.map(problem => "line {problem.line}")
}

const pieces: List<Text> = [
  "\"", ",", ";", "\t", "\n", "\r\n", "\n\n", " ", "fox", "#", " # ", " on twos ", " layers: x ",
  "\nc 1-2\n", "\nc,1,2", "\nShot,Range\n", "name", "in", " changed 2027-01-07 ",
]

type Picks = List<u8> where it.size <= 8

fn quoted(picks: Picks) -> Text {
  "\"{picks.map(pick => pieces[Int(pick) % pieces.size]).join("").replace("\"", "\"\"")}\""
}

// Each has notes in another place. A bar stands for the separator.
const sheets: List<Text> = [
  "Shot|Notes|First|Last|Layers\na|ONE|1|9|fx:v2\nb|TWO|3|4|",
  "Notes|Shot|Range|Layers|Description\nONE|a|1-9|fx:v2|TWO\nTWO|b|3-4||ONE",
  "Shot|Range|Layers|Notes|Description\na|1-9|fx:v2|ONE|TWO\nb|3-4||TWO|ONE",
  "Shot|\"Notes from\nthe director\"|Range|Layers\r\na|ONE|1-9|fx:v2\r\nb|TWO|3-4\r\n",
  "a|1|9|ONE|layers: fx:v2\nb|3|4|TWO",
]

test "a row asks for the same whatever its quoted notes contain" (one: Picks, two: Picks) {
  for sheet in sheets {
    for separator in [",", "\t", ";"] {
      filled = sheet.replace("|", separator).replace("ONE", quoted(one)).replace("TWO", quoted(two))
      expect asked(filled) == ["a 1-9x0 true fx:2", "b 3-4x0 true "]
    }
  }
}

test "a typed line asks for the same whatever its quoted notes contain" (picks: Picks) {
  notes = quoted(picks).replace("\n", " ")
  for line in ["a 1-9 {notes} layers: fx:v2", "a 1-9 layers: fx:v2 {notes}"] {
    expect asked(line) == ["a 1-9x0 true fx:2"]
  }
}

test "a quote that's never closed costs no row, whatever notes come after it" (
  one: Picks,
  two: Picks,
) {
  for sheet in [
    "Shot|Notes|Range\na|\"Fox|1-9\nb|ONE|3-4\nc|\"Owl|5-6\nd|TWO|7-8",
    "Shot|Range|Notes\na|1-9|\"Fox\nb|3-4|A 12\" fox\nc|5-6|ONE\nd|7-8|TWO",
    "Shot|Range|Notes\na|1-9|ONE\nb|3-4|\"Fox\nc|5-6|TWO\nd|7-8|\"Owl",
    "Shot|Range|Notes\na|1-9|ONE\nb|3-4|\"\nc|5-6|\"\nd|7-8|TWO",
    "Shot|Notes|Range\na|\"Fox|1-9\nb|Owl|3-4\nc|A fox of 12\"|5-6\nd|TWO|7-8",
  ] {
    for separator in [",", "\t", ";"] {
      filled = sheet.replace("|", separator).replace("ONE", quoted(one)).replace("TWO", quoted(two))
      expect asked(filled) == ["a 1-9x0 true ", "b 3-4x0 true ", "c 5-6x0 true ", "d 7-8x0 true "]
    }
  }
}

test "a row after a cell of two lines is reported by its own line, and a comment can have one" {
  expect asked("Shot,Notes,Range\na,\"Fox\nruns\",1-9\n#b,\"Owl\nflies\",1-9\nc,,9-1")
    == ["a 1-9x0 true ", "line 6"]
}

test "a note's comma doesn't decide how a row with no headings is split" {
  expect asked("a;1;9;\",\n\";layers: fx:v2") == ["a 1-9x0 true fx:2"]
}

test "a sheet may have every cell in quotes, and a typed line its layers" {
  for separator in [",", ";", "\t", "|"] {
    sheet = "\u{feff}'Shot'/'Range'/'Layers'\r\n'a'/'1-9'/'fx\ncomp:v2'\r\n"
    expect asked(sheet.replace("'", "\"").replace("/", separator)) == ["a 1-9x0 true fx:0 comp:2"]
  }

  expect asked(`a 1-9 layers: "fx, bg"`) == ["a 1-9x0 true fx:0 bg:0"]
}

test "a note may quote a whole row" {
  expect asked("Shot,Range,Notes,Layers\na,1-9,\"Fox, as in\nc,1-2,Owl\",fx:v2")
    == ["a 1-9x0 true fx:2"]
  expect asked("a,1,9,\"\nc,1,2 # \",layers: fx:v2") == ["a 1-9x0 true fx:2"]
}

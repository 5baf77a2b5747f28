import ./fixtures { rows, show_of }
import ./overrules { overruled }
import ./rulings { Rulings }
import ./survey { Survey }
import ./tracks { FrameId }

// A shot list and a listing.
data Pasted { shots: Text, listing: Text }

// Rejects frame 1 of the first layer, and returns the paths that have a rejected frame once each of
// the others has been pasted in turn.
fn rejected_after(first: Pasted, others: [Pasted]) -> List<List<Text>> {
  id = FrameId { track: 0, index: 0 }
  rulings = overruled(Rulings {}, show_of(first.shots, [first.listing]), [id], :reject)
  others.map(it => {
    survey = Survey(show_of(it.shots, [it.listing]), rulings, 50)
    List
      .filled_by(survey.verdicts.size, at => at)
      .filter(at => survey.verdicts[at].has(:rejected))
      .map(at => survey.show.tracks[at].chosen.pattern?.folder else "")
  })
}

// Any of the folders above the shot's may lend a layer its name or its version.
table Layout   | folder: Str                   | name: Str {
  plain        | "fox/sh010_b/comp/V"          | "sh010_b_comp"
  shows_number | "fox_v7/sh010_b/comp/exr_V"   | "comp"
  takes        | "fox_v7/sh010_b/comp/take2/V" | "sh010_b"
  no_layer     | "Fox Film/sh010_b/V"          | "sh010_b"
  layer_above  | "fox/04_comp/sh010_b/V"       | "sh010_b"
  days         | "fox/day_V/sh010_b/comp"      | "sh010_b_comp"
  all_above    | "comp/V/sq01/sh010_b"         | ""
}

table Spelling | shot: Str {
  lower        | "sh010_b"
  upper        | "SH010_B"
  mixed        | "Sh010-b"
}

// `height` is how far above the shot's folder the listing is made.
data Visit { height: u8, spelling: Spelling, has_newer: Bool }
type Visits = List<Visit> where it.size <= 4

// The folder that a visit lists, with a slash after it.
fn Visit.top(self, layout: Layout) -> Text {
  above = "/mnt/{layout.folder.cut_text("/sh010_b").0}".replace("V", "v001").split('/').list()
  "{above[..above.size - Int(@height) % above.size].join("/")}/"
}

fn Visit.folder(self, layout: Layout, version: Str) -> Text? {
  "/mnt/{layout.folder}".replace("V", version).strip_prefix(@top(layout)).map(it => Text(it))
}

fn Visit.pasted(self, layout: Layout, newer_clock: Str) -> Pasted {
  var listing = ""
  for (version, clock) in [("v001", "12:00"), ("v002", newer_clock)] {
    if version == "v002" and not @has_newer { continue }
    folder = @folder(layout, version) else continue
    listing.add(rows("./{folder}/{layout.name}_####.exr", [1, 2], clock))
  }

  Pasted { shots: "{@spelling.shot} 1-2", listing }
}

test "however the shot is spelled and wherever it's listed from, just the rejected file is rejected" (
  layout: Layout,
  start: Visit,
  visits: Visits,
) {
  // The newer version's files look just the same, as long as the paths can tell the two apart.
  first = Visit { ..start, has_newer: false }
  newer_clock = if first.top(layout).contains("v001") { "13:00" } else { "12:00" }
  expected = visits.map(visit => {
    is_replaced = visit.has_newer and visit.folder(layout, "v002") is not none
    if is_replaced { List<Text>() } else { [visit.folder(layout, "v001") else ""].list() }
  })

  pasted = visits.map(visit => visit.pasted(layout, newer_clock))
  expect rejected_after(first.pasted(layout, newer_clock), pasted) == expected
}

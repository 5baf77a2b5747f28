import ./fixtures { rows, sequences_of, show_of }
import ./shots { read_shots }
import ./survey { Survey }

// A shot list and a listing.
data Pasted { shots: Text, listing: Text }

fn Pasted.sequences(self) -> List<Sequence> { sequences_of(@shots, [@listing]) }

fn Pasted.names(self) -> ShotNames { ShotNames(read_shots(@shots).shots.map(shot => shot.name)) }

// Rules on the first frame of a track.
fn Pasted.rule(self, edit ledger: Ledger, track: Size, overrule: Overrule) {
  show = show_of(@shots, [@listing])
  ledger.overrule(@sequences(), @names(), show, [FrameId { track, index: 0 }], overrule)
}

// Pastes it, and returns the folders that have a rejected frame.
fn Pasted.rejected(self, edit ledger: Ledger) -> List<Text> {
  ledger = ledger.lengthened(@sequences(), @names())
  survey = Survey(show_of(@shots, [@listing]), ledger.rulings(@sequences(), @names()), 50)
  List
    .filled_by(survey.verdicts.size, at => at)
    .filter(at => survey.verdicts[at].has(:rejected))
    .map(at => survey.show.tracks[at].chosen.pattern?.folder else "")
}

fn rejected_after(first: Pasted, others: [Pasted]) -> List<List<Text>> {
  var ledger = Ledger {}, found = List<List<Text>>()
  first.rule(edit ledger, 0, :reject)
  for pasted in others { found.push(pasted.rejected(edit ledger)) }
  found
}

// Any of the folders above the shot's may lend a layer its name or its version.
table Layout   | folder: Str                   | name: Str {
  plain        | "fox/sh010_b/comp/V"          | "sh010_b_comp"
  shows_number | "fox_v7/sh010_b/comp/exr_V"   | "comp"
  takes        | "fox_v7/sh010_b/comp/take2/V" | "sh010_b"
  no_layer     | "Fox Film/sh010_b/V"          | "sh010_b"
  layer_above  | "fox/04_comp/sh010_b/V"       | "sh010_b"
  days         | "fox/day_V/sh010_b/comp"      | "sh010_b_comp"
  all_above    | "comp/V/sq01/sh010_b"         | ""
}

table Spelling | shot: Str {
  lower        | "sh010_b"
  upper        | "SH010_B"
  mixed        | "Sh010-b"
}

// `height` is how far above the shot's folder the listing is made.
data Visit { height: u8, spelling: Spelling, has_newer: Bool }
type Visits = List<Visit> where it.size <= 4

// The folder that a visit lists, with a slash after it.
fn Visit.top(self, layout: Layout) -> Text {
  above = "/mnt/{layout.folder.cut_text("/sh010_b").0}".replace("V", "v001").split('/').list()
  "{above[..above.size - Int(@height) % above.size].join("/")}/"
}

fn Visit.folder(self, layout: Layout, version: Str) -> Text? {
  "/mnt/{layout.folder}".replace("V", version).strip_prefix(@top(layout)).map(it => Text(it))
}

fn Visit.pasted(self, layout: Layout, newer_clock: Str) -> Pasted {
  var listing = ""
  for (version, clock) in [("v001", "12:00"), ("v002", newer_clock)] {
    if version == "v002" and not @has_newer { continue }
    folder = @folder(layout, version) else continue
    listing.add(rows("./{folder}/{layout.name}_####.exr", [1, 2], clock))
  }

  Pasted { shots: "{@spelling.shot} 1-2", listing }
}

test "however the shot is spelled and wherever it's listed from, just the rejected file is rejected" (
  layout: Layout,
  start: Visit,
  visits: Visits,
) {
  // The newer version's files look just the same, as long as the paths can tell the two apart.
  first = Visit { ..start, has_newer: false }
  newer_clock = if first.top(layout).contains("v001") { "13:00" } else { "12:00" }
  expected = visits.map(visit => {
    is_replaced = visit.has_newer and visit.folder(layout, "v002") is not none
    if is_replaced { List<Text>() } else { [visit.folder(layout, "v001") else ""].list() }
  })

  pasted = visits.map(visit => visit.pasted(layout, newer_clock))
  expect rejected_after(first.pasted(layout, newer_clock), pasted) == expected
}

// Shot a, with files that look the same in each of these folders.
fn alike(folders: [Text]) -> Pasted {
  Pasted {
    shots: "a 1-2",
    listing: folders.map(folder => rows("{folder}/a.####.exr", [1, 2])).join(""),
  }
}

test "a rejection stays off a look-alike version, once a listing has shown which was its own" {
  days = alike(["day_v1/a/comp", "day_v2/a/comp"])
  expect rejected_after(alike(["a/comp"]), [alike(["day_v1/a/comp"]), days])
    == [["day_v1/a/comp"], []]
  expect rejected_after(alike(["a/comp"]), [alike(["a/comp", "v2/a/comp"])]) == [[]]
  expect rejected_after(alike(["fox_v2/a/comp"]), [alike(["fox_v2/a/comp", "fox_v2/a/comp/v2"])])
    == [[]]
}

test "a rejection that could be either of two files goes to both, and each can be taken back" {
  (inside, above) = (alike(["a/v1"]), alike(["fill/a/v1", "key/a/v1"]))
  var ledger = Ledger {}
  inside.rule(edit ledger, 0, :reject)
  expect above.rejected(edit ledger) == ["fill/a/v1", "key/a/v1"]
  expect inside.rejected(edit ledger) == ["a/v1"]
  above.rule(edit ledger, 0, :undo)
  expect above.rejected(edit ledger) == ["key/a/v1"]
  inside.rule(edit ledger, 0, :undo)
  expect ledger == Ledger {}
}

test "a rejection outweighs a keep of a file that the listing can't tell from its own" {
  (inside, above) = (alike(["a/v1"]), alike(["fill/a/v1", "key/a/v1"]))
  rejected: Size = each(0, 1)
  var ledger = Ledger {}
  for track in 0..2 {
    above.rule(edit ledger, track, if track == rejected { :reject } else { :keep })
  }

  expect inside.rejected(edit ledger) == ["a/v1"]
}

test "a rejection outlasts another drive, another copy of its version, and a path that begins with .." {
  for (before, after) in [
    ("mnt/fox/a/comp/v1", "Z:/a/comp/v1"), ("a/comp/v1", "a/comp_v1"),
    ("../a/comp", "fox_v7/a/comp"),
  ] {
    expect rejected_after(alike([before]), [Pasted { ..alike([after]), shots: "A 1-2" }])
      == [[after]]
  }
}

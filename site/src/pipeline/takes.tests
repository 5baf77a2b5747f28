// Revs and takes, which count within a version.
import ./fixtures { empty_folder, folder, jobs_of, plan_of, rows, show_of, twelve }
import ./sheet { sheet_csv }

fn csv_jobs(listing: [Text]) -> List<Text> {
  show = show_of("sh010 1001-1012", listing)
  sheet_csv(plan_of("sh010 1001-1012", show), show).lines()[1..].map(line => Text(line))
}

test "an older rev's later take doesn't hide a hole" {
  listing = [
    rows("sh010/comp/sh010_comp_v002_rev1_take3.####.exr"),
    rows("sh010/comp/sh010_comp_v002_rev2_take1.####.exr", frames: twelve(lost: [1005])),
  ]
  expect csv_jobs(listing) == ["1,,sh010,comp,v002_rev2_take1,1005,1,45"]
}

test "a take that has no version is called a take" {
  listing = [
    rows("sh010/comp/take1/sh010_comp.####.exr"),
    rows("sh010/comp/take2/sh010_comp.####.exr", frames: twelve(lost: [1005])),
  ]
  expect csv_jobs(listing) == ["1,,sh010,comp,take2,1005,1,45"]
}

type Count = Int where 1 <= it <= 3
data Marks { version: Count?, rev: Count?, take_number: Count? }

fn Marks.words(self) -> List<Text> {
  marks = [
    @version.map(it => "v00{it}"),
    @rev.map(it => "rev{it}"),
    @take_number.map(it => "take{it}"),
  ]
  marks.filter_map(it => it)
}

fn Marks.is_before(self, other: Marks) -> Bool {
  if @version != other.version { return (@version else 0) < (other.version else 0) }
  if @rev != other.rev { return (@rev else 0) < (other.rev else 0) }
  (@take_number else 0) < (other.take_number else 0)
}

const orders: List<List<Size>> = [[0, 1, 2], [0, 2, 1], [1, 0, 2], [1, 2, 0], [2, 0, 1], [2, 1, 0]]

// Writes the marks into a path, in one of their orders.
fn Marks.written_in(self, path: Str, order: [Size]) -> Text {
  words = order.filter_map(at => @words().get(at))
  path.replace("JOINED", words.join("_")).replace("NESTED", words.join("/"))
}

test "wherever a version, a rev and a take are written, the newest gets the job and is named" (
  one: Marks,
  other: Marks,
) {
  (older, newer) = if one.is_before(other) { (one, other) } else { (other, one) }
  if older == newer { return }
  label = newer.words().join("_")
  for path in [
    "a/comp/a_comp_JOINED.", "a/comp/NESTED/a.", "NESTED/a/comp/", "a/comp_JOINED/a.",
    "delivery_JOINED/a/comp/",
  ] {
    for at, order in orders {
      whole = rows("{older.written_in(path, orders[(at + 1) % 6])}####.exr", frames: [1001, 1002])
      holed = rows("{newer.written_in(path, order)}####.exr", frames: [1001])
      expect jobs_of("a 1001-1002", [whole, holed]) == ["a comp {label} 1002"]
      expect jobs_of("a 1001-1002", [holed, whole]) == ["a comp {label} 1002"]
    }
  }
}

test "an empty folder for a newer rev or take gets the job, wherever the older one has its marks" {
  for (older, empty, label) in [
    ("a/comp/rev1_take3/a", "a/comp/rev2_take1", "rev2_take1"),
    ("a/comp/v2/rev1/take3/a", "a/comp/v2/rev2", "v002_rev2"),
    ("a/comp/take1/a_comp_v2", "a/comp/take2", "v002_take2"),
    ("a/comp_take1/a_comp_v2_rev3", "a/comp_take2", "v002_rev3_take2"),
    ("a/comp/rev1/a_comp_v2_take3", "a/comp/rev2", "v002_rev2"),
  ] {
    listing = [rows("{older}.####.exr"), empty_folder(empty)]
    expect jobs_of("a 1001-1012", listing) == ["a comp {label} 1001-1012"]
  }
}

test "a pin takes its version's newest rev and take, or else the take with its number" {
  names: List<Text> = ["v1_rev1_take3", "v1_rev2_take1", "v2", "take4", "take5"]
  listing = names.map(name => rows("a_comp_{name}.####.exr", frames: [1001]))
  expect jobs_of("a 1001-1002 layers: comp:v1", listing) == ["a comp v001_rev2_take1 1002"]
  expect jobs_of("a 1001-1002 layers: comp:v4", listing) == ["a comp take4 1002"]
}

test "a link doesn't fill a hole from an older rev or take" {
  for (own, target, is_older) in [
    ("v2_rev2_take1", "v2_rev1_take3", true),
    ("v2_rev1_take3", "v2_rev2_take1", false),
    ("take2", "take1", true),
    ("v2", "take1", true),
    ("v1", "take3", false),
  ] {
    link = "lrwxrwxrwx 1 ana render 9 Jan  7 12:00 a/comp/{own}/a.1.exr -> ../{target}/a.1.exr"
    expect jobs_of("a 1-1 layers: comp", [link]).size == Int(is_older)
  }
}

// These are in order, from the oldest to the newest.
const takes: List<(Int, Int)> = [(1, 1), (1, 3), (2, 1), (2, 2), (4, 1)]

fn take_name(path: Str, at: Size) -> Text {
  "v00{takes[at].0}_{if path.contains("revN") { "rev" } else { "take" }}{takes[at].1}"
}

fn take_folder(path: Str, at: Size, frames: [Int]) -> Text {
  (version, revision) = takes[at]
  filled = path.replace("VERSION", "v00{version}").replace("N", "{revision}")
  (parent, name) = filled.cut(' ')
  folder(parent, name else "sh010_comp", frames)
}

test "a take or a rev counts within its version, so an older version's later take stays old" {
  path = each(
    "sh010/comp/VERSION/takeN",
    "sh010/comp_VERSION_revN",
    "sh010/takeN/comp/VERSION",
    "comp/VERSION/sh010/takeN",
    "comp_VERSION sh010_comp_takeN",
    "sh010/comp/VERSION sh010_comp_takeN",
  )
  newer = each(1..takes.size)
  for older in 0..newer {
    listing = [take_folder(path, older, twelve()), take_folder(path, newer, twelve(lost: [1005]))]
    for order in [listing.list(), listing.reversed()] {
      expect jobs_of("sh010 1001-1012", order) == ["sh010 comp {take_name(path, newer)} 1005"]
    }
  }
}

test "an empty take is delivered just if it's the newest" {
  path = each("sh010/comp/VERSION/takeN", "sh010/comp_VERSION_revN")
  (full, empty) = (each(0..takes.size), each(0..takes.size))
  listing = [take_folder(path, full, twelve()), take_folder(path, empty, [])]
  expect jobs_of("sh010 1001-1012", listing).join("")
    == if empty > full { "sh010 comp {take_name(path, empty)} 1001-1012" } else { "" }
}

test "a folder that's called just v2 is empty for each layer of v1, whatever their takes" {
  listing = [folder("a/v1", "bg_take1", [1]), folder("a/v1", "fx_take3", [1]), empty_folder("a/v2")]
  expect jobs_of("a 1-1", listing) == ["a bg v002 1 + a fx v002 1"]
}

test "a take stands alone, and can be pinned, if the path's only version is the show's" {
  listing = [folder("fox_v7/a/comp/take1", "a", [1]), empty_folder("fox_v7/a/comp/take2")]
  expect jobs_of("a 1-1", listing) == ["a comp take2 1"]
  expect jobs_of("a 1-1 layers: comp:v1", listing).is_empty()
}

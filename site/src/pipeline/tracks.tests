import ./fixtures { files, show_of }
import ./ranges { compact }

// Each track's name, the frames that it should have and those that it has.
fn outline(shot_list: Str, listing: [Text]) -> List<Text> {
  show_of(shot_list, listing).tracks.map(track => {
    "{track.name()} {track.range.text()} has {compact(track.chosen.files.keys().sorted(), 1)}"
  })
}

test "the newest version is checked, however few frames it has, unless one is pinned" {
  listing = [files("a_bg_v10", "9..."), files("a_bg_v9", "9999")]
  expect outline("a 1-4", listing) == ["a bg v010 1-4 has 1"]
  expect outline("a 1-4 layers: bg:v9", listing) == ["a bg v009 1-4 has 1-4"]
  expect outline("a 1-4 layers: bg:v11", listing) == ["a bg v011 1-4 has "]
}

test "two copies of one version aren't merged, and the better format wins" {
  listing = [
    files("x/a_bg_v1", "9..."), files("y/a_bg_v1", ".99."),
    "a_bg_v1.1.jpg\na_bg_v1.2.jpg\na_bg_v1.3.jpg",
  ]
  expect show_of("a 1-4", listing).tracks.map(track => track.chosen.files.keys()) == [[2, 3]]
}

test "a shot is on twos if the list says so, or if it's silent and every file is" {
  twos = files("a_bg", "9.9.9.9.99")
  expect outline("a 1-10 on twos", [files("a_bg", "9")]) == ["a bg 1-10x2 has 1"]
  expect outline("a 1-10", [twos]) == ["a bg 1-10x2 has 1-9x2,10"]
  expect outline("a 1-10 on ones", [twos]) == ["a bg 1-10 has 1-9x2,10"]
  expect outline("a 1-10", [files("a_bg", "9.9")]) == ["a bg 1-10 has 1,3"]
}

test "one layer that lost every second frame isn't taken to be on twos" {
  listing = [files("a_bg", "99999999"), files("a_char", "9.9.9.9.")]
  expect outline("a 1-8", listing)[1] == "a char 1-8 has 1-7x2"
  expect outline("a 1-8 layers: char:twos", listing)[1] == "a char 1-8x2 has 1-7x2"
}

test "twos may be on the even frames, and a new version keeps the old one's beat" {
  listing = [files("a_bg_v1", ".9.9.9.9.9"), files("a_bg_v2", ".9")]
  expect outline("a 1-10 on twos", listing) == ["a bg v002 2-10x2 has 2"]
}

test "a shot with no files at all still needs the layers that every shot does" {
  listing = [files("a_bg", "9"), files("a_comp", "9"), files("b_bg", "9"), files("b_fx", "9")]
  expect outline("a 1-1\nb 1-1\nc 1-2", listing)[2..]
    == ["b bg 1 has 1", "b fx 1 has 1", "b comp 1 has ", "c bg 1-2 has ", "c comp 1-2 has "]
}

test "a frame is built from the pictures on screen, in its own shot" {
  listing = ["a", "b"].flat_map(
    shot => ["bg", "char", "comp"].map(layer => files("{shot}_{layer}", "9999")).list()
  )
  show = show_of("a 1-4\nb 1-4 layers: char:twos", listing)
  expect show.sources(FrameId { track: 5, index: 3 })
    == [FrameId { track: 3, index: 3 }, FrameId { track: 4, index: 1 }]
}

test "a shot with no files isn't dropped when the others have no layer in common" {
  expect outline("a 1-1\nb 1-1\nc 1-1", [files("a_bg", "9"), files("b_fx", "9")])[2..]
    == ["c bg 1 has ", "c fx 1 has "]
}

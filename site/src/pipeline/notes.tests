import ./fixtures { files, jobs_of, rows, sequences_of, show_of }
import ./shots { read_shots }

// Each note's first sentence, for a list of one shot.
fn notes_on(shot_list: Str, listing: [Text]) -> List<Text> {
  shot = read_shots(shot_list).shots[0]
  notes = shot_notes(shot, show_of(shot_list, listing).tracks, sequences_of(shot_list, listing))
  notes.map(note => Text(note.cut_text(". ").0))
}

test "a guess about twos is owned up to, and one that wasn't made is offered" {
  twos = files("a_char", "9.9.9.9.")
  expect notes_on("a 1-8 on twos", [twos]).is_empty()
  expect notes_on("a 1-8", [twos])
    == ["All its files are on every second frame, so it's taken to be on twos"]
  expect notes_on("a 1-8", [twos, files("a_bg", "99999999")])
    == ["char has only every second frame"]
}

test "a layer that's wholly missing gets a likely reason" {
  expect notes_on("a 101-102", [files("a_bg", "99")])
    == ["bg is numbered from 1, and has no frame inside the shot."]
  expect notes_on("a 1-2 layers: bg:v3", [files("a_bg_v2", "99")])
    == ["bg v003 has no frames at all"]
  expect notes_on("a 1-2", [files("x/a_bg", "99"), files("y/a_bg", "9")])
    == ["y/a_bg.####.exr is a second copy of bg, and isn't counted."]
}

test "a layer is only called absent if most shots have it" {
  listing = [files("a_bg", "9"), files("b_bg", "9"), files("a_fx", "9"), files("c_comp", "9")]
  shot_list = "a 1-1\nb 1-1\nc 1-1"
  recipe = Recipe(read_shots(shot_list).shots, sequences_of(shot_list, listing), Map())
  tracks = show_of(shot_list, listing).tracks.filter(track => track.shot == "c")
  expect absent_layers(tracks, recipe, 3).map(note => Text(note.cut(',').0)) == ["It has no bg"]
}

test "each sequence has a role" {
  shot_list = "a 1-2 layers: bg:v2"
  listing = ["a_bg_v1", "a_bg_v2", "a_bg_v3", "sh9_bg"].map(name => files(name, ".99"))
  sequences = sequences_of(shot_list, listing)
  expect sequences.map(found => role_of(found, show_of(shot_list, listing)))
    == [:older, :checked, :newer, :unlisted]
}

test "an earlier take of the version to deliver is older, and isn't a second copy" {
  listing = ["a_bg_v2_take1", "a_bg_v2_take2"].map(name => files(name, "99"))
  expect sequences_of("a 1-2", listing).map(found => role_of(found, show_of("a 1-2", listing)))
    == [:older, :checked]
}

test "however two sequences are named, a hole gets its job or its sequence gets a warning" {
  paths: List<Text> = [
    "a/comp/a", "backup/a/comp/a", "key_light/a/a", "fill_light/a/a", "a/light/bg_a",
    "a/light/char_a", "bg/sq01/a/a", "comp/sq01/a/a", "left_a_comp", "right_a_comp", "a/comp/A",
  ]
  for whole in paths {
    for holed in paths.filter(path => path != whole) {
      listing = [files(whole, "999"), files(holed, "9.9")]
      copies = unchecked_copies(sequences_of("a 1-3", listing), show_of("a 1-3", listing))
      expect copies.join("")
        == if jobs_of("a 1-3", listing).is_empty() { "{holed}.####.exr" } else { "" }
    }
  }
}

test "a preview in another format, or an older version, isn't warned of" {
  listing = [files("a_bg_v1", "9"), files("a_bg_v2", "9"), "a_bg_v2.1.jpg"]
  expect unchecked_copies(sequences_of("a 1-1", listing), show_of("a 1-1", listing)).is_empty()
}

test "a version that has only previews is said to, and they aren't called a copy" {
  listing = [files("a_bg_v1", "9"), rows("a_bg_v2.####.jpg", frames: [1])]
  expect notes_on("a 1-1", listing) == ["bg v002 has only previews"]
  expect sequences_of("a 1-1", listing).map(found => role_of(found, show_of("a 1-1", listing)))
    == [:older, :preview]
}

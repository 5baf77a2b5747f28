import ./fixtures { files, listing_of, sequences_of, show_of }
import ./shots { read_shots }

fn warnings_for(shot_list: Str, listing: [Text]) -> List<Text> {
  (list, sequences) = (read_shots(shot_list), sequences_of(shot_list, listing))
  recipe = Recipe(list.shots, sequences, Map())
  warnings(listing_of(listing), list, sequences, recipe, show_of(shot_list, listing), [], [])
}

test "whatever couldn't be read or checked is warned of" {
  expect warnings_for("a 1-2", [files("a_bg", "99")]).is_empty()
  expect warnings_for("a 1-2\nb", ["a.1.exr 5\na.2.exr what\na.3.exr"]) == [
    "1 line of the listing couldn't be read, starting at line 2. Those files count as missing, and a newer version could be missed.",
    "Line 2 of the shot list is left out: b needs a frame range, such as 1001-1096.",
    "The listing has no size for 1 file, so a truncated frame could be missed.",
    "The listing has no date for 2 files, so a stale frame could be missed.",
  ]
}

test "skipped frames are warned of if the delivered version has two, inside the shot and before its last" {
  for (listing, count) in [
    (files("a_bg", "..999999"), 1),
    (files("a_bg", "99999.9999"), 0),
    (files("a_bg_v1", "..999999") + files("a_bg_v2", "..9.9.9"), 0),
  ] {
    shot_list = "a 3-8 on twos"
    expect off_step_tracks(read_shots(shot_list).shots, show_of(shot_list, [listing])).size == count
  }
}

test "an unlisted shot gets a line to add" {
  listing = ["a_bg_v1", "a_bg_v2", "a_bg_v3", "sh9_bg"].map(name => files(name, ".99"))
  expect unlisted_shots(sequences_of("a 1-2 layers: bg:v2", listing)) == ["sh9 2-3"]
}

// People's saved work is filed under these names. If this fails, mend the code and not the table.
test "a path has the names that it had in versions 1 and 2" {
  for (folder, stem, shot, v1, v2) in [
    ("a/comp/v2/exr", "a_comp.", "a", "comp 2 0", "comp"),
    ("a/renders/1920x1080", "frame.", "a", "main 0 0", "main"),
    ("04_Key-Light/a/version3", "a.", "a", "light 3 0", "key_light"),
    ("comp_02/a", "a.", "a", "02 0 0", "comp"),
    ("fox_1/fox_shadow/v1", "fox_1.", "fox_1", "shadow 1 0", "shadow"),
    ("", "bg_a_ver2_take3_rev1.", "a", "bg 2 1", "bg"),
    ("a/bg/take2", "a.", "a", "bg 2 0", "bg"),
    ("day_v1_take3/a", "bg.", "a", "bg 3 0", "bg"),
    ("fox_v7/a/bg/take2", "a.", "a", "bg 2 0", "bg"),
  ] {
    name = name_in_v1(folder, stem, shot)
    expect "{name.layer} {name.version} {name.revision}" == v1
    expect layer_in_v2(folder, stem, shot) == v2
  }
}

import ./fixtures { empty_folder, folder, jobs_of, show_of, twelve }

test "an empty folder that's named like its files is the newest version, unless one is pinned" {
  listing = [
    folder("sh010/comp/sh010_comp_v001", "sh010_comp_v001", twelve()),
    empty_folder("sh010/comp/sh010_comp_v002"),
  ]
  expect jobs_of("sh010 1001-1012", listing) == ["sh010 comp v002 1001-1012"]
  expect jobs_of("sh010 1001-1012 layers: comp:v1", listing).is_empty()
}

test "an empty folder counts for its own layer alone, and only if the show has that" {
  listing = [
    folder("sh010/bg_v001", "sh010_bg_v001", twelve()),
    folder("sh010/comp_v001", "sh010_comp_v001", twelve()),
    empty_folder("sh010/comp_v002"),
    empty_folder("sh010/notes_v009"),
  ]
  expect jobs_of("sh010 1001-1012", listing) == ["sh010 comp v002 1001-1012"]
  expect show_of("sh010 1001-1012", listing).tracks.map(track => track.name())
    == ["sh010 bg v001", "sh010 comp v002"]
}

test "a layer's empty folder may be inside the version's" {
  listing = [
    folder("sh010/v001/bg", "sh010_bg", twelve()),
    folder("sh010/v001/comp", "sh010_comp", twelve()),
    folder("sh010/v002/bg", "sh010_bg", twelve()),
    empty_folder("sh010/v002/comp"),
  ]
  expect jobs_of("sh010 1001-1012", listing) == ["sh010 comp v002 1001-1012"]
}

test "an empty folder gives its shot a layer that only other shots have files for" {
  listing = [
    folder("sh010/bg/v001", "sh010_bg_v001", twelve()),
    folder("sh010/char/v001", "sh010_char_v001", twelve()),
    folder("sh020/bg/v001", "sh020_bg_v001", twelve()),
    empty_folder("sh020/char/v001"),
  ]
  expect jobs_of("sh010 1001-1012\nsh020 1001-1012", listing)
    == ["sh020 char v001 1001-1006", "sh020 char v001 1007-1012"]
}

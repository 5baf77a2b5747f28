import ./fixtures { empty_folder, folder, jobs_of, sequences_of, show_of, twelve, undotted }
import ./layouts { Layout, Render, one_of_each, tracks_of }

test "an empty folder that's named like its files is the newest version, unless one is pinned" {
  listing = [
    folder("sh010/comp/sh010_comp_v001", "sh010_comp_v001", twelve()),
    empty_folder("sh010/comp/sh010_comp_v002"),
  ]
  expect jobs_of("sh010 1001-1012", listing) == ["sh010 comp v002 1001-1012"]
  expect jobs_of("sh010 1001-1012 layers: comp:v1", listing).is_empty()
}

test "an empty folder counts for its own layer alone, and only if the show has that" {
  listing = [
    folder("sh010/bg_v001", "sh010_bg_v001", twelve()),
    folder("sh010/comp_v001", "sh010_comp_v001", twelve()),
    empty_folder("sh010/comp_v002"),
    empty_folder("sh010/notes_v009"),
  ]
  expect jobs_of("sh010 1001-1012", listing) == ["sh010 comp v002 1001-1012"]
  expect show_of("sh010 1001-1012", listing).tracks.map(track => track.name())
    == ["sh010 bg v001", "sh010 comp v002"]
}

test "a layer's empty folder may be inside the version's" {
  listing = [
    folder("sh010/v001/bg", "sh010_bg", twelve()),
    folder("sh010/v001/comp", "sh010_comp", twelve()),
    folder("sh010/v002/bg", "sh010_bg", twelve()),
    empty_folder("sh010/v002/comp"),
  ]
  expect jobs_of("sh010 1001-1012", listing) == ["sh010 comp v002 1001-1012"]
}

test "an empty folder gives its shot a layer that only other shots have files for" {
  listing = [
    folder("sh010/bg/v001", "sh010_bg_v001", twelve()),
    folder("sh010/char/v001", "sh010_char_v001", twelve()),
    folder("sh020/bg/v001", "sh020_bg_v001", twelve()),
    empty_folder("sh020/char/v001"),
  ]
  expect jobs_of("sh010 1001-1012\nsh020 1001-1012", listing)
    == ["sh020 char v001 1001-1006", "sh020 char v001 1007-1012"]
}

test "a layer that only the shot list names can have an empty version" {
  listing = [
    folder("a/bg_v1", "a_bg", [1]),
    folder("b/bg_v1", "b_bg", [1]),
    empty_folder("b/fx_v2"),
  ]
  expect jobs_of("a 1-1 layers: fx\nb 1-1", listing) == ["a fx 1 + b fx v002 1"]
}

test "a shot that has only an empty folder still needs the other layers" {
  shot_list = "a 1-1\nb 1-1\nc 1-1"
  listing = [
    folder("a/bg_v1", "a_bg", [1]),
    folder("b/fx_v1", "b_fx", [1]),
    empty_folder("c/fx_v2"),
  ]
  expect jobs_of(shot_list, listing) == ["c bg 1 + c fx v002 1"]
  expect jobs_of(shot_list, listing + [folder("b/bg_v1", "b_bg", [1])]) == ["c bg 1 + c fx v002 1"]
}

test "an empty folder that names no new version of a layer changes nothing" {
  listing = [folder("a/comp_v2/exr", "a_comp", [1]), folder("sh9/fx_v1", "sh9_fx", [1])]
  for path in [
    "a/comp_v2", "a/comp_v2/jpg", "a/comp_v1", "a/comp", "a/comp/scripts_v9", "a/fx_v9", "a_v9",
    "sh9/comp_v9", "comp_v9",
  ] {
    expect sequences_of("a 1-1", listing + [empty_folder(path)]) == sequences_of("a 1-1", listing)
  }
}

test "an empty version is one sequence, however many of its folders are listed" {
  for version in ["a/comp/v2", "a/comp_v2"] {
    listing = [folder("a/comp/v1", "a", [1]), empty_folder(version), empty_folder("{version}/exr")]
    expect sequences_of("a 1-1", listing).map(found => found.identity.edition.version) == [1, 2]
  }
}

test "a folder that's called just v2 is empty for each layer of v1" {
  listing = [folder("a/v1", "bg", [1]), folder("a/v1", "fx", [1]), empty_folder("a/v2")]
  expect jobs_of("a 1-1", listing) == ["a bg v002 1 + a fx v002 1"]
}

test "a longer name before the shot is only a layer's if its files are kept under that" {
  light = folder("light/a_v1", "a_light", [1])
  expect jobs_of("a 1-1", [light, empty_folder("key_light/a_v2")]).is_empty()
  comp = folder("04_comp/a_v1", "a", [1])
  expect jobs_of("a 1-1", [comp, empty_folder("04_comp/a_v2")]) == ["a comp v002 1"]
}

test "an empty folder's numbers are left out of its layer's name, as they would be if it had frames" {
  listing = [folder("comp/a/v1", "a", [1]), empty_folder("04_comp/a/v2")]
  expect jobs_of("a 1-1", listing) == ["a comp v002 1"]
  listing_with_no_grade = [
    folder("a/v1", "bg", [1]),
    folder("b/v1", "bg", [1]),
    empty_folder("03_grade/a/v9"),
  ]
  expect jobs_of("a 1-1\nb 1-1 layers: grade", listing_with_no_grade)
    == ["a grade v009 1 + b grade 1"]
}

test "a show whose paths name no layer can have an empty version" {
  expect jobs_of("a 1-1", [folder("a_v1", "a", [1]), empty_folder("a_v2")]) == ["a main v002 1"]
}

test "a thumbnail doesn't hide that a version has no frames" {
  listing = [folder("a/comp_v1", "a_comp", [1]), "./a/comp_v2:\nthumbnail.png\n"]
  expect jobs_of("a 1-1", listing) == ["a comp v002 1"]
}

test "find and dir /s /b show an empty version, by its own line or a log's" {
  older = undotted("sh010/comp/v001/comp.", twelve())
  for line in [
    "./sh010/comp/v002",
    "./sh010/comp/v002/render.log",
    `D:\fox\sh010\comp\v002`,
    "./sh010/comp v002",
    "./sh010/comp v002 4096 2027-01-07 22:04",
    "./sh010/comp.v002/",
    " 9181 4 drwxr-xr-x 2 ana render 4096 Jan  7 22:04 ./sh010/comp/v002",
  ] {
    expect jobs_of("sh010 1001-1012", [older, line]) == ["sh010 comp v002 1001-1012"]
  }
}

test "an empty folder leaves every other layer of every shot as it was" (
  drawn: List<Render>,
  extra: Render,
  layout: Layout,
) {
  failed = Render { ..extra, outcome: :failed }
  renders = one_of_each(drawn)
  [before, after] = [renders, renders + [failed]].map(listed => {
    tracks_of(listed, layout)
      .filter(track => not failed.is_for(track))
      .map(track => (track.name(), track.range, track.chosen.files.size))
  }) else panic("there are two")

  expect before == after
}

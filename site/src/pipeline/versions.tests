import ./fixtures { dir_lines, empty_folder, folder, jobs_of, twelve, undotted }
import ./layouts { Layout, Outcome, Render, Version, one_of_each, tracks_of }

test "dir /s keeps versions apart in German and Spanish, on a drive or a share" {
  for words in ["Verzeichnis von", "Directorio de"] {
    for root in [`D:\show`, `\\nas\show`] {
      heading = " {words} {root}\\sh010\\comp"
      listing = [
        "{heading}\\v001\r\n",
        dir_lines("sh010_comp", twelve(), "11:00"),
        "{heading}\\v002\r\n",
        dir_lines("sh010_comp", twelve(lost: [1005]), "12:00"),
      ]
      expect jobs_of("sh010 1001-1012", listing) == ["sh010 comp v002 1005"]
    }
  }
}

test "however folders are named, a layer has the frames of its newest or pinned one" (
  drawn: List<Render>,
  layout: Layout,
  comp_pin: Version?,
) {
  renders = one_of_each(drawn)
  tracks = tracks_of(renders, layout, requests: comp_pin.map(pin => "layers: comp:v{pin}") else "")
  for render in renders {
    pin = if render.layer == :comp { comp_pin } else { none }
    found = tracks.first_where(track => render.is_for(track))
    if pin is none
        and renders.all(other => other.layer != render.layer or other.outcome == :failed) {
      expect found is none
      continue
    }

    track = found else panic("a layer was dropped")
    versions = renders.filter(other => other.is_for(track))
    wanted = pin else versions.map(other => other.version).max() else render.version
    expect track.chosen.edition.version == wanted
    expect track.chosen.files.keys()
      == versions.filter(other => other.version == wanted).flat_map(other => other.frames())
  }
}

test "a render with no version doesn't outrank v002 by borrowing the show's" {
  listing = [
    folder("fox_v7/sh010/comp", "comp", twelve()),
    folder("fox_v7/sh010/comp/v002", "comp", twelve(lost: [1005])),
  ]
  expect jobs_of("sh010 1001-1012", listing) == ["sh010 comp v002 1005"]
}

test "a version in the show's folder changes nothing for a layer that has its own" (
  renders: List<(Version?, Outcome)>,
) {
  if renders.all(it => it.0 is none) { return }
  [plain, versioned] = ["fox", "fox_v2"].map(show => {
    listing = renders.map(((version, outcome)) => {
      frames = Render { shot: :sh010, layer: :comp, version: 1, outcome }.frames()
      folder("{show}/sh010/comp/{version.map(it => "v{it}") else "exr"}", "comp", frames)
    })

    jobs_of("sh010 1001-1012", listing)
  }) else panic("there are two")

  expect plain == versioned
}

test "a folder above the shot gives the version if the layer has no other" {
  older = folder("delivery_v1/a/comp", "comp", [1, 2])
  expect jobs_of("a 1-2", [older, folder("delivery_v2/a/comp", "comp", [1])]) == ["a comp v002 2"]
  expect jobs_of("a 1-2", [older, empty_folder("delivery_v2/a/comp")]) == ["a comp v002 1-2"]
}

test "a version whose frame numbers are between underscores isn't passed over" {
  newer = twelve(lost: [1005]).map(frame => "./sh010/comp/v002/sh010_{frame}_v002.exr\n")
  expect jobs_of("sh010 1001-1012", newer + [undotted("sh010/comp/v001/sh010.", twelve())])
    == ["sh010 comp v002 1005"]
}

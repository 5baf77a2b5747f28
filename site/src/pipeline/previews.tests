// Previews, which mustn't pass for the render.
import ./fixtures { jobs_of, render, rows, twelve }

const shot = "sh010 1001-1012"

test "a version that has only its jpgs is empty" {
  jpgs = render("comp", version: "v002", format: "jpg")
  expect jobs_of(shot, [render("comp"), jpgs]) == ["sh010 comp v002 1001-1012"]
  expect jobs_of(shot, [render("comp"), render("comp", version: "v002", format: "dpx")]).is_empty()
  expect jobs_of(shot, [render("comp", format: "jpg"), jpgs]).is_empty()
  expect jobs_of("{shot} layers: comp:v1", [render("comp"), jpgs]).is_empty()
}

table Format | extension: Str | is_preview: Bool {
  exr        | "exr"          | false
  png        | "png"          | false
  vdb        | "vdb"          | false
  jpg        | "jpg"          | true
  jpeg       | "JPEG"         | true
  webp       | "webp"         | true
}

// These are in order, from the oldest to the newest.
table Render | label: Str   | version: Int {
  first      | "v001"       | 1
  second     | "v002_take1" | 2
  third      | "v002_take2" | 2
  fourth     | "v003"       | 3
}

// The previews are whole and the renders lack 1005, so the job shows which was checked.
test "previews are only checked if nothing as old or older has another format" (
  drawn: Set<(Render, Format)>,
  pin: Render?,
) {
  listed = drawn.keys()
  allowed = listed.map(it => it.0).filter(it => pin is none or pin?.version == it.version)
  wanted = allowed.max_by(it => Int(it)) else return
  listing = listed.map(((edition, format)) => {
    lost: List<Int> = if format.is_preview { [] } else { [1005] }
    rows("sh010_comp_{edition.label}.####.{format.extension}", frames: twelve(lost: lost))
  })

  rendered = listed.filter(it => not it.1.is_preview).map(it => it.0)
  expected = if rendered.has(wanted) {
    "sh010 comp {wanted.label} 1005"
  } else if rendered.any(it => Int(it) < Int(wanted)) {
    "sh010 comp {wanted.label} 1001-1012"
  } else {
    ""
  }

  request = pin.map(it => "layers: comp:v{it.version}") else ""
  expect jobs_of("{shot} {request}", listing).join("") == expected
}

test "a version's folder is empty if it has only previews, whatever those are called" {
  for path in [
    "v002/preview/sh010_comp_v002", "v002/sh010_comp_v002_small", "v002/sh010_comp_v001",
  ] {
    previews = rows("sh010/comp/{path}.####.jpg")
    expect jobs_of(shot, [render("comp"), previews]) == ["sh010 comp v002 1001-1012"]
    expect jobs_of(shot, [render("comp"), previews, render("comp", version: "v002")]).is_empty()
    expect jobs_of(shot, [render("comp", format: "jpg"), previews]).is_empty()
  }
}

test "another layer's or another shot's format doesn't make jpgs into previews" {
  others = [
    rows("sh010_bg_v001.####.exr"), rows("sh020_bg.####.exr"), rows("sh020_comp_v001.####.exr"),
  ]
  expect jobs_of(
    "{shot}\nsh020 1001-1012",
    others + [render("comp", version: "v002", format: "jpg")],
  ).is_empty()
}

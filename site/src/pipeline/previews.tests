// Previews, which mustn't pass for the render.
import ./fixtures { jobs_of, rows }

const shot = "sh010 1001-1012"

fn comp(version: Str, format: Str) -> Text {
  rows("sh010/comp/{version}/sh010_comp_{version}.####.{format}")
}

test "a version that has only its jpgs is empty" {
  expect jobs_of(shot, [comp("v001", "exr"), comp("v002", "jpg")]) == ["sh010 comp v002 1001-1012"]
  expect jobs_of(shot, [comp("v001", "exr"), comp("v002", "dpx")]).is_empty()
  expect jobs_of(shot, [comp("v001", "jpg"), comp("v002", "jpg")]).is_empty()
  expect jobs_of("{shot} layers: comp:v1", [comp("v001", "exr"), comp("v002", "jpg")]).is_empty()
}

// A lone image, which may be a thumbnail or a render that stopped after one frame.
import ./fixtures { jobs_of, sequences_of, twelve, undotted }

test "a version that stopped after one frame isn't taken for a thumbnail" {
  for path in ["sh010/comp/VERSION/comp", "sh010/VERSION/sh010_comp", "sh010_VERSION_comp"] {
    older = undotted(path.replace("VERSION", "v001"), twelve())
    newer = undotted(path.replace("VERSION", "v002"), [1001])
    expect jobs_of("sh010 1001-1012", [older, newer]) == ["sh010 comp v002 1002-1012"]
  }
}

test "a layer that stopped after one frame is found if another shot has it" {
  listing = [
    undotted("a/bg", [1, 2]),
    undotted("a/fx", [1, 2]),
    undotted("b/bg", [1, 2]),
    undotted("b/fx", [1]),
  ]
  expect jobs_of("a 1-2\nb 1-2", listing) == ["b fx 2"]
}

test "a lone image is still a thumbnail if no layer has frames like it" {
  listing = [undotted("a/comp/v1/comp", [1, 2])]
  for still in ["a/comp/v2/comp1.jpg", "a/comp/v2/poster1.exr", "sh9/comp/v2/comp1.exr"] {
    expect sequences_of("a 1-2", listing + [still]) == sequences_of("a 1-2", listing)
  }
}

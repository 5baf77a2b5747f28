import time { Date }
import ./listing { read_listing }
import ./ranges { compact }

fn sequences_in(text: Str) -> List<Sequence> {
  find_sequences(
    read_listing(text, Date { year: 2027, month: 1, day: 8 }),
    ShotNames(["sh010"]),
    [],
  )
}

fn summaries(text: Str) -> List<Text> {
  sequences_in(text)
    .map(found => "{found.path()} v{found.identity.edition.version} {compact(found.frames(), 1)}")
}

test "files are one sequence only if all but their numbers is the same" {
  expect summaries("""
    a/sh010_v1.1002.exr
    a/sh010_v2.1003.exr
    a/sh010_v1.1001.exr
    a/sh010_v1.1003.jpg
    b/sh010_v1.1003.exr
    c/9.png
    c/10.png
    """)
    == [
      "a/sh010_v1.####.exr v1 1001-1002",
      "a/sh010_v2.####.exr v2 1003",
      "a/sh010_v1.####.jpg v1 1003",
      "b/sh010_v1.####.exr v1 1003",
      "c/#.png v0 9-10",
    ]
}

test "stills and hidden files aren't frames" {
  stills = "poster.png\nposter_v001.png\nposter_v002.png\nsh010/sh010.png\n._sh010.1001.exr"
  expect summaries(stills).is_empty()
  expect summaries("sh010/comp0001.png\nsh010/comp0002.png") == ["sh010/comp####.png v0 1-2"]
}

test "of two lines for one frame, the later file counts, whichever is listed first" {
  (earlier, later) = ("a.1.exr 5 2027-01-07 10:00", "a.1.exr 900 2027-01-07 11:00")
  for text in ["{earlier}\n{later}", "{later}\n{earlier}"] {
    expect sequences_in(text)[0].files[1].size == 900
  }
}

test "of two lines for one frame that have the same time or none, the one that's pasted later counts" {
  for time in ["2027-01-07 10:00", ""] {
    expect sequences_in("a.1.exr 5 {time}\na.1.exr 900 {time}")[0].files[1].size == 900
  }
}

test "an empty folder for a newer version is a sequence with no frames" {
  expect summaries("sh010/comp/v1:\n\nsh010/comp/v2:\ncomp.1.exr\n\nsh010/comp/v3:\n")
    == ["sh010/comp/v2/comp.#.exr v2 1", "sh010/comp/v3/####.exr v3 "]
}

test "the layer or the version may come after the frame number" {
  found = sequences_in("sh010.1001.light2.exr\nsh010.1002.light2.exr\nsh010_fx.1001.v3.exr")
  expect found.map(
    it => "{it.path()} {it.identity.layer} {it.identity.edition.version} {it.files.size}"
  ) == ["sh010.####.light2.exr light2 0 2", "sh010_fx.####.v3.exr fx 3 1"]
}

test "a frame number is found whatever sets it off from the words that follow" {
  (before, after) = (each(".", "_", "-", " "), each(".", "_", "-"))
  name = "x/sh010{before}####{after}{each("beauty", "L", "v2", "beauty.denoised", "comp_v002")}.exr"
  found = sequences_in("{name.replace("####", "0999")}\n{name.replace("####", "1000")}")
  expect found.map(it => "{it.path()} {compact(it.frames(), 1)}") == ["{name} 999-1000"]
}

test "a lone image with a number in the middle of its name is a still" {
  expect summaries("sh010_2027_poster.png\nsh010_poster_1080_v2.png\nsh010.1001 copy.exr")
    .is_empty()
}

test "a render with other padding doesn't fill a hole" {
  expect summaries("a.0001.exr\na.0003.exr\na.1.exr\na.2.exr\na.3.exr")
    == ["a.#.exr v0 1-3", "a.####.exr v0 1,3"]
}

test "a sequence's path and frames spell just the files that were listed" (drawn: List<(u8, u8)>) {
  listed = drawn.map(((frame, padding)) => "a.{Int(frame).zero_pad(1 + Int(padding) % 5)}.exr")
  spelled = sequences_in(listed.join("\n")).flat_map(found => {
    found.frames().map(frame => "a.{frame.zero_pad(found.path().count("#"))}.exr")
  })

  expect spelled.sorted() == Set.of(listed).keys().sorted()
}

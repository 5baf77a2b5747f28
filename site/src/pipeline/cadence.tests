import ./fixtures { folder, jobs_of, twelve }

const odd: List<Int> = [1001, 1003, 1005, 1007, 1009, 1011]
const even: List<Int> = [1002, 1004, 1006, 1008, 1010, 1012]

fn char(version: Int, frames: [Int]) -> Text {
  folder("sh010/char/v00{version}", "sh010_char_v00{version}", frames)
}

test "an older version on ones or on the other beat makes no false gaps, and hides no real one" {
  shot_list = "sh010 1001-1012 on twos"
  for older in [char(1, twelve()), char(1, odd)] {
    expect jobs_of(shot_list, [older, char(2, even)]).is_empty()
    expect jobs_of(shot_list, [older, char(2, even.filter(frame => frame != 1006))])
      == ["sh010 char v002 1006"]
  }
}

test "a pinned version keeps its own beat" {
  expect jobs_of("sh010 1001-1012 on twos layers: char:v1", [char(1, even), char(2, odd)])
    .is_empty()
}

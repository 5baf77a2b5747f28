import ./fixtures { folder, jobs_of, show_of, twelve }

const odd: List<Int> = [1001, 1003, 1005, 1007, 1009, 1011]
const even: List<Int> = [1002, 1004, 1006, 1008, 1010, 1012]

fn char(version: Int, frames: [Int]) -> Text {
  folder("sh010/char/v00{version}", "sh010_char_v00{version}", frames)
}

test "an older version on ones or on the other beat makes no false gaps, and hides no real one" {
  shot_list = "sh010 1001-1012 on twos"
  for older in [char(1, twelve()), char(1, odd)] {
    expect jobs_of(shot_list, [older, char(2, even)]).is_empty()
    expect jobs_of(shot_list, [older, char(2, even.filter(frame => frame != 1006))])
      == ["sh010 char v002 1006"]
  }
}

test "a pinned version keeps its own beat" {
  expect jobs_of("sh010 1001-1012 on twos layers: char:v1", [char(1, even), char(2, odd)])
    .is_empty()
}

test "a layer that the shot list names twice gets both its step and its pin" {
  listing = [folder("sh010/bg", "bg", twelve()), char(1, odd), char(2, [1001])]
  for requests in ["char:v1 char:twos", "char:twos bg char:v1", "char char:twos:v1 char:ones:v2"] {
    expect jobs_of("sh010 1001-1012 layers: {requests}", listing).is_empty()
  }
}

test "three frames and the shot's last are too few to settle the beat" {
  shot_list = "sh010 1001-1012 on twos"
  expect jobs_of(shot_list, [char(1, odd), char(2, [1002, 1004, 1006, 1012])])
    == ["sh010 char v002 1001-1011x2"]
  expect jobs_of(shot_list, [char(1, odd), char(2, even[..4])]) == ["sh010 char v002 1010-1012x2"]
}

test "twos aren't guessed from the newest version alone" {
  expect jobs_of("sh010 1001-1012", [char(1, twelve()), char(2, even)])
    == ["sh010 char v002 1001-1011x2"]
}

type Beat = Int where 0 <= it <= 3
type Spacing = Int where 1 <= it <= 4
type ShotFrame = Int where 1001 <= it <= 1024

// A render of frames 1001 to 1024, which may have had the last one added off its step.
data Render { step: Spacing, beat: Beat, lost: List<ShotFrame>, adds_last: Bool }

fn Render.meant(self) -> List<Int> {
  List.filled_by(24, at => 1001 + at).filter(frame => (frame - 1001) % @step == @beat % @step)
}

fn Render.on_disk(self) -> List<Int> {
  kept = @meant().filter(frame => @lost.all(other => other != frame))
  if @adds_last and not kept.has(1024) { kept + [1024] } else { kept }
}

test "a version with four frames lacks just those that it lost, whatever else is listed" (
  delivered: Render,
  older: Render,
  newer: Render?,
  bg: Render,
  is_layer_step: Bool,
) {
  on_disk = delivered.on_disk()
  if on_disk.count(frame => frame < 1024) < 4 { return }
  var listing =
    [char(1, older.on_disk()), char(2, on_disk), folder("sh010/bg", "bg", bg.on_disk())].list()
  var shot_list = if is_layer_step {
    "sh010 1001-1024 layers: char:{delivered.step}"
  } else {
    "sh010 1001-1024 on {delivered.step} layers: char"
  }

  if newer is some(render) {
    listing.push(char(3, render.on_disk()))
    shot_list.add(":v2")
  }

  track =
    show_of(shot_list, listing).tracks.first_where(it => it.layer == "char") else panic("no char")
  wanted = List.filled_by(track.range.count(), index => Int(track.range.frame_at(index)))
  expect wanted == delivered.meant()
  expect track.chosen.files.keys().map(frame => Int(frame)) == on_disk
}

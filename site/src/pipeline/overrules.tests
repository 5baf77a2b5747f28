import ./fixtures { show_of }
import ./survey { Survey, Verdict }

// Rejects a shot's one frame in the first listing, and judges it in the second.
fn verdict_after(before: Text, after: Text) -> Verdict {
  id = FrameId { track: 0, index: 0 }
  rulings = overruled(Rulings {}, show_of("a 1-1", [before]), [id], :reject)
  Survey(show_of("a 1-1", [after]), rulings, 50).verdict(id)
}

test "a rejection outlasts a change from ls to find" {
  expect verdict_after(
    "-rw-r--r-- 1 ana render 2.0M Jan  7 22:04 a_bg.1.exr",
    "./a_bg.1.exr 2051777 2027-01-07 22:04",
  ) == :rejected
}

type Minute = Int where 10 <= it <= 58
data Render { size: u32, minute: Minute, second: Minute }

// Each tool says a different amount about the same file.
fn Render.dated_lines(self) -> List<Text> {
  bytes = Int(@size) + 1
  [
    "a_bg.1.exr 2027-01-07 22:{@minute}",
    "a_bg.1.exr {bytes} 2027-01-07 22:{@minute}:{@second}",
    "-rw-r--r-- 1 ana render {bytes} Jan  7 22:{@minute} a_bg.1.exr",
    "-rw-r--r-- 1 ana render {bytes.ceil_div(1024)}K Jan  7 22:{@minute} a_bg.1.exr",
    "01/07/2027  10:{@minute} PM {bytes.with_commas()} a_bg.1.exr",
  ]
}

test "whichever tools list it, a frame stays rejected until it's written again" (render: Render) {
  lines = render.dated_lines() + ["a_bg.1.exr"]
  for before in lines {
    for after in lines { expect verdict_after(before, after) == :rejected }
  }

  again = Render { ..render, minute: if render.minute == 58 { 10 } else { render.minute + 1 } }
  for before in render.dated_lines() {
    for after in again.dated_lines() { expect verdict_after(before, after) == :good }
  }
}

test "with no times to go by, a new size is a new file" {
  expect verdict_after("a_bg.1.exr 500", "a_bg.1.exr 500 2027-01-07 22:04") == :rejected
  expect verdict_after("a_bg.1.exr 500", "a_bg.1.exr 501 2027-01-07 22:04") == :good
}

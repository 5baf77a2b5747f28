// Two copies of one version, of which only one is checked.
import ./fixtures { jobs_of, rows, sequences_of, show_of, twelve }
import ./notes { unchecked_copies }

const shot = "sh010 1001-1012"
const path = "sh010/comp/v001/sh010_comp_v001.####.exr"

fn set_aside(listing: [Text]) -> List<Text> {
  unchecked_copies(sequences_of(shot, listing), show_of(shot, listing))
}

test "an older, whole backup doesn't hide a hole" {
  holed = rows("renders/{path}", frames: twelve(lost: [1005]), clock: "14:00")
  listing = [rows("backup/{path}", clock: "10:00"), holed]
  expect jobs_of(shot, listing) == ["sh010 comp v001 1005"]
  expect set_aside(listing) == ["backup/{path}"]

  tied = [rows("backup/{path}", clock: "14:00"), holed]
  expect jobs_of(shot, tied).is_empty()
  expect set_aside(tied) == ["renders/{path}"]
}

type Hour = Int where 10 <= it <= 12
type Count = Int where 1 <= it <= 3

// Its first frame was patched at `patched`, and the rest were written at 09:00.
data Written { count: Count, patched: Hour?, is_dpx: Bool }

test "the better format wins, then the latest file, then the most frames, then the first" (
  drawn: (Written, Written),
) {
  (first, second) = drawn
  listing = [("x", first), ("y", second)].map(((name, it)) => {
    named = "{name}/a_bg.####.{if it.is_dpx { "dpx" } else { "exr" }}"
    frames = twelve()[..it.count]
    hour =
      it.patched else return frames.map(frame => "{named.replace("####", "{frame}")}\n").join("")
    rows(named, frames: frames[..1], clock: "{hour}:00")
      + rows(named, frames: frames[1..], clock: "09:00")
  })

  is_second = if first.is_dpx != second.is_dpx {
    first.is_dpx
  } else if first.patched is some(one) and second.patched is some(other) and one != other {
    other > one
  } else {
    second.count > first.count
  }

  checked = show_of("a 1001-1003", listing).tracks[0].chosen.pattern?.folder
  expect checked == if is_second { "y" } else { "x" }
}

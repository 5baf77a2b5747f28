// Two copies of one version, of which only one is checked.
import ./fixtures { jobs_of, rows, sequences_of, show_of, twelve }
import ./notes { unchecked_copies }

const shot = "sh010 1001-1012"
const path = "sh010/comp/v001/sh010_comp_v001.####.exr"

fn set_aside(listing: [Text]) -> List<Text> {
  unchecked_copies(sequences_of(shot, listing), show_of(shot, listing))
}

test "an older, whole backup doesn't hide a hole" {
  holed = rows("renders/{path}", frames: twelve(lost: [1005]), clock: "14:00")
  listing = [rows("backup/{path}", clock: "10:00"), holed]
  expect jobs_of(shot, listing) == ["sh010 comp v001 1005"]
  expect set_aside(listing) == ["backup/{path}"]

  tied = [rows("backup/{path}", clock: "14:00"), holed]
  expect jobs_of(shot, tied).is_empty()
  expect set_aside(tied) == ["renders/{path}"]
}

// Quoted cells in a shot list.
import ./fixtures { jobs_of, rows, twelve }
import ./shots { read_shots }

test "a line break in a cell doesn't lose the rest of its row" {
  sheet = "Shot,Description,First,Last,Layers\nsh010,\"Fox runs.\nAdd dust.\",1001,1012,comp:v1"
  shot_list = sheet.replace(",", each(",", "\t"))
  listing = [
    rows("sh010/comp/v001/sh010_comp_v001.####.exr", frames: twelve(lost: [1005])),
    rows("sh010/comp/v002/sh010_comp_v002.####.exr"),
  ]
  expect jobs_of(shot_list, listing) == ["sh010 comp v001 1005"]
  expect read_shots(shot_list).problems.is_empty()
}

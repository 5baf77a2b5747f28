// Revs and takes, which count within a version.
import ./fixtures { rows, show_of, twelve }
import ./jobs { Plan }
import ./rulings { Rulings }
import ./sheet { sheet_csv }
import ./survey { Survey }

fn csv_jobs(listing: [Text]) -> List<Text> {
  show = show_of("sh010 1001-1012", listing)
  sheet_csv(Plan(Survey(show, Rulings {}, 50), 1800), show).lines()[1..].map(line => Text(line))
}

test "an older rev's later take doesn't hide a hole" {
  listing = [
    rows("sh010/comp/sh010_comp_v002_rev1_take3.####.exr"),
    rows("sh010/comp/sh010_comp_v002_rev2_take1.####.exr", frames: twelve(lost: [1005])),
  ]
  expect csv_jobs(listing) == ["1,,sh010,comp,v002_rev2_take1,1005,1,45"]
}

test "a take that has no version is called a take" {
  listing = [
    rows("sh010/comp/take1/sh010_comp.####.exr"),
    rows("sh010/comp/take2/sh010_comp.####.exr", frames: twelve(lost: [1005])),
  ]
  expect csv_jobs(listing) == ["1,,sh010,comp,take2,1005,1,45"]
}

// A rejection stays on its file when the shot list or the listing is replaced.
import test_tabs { BrowserTab }
import ../page_steps { inspect, jobs, jobs_with, open_show, open_stage }
import ../pipeline/fixtures { folder, render, rows, twelve }

with test_tabs

// Rejects 1001 of the strip that's called `strip`.
fn open_rejected(listing: Text, strip: Str = "sh010 comp") -> BrowserTab {
  tab = open_show("sh010 1001-1012", [listing])
  open_stage(tab, "Damage")
  inspect(tab, "{strip} 1001-1012: Good")
  tab.click("Reject")
  tab
}

test "a rejection outlasts the shot's being respelled, until its file is written again" {
  set_time_limit(2m)
  tab = open_rejected(render("comp"))
  expect jobs_with(tab, "Shot list", "Shot,First,Last\nSH010,1001,1012") == ["SH010 comp v001 1001"]
  tab.reload()
  expect jobs(tab) == ["SH010 comp v001 1001"]
  again = render("comp", [1001], clock: "13:00") + render("comp", twelve(lost: [1001]))
  expect jobs_with(tab, "File listing", again).is_empty()
}

test "a rejection outlasts a listing from the folder above, and can be taken back there" {
  set_time_limit(2m)
  (show, path, name, before, after, job) = each(
    ("fox_v7", "sh010/comp", "sh010_comp", "sh010 comp", "sh010 comp", "sh010 comp v007 1001"),
    ("fox", "sh010/v001", "sh010_v001", "sh010 main", "sh010 fox", "sh010 fox v001 1001"),
  )
  inside = rows("./{path}/{name}.####.exr")
  tab = open_rejected(inside, before)
  expect jobs_with(tab, "File listing", folder("{show}/{path}", name, twelve())) == [job]
  open_stage(tab, "Damage")
  inspect(tab, "{after} 1001: Rejected")
  tab.click("Restore 1001")
  expect jobs(tab).is_empty() and jobs_with(tab, "File listing", inside).is_empty()
}

test "a rejection doesn't pass to a new version whose files look the same" {
  set_time_limit(2m)
  older = rows("sh010/comp/v001/sh010_comp.####.exr")
  tab = open_rejected(older)
  expect jobs_with(tab, "File listing", older + older.replace("v001", "v002")).is_empty()
  expect jobs_with(tab, "File listing", older) == ["sh010 comp v001 1001"]
}

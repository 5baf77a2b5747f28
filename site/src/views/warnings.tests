import test_tabs { css }
import ../page_steps { open_show, open_stage }
import ../pipeline/fixtures { dir_lines, files, twelve }

with test_tabs

const mixed_warning = "In sh010 comp, versions may be mixed: a frame's file name is listed more than once, with no folder and no version. Paste a listing with folders, as from ls -lR or find."

test "frames that are listed twice with no folder are warned of on every stage" {
  set_time_limit(2m)
  newer = dir_lines("sh010_comp", twelve(lost: [1005]), "12:00")
  tab = open_show("sh010 1001-1012", [dir_lines("sh010_comp", twelve(), "11:00"), newer])
  for stage in ["Sequences", "Layers", "Damage", "Jobs", "Paste"] {
    open_stage(tab, stage)
    expect tab.texts(css(".warnings li")) == [mixed_warning]
  }

  expect tab.texts(css("[role=tab] small"))[3..] == ["0 to rerender", "0 jobs"]
  tab.type("File listing", newer)
  open_stage(tab, "Jobs")
  expect tab.count(css(".warnings")) == 0 and tab.texts(css(".parts li")) == ["sh010 comp 1005"]
}

test "a sequence that's taken for a second copy is warned of where the jobs are" {
  set_time_limit(2m)
  tab = open_show("a 1-3", [files("backup/a/comp", "999"), files("a/comp", "9.9", clock: "18:00")])
  open_stage(tab, "Jobs")
  expect tab.texts(css(".warnings li")) == [
    "Taken for a second copy, so not checked: backup/a/comp.####.exr. If that's the one to deliver, or another layer, paste a listing without the one that Sequences shows as checked.",
  ]
}

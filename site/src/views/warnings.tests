import test_tabs { BrowserTab, css, role }
import ../page_steps { jobs, open_show, open_stage }
import ../pipeline/fixtures { dir_lines, files, render, rows, twelve }

with test_tabs

const mixed_warning = "In sh010 comp, versions may be mixed: a frame's file name is listed more than once, with no folder and no version. Paste a listing with folders, as from ls -lR or find."

test "frames that are listed twice with no folder are warned of on every stage" {
  set_time_limit(2m)
  newer = dir_lines("sh010_comp", twelve(lost: [1005]), "12:00")
  tab = open_show("sh010 1001-1012", [dir_lines("sh010_comp", twelve(), "11:00"), newer])
  for stage in ["Sequences", "Layers", "Damage", "Jobs", "Paste"] {
    open_stage(tab, stage)
    expect tab.texts(css(".warnings li")) == [mixed_warning]
  }

  expect tab.texts(css("[role=tab] small"))[3..] == ["0 to rerender", "0 jobs"]
  tab.type("File listing", newer)
  expect jobs(tab) == ["sh010 comp 1005"] and tab.count(css(".warnings")) == 0
}

test "a sequence that's taken for a second copy is warned of where the jobs are" {
  set_time_limit(2m)
  tab = open_show("a 1-3", [files("backup/a/comp", "999"), files("a/comp", "9.9", clock: "18:00")])
  open_stage(tab, "Jobs")
  expect tab.texts(css(".warnings li")) == [
    "Taken for a second copy, so not checked: backup/a/comp.####.exr. If that's the one to deliver, or another layer, paste a listing without the one that Sequences shows as checked.",
  ]
}

// The warnings, which have to be the same on every stage, and then the jobs.
fn outcome(tab: BrowserTab) -> List<Text> {
  open_stage(tab, "Paste")
  messages = tab.texts(css(".warnings li"))
  for stage in ["Sequences", "Layers", "Damage", "Jobs"] {
    open_stage(tab, stage)
    expect tab.texts(css(".warnings li")) == messages
  }

  messages + jobs(tab)
}

test "frames between the steps are warned of, until the list gives their layer a step" {
  set_time_limit(2m)
  (request, expected) = each(
    (
      "",
      "Frames between the steps are on disk, but aren't checked: sh010 comp. To check them, write “layers: comp:ones” or the like in the shot list.",
    ),
    ("layers: comp:ones", "sh010 comp v001 1006"),
    ("layers: comp:twos", ""),
  )
  tab = open_show("sh010 1001-1012 on twos {request}", [
    render("char", [1001, 1003, 1005, 1007, 1009, 1011, 1012]),
    render("comp", twelve(lost: [1006])),
  ])
  expect outcome(tab).join("\n") == expected
}

test "a simulation that feeds nothing is warned of, until it's linked" {
  set_time_limit(2m)
  tab = open_show("sh010 1001-1012", [
    render("sim", twelve(lost: [1005])),
    render("water"),
    render("comp"),
  ])
  expect outcome(tab) == [
    "No layer is built from sim, so damage there goes no further. Say what's built from it under Layers.",
    "sh010 sim v001 1005",
  ]
  open_stage(tab, "Layers")
  tab.type("water is built from", "s")
  tab.click(role(:option, "sim"))
  expect outcome(tab) == ["sh010 sim v001 1005", "sh010 water v001 1005", "sh010 comp v001 1005"]
  expect tab.texts(css("[role=tab] small"))[4] == "3 jobs"
}

test "a change that can't be read is warned of, and its shot is still checked" {
  set_time_limit(2m)
  tab = open_show("sh010 1001-1012 changed on 2027-01-07 18:30", [
    render("comp", twelve(lost: [1005])),
  ])
  expect outcome(tab) == [
    "A change couldn't be read, so stale frames could be missed: sh010. Write it as in “changed 2027-01-07 18:30”, ahead of any layers.",
    "sh010 comp v001 1005",
  ]
}

test "a warning names the first five, and counts the rest" {
  set_time_limit(2m)
  shots = List.filled_by(7, at => "s{at + 1}")
  tab = open_show(
    shots.map(shot => "{shot} 1-5 on twos").join("\n"),
    shots.map(shot => files("{shot}_bg", "99999")),
  )
  expect tab.texts(css(".warnings li")).map(message => Text(message.cut('.').0)) == [
    "Frames between the steps are on disk, but aren't checked: s1 bg, s2 bg, s3 bg, s4 bg, s5 bg and 2 more",
  ]
}

test "numbered files that aren't read as frames are warned of, in one message" {
  set_time_limit(2m)
  tab = open_show("sh010 1001-1012", [
    render("comp"),
    render("char", format: "iff"),
    rows("sh010/light2/v001/sh010_####_light2.exr"),
  ])
  expect outcome(tab) == [
    "Numbered, but not read as frames, so not checked: sh010/char/v001/sh010_char_v001.####.iff, sh010/light2/v001/sh010_####_light2.exr. The format is unknown, or the frame number isn't where it's looked for.",
  ]
}

test "logs and scripts aren't warned of" {
  set_time_limit(2m)
  tab = open_show("sh010 1001-1012", [
    render("comp"),
    rows("sh010/logs/sh010_comp_v001.####.log"),
    rows("sh010/nuke/sh010_comp_v00####.nk", frames: [1, 2, 3, 4]),
  ])
  expect outcome(tab).is_empty()
}

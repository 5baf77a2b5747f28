// Cases that each use several rules at once, from the pasted text to what the page shows.
import test_tabs { BrowserTab, css }
import ./page_steps { inspect, jobs, jobs_with, open_pasted, open_saved, open_stage }
import ./pipeline/fixtures { odd_frames, render, rows, simulated_shot, twelve }

with test_tabs

const shot = "sh010 1001-1012"

fn warnings(tab: BrowserTab) -> List<Text> { tab.texts(css(".warnings li")) }

// Each shot's name, its priority, its count of frames and when it's done.
fn shots(tab: BrowserTab) -> List<Text> {
  tab.texts(css("[aria-label=Shots] td")).chunks(4).map(cells => cells.join("|"))
}

// Which jobs each one waits for.
fn waits(tab: BrowserTab) -> List<Text> { tab.texts(css("[aria-label=Jobs] td:nth-child(5)")) }

test "one typed line gives a priority, a step, a change, a pin and a description" {
  set_time_limit(2m)
  line = "{shot} (priority 2) - Fox runs, on twos; changed 2027-01-07 6:30 pm. layers: comp:v2 # was priority 1"
  tab = open_pasted(line, [
    render("comp"),
    render("comp", odd_frames(), version: "v002"),
    render("comp", version: "v003").replace("2027-01-07", "2027-01-08"),
  ])
  expect jobs(tab) == ["sh010 comp v002 1001-1011x2"]
  expect shots(tab) == ["sh010|2|6|5m"] and warnings(tab) == []
  open_stage(tab, "Damage")
  expect tab.screen().contains("Fox runs was priority 1")
}

// A full comp, in which 1005 has that many bytes.
fn comp_with_dip(path: Str, bytes: Int, clock: Str = "12:00") -> Text {
  rows(path, twelve(lost: [1005]), clock) + rows(path, [1005], clock).replace("9000", "{bytes}")
}

test "a keep outlasts a respelled shot and a listing from above, but not a new file" {
  set_time_limit(2m)
  path = "sh010/comp/sh010_comp.####.exr"
  tab = open_pasted(shot, [comp_with_dip(path, 900)])
  open_stage(tab, "Damage")
  inspect(tab, "sh010 comp 1005: Too small")
  tab.click("Keep 1005")
  expect jobs_with(tab, "Shot list", shot.upper_ascii()) == []
  expect jobs_with(tab, "File listing", comp_with_dip("fox_v7/{path}", 900)) == []
  open_stage(tab, "Damage")
  expect tab.is_visible("1 kept")
  expect jobs_with(tab, "File listing", comp_with_dip("fox_v7/{path}", 900, "13:00"))
    == ["SH010 comp v007 1005"]
}

test "work that was saved as version 2 opens with all its settings" {
  set_time_limit(2m)
  listing = comp_with_dip("sh010/comp/v001/sh010_comp_v001.####.exr", 4000)
  tab = open_saved(
    2,
    shot,
    [listing],
    [
      `"small_percent":40,"job_minutes":15,"machines":3`,
      `"night":{"start":"2027-01-09T23:00:00.000Z","deliver_by":"2027-01-10T01:00:00.000Z"}`,
    ],
  )
  expect tab.texts(css("h2")) == ["Nothing to rerender"]
  expect jobs_with(tab, "Shot list", "sh010 1001-1013") == ["sh010 comp v001 1013"]
  expect ["Minutes in a job", "Machines", "Start", "Deliver by"].map(field => tab.value(field))
    == ["15", "3", "2027-01-09T23:00", "2027-01-10T01:00"]
  open_stage(tab, "Damage")
  expect tab.value("Too small is under") == "40"
}

test "an empty version is found under a heading that ls puts in double quotes" {
  set_time_limit(2m)
  files =
    twelve().map(frame => "-rw-r--r-- 1 ana render 9000 Jan  7 12:00 sh010_comp.{frame}.exr\n")
  tab = open_pasted(shot, [
    "\"./Fox's Tale/sh010/v001\":\ntotal 12\n{files.join("")}\n",
    "\"./Fox's Tale/sh010/v002\":\ntotal 0\n",
  ])
  expect jobs(tab) == ["sh010 comp v002 1001-1012"]
}

test "warnings of several kinds come in a set order" {
  set_time_limit(2m)
  tab = open_pasted("{shot} priority 0 changed Jan 7\na\nb\nc\nd", [
    render("comp"),
    render("comp", shot: "sh020"),
    render("char", format: "iff"),
  ])
  expect jobs(tab) == []
  expect warnings(tab) == [
    "Line 2 of the shot list is left out: a needs a frame range, such as 1001-1096.",
    "Line 3 of the shot list is left out: b needs a frame range, such as 1001-1096.",
    "Line 4 of the shot list is left out: c needs a frame range, such as 1001-1096.",
    "The shot list has 4 bad lines in all.",
    "A change couldn't be read, so stale frames could be missed: sh010. Write it as in “changed 2027-01-07 18:30”, ahead of any layers.",
    "Not a whole number from 1 to 99, so taken as no priority: “0” for sh010.",
    "Numbered, but not read as frames, so not checked: sh010/char/v001/sh010_char_v001.####.iff. The format is unknown, or the frame number isn't where it's looked for.",
    "On disk but not in the shot list, so not checked: sh020. Add to the shot list",
  ]
}

test "a redone layer that's built from another waits for that, and for its own last job" {
  set_time_limit(2m)
  tab = open_pasted(shot, [simulated_shot("sh010", 1012, 1001)])
  open_stage(tab, "Layers")
  for layer in ["sim", "fx"] { tab.click("Redo to the end in {layer}") }
  expect jobs(tab) == [
    "sh010 sim v001 1001-1012",
    "sh010 fx v001 1001-1006",
    "sh010 fx v001 1007-1012",
    "sh010 comp v001 1001-1012",
  ]
  expect waits(tab) == ["", "1", "1-2", "2-3"] and shots(tab) == ["sh010||36|1h 27m"]
}

test "an urgent shot's simulation comes first, and another shot's runs beside it" {
  set_time_limit(2m)
  listing = ["sh010", "sh020"].map(name => simulated_shot(name, 1012, 1009))
  tab = open_pasted("{shot}\nsh020 1001-1012 priority 1", listing)
  open_stage(tab, "Layers")
  tab.click("Redo to the end in sim")
  expect jobs(tab) == ["sh020", "sh010"].flat_map(
    name => ["sim", "fx", "comp"].map(layer => "{name} {layer} v001 1009-1012")
  )
  expect waits(tab) == ["", "1", "2", "", "4", "5"]
  expect shots(tab) == ["sh010||12|29m", "sh020|1|12|29m"]
}

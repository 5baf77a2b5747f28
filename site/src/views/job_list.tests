import test_tabs { BrowserTab, css, open_tab }
import ../page_steps { inspect, open_night, open_show, open_stage }
import ../pipeline/fixtures { files }

with test_tabs

// Twelve bg frames of five minutes each are missing, and b's last comp frame is too.
fn open_jobs() -> BrowserTab {
  tab = open_show("a 1-9\nb 1-11 on twos", [
    files("a_bg_v2", "9........"), files("a_comp", "999999999"),
    files("b_bg", "9.........9"), files("b_comp", "9.9.9.9.9.."),
  ])
  open_stage(tab, "Jobs")
  tab
}

fn set(tab: BrowserTab, field: Str, text: Str) {
  tab.type(field, text)
  tab.press("enter")
}

test "the table has each job's frames, its time and what it comes after" {
  set_time_limit(2m)
  tab = open_jobs()
  expect tab.texts(css("h2")) == ["3 jobs, done in 40m"]
  expect tab.has_text(css("hgroup"), "25 frames and 1h 10m of rendering")
  expect tab.texts(css(".parts li"))
    == ["a bg v002 2-7", "a bg v002 8-9", "b bg 3-9x2", "a comp 2-9", "b comp 3-11x2"]
  expect tab.texts(css("[aria-label=Jobs] td:nth-child(3)")) == ["6", "6", "13"]
  expect tab.texts(css("[aria-label=Jobs] td:nth-child(4)")) == ["30m", "30m", "9m 45s"]
  expect tab.texts(css("[aria-label=Jobs] td:nth-child(5)")) == ["", "", "1-2"]
}

test "the timeline starts a job where those that it waits for end" {
  set_time_limit(2m)
  tab = open_jobs()
  (first, second, comp) =
    (tab.bounding_box("Job 1"), tab.bounding_box("Job 2"), tab.bounding_box("Job 3"))
  expect first.x == second.x and first.y < second.y
  expect (comp.x - first.x - first.width).abs() < 1.0
    and (comp.width / first.width - 585.0 / 1800.0).abs() < 0.01
  expect tab.texts(css(".axis span")) == ["Start", "5m", "10m", "15m", "20m", "25m", "30m", "35m"]
}

test "with a start, the timeline has round clock times" {
  set_time_limit(2m)
  tab = open_night()
  expect tab.texts(css(".axis span"))
    == ["23:00", "23:15", "23:30", "23:45", "00:00 10 Jan", "00:15 10 Jan"]
  tab.type("Start", "2027-01-09T21:08")
  expect tab.texts(css(".axis span")) == ["21:08", "21:30", "21:45", "22:00", "22:15", "22:30"]
  expect tab.count(css(".mark, .delivery")) == 0
}

test "the timeline marks delivery, or points to it if it's far beyond the last job" {
  set_time_limit(2m)
  tab = open_night(deliver_by: "2027-01-09T23:46")
  (mark, last_on_time) = (tab.bounding_box(css(".mark")), tab.bounding_box("Job 2"))
  expect (mark.x + 1.0 - last_on_time.x - last_on_time.width).abs() < 1.0
  expect tab.texts(css(".delivery")) == ["Deliver by 23:46"]

  tab.type("Deliver by", "2027-01-10T02:04")
  (lane, last) = (tab.bounding_box(css(".lane")), tab.bounding_box("Job 4"))
  expect (last.x + last.width - lane.x - lane.width / 2.0).abs() < 1.0
  expect (tab.bounding_box(css(".mark")).x + 1.0 - lane.x - lane.width).abs() < 1.0

  tab.type("Deliver by", "2027-02-01T09:00")
  expect tab.texts(css(".delivery")) == ["Deliver by 1 Feb 09:00 →"]
    and tab.count(css(".mark")) == 0
}

// Opens the sample on 30 machines, which is more rows than the timeline has room for.
fn open_tall_timeline(deliver_by: Str) -> BrowserTab {
  tab = open_tab("/")
  open_stage(tab, "Jobs")
  set(tab, "Minutes in a job", "15")
  set(tab, "Machines", "30")
  tab.type("Start", "2027-01-09T23:00")
  tab.type("Deliver by", deliver_by)
  tab
}

// A test's browser hides its scrollbars, so this also checks that the times and the label are in
// the box that scrolls, where a scrollbar narrows them along with the rows.
test "the timeline's times and label stay in view, and in line with its rows, as those scroll" {
  set_time_limit(2m)
  tab = open_tall_timeline("2027-01-10T00:00")
  expect tab.count(css("figure > .axis, figure > .delivery")) == 2
  (axis, label) = (tab.bounding_box(css(".axis")), tab.bounding_box(css(".delivery")))
  before = tab.bounding_boxes(css(".lane"))[0]
  tab.scroll_by(css("figure"), 0.0, 100.0)
  lane = tab.bounding_boxes(css(".lane"))[0]
  expect lane.y == before.y - 100.0
  expect (tab.bounding_box(css(".axis")), tab.bounding_box(css(".delivery"))) == (axis, label)
  expect [axis, label].all(box => box.x == lane.x and box.width == lane.width)
  figure = tab.bounding_box(css("figure"))
  expect figure.y <= axis.y and label.y + label.height <= figure.y + figure.height
}

test "delivery at the timeline's end leaves nothing to scroll sideways" {
  set_time_limit(2m)
  tab = open_tall_timeline("2027-01-10T01:00")
  for width in [1280, 360] {
    tab.resize(width, 800)
    (lane, mark) = (tab.bounding_boxes(css(".lane"))[0], tab.bounding_boxes(css(".mark"))[0])
    expect (mark.x + 1.0 - lane.x - lane.width).abs() < 1.0
    expect not tab.overflows_horizontally(css("figure"))
  }
}

test "a picked job shows what it waits for, and is let go when the plan changes" {
  set_time_limit(2m)
  tab = open_jobs()
  tab.click("Job 2")
  expect tab.texts(css(".faded")) == ["1", "3"]
  tab.click("Job 3")
  expect tab.count(css(".faded")) == 0
  expect tab.texts(css(".picked"))
    == ["Job 3 renders a comp 2-9; b comp 3-11x2. It waits for jobs 1-2."]
  set(tab, "Minutes in a job", "10")
  expect tab.texts(css("h2")) == ["7 jobs, done in 20m"]
    and tab.count(css("[aria-pressed=true]")) == 0
}

test "fewer machines take longer, and none isn't accepted" {
  set_time_limit(2m)
  tab = open_jobs()
  set(tab, "Machines", "1")
  expect tab.texts(css("h2")) == ["3 jobs, done in 1h 10m"]
  set(tab, "Machines", "0")
  expect tab.texts(css("h2")) == ["3 jobs, done in 1h 10m"]
}

test "the heading rounds up as the table of shots does, and a job's own time doesn't" {
  set_time_limit(2m)
  tab = open_show("a 1-2", [files("a_bg", "9.")])
  open_stage(tab, "Layers")
  set(tab, "Seconds a frame of bg", "3675")
  open_stage(tab, "Jobs")
  expect tab.texts(css("h2")) == ["1 job, done in 1h 02m"]
  expect tab.texts(css("[aria-label=Shots] td:nth-child(4)")) == ["1h 02m"]
  expect tab.texts(css("[aria-label=Jobs] td:nth-child(4)")) == ["1h 01m"]
}

test "the jobs can be copied or downloaded" {
  set_time_limit(2m)
  tab = open_jobs()
  second = "Job 2 (30m)\n  a bg v002  8-9\n  b bg  3-9x2\n"
  tab.click("Copy job 2")
  expect tab.copied() == second
  tab.click("Copy the job sheet")
  expect tab.copied()
    == "Job 1 (30m)\n  a bg v002  2-7\n\n{second}\nJob 3 (9m 45s, after 1-2)\n  a comp  2-9\n  b comp  3-11x2\n"
  tab.click("Download CSV")
  [file] = tab.downloads() else panic("expected one download")
  expect file.name == "rerender-jobs.csv" and file.body.ends_with("3,1 2,b,comp,,3-11x2,5,225\n")
}

test "a complete show has no jobs" {
  tab = open_show("a 1-2", [files("a_bg", "99")])
  open_stage(tab, "Jobs")
  expect tab.texts(css("h2")) == ["No jobs tonight"]
}

test "the page and both sheets say which rev and take to render into" {
  set_time_limit(2m)
  tab = open_show("a 1-2", [files("a_bg_v2_take3_rev1", "99"), files("a_bg_take1_rev2_v2", "9")])
  open_stage(tab, "Jobs")
  tab.click("Download CSV")
  tab.click("Copy the job sheet")
  expect tab.texts(css(".parts li")) == ["a bg v002_rev2_take1 2"]
  expect tab.copied() == "Job 1 (5m)\n  a bg v002_rev2_take1  2\n"
  expect tab.downloads()[0].body.utf8_lossy().lines()[1] == "1,,a,bg,v002_rev2_take1,2,1,300"
  open_stage(tab, "Damage")
  inspect(tab, "a bg 2: Missing")
  expect tab.texts(css(".layer small, aside h3, .reason")) == [
    "v002_rev2_take1",
    "a bg v002_rev2_take1",
    "There's no file for it in v002_rev2_take1. The one in v002_rev1_take3 is from an older version, so it doesn't count.",
  ]
}

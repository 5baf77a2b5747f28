import test_tabs { BrowserTab, css, open_blank_tab, wait }
import ../page_steps { open_night, open_saved, open_show, open_stage }
import ../pipeline/fixtures { files, four_lines, four_shots }

with test_tabs

fn times(tab: BrowserTab) -> (Text, Text) { (tab.value("Start"), tab.value("Deliver by")) }

// Each job's length tells the plans for these four shots apart.
fn lengths(tab: BrowserTab) -> Text {
  tab.texts(css("[aria-label=Jobs] tbody td:nth-child(4)")).join(" ")
}

const one_batch = "25m 30m 25m 12m"

test "the delivery time decides the jobs, and the head counts the shots that meet it" {
  set_time_limit(2m)
  tab = open_night()
  expect lengths(tab) == one_batch and tab.count(css(".on-time")) == 0
  for (deliver_by, jobs, count) in [
    ("2027-01-10T00:32", one_batch, 4),
    ("2027-01-09T23:45", "20m 3m 30m 30m 9m", 2),
    ("2027-01-09T23:46", "40m 6m 40m 6m", 3),
  ] {
    tab.type("Deliver by", deliver_by)
    expect lengths(tab) == jobs
    expect tab.texts(css("hgroup .on-time")) == ["{count} of 4 shots on time"]
  }

  tab.type("Machines", "2")
  tab.press("enter")
  expect lengths(tab) == "40m 6m 40m 6m" and tab.has_text(css("hgroup"), "4 of 4 shots on time")
}

test "a delivery time that can't be used is explained, and changes nothing" {
  set_time_limit(2m)
  tab = open_night(deliver_by: "2027-01-09T23:00")
  for (start, problem) in [
    ("2027-01-09T23:00", "has to be later than Start"),
    ("", "needs a Start"),
  ] {
    tab.type("Start", start)
    expect tab.has_text(css(".night"), "Deliver by {problem}")
    expect lengths(tab) == one_batch and tab.count(css(".on-time")) == 0
  }

  tab.type("Start", "2027-01-09T22:59")
  expect tab.texts(css(".night p")).join("") == ""
}

test "both times are saved with the work, and cleared with it" {
  set_time_limit(2m)
  tab = open_night(deliver_by: "2027-01-09T23:46")
  tab.reload()
  open_stage(tab, "Jobs")
  expect times(tab) == ("2027-01-09T23:00", "2027-01-09T23:46")
  tab.click("Start a new show")
  tab.click("Clear it all")
  tab.type("File listing", files("a_bg", "9"))
  tab.type("Shot list", "a 1-2")
  open_stage(tab, "Jobs")
  expect times(tab) == ("", "")
}

test "work that was saved before there were times opens with none, and with the same jobs" {
  set_time_limit(2m)
  tab = open_saved(each(1, 2), four_lines(), four_shots())
  open_stage(tab, "Jobs")
  expect times(tab) == ("", "") and lengths(tab) == one_batch
}

// A test's clock starts at 09:00 UTC.
test "Start now takes this device's clock, and nothing moves after that" {
  set_time_limit(2m)
  tab = open_blank_tab()
  tab.set_time_zone("Asia/Kolkata")
  tab.visit("/")
  open_stage(tab, "Jobs")
  tab.click("Start now")
  expect times(tab) == ("2027-03-01T14:30", "")
  wait(2h)
  tab.reload()
  open_stage(tab, "Jobs")
  expect times(tab) == ("2027-03-01T14:30", "")
}

test "a complete show is on time" {
  tab = open_show("a 1-2", [files("a_bg", "99")])
  open_stage(tab, "Jobs")
  tab.type("Start", "2027-01-09T23:00")
  tab.type("Deliver by", "2027-01-09T23:01")
  expect tab.texts(css(".on-time")) == ["1 of 1 shot on time"]
}

test "a time can be typed and corrected a key at a time" {
  set_time_limit(2m)
  tab = open_night()
  tab.focus("Deliver by")
  for key in "0 1 0 9 2 0 2 7 1 1 4 5 p".words() { tab.press(key) }
  expect tab.value("Deliver by") == "2027-01-09T23:45" and tab.has_text(css("hgroup"), "2 of 4")
  for key in ["left", "backspace"] { tab.press(key) }
  expect tab.count(css(".on-time")) == 0
  for key in ["4", "6"] { tab.press(key) }
  expect tab.value("Deliver by") == "2027-01-09T23:46" and tab.has_text(css("hgroup"), "3 of 4")
}

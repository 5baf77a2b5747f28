import test_tabs { BrowserTab, css }
import ../page_steps { inspect, open_night, open_show, open_stage }
import ../pipeline/fixtures { files, four_lines }

with test_tabs

fn rows(tab: BrowserTab) -> List<Text> {
  width = tab.count(css("[aria-label=Shots] th"))
  tab.texts(css("[aria-label=Shots] td")).chunks(width).map(cells => cells.join("|"))
}

test "shots go by when they're done, by the clock or else from the start" {
  set_time_limit(2m)
  tab = open_night(four_lines(sh020: "priority 2", sh030: "priority 1"))
  expect rows(tab)
    == ["sh030|1|8|23:23", "sh020|2|8|23:46", "sh010||16|10 Jan 00:32", "sh040||0|Complete"]
  tab.type("Start", "")
  expect rows(tab) == ["sh030|1|8|23m", "sh020|2|8|46m", "sh010||16|1h 32m", "sh040||0|Complete"]
}

test "each shot is on time or late, on the page and in the copy" {
  set_time_limit(2m)
  tab = open_night(deliver_by: "2027-01-09T23:46")
  shown: List<Text> = [
    "sh020||8|23:46|On time",
    "sh030||8|23:46|On time",
    "sh010||16|10 Jan 00:32|46m late",
    "sh040||0|Complete|On time",
  ]
  expect rows(tab) == shown and tab.texts(css(".status.danger")) == ["46m late"]
  tab.click("Copy the shots")
  expect (tab.copied() else "").replace("\t", "|").lines()
    == ["Shot|Priority|Frames|Done at|Delivery"].list() + shown
}

test "no shot is called late by a delivery time that can't be used" {
  set_time_limit(2m)
  tab = open_night(deliver_by: "2027-01-09T23:00")
  expect rows(tab)[0] == "sh010||16|10 Jan 00:32" and tab.count(css(".status")) == 0
}

test "a rejected frame changes which shots are on time, and that lasts through a reload" {
  set_time_limit(2m)
  tab = open_night(deliver_by: "2027-01-09T23:46")
  open_stage(tab, "Damage")
  inspect(tab, "sh040 comp 1001-1012: Good")
  tab.click("Reject")
  for _ in 0..2 {
    open_stage(tab, "Jobs")
    expect rows(tab) == [
      "sh020||8|23:24|On time",
      "sh040||1|23:24|On time",
      "sh010||16|10 Jan 00:33|47m late",
      "sh030||8|10 Jan 00:33|47m late",
    ]
    tab.reload()
  }
}

test "a complete show still lists its shots, and the copy has more than the first page" {
  set_time_limit(2m)
  names = List.filled_by(60, at => "sh{100 + at}")
  tab = open_show(names.map(name => "{name} 1-2").join("\n"), [])
  tab.paste("File listing", names.map(name => files("{name}_bg", "99")).join(""))
  open_stage(tab, "Jobs")
  expect rows(tab)[0] == "sh100||0|Complete"
  tab.click("Copy the shots")
  expect (tab.copied() else "").lines()[1..].map(line => Text(line))
    == names.map(name => "{name}\t\t0\tComplete")
}

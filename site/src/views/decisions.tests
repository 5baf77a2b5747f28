import test_tabs { css }
import ../page_steps { inspect, open_show, open_stage }
import ../pipeline/fixtures { files }

with test_tabs

test "keeping a run frees what's built from it, and can be taken back a frame at a time" {
  tab = open_show("a 1-6", [files("a_bg", "922999"), files("a_comp", "999999")])
  open_stage(tab, "Damage")
  inspect(tab, "a bg 2-3: Too small")
  tab.click("Keep 2-3")
  expect tab.texts(css("h2")) == ["Nothing to rerender"]
  tab.click("Only 2")
  expect tab.texts(css(".due")) == ["2", "2"]
  tab.reload()
  expect tab.texts(css(".due")) == ["2", "2"] and tab.is_visible("1 kept")
}

test "rejected frames are carried forward, until they're restored" {
  tab = open_show("a 1-10 on twos", [files("a_bg", "9.9.9.9.9."), files("a_comp", "9.9.9.9.9.")])
  open_stage(tab, "Damage")
  inspect(tab, "a bg 1-9x2: Good")
  tab.click("Next frame")
  tab.type("Last frame to reject", "8")
  tab.click("Reject")
  expect tab.texts(css(".due")) == ["3-7x2", "3-7x2"] and tab.is_visible("3 rejected")
  tab.click("Restore 3-7x2")
  expect tab.texts(css("h2")) == ["Nothing to rerender"]
}

test "a range that's blank or outside the shot rejects nothing, and doesn't follow the selection" {
  tab = open_show("a 5-8", [files("a_bg", "....9999")])
  open_stage(tab, "Damage")
  inspect(tab, "a bg 5-8: Good")
  for last in ["", "4", "80"] {
    tab.type("Last frame to reject", last)
    tab.click("Reject")
    expect tab.texts(css("h2")) == ["Nothing to rerender"]
  }

  tab.click("Next frame")
  expect tab.value("Last frame to reject") == "6"
}

test "a double click on Keep doesn't undo itself" {
  tab = open_show("a 1-3", [files("a_bg", "929")])
  open_stage(tab, "Damage")
  inspect(tab, "a bg 2: Too small")
  tab.double_click("Keep 2")
  expect tab.texts(css(".verdict")) == ["Kept"]
}

test "a missing frame can't be kept" {
  tab = open_show("a 1-2", [files("a_bg", "9.")])
  open_stage(tab, "Damage")
  inspect(tab, "a bg 2: Missing")
  expect tab.count(css("aside .row")) == 0
  tab.click("Previous frame")
  expect tab.count(css("aside .row")) == 1
}

test "a stale frame can be kept, until its source is rendered yet again" {
  comp = files("a_comp", "9o")
  tab = open_show("a 1-2", [files("a_bg", "99"), comp])
  open_stage(tab, "Damage")
  inspect(tab, "a comp 2: Stale")
  tab.click("Keep 2")
  expect tab.texts(css("h2")) == ["Nothing to rerender"]
  open_stage(tab, "Paste")
  tab.type("File listing", files("a_bg", "99") + files("a_bg", ".9", clock: "13:00") + comp)
  open_stage(tab, "Damage")
  expect tab.texts(css(".due")) == ["", "2"]
}

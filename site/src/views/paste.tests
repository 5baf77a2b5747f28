import test_tabs { css, open_blank_tab, open_tab }
import ../page_steps { inspect, open_show, open_stage }
import ../pipeline/fixtures { files }

with test_tabs

test "a pasted show is checked, and is still there after a reload" {
  tab = open_show("a 1-4", [files("a_bg", "9..9")])
  expect tab.texts(css("#image-count, #shot-count")) == ["2 images", "1 shot"]
  tab.click("See the damage")
  expect tab.texts(css("h2")) == ["2 frames to rerender"]
  tab.reload()
  expect tab.texts(css(".due")) == ["2-3"]
}

test "a fresh listing after the rerender leaves nothing to do" {
  tab = open_show("a 1-4", [files("a_bg", "9..9")])
  tab.type("File listing", files("a_bg", "9999"))
  tab.click("See the damage")
  expect tab.texts(css("h2")) == ["Nothing to rerender"]
}

test "with no shot list nothing is called complete, and one can be drafted" {
  tab = open_show("", [files("sh1_bg", ".9.9")])
  expect tab.is_disabled("See the damage")
  open_stage(tab, "Damage")
  expect tab.texts(css("h2")) == ["Nothing to check yet"]
  tab.click("Paste them")
  tab.click("Add to the shot list")
  expect tab.value("Shot list").ends_with("\nsh1 2-4\n") and tab.count(css(".warnings")) == 0
}

test "a mistake in the shot list is warned of on every stage" {
  tab = open_show("a 1-2\nb 9-1", [files("a_bg", "99")])
  warning = "Line 2 of the shot list is left out: b ends before it starts."
  expect tab.texts(css(".warnings li")) == [warning]
  tab.click("See the damage")
  expect tab.texts(css(".warnings li")) == [warning]
}

test "files can be opened, and one that isn't text changes nothing" {
  tab = open_show("", [])
  tab.add_file("listing.txt", "text/plain", files("a_bg", "99").bytes)
  tab.add_file("shots.csv", "text/csv", "Shot,In,Out\na,1,3".bytes)
  tab.add_file("frame.exr", "image/x-exr", [0xff, 0xfe, 0xfd])
  tab.drop_files("File listing", ["listing.txt"])
  tab.drop_files("Shot list", ["shots.csv"])
  tab.drop_files("File listing", ["frame.exr"])
  expect tab.is_visible("frame.exr isn't UTF-8 text.")
  expect tab.value("Shot list") == "Shot,In,Out\na,1,3"
  expect tab.texts(css("#image-count, #shot-count")) == ["2 images", "1 shot"]
}

test "starting over asks first, and the sample can be had back" {
  tab = open_show("a 1-2", [files("a_bg", "99")])
  tab.click("Start a new show")
  tab.click("Cancel")
  expect tab.value("Shot list") == "a 1-2"
  tab.click("Start a new show")
  tab.click("Clear it all")
  expect tab.value("Shot list") == "" and tab.value("File listing") == ""
  tab.click("Open the sample")
  expect tab.texts(css("h2")) == ["271 frames to rerender"]
}

test "a show that there's no room to save is still checked" {
  tab = open_show("", [])
  tab.set_storage_full(true)
  tab.type("File listing", files("a_bg", "9..9"))
  tab.type("Shot list", "a 1-4")
  expect tab.has_text(css(".warnings"), "a reload will lose them")
  tab.click("See the damage")
  expect tab.texts(css(".due")) == ["2-3"]
}

test "two tabs work on the same show" {
  first = open_show("a 1-4", [files("a_bg", "9..9")])
  second = open_tab("/")
  open_stage(second, "Paste")
  first.type("File listing", files("a_bg", "99.9"))
  second.type("Shot list", "a 1-5")
  expect first.value("Shot list") == "a 1-5"
  first.click("See the damage")
  expect first.texts(css(".due")) == ["3,5"]
}

test "the sample makes way without a question" {
  tab = open_tab("/")
  tab.click("Paste your own")
  expect tab.value("Shot list") == "" and tab.value("File listing") == ""
}

test "a guess that a shot is on twos is warned of, until the list says" {
  tab = open_show("a 1-8\nb 1-2", [files("a_bg", "9.9.9.9."), files("b_bg", "99")])
  expect tab.texts(css(".warnings li"))
    == ["Taken to be on twos, since the shot list doesn't say: a."]
  tab.type("Shot list", "a 1-8 on twos\nb 1-2")
  expect tab.count(css(".warnings")) == 0
}

test "the sample doesn't replace a rejection without asking, while the fields are blank" {
  tab = open_show("a 1-1", [files("a_bg", "9")])
  open_stage(tab, "Damage")
  inspect(tab, "a bg 1: Good")
  tab.click("Reject")
  open_stage(tab, "Paste")
  tab.type("File listing", "")
  tab.type("Shot list", "")
  expect tab.texts(css(".masthead button")) == ["Start a new show"]
}

test "whatever the coordinator has set, the masthead asks before it's lost" {
  setting = each(
    `"layers":{"bg":{"seconds":77}}`,
    `"rulings":{"by_track":{"a77 bg":[]}}`,
    `"small_percent":77`,
    `"job_minutes":77`,
    `"machines":77`,
  )
  tab = open_blank_tab()
  tab.store(:local, "retake", "\{{setting}}")
  tab.visit("/")
  tab.click(css(".masthead button"))
  expect tab.is_visible("Clear it all") or (tab.stored(:local, "retake") else "").contains(setting)
}

test "a priority that can't be used is warned of, and its shot is still checked" {
  tab = open_show("a 1-2 priority 0\nb 1-2 priority 1", [files("a_bg", "9."), files("b_bg", "99")])
  tab.click("See the damage")
  expect tab.texts(css(".warnings li"))
    == ["Not a whole number from 1 to 99, so taken as no priority: “0” for a."]
  expect tab.texts(css("h2")) == ["1 frame to rerender"]
}

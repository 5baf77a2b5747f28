import test_tabs { BrowserTab, css, open_tab }
import ../page_steps { inspect, open_show, open_stage }
import ../pipeline/fixtures { files }

with test_tabs

fn summary(tab: BrowserTab) -> Text { tab.texts(css(".frame, .verdict, .reason")).join(" | ") }

test "the inspector lists where damage starts, with how far it spreads" {
  tab = open_tab("/")
  expect tab.texts(css(".origins span")).first_items(2)
    == ["sh050 char 1061-1088", "sh060 comp 1078-1097"]
  expect tab.texts(css(".origins small")).first_items(2)
    == ["28 missing, spoiling 56 more", "20 stale, spoiling 20 more"]
  tab.click(css(".origins span", text: "sh050 char 1061-1088"))
  expect summary(tab)
    == "1061 | Missing | There's no file for it in v004. The one in v003 is from an older version, so it doesn't count."
}

test "each kind of damage is explained by its own facts" {
  tab = open_show("a 1-6 changed 2027-01-06 13:00", [
    files("a_bg", "9.o999"), files("a_comp", "9992o9"),
  ])
  open_stage(tab, "Damage")
  inspect(tab, "a bg 3: Stale")
  expect summary(tab) == "3 | Stale | It's older than the shot's change on 6 Jan, 13:00."
  inspect(tab, "a comp 2-3: Carried forward")
  expect summary(tab) == "2 | Carried forward | It's built from bg 2, which will be rendered again."
  inspect(tab, "a comp 4: Too small")
  expect summary(tab) == "4 | Too small | It's 2 KB, where its neighbors are about 9 KB."
  tab.click("Next frame")
  expect summary(tab) == "5 | Stale | It's older than bg 5, which was written on 7 Jan, 12:00."
  expect tab.texts(css(".facts dd")) == ["9 KB", "6 Jan, 12:00", "bg 5", "Job 2"]
  tab.click("bg 5")
  expect tab.texts(css("aside h3, .frame, .verdict")) == ["a bg", "5", "Good"]
}

test "the strips and the chart draw each frame in its place" {
  tab = open_show("a 1-8 on twos", [files("a_bg", "8.2...4.")])
  open_stage(tab, "Damage")
  strip = tab.bounding_box(css(".strip"))
  gap = tab.bounding_box("a bg 5: Missing")
  expect (gap.x - strip.x - strip.width / 2.0).abs() < 1.0
    and (gap.width - strip.width / 4.0).abs() < 1.0
  inspect(tab, "a bg 3: Too small")
  expect tab.attribute(css("path.is-small"), "d") == "M1 100V75h1V100z"
  expect tab.attribute(css("path.cursor"), "d") == "M1.5 0V100"
}

test "a click picks the frame under the pointer, and the keys step no further than the shot" {
  tab = open_show("a 1-3", [files("a_bg", "999")])
  open_stage(tab, "Damage")
  tab.click("a bg 1-3: Good")
  expect tab.texts(css(".frame")) == ["2"]
  tab.press("right")
  tab.press("right")
  expect tab.texts(css(".frame")) == ["3"] and tab.is_disabled("Next frame")
  tab.press("escape")
  expect tab.texts(css("aside h3")) == ["All clear"]
}

test "the selection stays on its frame when the shot list changes, and goes with its shot" {
  tab = open_show("a 2-3", [files("a_bg", "99."), files("b_bg", "9")])
  open_stage(tab, "Damage")
  inspect(tab, "a bg 3: Missing")
  for (shot_list, heading) in [("b 1-1\na 1-3", "a bg 3"), ("b 1-1", "All clear")] {
    open_stage(tab, "Paste")
    tab.type("Shot list", shot_list)
    open_stage(tab, "Damage")
    expect tab.texts(css("aside h3, .frame")).join(" ") == heading
  }
}

test "the playhead marks the selected frame, and the picture that a layer on twos is holding" {
  tab = open_show("a 1-4 layers: char:twos", [files("a_char", "9.9."), files("a_comp", "999.")])
  open_stage(tab, "Damage")
  inspect(tab, "a comp 4: Missing")
  (gap, marked) =
    (tab.bounding_box("a comp 4: Missing"), tab.bounding_box(css(".playhead.selected")))
  held = tab.bounding_box(css(".playhead:not(.selected)"))
  expect (marked.x - gap.x).abs() < 1.0 and (held.x + gap.width - gap.x).abs() < 1.0
}

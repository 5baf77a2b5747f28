import test_tabs { css, open_tab }
import ../page_steps { open_show, open_stage }
import ../pipeline/fixtures { files }

with test_tabs

// These were counted by hand from the mishaps in sample.stet.
test "the page opens on the sample, and finds each of its mishaps" {
  tab = open_tab("/")
  expect tab.texts(css("h2")) == ["271 frames to rerender"]
  expect tab.texts(css(".legend b"))
    == ["53 missing", "2 empty", "13 too small", "30 stale", "173 carried forward"]
  expect tab.texts(css("[aria-label=sh020] .due"))
    == ["1012-1013", "1041-1052,1090", "1012-1013,1041-1052,1090", "1012-1013,1041-1052,1090"]
  expect tab.texts(css("[aria-label=sh030] .due"))
    == ["1033-1037x2", "", "1033-1037x2", "1033-1037x2"]
  expect tab.texts(css("[aria-label=sh080] .due")) == ["", "", "", "1044-1047"]
}

test "complete shots can be hidden" {
  tab = open_tab("/")
  expect tab.texts(css("[aria-label=sh010] .badge")) == ["Complete"]
  tab.click("Hide complete shots")
  expect tab.texts(css(".shot h3"))[..2] == ["sh020", "sh030"]
}

test "the limit for a small file can be changed" {
  tab = open_tab("/")
  tab.type("Too small is under", "2")
  tab.press("enter")
  expect tab.texts(css(".legend b"))[2] == "0 too small"
}

test "the totals add up, for the show and for each shot" {
  tab = open_tab("/")
  expect tab.has_text(css("hgroup"), "Checked 3,441 frames in 8 shots.")
  expect tab.texts(css(".shot .badge")).first_items(4)
    == ["Complete", "45 to render", "9 to render", "54 to render"]
}

test "hiding every shot leaves a word of why" {
  tab = open_show("a 1-2", [files("a_bg", "99")])
  open_stage(tab, "Damage")
  tab.click("Hide complete shots")
  expect tab.count(css(".shot")) == 0 and tab.is_visible("Every shot is complete.")
}

// Steps that the page tests share.
import json
import test_tabs { BrowserTab, css, open_blank_tab }
import ./pipeline/fixtures { four_lines, four_shots }

pub fn open_stage(tab: BrowserTab, label: Str) { tab.click(css("[role=tab] b", text: label)) }

// Opens the page with a show of the test's own.
pub fn open_show(shot_list: Str, listing: [Text]) -> BrowserTab {
  tab = open_blank_tab()
  tab.store(:local, "retake", `{}`)
  tab.visit("/")
  open_stage(tab, "Paste")
  tab.type("File listing", listing.join(""))
  tab.type("Shot list", shot_list)
  tab
}

// The same, but the listing is pasted and not typed, which is quicker for a long one.
pub fn open_pasted(shot_list: Str, listing: [Text]) -> BrowserTab {
  tab = open_show(shot_list, [])
  tab.paste("File listing", listing.join(""))
  tab
}

// Opens the page on work that was saved as version 1 or 2. `fields` are the rest of its JSON.
pub fn open_saved(
  version: Int,
  shot_list: Str,
  listing: [Text],
  fields: [Text] = [],
) -> BrowserTab {
  var saved = List<Text>()
  if version > 1 { saved.push("\"stet_version\":{version}") }
  saved.push("\"listing\":{json.encode(listing.join(""))}")
  saved.push("\"shot_list\":{json.encode(Text(shot_list))}")
  tab = open_blank_tab()
  tab.store(:local, "retake", "\{{(saved + fields).join(",")}}")
  tab.visit("/")
  tab
}

// Opens Jobs, and returns each layer's frames in each job.
pub fn jobs(tab: BrowserTab) -> List<Text> {
  open_stage(tab, "Jobs")
  tab.texts(css(".parts li"))
}

// The same, once a field under Paste has been replaced.
pub fn jobs_with(tab: BrowserTab, field: Str, text: Str) -> List<Text> {
  open_stage(tab, "Paste")
  tab.type(field, text)
  jobs(tab)
}

// Selects the first frame of a run.
pub fn inspect(tab: BrowserTab, run: Str) { tab.press_in(run, "enter") }

// Opens Jobs for `four_shots`, on one machine from 23:00 on the 9th.
pub fn open_night(shot_list: Str = four_lines(), deliver_by: Str = "") -> BrowserTab {
  tab = open_pasted(shot_list, four_shots())
  open_stage(tab, "Jobs")
  tab.type("Machines", "1")
  tab.press("enter")
  tab.type("Start", "2027-01-09T23:00")
  if not deliver_by.is_empty() { tab.type("Deliver by", deliver_by) }
  tab
}

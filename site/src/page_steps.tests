// Steps that the page tests share.
import test_tabs { BrowserTab, css, open_blank_tab }
import ./pipeline/fixtures { four_lines, four_shots }

pub fn open_stage(tab: BrowserTab, label: Str) { tab.click(css("[role=tab] b", text: label)) }

// Opens the page with a show of the test's own.
pub fn open_show(shot_list: Str, listing: [Text]) -> BrowserTab {
  tab = open_blank_tab()
  tab.store(:local, "retake", `{}`)
  tab.visit("/")
  open_stage(tab, "Paste")
  tab.type("File listing", listing.join(""))
  tab.type("Shot list", shot_list)
  tab
}

// Selects the first frame of a run.
pub fn inspect(tab: BrowserTab, run: Str) { tab.press_in(run, "enter") }

// Opens Jobs for `four_shots`, on one machine from 23:00 on the 9th.
pub fn open_night(shot_list: Str = four_lines(), deliver_by: Str = "") -> BrowserTab {
  tab = open_show(shot_list, [])
  tab.paste("File listing", four_shots().join(""))
  open_stage(tab, "Jobs")
  tab.type("Machines", "1")
  tab.press("enter")
  tab.type("Start", "2027-01-09T23:00")
  if not deliver_by.is_empty() { tab.type("Deliver by", deliver_by) }
  tab
}

// Steps that the page tests share.
import test_tabs { BrowserTab, css, open_tab }

pub fn open_stage(tab: BrowserTab, label: Str) { tab.click(css("[role=tab] b", text: label)) }

// Opens the page with a show of the test's own.
pub fn open_show(shot_list: Str, listing: [Text]) -> BrowserTab {
  tab = open_tab("/")
  tab.click("Paste your own")
  tab.type("File listing", listing.join(""))
  tab.type("Shot list", shot_list)
  tab
}

// Selects the first frame of a run.
pub fn inspect(tab: BrowserTab, run: Str) { tab.press_in(run, "enter") }

// Steps that the page tests share.
import test_tabs { BrowserTab, css, open_blank_tab }

pub fn open_stage(tab: BrowserTab, label: Str) { tab.click(css("[role=tab] b", text: label)) }

// Opens the page with a show of the test's own.
pub fn open_show(shot_list: Str, listing: [Text]) -> BrowserTab {
  tab = open_blank_tab()
  tab.store(:local, "retake", `{}`)
  tab.visit("/")
  open_stage(tab, "Paste")
  tab.type("File listing", listing.join(""))
  tab.type("Shot list", shot_list)
  tab
}

// Selects the first frame of a run.
pub fn inspect(tab: BrowserTab, run: Str) { tab.press_in(run, "enter") }

import test_tabs { BrowserTab, css, role }
import ../page_steps { open_show, open_stage }
import ../pipeline/fixtures { files }

with test_tabs

// Nothing in the name "paint" says that it's built from bg.
fn open_layers() -> BrowserTab {
  tab = open_show("a 1-4\nb 1-2", [
    files("a_bg", "9..9"), files("a_paint", "9999"), files("a_comp", "9999"),
    files("b_bg", "99"), files("b_comp", "99"),
  ])
  open_stage(tab, "Layers")
  tab
}

fn diagram(tab: BrowserTab) -> Text { tab.texts(css("figure text")).join(" ") }

test "a link carries damage forward, and can be removed again" {
  set_time_limit(2m)
  tab = open_layers()
  expect diagram(tab) == "bg 2 to rerender paint complete comp 2 to rerender"
  expect tab.count(css("figure path")) == 2
  tab.type("paint is built from", "b")
  tab.click(role(:option, "bg"))
  expect diagram(tab) == "bg 2 to rerender paint 2 to rerender comp 2 to rerender"
  expect tab.count(css("figure path")) == 3
  tab.click(css("[aria-label=paint] .chip-remove"))
  expect diagram(tab) == "bg 2 to rerender paint complete comp 2 to rerender"
}

test "a link that would make a loop isn't offered" {
  tab = open_layers()
  tab.press_in("bg is built from", "down")
  expect tab.texts(css("[role=option]")) == ["paint"]
}

test "a layer can be asked of every shot, or of none" {
  tab = open_layers()
  tab.type("paint is needed in", "Every shot")
  expect diagram(tab) == "bg 2 to rerender paint 2 to rerender comp 4 to rerender"
  tab.type("bg is needed in", "No shot (ignore it)")
  expect diagram(tab) == "bg ignored paint 2 to rerender comp 2 to rerender"
  tab.click("Go back to the guesses")
  expect diagram(tab) == "bg 2 to rerender paint complete comp 2 to rerender"
}

test "a layer's time goes into the jobs, and a time of zero doesn't" {
  tab = open_layers()
  for seconds in ["600", "0"] {
    tab.type("Seconds a frame of bg", seconds)
    tab.press("enter")
  }

  open_stage(tab, "Jobs")
  expect tab.texts(css("[aria-label=Jobs] td:nth-child(4)")) == ["20m", "1m 30s"]
}

test "a layer can be brought back after all have been ignored" {
  tab = open_show("a 1-2", [files("a_bg", "9.")])
  open_stage(tab, "Layers")
  tab.type("bg is needed in", "No shot (ignore it)")
  tab.type("bg is needed in", "Every shot")
  expect diagram(tab) == "bg 1 to rerender"
}

test "an ignored layer has no say in whether a shot is on twos" {
  tab = open_show("a 1-8", [files("a_char", "9.9.9.9."), files("a_preview", "99999999")])
  open_stage(tab, "Layers")
  expect diagram(tab) == "char 4 to rerender preview complete"
  tab.type("preview is needed in", "No shot (ignore it)")
  expect diagram(tab) == "char complete preview ignored"
}

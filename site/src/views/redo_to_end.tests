// The checkbox that has a layer redone to the end, from Layers through Damage to Jobs.
import test_tabs { BrowserTab, css }
import ../page_steps { inspect, jobs, open_pasted, open_saved, open_stage }
import ../pipeline/fixtures { odd_frames, render, simulated_shot, twelve }

with test_tabs

const two_shots = "sh010 1001-1012\nsh020 1001-1012"

fn sim_lacking(lost: [Int]) -> Text { render("sim", twelve(lost)) }

fn tiny_sim(frame: Int) -> Text { render("sim", [frame]).replace(" 9000 ", " 900 ") }

// Adds the rest of both shots to sh010's sim. `frames` are those of sh010's fx and comp.
fn listing(sim: Str, frames: [Int] = twelve()) -> Text {
  sh010 = ["fx", "comp"].map(layer => render(layer, frames))
  sh020 = ["sim", "fx", "comp"].map(layer => render(layer, shot: "sh020"))
  "{sim}{sh010.join("")}{sh020.join("")}"
}

fn open_smoke(files: Text, shot_list: Str = two_shots) -> BrowserTab {
  open_pasted(shot_list, [files])
}

fn toggle(tab: BrowserTab, layer: Str) {
  open_stage(tab, "Layers")
  tab.click("Redo to the end in {layer}")
}

fn redone_layers(tab: BrowserTab) -> List<Str> {
  open_stage(tab, "Layers")
  ["sim", "fx", "comp"].filter(layer => tab.is_checked("Redo to the end in {layer}"))
}

fn of_each_layer(frames: Str) -> List<Text> {
  ["sim", "fx", "comp"].map(layer => "sh010 {layer} v001 {frames}")
}

test "a lost frame has a simulation redone to the end of its shot" {
  set_time_limit(2m)
  tab = open_smoke(listing(sim_lacking([1009])))
  toggle(tab, "sim")
  expect jobs(tab) == of_each_layer("1009-1012") and tab.texts(css("h2")) == ["3 jobs, done in 29m"]

  open_stage(tab, "Damage")
  expect tab.texts(css(".legend li:not(.none) b")) == ["1 missing", "11 carried forward"]
  expect tab.texts(css(".origins small")) == ["1 missing, spoiling 11 more"]
  tab.click("sh010 sim 1010-1012: Carried forward")
  expect tab.texts(css(".frame, .reason")) == [
    "1011",
    "Its layer is redone to the end from sim 1009, the first frame that needs rendering.",
  ]

  toggle(tab, "sim")
  expect jobs(tab) == of_each_layer("1009")
}

test "a redone simulation's jobs run one after another, beside another shot's" {
  set_time_limit(2m)
  shots = ["sh010", "sh020"].first_items(each(1, 2)).list()
  tab = open_smoke(
    shots.map(shot => simulated_shot(shot, 1200, 1010)).join(""),
    shots.map(shot => "{shot} 1001-1200").join("\n"),
  )
  toggle(tab, "sim")
  open_stage(tab, "Jobs")
  tab.type("Machines", "40")
  tab.press("enter")
  tab.type("Start", "2027-01-09T23:00")
  tab.type("Deliver by", "2027-01-10T03:00")
  expect tab.texts(css("[aria-label=Shots] td")).chunks(5).map(cells => cells.join("|"))
    == shots.map(shot => "{shot}||573|10 Jan 04:45|1h 45m late")

  tab.click("Copy the job sheet")
  sheet = (tab.copied() else "").split_text("\n\n").map(job => Text(job))
  for at, shot in shots {
    first = 10 * at + 1
    expect sheet[first - 1] == "Job {first} (29m)\n  {shot} sim v001  1010-1028"
    expect sheet[first + 8].ends_with("{shot} sim v001  1182-1200")
    for job in first + 1..first + 10 { expect sheet[job - 1].contains("m, after {job - 1})") }
    expect (tab.attribute("Job {first}", "style") else "").contains("left: 0%")
  }
}

test "Redo to the end adds nothing after a shot's last frame" {
  set_time_limit(2m)
  tab = open_smoke(listing(sim_lacking([1012])))
  expect jobs(tab) == of_each_layer("1012")
  toggle(tab, "sim")
  expect jobs(tab) == of_each_layer("1012")
}

test "keeping the first bad frame frees the rest, and rejecting another has them redone" {
  set_time_limit(2m)
  tab = open_smoke(listing(sim_lacking([1009]) + tiny_sim(1009)))
  toggle(tab, "sim")
  expect jobs(tab) == of_each_layer("1009-1012")

  open_stage(tab, "Damage")
  inspect(tab, "sh010 sim 1009: Too small")
  tab.click("Keep 1009")
  expect tab.texts(css("h2")) == ["Nothing to rerender"]
  tab.click("Next frame")
  tab.click("Reject")
  expect jobs(tab) == of_each_layer("1010-1012")
}

test "a later frame that was kept is redone too, and is kept again without Redo to the end" {
  set_time_limit(2m)
  tab = open_smoke(listing(sim_lacking([1009, 1011]) + tiny_sim(1011)))
  open_stage(tab, "Damage")
  inspect(tab, "sh010 sim 1011: Too small")
  tab.click("Keep 1011")
  for (verdict, frames) in [("Carried forward", "1009-1012"), ("Kept", "1009")] {
    toggle(tab, "sim")
    expect jobs(tab) == of_each_layer(frames)
    open_stage(tab, "Damage")
    expect tab.texts(css(".frame, .verdict")) == ["1011", verdict]
  }
}

test "carried damage has a layer redone to the end, unless that's ignored" {
  set_time_limit(2m)
  tab = open_smoke(listing(sim_lacking([1009])))
  toggle(tab, "fx")
  expect jobs(tab)
    == ["sh010 sim v001 1009", "sh010 fx v001 1009-1012", "sh010 comp v001 1009-1012"]
  open_stage(tab, "Layers")
  tab.type("fx is needed in", "No shot (ignore it)")
  expect jobs(tab) == ["sh010 sim v001 1009", "sh010 comp v001 1009"]
}

test "a shot on twos is redone on twos" {
  set_time_limit(2m)
  odd = odd_frames()
  sim = render("sim", odd.filter(frame => frame != 1007))
  tab = open_smoke(listing(sim, odd), "sh010 1001-1012 on twos\nsh020 1001-1012")
  toggle(tab, "sim")
  expect jobs(tab) == of_each_layer("1007-1011x2")
}

test "a redone layer's frame isn't stale for being older than the one before it" {
  set_time_limit(2m)
  sim = render("sim", twelve()[..6], clock: "11:00") + render("sim", twelve()[6..], clock: "10:00")
  tab = open_smoke(listing(sim))
  toggle(tab, "sim")
  expect redone_layers(tab) == ["sim"] and jobs(tab) == [] and tab.is_visible("No jobs tonight")
}

test "Redo to the end is saved, and is cleared with the layer's other settings" {
  set_time_limit(2m)
  files = listing(sim_lacking([1009]))
  tab = open_smoke(files)
  toggle(tab, "sim")
  tab.reload()
  expect jobs(tab) == of_each_layer("1009-1012") and redone_layers(tab) == ["sim"]
  tab.click("Go back to the guesses")
  expect redone_layers(tab) == [] and jobs(tab) == of_each_layer("1009")

  toggle(tab, "sim")
  tab.click("Start a new show")
  tab.click("Clear it all")
  tab.paste("File listing", files)
  tab.type("Shot list", two_shots)
  expect redone_layers(tab) == []
}

test "work that was saved before the checkbox opens with no layer redone, and the same jobs" {
  set_time_limit(2m)
  layers = `"layers":{"sim":{"seconds":60}}`
  tab = open_saved(each(1, 2), two_shots, [listing(sim_lacking([1009]))], [layers])
  expect redone_layers(tab) == [] and tab.value("Seconds a frame of sim") == "60"
  expect jobs(tab) == of_each_layer("1009")
}

import test_tabs { BrowserTab }
import ../page_steps { inspect, jobs, jobs_with, open_saved, open_stage }
import ./fixtures { files, sequences_of }
import ./listing { FileFacts }
import ./rulings { Ruling }

with test_tabs

// Opens what an earlier version saved, when frame 2 of the track that it called `name` had been
// rejected.
fn open_former(
  shot_list: Str,
  listing: [Text],
  name: Str,
  layers: Str = "\{}",
  version: Int = 1,
) -> BrowserTab {
  ruling = `{"file":{"size":9000,"written":"2027-01-07T12:00:00.000Z"},"decision":"reject"}`
  open_saved(version, shot_list, listing, [
    "\"layers\":{layers}",
    "\"rulings\":\{\"by_track\":\{\"{name}\":[[2,{ruling}]]}}",
  ])
}

test "a saved rejection stays on its file, however that's named now" {
  set_time_limit(2m)
  (path, was, now) = each(
    ("a_bg", "a bg", "a bg"),
    ("a_bg_v2_take3", "a bg v002", "a bg v002_take3"),
    ("a/bg/take2/a", "a bg v002", "a bg take2"),
    ("a_bg_rev2_take1", "a bg v001", "a bg rev2_take1"),
    ("day_v1_take3/a/bg", "a bg v003", "a bg v001_take3"),
    ("key_light/a/v1/a", "a light v001", "a key_light v001"),
    ("comp_02/a/a", "a 02", "a comp"),
  )
  tab = open_former("a 1-3", [files(path, "999")], was)
  expect jobs(tab) == ["{now} 2"]
  tab.reload()
  expect jobs(tab) == ["{now} 2"]
}

test "a rejection that was saved under its layer's name outlasts that name" {
  set_time_limit(2m)
  tab = open_former("A 1-3", [files("a/comp/a", "999")], "a comp", version: 2)
  expect jobs(tab) == ["A comp 2"]
  expect jobs_with(tab, "File listing", files("fox_v7/a/comp/a", "999")) == ["A comp v007 2"]
}

test "what was saved of a layer that had lost its shot's word stays with its files" {
  set_time_limit(2m)
  listing = [
    files("fox_1/fox/v1/fox_1", "9o9"),
    files("fox_1/fox_shadow/v1/fox_1", "999"),
    files("fox_1/shadow/v2/fox_1", "999"),
  ]
  layers = `{"main":{"seconds":77},"shadow":{"inputs":["main"],"redoes_to_end":true}}`
  tab = open_former("fox_1 1-3", listing, "fox_1 shadow v001", layers: layers, version: each(1, 2))
  expect jobs(tab) == ["fox_1 fox_shadow v001 2-3"]
  tab.reload()
  open_stage(tab, "Layers")
  expect tab.value("Seconds a frame of fox") == "77"
  expect ["fox", "fox_shadow", "shadow"].map(layer => tab.is_checked("Redo to the end in {layer}"))
    == [false, true, true]
  open_stage(tab, "Damage")
  inspect(tab, "fox_1 fox 1-3: Good")
  tab.click("Reject")
  expect jobs(tab) == ["fox_1 fox v001 1", "fox_1 fox_shadow v001 1-3", "fox_1 shadow v002 1-3"]
}

test "saved rulings stay with the files that were checked, of two layers that shared a name" {
  listing = [
    files("fox_1/shadow/fox_1", "929", clock: "11:00"),
    files("fox_1/fox_shadow/fox_1", "929"),
  ]
  sequences = sequences_of("fox_1 1-3", listing)
  kept = Ruling { file: sequences[1].files[2], decision: :keep(none) }
  undated = Ruling { file: FileFacts {}, decision: :reject }
  var work = FormerWork {}, ledger = Ledger {}
  work.rulings.set("fox_1 shadow", 2, kept)
  work.rulings.set("fox_1 shadow", 3, undated)
  work.move_rulings(:v2, sequences, edit ledger)
  expect work == FormerWork {} and ledger.by_path.keys() == ["fox_1/fox_shadow/fox_1.####.exr"]
  expect ledger.by_path.values()[0].values() == [kept, undated]
}

test "a layer that other shots already had only takes settings that no other layer is left with" {
  paths = ["fox_1/fox", "fox_1/fox_shadow", "fox_1/shadow", "owl_2/fox", "owl_2/fox_shadow"]
  sequences = sequences_of("fox_1 1-2\nowl_2 1-2", paths.map(path => files("{path}/frame", "99")))
  (slow, ignored) = (LayerChoice { seconds: 77 }, LayerChoice { need: :ignored })
  for choice in [slow, ignored] {
    var work = FormerWork {}, layers = Map<Text, LayerChoice>()
    work.layers["main"] = choice
    work.layers["shadow"] = choice
    work.move_choices(:v2, sequences, edit layers)
    expect layers.get("shadow") == choice and not layers.has("fox_shadow")
    expect layers.get("fox") == if choice == slow { some(slow) } else { none }
  }
}

test "a saved rejection doesn't spread to a look-alike that shared its name" {
  set_time_limit(2m)
  lights = [files("key_light/a/a", "99"), files("fill_light/a/a", "999")]
  expect jobs(open_former("a 1-2", lights, "a light")) == ["a fill_light 2"]
}

test "a saved rejection stays with an older rev, until that's the one to check" {
  set_time_limit(2m)
  older = files("a_bg_v2_rev1_take3", "99")
  tab = open_former("a 1-2", [files("a_bg_v2_rev2_take1", "99"), older], "a bg v002")
  open_stage(tab, "Jobs")
  expect tab.is_visible("No jobs tonight")
  expect jobs_with(tab, "File listing", older) == ["a bg v002_rev1_take3 2"]
}

test "a saved rejection waits for a listing with its file, and can then be taken back for good" {
  set_time_limit(2m)
  tab = open_former("a 1-2", [], "a light v001")
  open_stage(tab, "Paste")
  tab.type("File listing", files("key_light/a/v1_take2/a", "99"))
  open_stage(tab, "Damage")
  inspect(tab, "a key_light 2: Rejected")
  tab.click("Restore 2")
  tab.reload()
  open_stage(tab, "Jobs")
  expect tab.is_visible("No jobs tonight")
}

test "a layer's saved time and links follow it to its new names" {
  set_time_limit(2m)
  listing = [files("key_light/a/a", "99"), files("fill_light/a/a", ".9"), files("a_paint", "99")]
  layers = `{"light":{"seconds":77},"paint":{"inputs":["light"]}}`
  tab = open_former("a 1-2", listing, "a light", layers: layers)
  expect jobs(tab) == ["a fill_light 1", "a key_light 2", "a paint 1-2"]
  open_stage(tab, "Layers")
  expect tab.value("Seconds a frame of key_light") == "77"
  expect tab.value("Seconds a frame of fill_light") == "77"
}

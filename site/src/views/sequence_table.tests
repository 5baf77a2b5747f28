import test_tabs { css }
import ../page_steps { jobs, open_show, open_stage }
import ../pipeline/fixtures { empty_folder, files, folder }

with test_tabs

test "each sequence is listed with its frames, and whether it's the one that's checked" {
  tab = open_show("a 1-5", [
    files("old/a_bg_v1", "99999"), files("a_bg_v2", "99.9"), files("sh9_fx", "9.9.9"),
  ])
  open_stage(tab, "Sequences")
  expect tab.texts(css("h2")) == ["11 files in 3 sequences"]
  expect tab.texts(css("tbody td")).chunks(7).map(cells => cells.join(" | ")) == [
    "a | bg | v002 | Checked | 3 | 1-2,4 | a_bg_v2.####.exr",
    "a | bg | v001 | Older version | 5 | 1-5 | old/a_bg_v1.####.exr",
    "sh9 | fx | no version | Not in the shot list | 3 | 1-5x2 | sh9_fx.####.exr",
  ]
}

test "an empty version is the one that's checked, and all its frames get a job" {
  tab = open_show("a 1-2", [folder("a/comp_v1", "a_comp", [1, 2]), empty_folder("a/comp_v2")])
  open_stage(tab, "Sequences")
  expect tab.texts(css("tbody td")).chunks(7).map(cells => cells.join(" | ")) == [
    "a | comp | v002 | Checked | 0 |  | a/comp_v2/####.*",
    "a | comp | v001 | Older version | 2 | 1-2 | a/comp_v1/a_comp.#.exr",
  ]
  expect jobs(tab) == ["a comp v002 1-2"]
}

test "an empty folder has one row for each layer of each shot that it stands for" {
  tab = open_show("a 1-1\nb 1-1", [
    folder("fox/v1", "a_bg_take1", [1]),
    folder("fox/v1", "a_bg_take2", [1]),
    folder("fox/v1", "b_bg", [1]),
    empty_folder("fox/v2"),
  ])
  open_stage(tab, "Sequences")
  expect tab.texts(css("tbody td:nth-child(1)")) == ["a", "a", "a", "b", "b"]
  expect tab.texts(css("tbody td:nth-child(3)"))
    == ["v002", "v001_take2", "v001_take1", "v002", "v001"]
}

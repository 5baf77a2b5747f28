import test_tabs { css }
import ../page_steps { open_show, open_stage }
import ../pipeline/fixtures { dir_lines, twelve }

with test_tabs

const mixed_warning = "In sh010 comp, versions may be mixed: a frame's file name is listed more than once, with no folder and no version. Paste a listing with folders, as from ls -lR or find."

test "frames that are listed twice with no folder are warned of on every stage" {
  newer = dir_lines("sh010_comp", twelve(lost: [1005]), "12:00")
  tab = open_show("sh010 1001-1012", [dir_lines("sh010_comp", twelve(), "11:00"), newer])
  for stage in ["Sequences", "Layers", "Damage", "Jobs", "Paste"] {
    open_stage(tab, stage)
    expect tab.texts(css(".warnings li")) == [mixed_warning]
  }

  expect tab.texts(css("[role=tab] small"))[3..] == ["0 to rerender", "0 jobs"]
  tab.type("File listing", newer)
  open_stage(tab, "Jobs")
  expect tab.count(css(".warnings")) == 0 and tab.texts(css(".parts li")) == ["sh010 comp 1005"]
}

// What a tool writes before a version's files, before each file's name, and before the last one's.
data Form { heading: Text = "", before: Text = "", before_last: Text? = none }

// How each tool lists a folder of two versions. A tree draws its last branch differently.
fn forms(version: Str, is_last: Bool) -> List<Form> {
  long = "-rw-r--r-- 1 ana render 9000 Jan  7 12:00 "
  dir = "07.01.2027  11:00   1.000.000 "
  (bar, pipe) = if is_last { ("    ", "    ") } else { ("│\u{a0}\u{a0} ", "|   ") }
  size = if is_last { "[1.1M]" } else { "[ 980K]" }
  [
    Form {},
    Form { before: "./" },
    Form { before: "./sh010/comp/{version}/" },
    Form { heading: "total 96", before: long },
    Form { heading: ".:", before: long },
    Form { heading: "./sh010/comp/{version}:", before: long },
    Form { heading: " Répertoire de D:\\sh010\\comp\\{version}", before: dir },
    Form { heading: " D:\\sh010\\comp\\{version} のディレクトリ", before: dir },
    Form {
      heading: " 驱动器 \\\\nas\\show 中的卷是 Data\n \\\\nas\\show\\{version} 的目录",
      before: dir,
    },
    Form { heading: "├── {version}", before: "{bar}├── ", before_last: "{bar}└── " },
    Form {
      heading: "├── {version}",
      before: "{bar}├── {size}  ",
      before_last: "{bar}└── {size}  ",
    },
    Form { heading: "|-- {version}", before: "{pipe}|-- ", before_last: "{pipe}`-- " },
    Form { heading: "D:\\SHOW\n├───{version}", before: "{bar}    " },
    Form { heading: "D:.\n\\---{version}", before: "{pipe}    " },
  ]
}

fn Form.listing(self, name: Str, frames: [Int]) -> Text {
  lines = frames.map(frame => {
    "{if frame == 1012 { @before_last else @before } else { @before }}{name}.{frame}.exr\n"
  })

  "{@heading}\n{lines.join("")}"
}

test "whatever tool made the listing, a hole in the new version gets its job or a warning" {
  set_time_limit(2m)
  tab = open_show("sh010 1001-1012", [])
  for name in ["sh010_comp", "comp_sh010"] {
    for at, older in forms("v001", false) {
      newer = forms("v002", true)[at]
      open_stage(tab, "Paste")
      tab.type(
        "File listing",
        older.listing(name, twelve()) + newer.listing(name, twelve(lost: [1005])),
      )
      open_stage(tab, "Jobs")
      is_right = tab.texts(css(".parts li")) == ["sh010 comp v002 1005"]
      expect tab.texts(css(".warnings li")).has(mixed_warning) == not is_right
    }
  }
}

import ./fixtures { jobs_of, listing_of, twelve }

fn mixed_in(text: Text) -> List<Text> { mixed_layers(listing_of([text]), ShotNames(["sh010"])) }

test "each layer that has a bare frame's name twice is called mixed, once" {
  text = "sh010_fx.1.exr sh010_fx.1.jpg sh010_bg1.exr sh9_bg.1.exr\n"
  expect mixed_in("{text}{text}sh010_bg2.exr sh010_comp.1.exr")
    == ["sh010 bg", "sh010 fx", "sh9 bg"]
}

test "a repeat isn't called mixed if it has a folder or a version, or isn't a frame" {
  for line in [
    "./sh010/comp/v002/sh010_comp.1001.exr", "sh010/comp/sh010_comp.1001.exr",
    "sh010/comp:\nsh010_comp.1001.exr", "sh010_comp_v002.1001.exr", "sh010_comp.1001.v2.exr",
    "poster.png", "sh010.png", "├── ._sh010_comp.1001.exr",
  ] {
    expect mixed_in("{line}\n{line}").is_empty()
  }
}

test "names that differ at all aren't repeats" {
  for other in ["sh010 bg.2.exr", "sh010 bg.1.jpg", "sh020 bg.1.exr", "[old] sh010 bg.1.exr"] {
    expect mixed_in("sh010 bg.1.exr\n{other}").is_empty()
  }
}

// What a tool writes before a version's files, before each file's name, and before the last one's.
data Form { heading: Text = "", before: Text = "", before_last: Text? = none }

// How each tool lists a folder of two versions. A tree draws its last branch differently.
fn forms(version: Str, is_last: Bool) -> List<Form> {
  long = "-rw-r--r-- 1 ana render 9000 Jan  7 12:00 "
  dir = "07.01.2027  11:00   1.000.000 "
  (bar, pipe) = if is_last { ("    ", "    ") } else { ("│\u{a0}\u{a0} ", "|   ") }
  size = if is_last { "[1.1M]" } else { "[ 980K]" }
  [
    Form {},
    Form { before: "./" },
    Form { before: "./sh010/comp/{version}/" },
    Form { heading: "total 96", before: long },
    Form { heading: ".:", before: long },
    Form { heading: "./sh010/comp/{version}:", before: long },
    Form { heading: " Répertoire de D:\\sh010\\comp\\{version}", before: dir },
    Form { heading: " D:\\sh010\\comp\\{version} のディレクトリ", before: dir },
    Form {
      heading: " 驱动器 \\\\nas\\show 中的卷是 Data\n \\\\nas\\show\\{version} 的目录",
      before: dir,
    },
    Form { heading: "├── {version}", before: "{bar}├── ", before_last: "{bar}└── " },
    Form {
      heading: "├── {version}",
      before: "{bar}├── {size}  ",
      before_last: "{bar}└── {size}  ",
    },
    Form { heading: ".", before: "├── ./", before_last: "└── ./" },
    Form { heading: "|-- {version}", before: "{pipe}|-- ", before_last: "{pipe}`-- " },
    Form { heading: "D:\\SHOW\n├───{version}", before: "{bar}    " },
    Form { heading: "D:.\n\\---{version}", before: "{pipe}    " },
  ]
}

fn Form.listing(self, name: Str, frames: [Int]) -> Text {
  lines = frames.map(frame => {
    "{if frame == 1012 { @before_last else @before } else { @before }}{name}.{frame}.exr\n"
  })

  "{@heading}\n{lines.join("")}"
}

test "whatever tool made the listing, a hole in the new version gets its job or a warning" {
  for name in ["sh010_comp", "comp_sh010"] {
    for at, older in forms("v001", false) {
      newer = forms("v002", true)[at]
      listing = [older.listing(name, twelve()), newer.listing(name, twelve(lost: [1005]))]
      is_right = jobs_of("sh010 1001-1012", listing) == ["sh010 comp v002 1005"]
      mixed = mixed_layers(listing_of(listing), ShotNames(["sh010"]))
      expect if is_right { mixed.is_empty() } else { mixed == ["sh010 comp"] }
      expect mixed_layers(listing_of(listing[1..]), ShotNames(["sh010"])).is_empty()
    }
  }
}

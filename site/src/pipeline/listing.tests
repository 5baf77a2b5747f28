const today = Date { year: 2027, month: 1, day: 8 }

fn images_in(text: Str) -> List<Text> {
  read_listing(text, today).images.map(image => {
    written = image.facts.written.map(moment => time.format(moment)) else "?"
    "{image.path} {image.facts.size else -1} {written}"
  })
}

test "one file reads the same from each tool that lists it" {
  for line in [
    "-rw-r--r-- 1 ana render 1204224 Jan  7 22:04 my show/a.1001.exr",
    "-rw-r--r--@ 1 501 20 1204224  7 Jan 22:04 'my show/a.1001.exr'",
    "-rw-r--r-- 1 ana domain users 1204224 2027-01-07 22:04:00.000000000 +0100 my show/a.1001.exr",
    "  9181 1176 -rw-r--r-- 1 ana render 1204224 Jan  7 22:04 ./my show/a.1001.exr",
    "./my show/a.1001.exr 1204224 2027-01-07 22:04",
    "2027-01-07+22:04:00.0000000000 1204224 ./my show/a.1001.exr",
    "my show/a.1001.exr\t1176 KB\t2027-01-07T22:04:00Z",
    "my show/a.1001.exr,1204224,2027-01-07 22:04",
    "my show/a.1001.exr,1204224,2027-01-07 10:04pm",
    `"1204224","my show\a.1001.exr","1/7/2027 10:04:00 PM"`,
    " Directory of my show\r\n\r\n01/07/2027  10:04 PM         1,204,224 a.1001.exr\r\n",
  ] {
    expect images_in(line) == ["my show/a.1001.exr 1204224 2027-01-07T22:04:00.000Z"]
  }
}

test "ls -lR puts each file in the folder above it" {
  text = """
    .:
    total 8
    drwxr-xr-x 2 ana render 4096 Jan  7 20:00 sh010
    -rw-r--r-- 1 ana render  700 Jan  7 20:00 logo.png

    ./sh010/comp:
    -rw-r--r-- 1 ana render    0 Jan  7 22:04 a.1.exr
    lrwxrwxrwx 1 ana render    7 Jan  7 22:05 a.2.exr -> a.1.exr
    -rw-r--r-- 1 ana render  900 Jan  7 22:06 a.3.exr.tmp
    """
  expect images_in(text) == [
    "logo.png 700 2027-01-07T20:00:00.000Z",
    "sh010/comp/a.1.exr 0 2027-01-07T22:04:00.000Z",
    "sh010/comp/a.2.exr -1 ?",
  ]
  expect read_listing(text, today).unreadable_lines.is_empty()
}

test "bare names may be one to a line or in columns" {
  expect images_in("x/a.1.PNG\n\ny:\na.1.png  a.2.png  notes.txt")
    == ["x/a.1.PNG -1 ?", "y/a.1.png -1 ?", "y/a.2.png -1 ?"]
}

test "an image whose line makes no sense is reported, and not guessed at" {
  text = """
    a.1.exr 100 1767909840
    a.2.exr 100
    -rw-r--r-- 1 ana render 100 janv. 7 22:04 a.3.exr
    ana 100 Jan 7 22:04 a.4.exr
    """
  expect read_listing(text, today).unreadable_lines == [1, 3, 4]
  expect images_in(text) == ["a.2.exr 100 ?"]
}

test "no mixture of a listing's words makes its reader panic" (picks: List<u8>, stray: Text) {
  words: List<Text> = [
    "-rw-r--r--",
    "a.1.exr",
    "100",
    "KB",
    "Jan",
    "7",
    "22:04",
    "2027-01-07",
    "1/7/2027",
    "PM",
    "2027",
    "->",
    ",",
    "\n",
    "x:",
    stray,
  ]
  _ = read_listing(picks.map(pick => words[Int(pick) % words.size]).join(" "), today)
}

table Language | heading: Str {
  english      | "Directory of "
  german       | "Verzeichnis von "
  french       | "Répertoire de "
  miscoded     | "R?pertoire de "
  dutch        | "Map van "
  finnish      | "Kansio "
  polish       | "Katalog: "
  swedish      | "Innehåll i katalogen "
  russian      | "Содержимое папки "
  unspaced     | "目录："
}

table Root   | written: Str      | plain: Str {
  drive      | `D:`              | "D:"
  lower_case | `z:\show`         | "z:/show"
  spaced     | `D:\my show (2)`  | "D:/my show (2)"
  share      | `\\nas\show`      | "nas/show"
  address    | `\\10.0.0.2\a b$` | "10.0.0.2/a b$"
}

table Child | written: Str {
  version   | "v002"
  spaced    | "Akt 2 von 3"
  accented  | "forêt"
  dotted    | "comp.v2"
}

// The other lines of a session that have a drive or a path in them.
table Aside   | line: Str {
  blank       | ""
  volume      | " Datenträger in Laufwerk D: ist Daten"
  share       | ` Volume in drive \\nas\show is Data`
  prompt      | `C:\Users\ana>dir /s D:\show`
  power_shell | `PS D:\show> dir`
  bash        | `$ tree D:\show`
  tree_root   | `D:\SHOW`
  child       | "07.01.2027  11:00    <DIR>          v003"
  junction    | `07.01.2027  11:00    <JUNCTION>     latest [D:\show\v002]`
  other_file  | `07.01.2027  11:00    500 D:\show\notes.txt`
}

data Section { language: Language, root: Root, child: Child, aside: Aside, has_file: Bool }

test "in any language, each of dir's files is in the folder that heads it" (
  sections: List<Section>,
) {
  var text = "", folders = List<Text>(), paths = List<Text>()
  for it in sections {
    text.add(" {it.language.heading}{it.root.written}\\{it.child.written}\r\n{it.aside.line}\r\n")
    folders.push("{it.root.plain}/{it.child.written}")
    if it.has_file {
      text.add("07.01.2027  11:00   1.000.000 a.1.exr\r\n")
      paths.push("{it.root.plain}/{it.child.written}/a.1.exr")
    }
  }

  listing = read_listing(text, today)
  expect listing.images.map(image => image.path) == paths
  expect listing.folders == folders and listing.unreadable_lines.is_empty()
}

test "a line that ends with an image's Windows path isn't a heading" {
  for line in [
    `D:\a.1.exr`,
    `\\nas\x\a.1.exr`,
    `07.01.2027 11:00 500 D:\a.1.exr`,
    `new D:\a.1.exr`,
  ] {
    expect read_listing(line, today).images.size == 1
  }
}

test "a French dir has spaces in its sizes" {
  expect images_in("07/01/2027  22:04         1\u{a0}204\u{a0}224 a.1001.exr")
    == ["a.1001.exr 1204224 2027-01-07T22:04:00.000Z"]
}

table Region  | stamp: Str                     | thousands: Str {
  american    | "01/07/2027  10:04 PM"         | ","
  british     | "07/01/2027  22:04"            | ","
  german      | "07.01.2027  22:04"            | "."
  french      | "07/01/2027  22:04"            | "\u{202f}"
  polish      | "07.01.2027  22:04"            | "\u{a0}"
  swedish     | "2027-01-07  22:04"            | " "
  finnish     | "07.01.2027  22.04"            | "\u{a0}"
  dutch       | "07-01-2027  22:04"            | "."
  swiss       | "07.01.2027  22:04"            | "'"
  newer_swiss | "07.01.2027  22:04"            | "’"
  mexican     | "07/01/2027  10:04 p. m."      | ","
  colombian   | "07/01/2027  10:04 p.\u{a0}m." | "."
}

test "in any region, dir's line gives a file's name, size and time" (region: Region, size: u32) {
  line = "{region.stamp}   {Int(size).with_commas().replace(",", region.thousands)} a.1001.exr"
  expect images_in(line) == ["a.1001.exr {size} 2027-01-07T22:04:00.000Z"]
}

test "a size isn't taken for a time, nor a name for part of a size" {
  expect images_in("2027-01-07 12.50 KB a.1.exr") == ["a.1.exr 12800 2027-01-07T00:00:00.000Z"]
  for size in ["0", "1,204", "1204"] {
    expect images_in("{size} 010 a.1.exr") == ["010 a.1.exr {size.replace(",", "")} ?"]
  }
}

test "what a tool writes around a name isn't part of it" {
  for line in ["a.1.exr*", "└── a.1.exr", "render.log  a.1.exr"] {
    expect images_in(line) == ["a.1.exr -1 ?"]
  }
}

test "a frame reads the same whatever is drawn before it or written after it" {
  for before in [
    "",
    "├── ",
    "│\u{a0}\u{a0} └── ",
    "|   `-- ",
    "├── [1.1M]  ",
    "└── ./",
    "│       ",
    "render.log  ",
    "a.nk\tb.mp4\t",
  ] {
    for mark in ["", "*", "@"] {
      expect images_in("x:\n{before}a.1.exr{mark}") == ["x/a.1.exr -1 ?"]
    }
  }

  for line in ["a.1.exr*  a.sh*  render.log", "a.1.exr*, a.sh*", "'a.1.exr'*"] {
    expect images_in(line) == ["a.1.exr -1 ?"]
  }

  expect images_in("-rwxr-xr-x 1 ana render 9 Jan  7 22:04 a.1.exr*")
    == ["a.1.exr 9 2027-01-07T22:04:00.000Z"]
  for path in [
    "-001.exr", "+old/a.1.exr", "Mr. Fox.1.exr", "comp.v2 a.1.exr", "fox.show 2/a.1.exr",
    "x/fox.show a.1.exr",
  ] {
    expect images_in(path) == ["{path} -1 ?"]
  }
}

test "a folder that the tool couldn't read is reported" {
  for line in [
    "find: ‘./sh010/comp/v002’: Permission denied",
    "find: ./sh010/comp/v002: Stale file handle",
    "ls: cannot open directory './sh010/comp/v002': Permission denied",
    "ls: a.1.exr: Input/output error",
  ] {
    expect read_listing(line, today) == Listing { unreadable_lines: [1] }
  }
}

test "a number that begins a name isn't the year of ls's date" (number: u16) {
  name = "{Int(number).zero_pad(4)} comp.1.exr"
  for stamp in ["Jan  7 22:04", "Jan  7 22:04:00 2027"] {
    expect images_in("-rw-r--r-- 1 ana render 9 {stamp} {name}")
      == ["{name} 9 2027-01-07T22:04:00.000Z"]
  }
}

import ./fixtures { jobs_of, rows, twelve, undotted }

test "a script, a link or a prompt isn't an empty version" {
  older = undotted("sh010/comp/v001/comp.", twelve())
  for line in [
    "./sh010/comp/sh010_comp_v002.nk",
    "./sh010/comp/sh010_comp_v002.nk~",
    "./sh010/comp/v002.7z",
    "./sh010/comp/v002 notes.txt",
    "./sh010/comp/v002.log.1",
    "$ ls sh010/comp/v002",
    `D:\sh010\comp\v002>`,
    "ana@nas:~/sh010/comp/v002",
    "lrwxrwxrwx 1 ana render 4 Jan  7 22:04 ./sh010/comp/v002 -> v001",
  ] {
    expect jobs_of("sh010 1001-1012", [older, line]).is_empty()
  }
}

test "an empty version is found under a folder that has a prompt's mark in its name" {
  root = each("Episode #4", "100% Wolf", "//nas/show$", "FOXFIL~1")
  listing = [
    rows("{root}/sh010/comp/v001/sh010_comp_v001.####.exr"),
    "{root}/sh010/comp/v002 4096 2027-01-07 12:00\n",
  ]
  expect jobs_of("sh010 1001-1012", listing) == ["sh010 comp v002 1001-1012"]
  expect jobs_of("sh010 1001-1012", ["ann@farm:~/fox/sh010/comp/v002$ cd ~/fox\n", listing[0]])
    .is_empty()
}

table NamePart | text: Str {
  word         | "Wolf"
  number       | "100"
  space        | " "
  hash         | "#"
  percent      | "%"
  dollar       | "$"
  tilde        | "~"
  at           | "@x"
}

type NameParts = List<NamePart> where it.size <= 6

// How a tool shows a folder, and then each of its frames.
table Lister  | folder: Str                   | frame: Str {
  find        | "./DIR 4096 2027-01-07 12:00" | "./DIR/FILE 9000 2027-01-07 12:00"
  find_names  | "./DIR"                       | "./DIR/FILE"
  find_logs   | "./DIR/render#1.log"          | "./DIR/FILE"
  find_ls     | "9 4 drwxr-xr-x 2 ana render 4096 Jan  7 12:00 ./DIR" | "./DIR/FILE"
  du          | "4\t./DIR"                    | "12\t./DIR/FILE"
  dir_names   | `D:\DIR`                      | `D:\DIR\FILE`
  ls          | "./DIR:"                      | "FILE"
  terminal_ls | "'./DIR':"                    | "FILE"
}

fn Lister.listing(self, folder: Str, frames: [Int]) -> Text {
  lines = frames.map(frame => @frame.replace("FILE", "sh010_comp.{frame}.exr"))
  "{@folder}\n{lines.join("\n")}\n".replace("DIR", folder)
}

const prompts: List<Str> = [
  "ann@farm:~/DIR$ cd ~/fox", "ann@farm:/DIR$ tail -n 20", "ann@farm:/DIR$ls", "root@farm:/DIR# ls",
  "[ann@farm fox]$ ls DIR", "farm% find DIR -newermt 2027-01-07", "/DIR $", "/DIR/logs$ cat a.log",
  "$ ls DIR", "#DIR", "~/DIR", "farm:~/DIR", "ann@farm MINGW64 ~/DIR (main)", "➜  fox ls DIR",
  "PS D:/DIR> dir",
]

test "whatever the show's folder is called, an empty version counts and a prompt doesn't" (
  parts: NameParts,
  tool: Lister,
) {
  odd = parts.map(part => part.text).join("")
  root = "{odd}Fox{odd}".trim()
  for path in ["{root}/sh010/comp/V", "{root}/sh010/V", "comp/{root}/sh010_comp_V"] {
    (older, newer) = (path.replace("V", "v001"), path.replace("V", "v002"))
    whole = tool.listing(older, twelve())
    expect jobs_of("sh010 1001-1012", [whole, tool.listing(newer, [])])
      == ["sh010 comp v002 1001-1012"]
    session = prompts.map(prompt => "{prompt.replace("DIR", newer)}\n")
    expect jobs_of("sh010 1001-1012", session + [whole]).is_empty()
  }
}

test "an empty version with a prompt's marks in its own name counts, if it has a size and a time" (
  parts: NameParts,
) {
  tool = each(Lister.find, Lister.find_ls)
  newer = "sh010/comp/v002 {parts.map(part => part.text).join("")}/sh010_comp"
  listing = [tool.listing("sh010/comp/v001", twelve()), tool.listing(newer, [])]
  expect jobs_of("sh010 1001-1012", listing) == ["sh010 comp v002 1001-1012"]
}

const today = Date { year: 2027, month: 1, day: 8 }

fn images_in(text: Str) -> List<Text> {
  read_listing(text, today).images.map(image => {
    written = image.facts.written.map(moment => time.format(moment)) else "?"
    "{image.path} {image.facts.size else -1} {written}"
  })
}

test "one file reads the same from each tool that lists it" {
  for line in [
    "-rw-r--r-- 1 ana render 1204224 Jan  7 22:04 my show/a.1001.exr",
    "-rw-r--r--@ 1 501 20 1204224  7 Jan 22:04 'my show/a.1001.exr'",
    "-rw-r--r-- 1 ana domain users 1204224 2027-01-07 22:04:00.000000000 +0100 my show/a.1001.exr",
    "  9181 1176 -rw-r--r-- 1 ana render 1204224 Jan  7 22:04 ./my show/a.1001.exr",
    "./my show/a.1001.exr 1204224 2027-01-07 22:04",
    "2027-01-07+22:04:00.0000000000 1204224 ./my show/a.1001.exr",
    "my show/a.1001.exr\t1176 KB\t2027-01-07T22:04:00Z",
    "my show/a.1001.exr,1204224,2027-01-07 22:04",
    `"1204224","my show\a.1001.exr","1/7/2027 10:04:00 PM"`,
    " Directory of my show\r\n\r\n01/07/2027  10:04 PM         1,204,224 a.1001.exr\r\n",
  ] {
    expect images_in(line) == ["my show/a.1001.exr 1204224 2027-01-07T22:04:00.000Z"]
  }
}

test "ls -lR puts each file in the folder above it" {
  text = """
    .:
    total 8
    drwxr-xr-x 2 ana render 4096 Jan  7 20:00 sh010
    -rw-r--r-- 1 ana render  700 Jan  7 20:00 logo.png

    ./sh010/comp:
    -rw-r--r-- 1 ana render    0 Jan  7 22:04 a.1.exr
    lrwxrwxrwx 1 ana render    7 Jan  7 22:05 a.2.exr -> a.1.exr
    -rw-r--r-- 1 ana render  900 Jan  7 22:06 a.3.exr.tmp
    """
  expect images_in(text) == [
    "logo.png 700 2027-01-07T20:00:00.000Z",
    "sh010/comp/a.1.exr 0 2027-01-07T22:04:00.000Z",
    "sh010/comp/a.2.exr -1 ?",
  ]
  expect read_listing(text, today).unreadable_lines.is_empty()
}

test "bare names may be one to a line or in columns" {
  expect images_in("x/a.1.PNG\n\ny:\na.1.png  a.2.png  notes.txt")
    == ["x/a.1.PNG -1 ?", "y/a.1.png -1 ?", "y/a.2.png -1 ?"]
}

test "an image whose line makes no sense is reported, and not guessed at" {
  text = """
    a.1.exr 100 1767909840
    a.2.exr 100
    -rw-r--r-- 1 ana render 100 janv. 7 22:04 a.3.exr
    ana 100 Jan 7 22:04 a.4.exr
    """
  expect read_listing(text, today).unreadable_lines == [1, 3, 4]
  expect images_in(text) == ["a.2.exr 100 ?"]
}

test "no mixture of a listing's words makes it panic" (picks: List<u8>, stray: Text) {
  words: List<Text> = [
    "-rw-r--r--",
    "a.1.exr",
    "100",
    "KB",
    "Jan",
    "7",
    "22:04",
    "2027-01-07",
    "1/7/2027",
    "PM",
    "2027",
    "->",
    ",",
    "\n",
    "x:",
    stray,
  ]
  _ = read_listing(picks.map(pick => words[Int(pick) % words.size]).join(" "), today)
}

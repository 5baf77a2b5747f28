import time

fn only_shot(text: Str) -> Shot {
  list = read_shots(text)
  expect list.problems.is_empty() and list.shots.size == 1
  list.shots[0]
}

test "a shot on twos can be written in many ways" {
  for text in [
    "sh010 1001-1096 on twos",
    "sh010 1001–1096x2",
    "# Reel one\n\nsh010 1001 - 1096 2s",
    "sh010,1001,1096,2",
    "sh010\t1001\t1096\tOn Twos",
    "Shot,Frames,Cut In,Cut Out,Step\nsh010,96,1001,1096,twos\n,,,,",
    "Artist\tShot\tRange\tOn\nAna\tsh010\t1001-1096\t2s",
    "Shot,Range\nsh010 1001-1096 on twos",
  ] {
    expect only_shot(text) == Shot { name: "sh010", first: 1001, last: 1096, step: 2 }
  }
}

test "a shot can give a change, its layers and a description" {
  expected = Shot {
    name: "sh020",
    first: 1,
    last: 48,
    changed: time.parse("2027-01-07T18:30:00Z"),
    layers: [LayerRequest { name: "fx" }, LayerRequest { name: "char", step: 2, version: 4 }],
    description: "Fox on a bridge",
  }

  for text in [
    "sh020 1-48 Fox on a bridge changed 2027-01-07 18:30 layers: FX, char:twos:v4",
    "sh020 1-48 changed 2027-01-07 18:30 layers: fx char:v004:2s # Fox on a bridge",
    """
      shot,in,out,changed,layers,notes
      sh020,1,48,2027-01-07 18:30,"fx, char:twos:v4",Fox on a bridge
      """,
  ] {
    expect only_shot(text) == expected
  }
}

test "each bad line gets its own message, and the good ones are kept" {
  list = read_shots("""
    sh010 1001-1096
    sh020
    sh030 1096-1001
    sh040 1001-1096000
    SH010 1-5
    sh050 1-5 changed 2027-13-01
    sh060 1-5 layers: char:tows
    Shot,Range,Changed
    sh070,1-5,2027-13-01
    """)
  expect list.shots.map(shot => shot.name) == ["sh010", "sh050"]
  expect list.unread_changes == ["sh050"]
  expect list.problems.map(problem => "{problem.line}: {problem.message}") == [
    "2: sh020 needs a frame range, such as 1001-1096.",
    "3: sh030 ends before it starts.",
    "4: sh040 has over 20,000 frames.",
    "5: SH010 is in the list already.",
    "7: “tows” isn't ones, twos, threes or fours.",
    "9: “2027-13-01” isn't a date like 2027-01-07 18:30.",
  ]
}

test "no mixture of a shot list's words makes its reader panic" (picks: List<u8>, stray: Text) {
  words: List<Text> = [
    "sh1",
    "1-9",
    "4",
    "on",
    "twos",
    "changed",
    "priority",
    "-",
    "é",
    "–",
    "—",
    "…",
    "(",
    ").",
    "p.m",
    "2027-01-07",
    "layers:",
    ":",
    "#",
    ",",
    "\"",
    "\t",
    "\n",
    "shot,range\n",
    stray,
  ]
  for between in [" ", ""] {
    _ = read_shots(picks.map(pick => words[Int(pick) % words.size]).join(between))
  }
}

test "a layer's name is spelled as it would be from a path" {
  expect only_shot("a 1-2 layers: Key-Light:twos").request_for("key_light").step == 2
}

test "a shot may have 20,000 frames, and no more" {
  expect only_shot("a 1-20000").last == 20_000
  expect read_shots("a 1-20001").problems.map(problem => problem.message)
    == ["a has over 20,000 frames."]
}

test "a number in a description isn't the shot's step" {
  for description in ["2 foxes cross", "Fox stands on 2 legs"] {
    expect only_shot("a 1-9 {description}") == Shot { name: "a", first: 1, last: 9, description }
  }
}

test "whatever numbers a description has, the step is the one that was given" (picks: List<u8>) {
  words: List<Text> = ["1", "2", "3", "4", "on", "fox"]
  text = picks.map(pick => words[Int(pick) % words.size]).join(" ")
  for description in ["{text} legs", "Fox {text}"] {
    expect only_shot("a 1-9 {description}").step is none
    for given in ["a 1-9 on threes ", "a 1-9 3s ", "a,1,9,3,", "a\t1-9\ton 3\t", "a 1-9 3 # "] {
      expect only_shot("{given}{description}").step == 3
    }

    expect only_shot("a 1-9 on 3 changed 2027-01-07 12:00 {description}").step == 3
  }
}

test "a change at 6:30 PM is in the evening" {
  expect only_shot("a 1-9 changed 2027-01-07 6:30 PM").changed == time.parse("2027-01-07T18:30:00Z")
}

test "however a change is written, it's read right or its line is reported" {
  clocks: List<Text> = ["18:30", "18:30:00", "6:30 PM", "6:30pm", "06:30:00 p.m.", "at 18:30"]
  clock = (clocks + ["6pm", "6 PM", "18.30", "18h30", "at 6"])[each(0..11)]
  date = each("2027-01-07", "7/1/2027", "7 Jan", "Jan 7", "January 7")
  for start in ["a 1-9 changed ", "a 1-9 Dusk, Changed: ", "Shot\tRange\tChanged\na\t1-9\t"] {
    list = read_shots("{start}{date} {clock}")
    if date == "2027-01-07" and clocks.has(clock) {
      expect list.shots.map(shot => shot.changed) == [time.parse("2027-01-07T18:30:00Z")]
    } else if start.starts_with("Shot") {
      expect list.shots.is_empty() and list.problems.size == 1
    } else {
      expect list.shots.map(shot => shot.changed is none) == [true] and list.unread_changes == ["a"]
    }
  }
}

test "a description isn't taken for a change, or for its time" {
  for description in ["2 foxes", "at dusk", "Fox changed direction", "She changed Mark 2"] {
    shot = only_shot("a 1-9 changed 2027-01-07 {description}")
    expect shot.changed == time.parse("2027-01-07T00:00:00Z") and shot.description == description
  }
}

test "a quote in a sheet's notes doesn't lose the columns after it" {
  shot = only_shot("Shot\tFirst\tLast\tNotes\tLayers\na\t1\t9\tA 12\" fox\tfx")
  expect shot.layers == [LayerRequest { name: "fx" }] and shot.description == "A 12\" fox"
}

test "Layers: may have a capital" {
  expect only_shot("a 1-9 Layers: fx").layers == [LayerRequest { name: "fx" }]
}

test "whatever a sheet's notes say, its other columns are read" (picks: List<u8>) {
  pieces: List<Text> = ["\"", ", ", ";", "fox", " on twos ", " #", " layers: x "]
  notes = picks.map(pick => pieces[Int(pick) % pieces.size]).join("")
  quoted = "\"{notes.replace("\"", "\"\"")}\""
  for (between, cell) in [("\t", notes), ("\t", quoted), (",", quoted), (";", quoted)] {
    shot = only_shot("Shot|Range|Notes|Step|Layers\na|1-9|{cell}|3|fx".replace("|", between))
    expect shot.step == 3 and shot.layers == [LayerRequest { name: "fx" }]
  }
}

test "a typed line means the same in capitals" {
  line = "010 1-9 on twos changed 2027-01-07 at 6:30 pm layers: fx char:threes:v4"
  expect only_shot(line.upper_ascii()) == only_shot(line)
}

test "a step, a pin or a change that strays among the layers is reported" {
  for stray in ["on twos", "2s", "v4", "changed"] {
    expect read_shots("a 1-9 layers: comp {stray}").problems.size == 1
  }

  expect read_shots("a 1-9 layers: comp changed 2027-01-07")
    == ShotList { shots: [only_shot("a 1-9 layers: comp")], unread_changes: ["a"] }
}

test "two shots that no path could tell apart are reported" {
  expect read_shots("sh010_b 1-9\nsh010-b 1-9").problems.map(problem => problem.message)
    == ["sh010-b is in the list already."]
}

test "a priority can be anywhere in a typed line, or in its own column" {
  layers = [LayerRequest { name: "fx" }].list()
  expected = Shot {
    name: "a",
    first: 1,
    last: 9,
    step: 2,
    layers,
    priority: 7,
    description: "Fox leaps",
  }

  for text in [
    "a 1-9 on twos priority 7 Fox leaps layers: fx",
    "a 1-9 2 Priority: 07 layers: fx # Fox leaps",
    "a 1-9 PRIORITY 7 on twos Fox leaps layers: fx",
    "a 1-9x2 Fox leaps layers: fx priority 7",
    "a 1-9x2 priority 7 Fox leaps layers: fx priority 8",
    "a 1-9x2 priority 7 - Fox leaps layers: fx",
    "a 1-9x2 Fox leaps - priority 7. layers: fx",
    "a,1,9,2,priority 7,Fox leaps,layers: fx",
    "Shot\tRange\tStep\tPriority\tLayers\tNotes\na\t1-9\t2\t 7 \tfx\tFox leaps",
  ] {
    expect read_shots(text) == ShotList { shots: [expected] }
  }
}

test "a priority is from 1 to 99, and any other is reported without losing its shot" {
  start = each("a 1-9 priority ", "a 1-9 layers: priority ", "Shot,Range,Priority\na,1-9,")
  expect only_shot("{start}1").priority == 1 and only_shot("{start}99").priority == 99
  for written in ["0", "100", "-1", "1.5", "1-2", "99999999999999999999"] {
    expect read_shots("{start}{written}") == ShotList {
      shots: [Shot { name: "a", first: 1, last: 9 }],
      bad_priorities: [BadPriority { shot: "a", written }],
    }
  }
}

test "text in the Priority column is reported, unless its row is left out, and a blank isn't" {
  list = read_shots("Shot,Range,Priority\na,1-9,High\nb,1-9,\nc,9-1,Low\na,1-9,Top")
  expect list.shots.map(shot => shot.priority else 0) == [0, 0]
  expect list.bad_priorities == [BadPriority { shot: "a", written: "High" }]
}

test "priority with no number after it, or in a note, is only description" {
  for description in [
    "priority shot for the trailer",
    "Top priority",
    "priority 2nd unit",
    "nonpriority 2",
    "\"was priority 1\"",
  ] {
    expect read_shots("a 1-9 {description}")
      == ShotList { shots: [Shot { name: "a", first: 1, last: 9, description }] }
  }

  for text in ["a 1-9 # priority 1", "a 1-9 High priority, 2 foxes", "priority 1 9"] {
    expect only_shot(text).priority is none and read_shots(text).bad_priorities.is_empty()
  }
}

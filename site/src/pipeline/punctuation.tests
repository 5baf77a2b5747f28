// Full stops, brackets and dashes in a typed line.
import random { Rng }
import time
import ./films { pick }
import ./fixtures { jobs_of, odd_frames, render }
import ./shots { LayerRequest, Shot, ShotList, read_shots }

// The one shot of a list that gets no warning.
fn quiet_shot(line: Str) -> Shot {
  list = read_shots(line)
  expect list.shots.size == 1 and list == ShotList { shots: list.shots }
  list.shots[0]
}

fn jobs_after_range(rest: Str, listing: [Text]) -> List<Text> {
  _ = quiet_shot("sh010 1001-1012 {rest}")
  jobs_of("sh010 1001-1012 {rest}", listing)
}

test "punctuation doesn't hide a change" {
  rest = each(
    "changed 2027-01-07 6:30 pm.",
    "(changed 2027-01-07 18:30)",
    "Fox runs - changed 2027-01-07 18:30",
    "Fox runs – changed 2027-01-07 18:30",
    "changed 2027-01-07 6:30 pm - new fur",
  )
  expect jobs_after_range(rest, [render("comp")]) == ["sh010 comp v001 1001-1012"]
}

test "a change that's in a note or has no date is only description" {
  rest = each(
    "# changed 2027-01-07 18:30",
    "Fox has changed color",
    "Fox has changed. 2 owls watch",
    "Fox has changed # 2027-01-07",
    "unchanged since 2027-01-07",
    `"changed 2027-01-07 18:30"`,
    `("It changed 2027-01-07 18:30, again").`,
  )
  expect jobs_after_range(rest, [render("comp")]).is_empty()
}

test "punctuation doesn't hide a step or a priority" {
  listing = [render("comp"), render("comp", odd_frames(), version: "v002")]
  urgent = "- Fox runs, on twos (priority 1)"
  rest = each("Fox runs, on twos.", "(on twos)", "on twos - Fox runs", "Fox runs - on twos", urgent)
  expect jobs_after_range(rest, listing).is_empty()
  expect quiet_shot("sh010 1001-1012 {urgent}")
    == Shot { ..quiet_shot("sh010 1001 - 1012 on twos"), priority: 1, description: "Fox runs" }
}

test "a dash sets the range off from a number, but isn't dropped from a range that's wrong" {
  expect quiet_shot("a 1-9–2 foxes") == quiet_shot("a 1–9 2 foxes")
  for range in ["-5-10", "-5 10", "1--10", "1 (10 foxes)", "01-10-2027 1-9"] {
    expect read_shots("a {range}").shots.is_empty() and read_shots("a {range}").problems.size == 1
  }
}

test "a second change that can't be read is warned of, and so is a month with no day" {
  for rest in ["changed 2027-01-07 changed Jan 9", "changed January 2027"] {
    expect read_shots("a 1-9 {rest}").unread_changes == ["a"]
  }
}

test "marks after the last layer aren't a layer" {
  expect read_shots("a 1-9 layers: fx -: changed 2027/01/07 18:30")
    == ShotList { shots: [quiet_shot("a 1-9 layers: fx")], unread_changes: ["a"] }
}

test "a description keeps its own punctuation, and gives no step through it" {
  for description in [
    "A well-lit fox (red) - 2.5D!",
    "Lights on (2s fade)",
    "It goes on. Twos meet…",
  ] {
    expect quiet_shot("a 1-9 — {description}") == Shot { name: "a", first: 1, last: 9, description }
  }
}

const wrappings: List<Str> = [
  "@",
  "@",
  "@.",
  "(@)",
  "(@).",
  "(@.)",
  "[@]",
  "\{@}",
  "- @ -",
  "@...",
  "@!",
]

const joints: List<Str> = [
  " ", ", ", ". ", " - ", " – ", " — ", "–", "—", " -- ", " -", "- ", ": ", "\t",
]

// Writes the fields one after another, with any punctuation around and between them.
fn punctuated(edit rng: Rng, fields: [Str]) -> Text {
  fields
    .map(field => "{pick(edit rng, joints)}{pick(edit rng, wrappings).replace("@", field)}")
    .join("")
}

test "however a line is punctuated, it has the change, the step and the priority that it gives" (
  seed: u32,
) {
  var rng = random.new(seed)
  var fields = List<Str>(), expected = Shot { name: "sq01-sh010", first: 1001, last: 1012 }
  if rng.chance(0.7) {
    fields.push(pick(edit rng, [
      "changed 2027-01-07 18:30", "Changed: 2027-01-07 6:30 pm", "changed 2027-01-07 at 6:30p.m.",
      "changed 2027-01-07T18:30", "changed 2027-01-07 (6:30 PM)", "changed - 2027-01-07 - 18:30",
    ]))
    expected.changed = time.parse("2027-01-07T18:30:00Z")
  }

  if rng.chance(0.7) {
    fields.push(pick(edit rng, ["on twos", "On 2s"]))
    expected.step = 2
  }

  if rng.chance(0.7) {
    fields.push(pick(edit rng, ["priority 7", "Priority: 7", "priority (7)"]))
    expected.priority = 7
  }

  if rng.chance(0.7) { fields.push("Fox runs") }
  rng.shuffle(edit fields)
  range = pick(edit rng, ["1001-1012", "1001 - 1012", "1001–1012", "1001 1012"])
  shot = quiet_shot("sq01-sh010 {range}{punctuated(edit rng, fields)}")
  expect Shot { ..shot, description: "" } == expected
  expect shot.description.contains("Fox runs") == fields.has("Fox runs")
}

test "punctuation doesn't hide a step that follows the range, or a priority among the layers" (
  seed: u32,
) {
  var rng = random.new(seed)
  plain = Shot { name: "a", first: 1, last: 9 }
  step = pick(edit rng, ["twos", "x2", "2", "on 2"])
  expect quiet_shot("a 1-9 {punctuated(edit rng, [step])}") == Shot { ..plain, step: 2 }
  ending = pick(edit rng, ["", "."])
  expect quiet_shot("a 1-9 layers: char:twos{punctuated(edit rng, ["priority 7"])}{ending}")
    == Shot { ..plain, layers: [LayerRequest { name: "char", step: 2 }], priority: 7 }
}

test "whatever comes with “changed” and a date, the shot is checked, with that change or a warning" (
  seed: u32,
) {
  var rng = random.new(seed)
  date = pick(edit rng, [
    "2027-01-07", "2027-01-07", "2027/01/07", "7.1.2027", "1/7", "20270107", "Jan 7", "7 January",
    "7th of Jan", "07-Jan-2027",
  ])
  fields = pick(edit rng, [
    "changed|WHEN", "changed on|WHEN", "fur changed|by Ann|WHEN", "WHEN|fur changed",
    "changed=WHEN", "layers: fx|changed WHEN",
  ]).replace("WHEN", "{date} 18:30")
  line = "a 1-9{punctuated(edit rng, fields.split('|').list())}"
  list = read_shots(line)
  [shot] = list.shots else panic("“{line}” was left out")
  is_warned = list != ShotList { shots: list.shots }
  expect shot.changed == if is_warned { none } else { time.parse("2027-01-07T18:30:00Z") }
}

test "a hyphen or an en dash joins the parts of a name or a range, with or without spaces" {
  dash = each("-", "–", " - ", " – ")
  expect quiet_shot("sq01{dash}sh010 1{dash}9") == Shot { name: "sq01-sh010", first: 1, last: 9 }
}

test "a priority or an unread change is found even where it's run into another word" {
  expect quiet_shot("a 1-9 Fox/priority 2").priority == 2
  expect read_shots("a 1-9 fur_changed=7-Jan").unread_changes == ["a"]
}

// Full stops, brackets and dashes in a typed line.
import ./fixtures { jobs_of, rows, twelve }
import ./shots { Shot, ShotList, read_shots }

// The one shot of a list that gets no warning.
fn quiet_shot(line: Str) -> Shot {
  list = read_shots(line)
  expect list.shots.size == 1 and list == ShotList { shots: list.shots }
  list.shots[0]
}

fn jobs_after_range(rest: Str, listing: [Text]) -> List<Text> {
  _ = quiet_shot("sh010 1001-1012 {rest}")
  jobs_of("sh010 1001-1012 {rest}", listing)
}

fn comp(version: Str, frames: [Int] = twelve()) -> Text {
  rows("sh010/comp/{version}/sh010_comp_{version}.####.exr", frames)
}

test "punctuation doesn't hide a change" {
  rest = each(
    "changed 2027-01-07 6:30 pm.",
    "(changed 2027-01-07 18:30)",
    "Fox runs - changed 2027-01-07 18:30",
    "Fox runs – changed 2027-01-07 18:30",
    "changed 2027-01-07 6:30 pm - new fur",
  )
  expect jobs_after_range(rest, [comp("v001")]) == ["sh010 comp v001 1001-1012"]
}

test "a change that's in a note or has no date is only description" {
  rest = each(
    "# changed 2027-01-07 18:30",
    "Fox has changed color",
    "Fox has changed. 2 owls watch",
    "Fox has changed # 2027-01-07",
    "unchanged since 2027-01-07",
    `"changed 2027-01-07 18:30"`,
    `("It changed 2027-01-07 18:30, again").`,
  )
  expect jobs_after_range(rest, [comp("v001")]).is_empty()
}

test "punctuation doesn't hide a step or a priority" {
  listing = [comp("v001"), comp("v002", twelve().filter(frame => frame % 2 == 1))]
  urgent = "- Fox runs, on twos (priority 1)"
  rest = each("Fox runs, on twos.", "(on twos)", "on twos - Fox runs", "Fox runs - on twos", urgent)
  expect jobs_after_range(rest, listing).is_empty()
  expect quiet_shot("sh010 1001-1012 {urgent}")
    == Shot { ..quiet_shot("sh010 1001 - 1012 on twos"), priority: 1, description: "Fox runs" }
}

import ./fixtures { four_lines, four_shots, timed_jobs_of }

// The jobs for `four_shots`, with delivery that many minutes after the start.
fn night(
  shot_list: Str,
  minutes: Size? = none,
  machines: Machines = 1,
  lost: [Int] = [8, 4, 4, 0],
) -> List<Text> {
  deadline = minutes.map(it => Deadline { seconds: it * 60, machines })
  timed_jobs_of(shot_list, four_shots(lost), deadline: deadline)
}

const one_batch: List<Text> = [
  "sh010 char v001 1001-1005: 1500s",
  "sh010 char v001 1006-1008 + sh020 char v001 1001-1003: 1800s",
  "sh020 char v001 1004 + sh030 char v001 1001-1004: 1500s",
  "sh010 comp v001 1001-1008 + sh020 comp v001 1001-1004 + sh030 comp v001 1001-1004: 720s after 1-3",
]

test "shots with no priority, or all with the same, are one batch" {
  expect night(four_lines()) == one_batch
  expect night(four_lines("priority 5", "priority 5", "priority 5")) == one_batch
  expect night(four_lines(sh020: "priority 0")) == one_batch
  expect night(four_lines(sh020: "priority shot for the trailer")) == one_batch
  expect night("Shot,Range,Priority\n{four_lines(",", ",High", ",").replace(" 1001", ",1001")}")
    == one_batch
}

test "each priority is a batch, the most urgent first and shots with none last" {
  typed = four_lines(sh020: "priority 2", sh030: "priority 1")
  sheet = "Shot,Range,Priority\n{four_lines(",", ",2", ",1").replace(" 1001", ",1001")}"
  for shot_list in [typed, sheet, four_lines(sh020: "priority 99", sh030: "priority 9")] {
    expect night(shot_list) == [
      "sh030 char v001 1001-1004: 1200s",
      "sh030 comp v001 1001-1004: 180s after 1",
      "sh020 char v001 1001-1004: 1200s",
      "sh020 comp v001 1001-1004: 180s after 3",
      "sh010 char v001 1001-1008: 2400s",
      "sh010 comp v001 1001-1008: 360s after 5",
    ]
  }
}

test "a delivery time that everything meets changes nothing, even to the second" {
  expect night(four_lines(), minutes: 92) == one_batch
}

test "the shots that take least go first, if they won't all fit" {
  expect night(four_lines(), minutes: 46, machines: each(1, 2)) == [
    "sh020 char v001 1001-1004 + sh030 char v001 1001-1004: 2400s",
    "sh020 comp v001 1001-1004 + sh030 comp v001 1001-1004: 360s after 1",
    "sh010 char v001 1001-1008: 2400s",
    "sh010 comp v001 1001-1008: 360s after 3",
  ]
}

test "a tie goes to the shot that's listed first, and a batch keeps the list's order" {
  expect night(four_lines(), minutes: 45) == [
    "sh020 char v001 1001-1004: 1200s",
    "sh020 comp v001 1001-1004: 180s after 1",
    "sh010 char v001 1001-1006: 1800s",
    "sh010 char v001 1007-1008 + sh030 char v001 1001-1004: 1800s",
    "sh010 comp v001 1001-1008 + sh030 comp v001 1001-1004: 540s after 3-4",
  ]
}

test "an urgent shot that will be late still goes ahead of one that could be on time" {
  expect night(four_lines(sh010: "priority 1"), minutes: 30) == [
    "sh010 char v001 1001-1008: 2400s",
    "sh010 comp v001 1001-1008: 360s after 1",
    "sh020 char v001 1001-1004 + sh030 char v001 1001-1004: 2400s",
    "sh020 comp v001 1001-1004 + sh030 comp v001 1001-1004: 360s after 3",
  ]
}

test "a late job of a more urgent shot doesn't split a batch that's in time beside it" {
  (lines, lost) = (four_lines(sh010: "priority 1"), [8, 1, 1, 0])
  expect night(lines, minutes: 12, machines: 2, lost: lost) == night(lines, lost: lost)
}

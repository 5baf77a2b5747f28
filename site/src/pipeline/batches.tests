import ./fixtures { four_lines, four_shots, show_of }
import ./rulings { Rulings }
import ./sheet { job_numbers }
import ./shots { priorities_of, read_shots }

fn night(shot_list: Str) -> List<Text> {
  survey = Survey(show_of(shot_list, four_shots()), Rulings {}, 50)
  Plan(survey, 1800, priorities_of(read_shots(shot_list).shots)).jobs.map(job => {
    parts = job.parts(survey.show).map(part => {
      track = survey.show.tracks[part.track]
      "{track.shot} {track.layer} {part.frames}"
    })

    "{parts.join(" + ")}{if job.after.is_empty() { "" } else { " after {job_numbers(job.after)}" }}"
  })
}

const one_batch: List<Text> = [
  "sh010 char 1001-1005",
  "sh010 char 1006-1008 + sh020 char 1001-1003",
  "sh020 char 1004 + sh030 char 1001-1004",
  "sh010 comp 1001-1008 + sh020 comp 1001-1004 + sh030 comp 1001-1004 after 1-3",
]

test "shots with no priority, or all with the same, are one batch" {
  expect night(four_lines()) == one_batch
  expect night(four_lines("priority 5", "priority 5", "priority 5")) == one_batch
  expect night(four_lines(sh020: "priority 0")) == one_batch
  expect night(four_lines(sh020: "priority shot for the trailer")) == one_batch
  expect night("Shot,Range,Priority\n{four_lines(",", ",High", ",").replace(" 1001", ",1001")}")
    == one_batch
}

test "each priority is a batch, the most urgent first and shots with none last" {
  typed = four_lines(sh020: "priority 2", sh030: "priority 1")
  sheet = "Shot,Range,Priority\n{four_lines(",", ",2", ",1").replace(" 1001", ",1001")}"
  for shot_list in [typed, sheet, four_lines(sh020: "priority 99", sh030: "priority 9")] {
    expect night(shot_list) == [
      "sh030 char 1001-1004",
      "sh030 comp 1001-1004 after 1",
      "sh020 char 1001-1004",
      "sh020 comp 1001-1004 after 3",
      "sh010 char 1001-1008",
      "sh010 comp 1001-1008 after 5",
    ]
  }
}

import ./fixtures { files, show_of }
import ./rulings { Rulings }

fn outline(shot_list: Str, listing: [Text], job_seconds: Seconds) -> List<Text> {
  survey = Survey(show_of(shot_list, listing), Rulings {}, 50)
  Plan(survey, job_seconds).jobs.map(job => {
    parts =
      job.parts(survey.show).map(part => "{survey.show.tracks[part.track].name()} {part.frames}")
    "{parts.join(" + ")}: {job.seconds}s after [{job.after.map(at => "{at}").join(" ")}]"
  })
}

expect outline("a 1-3", [files("a_bg", "999")], 600).is_empty()

test "a job waits for just the jobs that have its sources" {
  listing = [
    files("a_bg", "9....99999"), files("a_comp", "9999999999"),
    files("b_bg", "9.....9.9."), files("b_comp", "9.9.9.9..."),
  ]
  expect outline("a 1-10\nb 1-10 on twos", listing, 900) == [
    "a bg 2-4: 900s after []",
    "a bg 5 + b bg 3-5x2: 900s after []",
    "a comp 2-5 + b comp 3-5x2,9: 315s after [0 1]",
  ]
  expect outline("a 1-4", [files("a_bg", "9..9"), files("a_comp", ".99.")], 90)[2..]
    == ["a comp 1-2: 90s after [0]", "a comp 3-4: 90s after [1]"]
}
